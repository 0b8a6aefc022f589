// Compares the whole server with the plain model in src/model.tests.
import gzip
import server/scenarios { Reply, TestClient, power_loss, start }
import ../main { with_server }
import ../model { Options, Point, Question, Reading, Scrape, Spacing, time_text }
import ./helpers {
  five_past, histories, histories_by_url, noon, post, reading, report_over, with_new_key,
}

type Scrapes = List<Scrape> where 1 <= it.size <= 4

fn post_readings(scraper: TestClient, container: Str, readings: [Reading]) -> Reply {
  batch =
    readings.map(it => reading(container, time_text(it.at), it.periods, it.throttled, it.usec))
  post(scraper, batch)
}

// Returns the readings that the server should have after a batch, or none if it's to be refused.
fn after_batch(known: [Reading], batch: [Reading]) -> List<Reading>? {
  var all = copy known
  for posted in batch {
    if all.any(it => it.at == posted.at and it != posted) { return none }
    all.push_unique(posted)
  }

  all
}

data Round { batch: Scrapes, loses_power: Bool }
type Rounds = List<Round> where 2 <= it.size <= 4

test "the server agrees with the model, through late snapshots, conflicts and power failures" (
  spacing: Spacing,
  rounds: Rounds,
  question: Question,
) with scenarios {
  set_time_limit(2m)
  with_server(() => {
    (scraper, dashboard) = (with_new_key("scraper"), with_new_key("dashboard"))
    (start_at, end_at) = question.range(spacing)
    (from, to, resolution) = (time_text(start_at), time_text(end_at), "{spacing.micros}us")
    var known = List<Reading>()
    for round in rounds {
      batch = round.batch.map(scrape => scrape.reading(spacing))
      reply = post_readings(scraper, "web", batch)
      if after_batch(known, batch) is some(all) {
        stored = all.size - known.size
        expect reply.int_at("stored") == stored
          and reply.int_at("duplicates") == batch.size - stored
        known = all
      } else {
        expect reply.status() == 409
      }

      if round.loses_power {
        power_loss()
        start([])
      }

      expected = model.body("web", known, start_at, end_at, spacing.micros)
      expect histories(dashboard, ["web"], from, to, resolution).body == expected
      zipped = dashboard.with_header("accept-encoding", "gzip")
      packed = histories_by_url(zipped, ["web"], from, to, resolution)
      expect gzip.decompress(packed.bytes(), 1 << 20) == expected.bytes
    }
  })
}

type Pod = Int where 0 <= it <= 3
type Fleet = List<(Pod, Scrapes)> where 2 <= it.size <= 8
type Reports = List<(Spacing, Question, Options)> where 4 <= it.size <= 8

fn report_on_pods(
  client: TestClient,
  question: Question,
  spacing: Spacing,
  options: Options,
) -> Reply {
  (from, to) = question.range(spacing)
  report_over(
    client,
    (time_text(from), time_text(to)),
    "{spacing.micros}us",
    "prefix=pod/&threshold={options.threshold}&min_duration={options.min_usec(spacing)}us"
      + "&limit={options.limit}&per_container={options.per_container}"
      + (options.shoulder().map(shoulder => "&shoulder={shoulder}") else ""),
  )
}

// Asking after each batch leaves days in the cache for the next one to make stale.
test "reports agree with the model" (scraped: Spacing, fleet: Fleet, reports: Reports)
    with scenarios {
  set_time_limit(2m)
  with_server(() => {
    (scraper, dashboard) = (with_new_key("scraper"), with_new_key("dashboard"))
    for outsider in ["pod", "pod0"] {
      _ = post(scraper, [reading(outsider, noon, 0, 0), reading(outsider, five_past, 9, 9)])
    }

    var known = Map<Text, List<Reading>>()
    for (pod, scrapes) in fleet {
      (name, batch) = ("pod/{pod}", scrapes.map(scrape => scrape.reading(scraped)))
      known[name] = after_batch(known.get_or_insert(name, []), batch) else continue
      _ = post_readings(scraper, name, batch)
      for (spacing, question, options) in reports {
        reply = report_on_pods(dashboard, question, spacing, options)
        expect reply.body == model.report(known, question, spacing, options)
      }
    }
  })
}

type PeriodCount = Int where 0 <= it <= 9
type Rises = List<(PeriodCount, PeriodCount)> where 8 <= it.size <= 16  // unthrottled, throttled
type BusyFleet = List<Rises> where 2 <= it.size <= 4
type Variations = List<Options> where 4 <= it.size <= 8

// A reading every five minutes, from half an hour before `midnight`.
fn readings_around(midnight: Int, rises: Rises) -> List<Reading> {
  List.filled_by(rises.size + 1, i => {
    (unthrottled, throttled) = (rises[..i].sum(it => it.0), rises[..i].sum(it => it.1))
    at = midnight + (i - 6) * Spacing.five_minutes.micros
    Reading { at, periods: unthrottled + throttled, throttled, usec: throttled }
  })
}

// The scrapes above are far apart, so their episodes seldom have a shoulder or meet each other.
test "reports agree with the model when the throttling changes in every interval" (
  fleet: BusyFleet,
  variations: Variations,
) with scenarios {
  set_time_limit(2m)
  with_server(() => {
    (scraper, dashboard) = (with_new_key("scraper"), with_new_key("dashboard"))
    one_end = Point { day: 0, mark: :midnight, nudge: 0 }
    question = Question { one_end, other_end: Point { ..one_end, day: 2 } }
    midnight = Point { ..one_end, day: 1 }.micros(:five_minutes)

    var known = Map<Text, List<Reading>>()
    for pod, rises in fleet {
      (name, batch) = ("pod/{pod}", readings_around(midnight, rises))
      _ = post_readings(scraper, name, batch)
      known[name] = batch
    }

    for options in variations {
      reply = report_on_pods(dashboard, question, :five_minutes, options)
      expect reply.body == model.report(known, question, :five_minutes, options)

      plain = Options { ..options, shoulder_share: none }
      unwidened = report_on_pods(dashboard, question, :five_minutes, plain)
      expect reply.int_at("checked") == unwidened.int_at("checked")
      expect reply.int_at("held_back") == unwidened.int_at("held_back")
    }
  })
}
