// The route that reports which containers were held back, and when.
import error
import json
import time
import server/compression
import server/http { Request }
import server/store
import server/verbs { Verbs }
import ./access { Reader }
import ./episodes { Criteria, Episode, Threshold }
import ./grid { Grid }
import ./history
import ./ranking { Ranking }
import ./room
import ./snapshot { Container, Instant }
import ./state { database }
import ./time_range { WrittenTime }
import ./usage { Excerpt, Usage }

pub fn add_routes(edit router: http.Router<Text>) {
  // A stream's CPU limit is a total until it sends something, so any limit here would limit how
  // many containers can be checked. Other requests get their turns at each read of the store, and a
  // hang-up stops the work.
  router.any_cpu(unlimited => {
    unlimited.with(access.for_readers, group => group.stream("GET /episodes", respond))
  })
}

type Limit = Int where 1 <= it <= 1_000
type PerContainer = Int where 1 <= it <= 100

data Wanted is http.Query {
  from: WrittenTime,
  to: WrittenTime,
  resolution: Text,
  prefix: Container?,
  threshold: Threshold = 25,
  shoulder: Threshold??,  // It's some(none) if it's sent empty.
  min_duration: Text = "0s",
  limit: Limit = 50,
  per_container: PerContainer = 10,
}

fn respond(reader: Reader, edit out: http.Stream, request: Request, wanted: Wanted) {
  grid = time_range.grid_for(wanted.from, wanted.to, wanted.resolution)
  min_covered_usec = error.check_field(
    "min_duration",
    parse_min_duration(wanted.min_duration),
    "must be a length of time, such as 0s, 5m or 1d",
  )
  shoulder = error.check_field(
    "shoulder",
    wanted.valid_shoulder(),
    "must be a whole percent from 1 to threshold",
  )
  criteria = Criteria { threshold: wanted.threshold, shoulder, min_covered_usec }
  room.for_report(reader, grid, wanted.limit, wanted.per_container, () => {
    send(edit out, request, report_on(wanted, grid, criteria), grid)
  })
}

fn parse_min_duration(text: Str) -> Int? {
  duration = try time.parse_duration(text)
  if duration < 0s { none } else { duration.micros() }
}

fn Wanted.valid_shoulder(self) -> Threshold? {
  sent = @shoulder else return @threshold
  shoulder = try sent
  if shoulder <= @threshold { shoulder } else { none }
}

data HeldBack { container: Text, episode_count: Int, total: Usage, shown: List<Episode> }
data Report { checked: Int = 0, held_back: Ranking<HeldBack> }

// Each container is read once, from the latest version of the store. Holding one version for the
// whole report would keep its memory from being freed while scrapers go on writing.
fn report_on(wanted: Wanted, grid: Grid, criteria: Criteria) -> Report {
  var report = Report { held_back: ranking.of_at_most<HeldBack>(wanted.limit) }, previous = ""
  loop {
    state = database.state()
    next =
      store.read_state(copy state, rows => rows.next_container(wanted.prefix else "", previous))
    seen = next else return report
    report.add(
      seen.container,
      history.excerpt_of(state, seen, grid),
      criteria,
      wanted.per_container,
    )
    previous = seen.container
  }
}

fn Report.add(
  edit self,
  container: Str,
  excerpt: Excerpt,
  criteria: Criteria,
  per_container: Size,
) {
  if excerpt.intervals.any(interval => interval.covered_usec > 0) { @checked += 1 }

  all = episodes.episodes_in(excerpt, criteria)
  if all.is_empty() { return }
  (total, shown) = (episodes.total_of(all), episodes.worst_of(all, per_container))
  @held_back.offer(
    HeldBack { container, episode_count: all.size, total, shown },
    total.throttled_periods,
  )
}

// The JSON is written by hand, a container at a time, because the library would put an i128 in
// quotes.
fn send(edit out: http.Stream, request: Request, report: Report, grid: Grid) {
  edges = grid.edges()

  // Compression can't give a secret away here, since a report holds none.
  compression.send_gzipped(request, edit out, http.json(200, ""), add => {
    add("\{\"checked\":{report.checked},\"held_back\":{report.held_back.offered},\"containers\":[")
    for i, entry in report.held_back.kept {
      if i > 0 { add(",") }
      add(container_json(entry.item, edges))
    }

    add("]}")
  })
}

fn container_json(held_back: HeldBack, edges: [Instant]) -> Text {
  shown = held_back.shown.map(episode => episode_json(episode, edges))
  "\{\"container\":{json.quote(held_back.container)},\"episode_count\":{held_back.episode_count},"
    + "{sums_json(held_back.total)},\"episodes\":[{shown.join(",")}]}"
}

fn episode_json(episode: Episode, edges: [Instant]) -> Text {
  "\{\"from\":{time_json(edges[episode.first])},\"to\":{time_json(edges[episode.past])},"
    + "{sums_json(episode.usage)},"
    + "\"peak_percent\":{episode.peak_percent},\"peak_at\":{time_json(edges[episode.peak])}}"
}

fn sums_json(sums: Usage) -> Text {
  "\"periods\":{sums.periods},\"throttled_periods\":{sums.throttled_periods},"
    + "\"throttled_usec\":{sums.throttled_usec},\"covered_usec\":{sums.covered_usec},"
    + "\"scrapes\":{sums.scrapes},\"restarts\":{sums.restarts}"
}

fn time_json(at: Instant) -> Text { json.encode(snapshot.timestamp_of(at)) }
