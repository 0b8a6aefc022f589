import error
import tasks
import ./grid { day_length }
import ./snapshot { Counters }

// Times are whole quarters of a day, so that snapshots, edges and midnights often coincide.
const tick = day_length / 4

type Tick = Int where 0 <= it <= 24
type Ticks = Int where 1 <= it <= 12
type Amount = Int where 0 <= it <= 40

data Scrape { is_ours: Bool, at: Tick, idle: Amount, throttled: Amount, usec: Amount }
data Question { start: Tick, length: Ticks, resolution: Ticks }
type Step = rise(Scrape) | arbitrary(Scrape) | ask(Question)

// A `rise` keeps to a trend, so that a run of them is a series. The others are mostly restarts.
fn counters_of(scrape: Scrape, follows_trend: Bool) -> Counters {
  base = if follows_trend { scrape.at * 40 } else { 0 }
  Counters {
    periods: base + scrape.idle + base + scrape.throttled,
    throttled_periods: base + scrape.throttled,
    throttled_usec: base + scrape.usec,
  }
}

data Tally {
  periods: Int = 0,
  throttled: Int = 0,
  usec: Int = 0,
  covered: Int = 0,
  scrapes: Int = 0,
  restarts: Int = 0,
}

// The model deals out a change one period at a time, and returns what each tick got.
fn model_ticks(known: Map<Int, Counters>) -> List<Tally> {
  var ticks = List.filled(36, Tally {})
  times = known.keys().sorted()
  for i, to in times {
    ticks[to].scrapes = 1
    if i == 0 { continue }
    from = times[i - 1]
    (earlier, later) =
      (known.get(from) else panic("it's a key"), known.get(to) else panic("it's a key"))
    periods = later.periods - earlier.periods
    throttled = later.throttled_periods - earlier.throttled_periods
    usec = later.throttled_usec - earlier.throttled_usec
    if throttled < 0 or periods < throttled or usec < 0 {
      ticks[to].restarts = 1
      continue
    }

    for t in from..to { ticks[t].covered = tick }
    var throttled_so_far = 0, usec_so_far = 0
    for period in 1..=periods {
      t = from + (period * (to - from)).ceil_div(periods) - 1
      ticks[t].periods += 1
      if (throttled_so_far + 1) * periods > period * throttled { continue }
      throttled_so_far += 1
      ticks[t].throttled += 1
      while (usec_so_far + 1) * throttled <= throttled_so_far * usec {
        usec_so_far += 1
        ticks[t].usec += 1
      }
    }

    for rest in usec_so_far + 1..=usec {
      ticks[from + (rest * (to - from)).ceil_div(usec) - 1].usec += 1
    }
  }

  ticks
}

fn model_history(known: Map<Int, Counters>, question: Question) -> List<Tally> {
  ticks = model_ticks(known)
  var intervals = List<Tally>()
  for t in question.start..question.start + question.length {
    if t == question.start or t % question.resolution == 0 { intervals.push(Tally {}) }
    edit interval = intervals[intervals.size - 1]
    interval.periods += ticks[t].periods
    interval.throttled += ticks[t].throttled
    interval.usec += ticks[t].usec
    interval.covered += ticks[t].covered
    interval.scrapes += ticks[t].scrapes
    interval.restarts += ticks[t].restarts
  }

  intervals
}

fn answer(state: State, question: Question) -> List<Tally> {
  grid = Grid {
    start: question.start * tick,
    end: (question.start + question.length) * tick,
    resolution: question.resolution * tick,
  }

  history_of(Frozen.of(copy state), "web", grid).map(it => {
    Tally {
      periods: Int(it.periods),
      throttled: Int(it.throttled_periods),
      usec: Int(it.throttled_usec),
      covered: it.covered_usec,
      scrapes: it.scrapes,
      restarts: it.restarts,
    }
  })
}

test "a history agrees with a model, whatever order the snapshots come in" (
  steps: List<Step>,
  last: Question,
) {
  var state = State.new(), known = Map<Int, Counters>()
  for step in steps {
    match step {
      :rise(scrape) | :arbitrary(scrape) => {
        counters = counters_of(scrape, follows_trend: step is :rise(_))
        if scrape.is_ours {
          _ = state.record("web", scrape.at * tick, counters)
          _ = known.get_or_insert(scrape.at, counters)
        } else {
          for neighbor in ["we", "web2"] { _ = state.record(neighbor, scrape.at * tick, counters) }
        }
      }
      :ask(question) => expect answer(state, question) == model_history(known, question)
    }

    expect answer(state, last) == model_history(known, last)
  }
}

test "an excerpt has the same intervals as the whole history" (
  scrapes: List<(Scrape, Bool)>,
  question: Question,
) {
  var state = State.new()
  for (scrape, follows_trend) in scrapes {
    container = if scrape.is_ours { "web" } else { "web2" }
    _ = state.record(container, scrape.at * tick, counters_of(scrape, follows_trend))
  }

  seen = state.next_container("", "") else return
  grid = Grid {
    start: question.start * tick,
    end: (question.start + question.length) * tick,
    resolution: question.resolution * tick,
  }

  frozen = Frozen.of(state)
  (excerpt, whole) = (excerpt_of(frozen, seen, grid), history_of(frozen, seen.container, grid))
  expect excerpt.end() <= whole.size
  expect List.filled_by(whole.size, i => excerpt.at(i)) == whole
}

test "only a container's life is worked out, in whole days if it's long and they're cached" {
  month = Grid { start: 0, end: 28 * day_length, resolution: day_length }
  brief = Seen { container: "web", first: 5 * tick, last: 6 * tick }
  expect around_life(brief, month) == Grid { ..month, start: 5 * tick, end: 6 * tick + 1 }
  expect around_life(brief, Grid { ..month, end: 5 * tick }) is none
  expect around_life(brief, Grid { ..month, start: 6 * tick + 1 }) is none

  long = Seen { ..brief, last: 9 * tick }
  expect around_life(long, month) == Grid { ..month, start: day_length, end: 3 * day_length }
  fine = Grid { ..month, resolution: finest_cached - 1 }
  expect around_life(long, fine) == Grid { ..fine, start: 5 * tick, end: 9 * tick + 1 }
}

// The server cancels a read whose client has hung up.
test "no history is worked out for a request that was canceled" (question: Question) {
  tasks.cancel_when(
    () => {
      _ = tasks.sleep(1h)
      expect answer(State.new(), question) fails error.Error { status: 503, .. }
    },
    () => {},
  )
}
