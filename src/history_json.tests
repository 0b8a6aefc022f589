import ./grid { day_length }
import ./history
import ./model { Point, Question, Reading, Scrape, Spacing }
import ./snapshot { Container, Counters }
import ./state { State, max_read_at_once }

fn record(edit state: State, container: Container, reading: Reading) -> Bool {
  counters = Counters {
    periods: reading.periods,
    throttled_periods: reading.throttled,
    throttled_usec: reading.usec,
  }

  state.record(container, reading.at, counters) is :stored
}

fn expect_model(state: State, readings: [Reading], start: Int, end: Int, resolution: Int) {
  grid = Grid { start, end, resolution }
  shown = item("web", history.history_of(Frozen.of(copy state), "web", grid))
  expect opening(grid) + shown + closing == model.body("web", readings, start, end, resolution)
}

type Scrapes = List<Scrape> where it.size <= 8

// Asking after each snapshot leaves days in the cache for the next one to make stale.
test "a history's JSON agrees with the model, to the microsecond" (
  spacing: Spacing,
  scrapes: Scrapes,
  question: Question,
) {
  var state = State.new(), readings = List<Reading>()
  (start, end) = question.range(spacing)
  for scrape in scrapes {
    reading = scrape.reading(spacing)
    if record(edit state, "web", reading) { readings.push(reading) }
    expect_model(state, readings, start, end, spacing.micros)
  }
}

// Generated cases seldom put a snapshot and an end of the range at the same midnight.
test "every choice of snapshots and ranges within a microsecond of two midnights" {
  spacing = each(Spacing.five_hours, Spacing.under_a_day, Spacing.one_day)
  times = [1, 2].flat_map(
    day => [-1, 0, 1].map(nudge => Point { day, mark: :midnight, nudge }.micros(spacing))
  )
  var state = State.new(), readings = List<Reading>()
  for i, at in times {
    if each(false, true) { continue }
    n = (i % 4 + 1) * 3  // The fifth starts a new series.
    readings.push(Reading { at, periods: n * 2, throttled: n, usec: n * 5 })
    expect record(edit state, "web", readings[readings.size - 1])
  }

  for i, start in times {
    for end in times[i + 1..] { expect_model(state, readings, start, end, spacing.micros) }
  }
}

test "counters that add up to more than an Int holds are exact, in the cache too" {
  (most, midnight) = (Int.max_value(), day_length)
  var state = State.new()
  for i, n in [0, most, 0, most] {
    _ = record(edit state, "web", Reading { at: midnight + i, periods: n, throttled: n, usec: n })
  }

  day = Grid { start: midnight, end: midnight + day_length, resolution: day_length }
  for _ in 0..2 {
    expect item("web", history.history_of(Frozen.of(copy state), "web", day))
      == `{"container":"web","periods":[18446744073709551614],`
        + `"throttled_periods":[18446744073709551614],"throttled_usec":[18446744073709551614],`
        + `"covered_usec":[2],"scrapes":[4],"restarts":[1]}`
  }
}

// They're a microsecond apart, so most parts of their day have none.
test "snapshots that are too many to read at once give the same history" {
  (first, count) = (day_length + 77, 2 * max_read_at_once + 1)
  var state = State.new(), readings = List<Reading>()
  for i in 0..count {
    n = i % 5_000  // Some start a new series.
    readings.push(Reading { at: first + i, periods: n * 2, throttled: n, usec: n * 3 })
    expect record(edit state, "web", readings[i])
  }

  expect_model(state, readings, day_length, 2 * day_length, day_length)
  for length in [max_read_at_once, max_read_at_once + 1, count] {
    for resolution in [1_024, 3_001] {
      expect_model(state, readings, first, first + length, resolution)
    }
  }
}
