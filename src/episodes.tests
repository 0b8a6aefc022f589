import ./snapshot { Counters, Snapshot }

// Each pair is the periods and the throttled periods of an interval of ten microseconds.
fn history_with(rises: [(Int, Int)], skipped: Size = 0) -> Excerpt {
  var counters = Counters { periods: 0, throttled_periods: 0, throttled_usec: 0 }
  var snapshots: List<Snapshot> = [Snapshot { at: 0, counters }]
  for (periods, throttled) in rises {
    counters.periods += periods
    counters.throttled_periods += throttled
    snapshots.push(Snapshot { at: snapshots.size * 10, counters })
  }

  Excerpt { skipped, intervals: usage.apportion(snapshots, snapshots.map(it => it.at)) }
}

fn spans(history: Excerpt, threshold: Threshold, min_covered_usec: Int = 0) -> List<(Int, Int)> {
  episodes_in(history, Criteria { threshold, shoulder: threshold, min_covered_usec })
    .map(it => (it.first, it.past))
}

test "the threshold is compared exactly, and an idle interval ends an episode" {
  history = history_with([(600, 149), (600, 150), (600, 450), (0, 0), (1, 1)])
  expect spans(history, 24) == [(0, 3), (4, 5)]
  expect spans(history, 25) == [(1, 3), (4, 5)]
  expect spans(history, 100) == [(4, 5)]

  quarter = 1_000_000_000_000_000_000
  expect spans(history_with([(4 * quarter, quarter - 1), (4 * quarter, quarter)]), 25) == [(1, 2)]
}

test "a run that's too short isn't an episode" {
  history = history_with([(1, 1), (1, 0), (1, 1), (1, 1)], skipped: 7)
  expect spans(history, 25, min_covered_usec: 10) == [(7, 8), (9, 11)]
  expect spans(history, 25, min_covered_usec: 20) == [(9, 11)]
  expect spans(history, 25, min_covered_usec: 21).is_empty()
}

test "the peak is the first interval with the highest percent, once that's rounded down" {
  history = history_with([(1_000, 499), (1_000, 500), (1_000, 509), (10, 0), (10, 10)])
  episodes = episodes_in(history, Criteria { threshold: 25, shoulder: 25, min_covered_usec: 0 })
  expect episodes.map(it => (Int(it.peak_percent), it.peak)) == [(50, 1), (100, 4)]
  expect episodes.map(it => Int(it.usage.throttled_periods)) == [1_508, 10]
  expect total_of(episodes).periods == 3_010
}

test "the worst episodes are shown in order of time, and the earlier wins a tie" {
  history = history_with([(9, 5), (1, 0), (9, 3), (1, 0), (9, 5), (1, 0), (9, 9)])
  episodes = episodes_in(history, Criteria { threshold: 25, shoulder: 25, min_covered_usec: 0 })
  expect worst_of(episodes, 1).map(it => it.first) == [6]
  expect worst_of(episodes, 2).map(it => it.first) == [0, 6]
  expect worst_of(episodes, 3).map(it => it.first) == [0, 4, 6]
  expect worst_of(episodes, 5) == episodes
}

fn history_of_percents(percents: [Int]) -> Excerpt {
  history_with(percents.map(percent => (100, percent)))
}

fn wide_spans(
  history: Excerpt,
  shoulder: Threshold,
  min_covered_usec: Int = 0,
) -> List<(Int, Int)> {
  episodes_in(history, Criteria { threshold: 25, shoulder, min_covered_usec })
    .map(it => (it.first, it.past))
}

test "the shoulder is compared exactly, and an idle interval or the history's end stops it" {
  history =
    history_with([(600, 59), (600, 60), (600, 150), (600, 60), (0, 0), (600, 60)], skipped: 7)
  expect wide_spans(history, 11) == [(9, 10)]
  expect wide_spans(history, 10) == [(8, 11)]
  expect wide_spans(history, 9) == [(7, 11)]
  expect wide_spans(history_of_percents([10, 10, 40, 0, 40, 10, 10]), 10) == [(0, 3), (4, 7)]

  tenth = 400_000_000_000_000_000
  large = history_with([(10 * tenth, tenth - 1), (1, 1), (10 * tenth, tenth)])
  expect wide_spans(large, 10) == [(1, 3)]
}

test "episodes that widen into each other are one, and count no interval twice" {
  history = history_of_percents([10, 40, 15, 50, 12, 50, 9, 30])
  expect wide_spans(history, 16) == [(1, 2), (3, 4), (5, 6), (7, 8)]
  expect wide_spans(history, 15) == [(1, 4), (5, 6), (7, 8)]
  expect wide_spans(history, 10) == [(0, 6), (7, 8)]

  episodes = episodes_in(history, Criteria { threshold: 25, shoulder: 10, min_covered_usec: 0 })
  expect episodes.map(it => (Int(it.peak_percent), it.peak)) == [(50, 3), (30, 7)]
  expect total_of(episodes).throttled_periods == 207
}

test "runs that are too short make no episode between them, but one can widen over them" {
  expect wide_spans(history_of_percents([10, 40, 10, 40, 10]), 10, min_covered_usec: 20).is_empty()

  history = history_of_percents([90, 10, 30, 30, 10, 90])
  episodes = episodes_in(history, Criteria { threshold: 25, shoulder: 10, min_covered_usec: 20 })
  expect episodes.map(it => (it.first, it.past, Int(it.peak_percent), it.peak)) == [(0, 6, 90, 0)]
}
