import ./snapshot { Count, Counters }

fn at(
  time: Instant,
  periods: Count,
  throttled_periods: Count,
  throttled_usec: Count = 0,
) -> Snapshot {
  Snapshot { at: time, counters: Counters { periods, throttled_periods, throttled_usec } }
}

test "missed scrapes are reconstructed" {
  intervals = apportion([at(0, 0, 0), at(10, 100, 1), at(40, 400, 299)], [0, 10, 20, 30, 40])
  expect intervals.map(usage => usage.periods) == [100, 100, 100, 100]
  expect intervals.map(usage => usage.throttled_periods) == [1, 99, 99, 100]
  expect intervals.map(usage => usage.scrapes) == [1, 1, 0, 0]
  expect intervals.all(usage => usage.covered_usec == 10)
}

test "a restart is counted where its series begins, and nothing is counted across it" {
  snapshots = [at(0, 50, 5), at(5, 60, 6), at(20, 7, 7), at(30, 9, 8)]
  expect apportion(snapshots, [0, 10, 20, 30]) == [
    Usage {
      periods: 10,
      throttled_periods: 1,
      covered_usec: 5,
      scrapes: 2,
      lowest_percent: 10,
      highest_percent: 10,
    },
    Usage {},
    Usage {
      periods: 2,
      throttled_periods: 1,
      covered_usec: 10,
      scrapes: 1,
      restarts: 1,
      lowest_percent: 50,
      highest_percent: 50,
    },
  ]
}

test "nothing is made up before the first snapshot or after the last" {
  expect apportion([], [0, 10]) == [Usage {}]
  expect apportion([at(5, 9, 9)], [0, 10]) == [Usage { scrapes: 1 }]
  intervals = apportion([at(15, 9, 9), at(25, 19, 9)], [0, 10, 20, 30, 40])
  expect intervals.map(usage => usage.covered_usec) == [0, 5, 5, 0]
  expect intervals.map(usage => usage.periods) == [0, 5, 5, 0]
}

test "several series in one interval can add up to more than an Int holds" {
  most = Int.max_value()
  snapshots = [at(0, 0, 0), at(1, most, most), at(2, 0, 0), at(3, most, most)]
  expect apportion(snapshots, [0, 10])[0].throttled_periods == i128(most) * 2
}

// The second gap's one period falls in its last microsecond, and the third gap is idle.
test "only the gaps that give an interval periods bound its percent" {
  snapshots = [at(0, 0, 0), at(5, 30, 10), at(12, 31, 11), at(15, 31, 11), at(20, 40, 15)]
  expect apportion(snapshots, [0, 10, 20])
      .map(it => (Int(it.lowest_percent), Int(it.highest_percent)))
    == [(33, 33), (44, 100)]
}
