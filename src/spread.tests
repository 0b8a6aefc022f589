fn counters(periods: Count, throttled_periods: Count, throttled_usec: Count) -> Counters {
  Counters { periods, throttled_periods, throttled_usec }
}

fn gap_of(earlier: Counters, later: Counters) -> Gap? {
  gap_between(Snapshot { at: 0, counters: earlier }, Snapshot { at: 30, counters: later })
}

fn thirds(change: Counters) -> List<Counters> {
  gap = Gap { start: 0, end: 30, change }
  [gap.share(0, 10), gap.share(10, 20), gap.share(20, 30)]
}

test "any counter that goes backwards is a restart" {
  earlier = counters(10, 4, 100)
  expect gap_of(earlier, earlier)?.change == counters(0, 0, 0)
  expect gap_of(earlier, counters(12, 6, 150))?.change == counters(2, 2, 50)
  expect gap_of(earlier, counters(9, 4, 100)) is none
  expect gap_of(earlier, counters(20, 3, 100)) is none
  expect gap_of(earlier, counters(20, 4, 99)) is none
}

test "more throttled periods than elapsed ones can only be a restart" {
  expect gap_of(counters(10, 4, 100), counters(12, 7, 150)) is none
}

test "a change is spread evenly, and what rounding leaves comes later" {
  expect thirds(counters(10, 5, 500))
    == [counters(3, 1, 100), counters(3, 2, 200), counters(4, 2, 200)]
}

// Spreading each counter by the clock would throttle an interval that has no period.
test "a throttled period and its time go where a period elapsed" {
  gap = Gap { start: 0, end: 60, change: counters(3, 2, 80) }
  expect gap.share(29, 31) == counters(0, 0, 0)
  expect gap.share(39, 41) == counters(1, 1, 40)
}

test "throttled time with no throttled period is spread by the clock" {
  expect thirds(counters(0, 0, 9)) == List.filled(3, counters(0, 0, 3))
}

test "the largest counters don't overflow" {
  most = Int.max_value()
  shares = thirds(counters(most, most, most))
  expect shares[0] == counters(most / 3, most / 3, most / 3)
  expect shares.sum(share => share.throttled_periods) == most
}
