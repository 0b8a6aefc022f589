// How the change between two consecutive snapshots is spread over the gap between them.
//
// Everything comes from one running total, which rises from nothing at the earlier snapshot to the
// whole change at the later one. An interval's share is the difference between that total at its
// two ends, so no rounding is lost, however the time is cut up.
import ./snapshot { Count, Counters, Instant, Snapshot }

pub type Counter = periods | throttled_periods | throttled_usec

pub spec fn value_of(counters: Counters, counter: Counter) -> Int {
  match counter {
    :periods => counters.periods
    :throttled_periods => counters.throttled_periods
    :throttled_usec => counters.throttled_usec
  }
}

// Whether `later` starts a new series. The periods that weren't throttled count as a counter too.
pub spec fn goes_backwards(earlier: Counters, later: Counters) -> Bool {
  later.periods < earlier.periods
    or later.throttled_periods < earlier.throttled_periods
    or later.throttled_usec < earlier.throttled_usec
    or later.periods - later.throttled_periods < earlier.periods - earlier.throttled_periods
}

// The time between two consecutive snapshots of one series, and how much the counters rose in it.
pub data Gap { start: Instant, end: Instant, change: Counters } where start < end

// Returns none if the container restarted between the two.
pub fn gap_between(earlier: Snapshot, later: Snapshot) -> Gap? {
  require earlier.at < later.at
  claim (result is none) == goes_backwards(earlier.counters, later.counters)
  claim if result is some(gap) {
    gap.start == earlier.at and gap.end == later.at and every counter: Counter {
      value_of(gap.change, counter)
        == value_of(later.counters, counter) - value_of(earlier.counters, counter)
    }
  }

  periods = try Count.of(later.counters.periods - earlier.counters.periods)
  throttled_periods =
    try Count.of(later.counters.throttled_periods - earlier.counters.throttled_periods)
  throttled_usec = try Count.of(later.counters.throttled_usec - earlier.counters.throttled_usec)
  if throttled_periods > periods { return none }
  Gap {
    start: earlier.at,
    end: later.at,
    change: Counters { periods, throttled_periods, throttled_usec },
  }
}

pub type Percent = u8 where it <= 100

// How many in a hundred of its periods were throttled, rounded down.
pub fn Gap.percent(self) -> Percent {
  proved require @change.periods > 0
  claim result == 100 * @change.throttled_periods / @change.periods

  u8(scale(100, @change.throttled_periods, @change.periods))
}

// How much of a counter's change is taken to have happened by the time `at`. Periods go by the
// clock, throttled periods go by the periods, and throttled time goes by the throttled periods.
pub spec fn Gap.risen(self, counter: Counter, at: Int) -> Int {
  if at <= @start { return 0 }
  if at >= @end { return value_of(@change, counter) }

  periods = fraction(@change.periods, at - @start, @end - @start)
  throttled = fraction(@change.throttled_periods, periods, @change.periods)
  match counter {
    :periods => periods
    :throttled_periods => throttled
    :throttled_usec if @change.throttled_periods > 0 => {
      fraction(@change.throttled_usec, throttled, @change.throttled_periods)
    }
    :throttled_usec => fraction(@change.throttled_usec, at - @start, @end - @start)
  }
}

spec fn fraction(amount: Int, part: Int, whole: Int) -> Int {
  if whole <= 0 { 0 } else { amount * part / whole }
}

// The part of a gap's change that falls from `start` until `end`. Being Counters, it can't be
// negative or have more throttled periods than periods.
pub fn Gap.share(self, start: Instant, end: Instant) -> Counters {
  proved require start <= end
  claim never panics
  claim every counter: Counter {
    value_of(result, counter) == @risen(counter, end) - @risen(counter, start)
  }

  proof only_rises(self, start, end)
  (before, after) = (@risen_by(start), @risen_by(end))
  Counters {
    periods: after.periods - before.periods,
    throttled_periods: after.throttled_periods - before.throttled_periods,
    throttled_usec: after.throttled_usec - before.throttled_usec,
  }
}

fn Gap.risen_by(self, at: Instant) -> Counters {
  claim every counter: Counter { value_of(result, counter) == @risen(counter, at) }

  if at <= @start {
    return Counters { periods: 0, throttled_periods: 0, throttled_usec: 0 }
  }

  if at >= @end { return @change }

  (passed, length) = (at - @start, @end - @start)
  periods = scale(@change.periods, passed, length)
  if @change.throttled_periods == 0 {
    // The kernel adds throttled time when a throttle ends, which may be after its period was
    // counted.
    throttled_usec = scale(@change.throttled_usec, passed, length)
    return Counters { periods, throttled_periods: 0, throttled_usec }
  }

  throttled_periods = scale(@change.throttled_periods, periods, @change.periods)
  throttled_usec = scale(@change.throttled_usec, throttled_periods, @change.throttled_periods)
  Counters { periods, throttled_periods, throttled_usec }
}

fn scale(amount: Count, part: Count, whole: Count) -> Count {
  proved require 0 < whole and part <= whole
  claim result == fraction(amount, part, whole) and result <= amount

  Int(i128(amount) * i128(part) / i128(whole))
}

proof fn only_rises(gap: Gap, start: Int, end: Int) {
  require start <= end
  claim gap.risen(:periods, start) <= gap.risen(:periods, end)
  claim gap.risen(:throttled_periods, start) <= gap.risen(:throttled_periods, end)
  claim gap.risen(:throttled_usec, start) <= gap.risen(:throttled_usec, end)
  claim gap.risen(:throttled_periods, end) - gap.risen(:throttled_periods, start)
    <= gap.risen(:periods, end) - gap.risen(:periods, start)

  length = gap.end - gap.start
  (from, to) = ((start - gap.start).clamp(0, length), (end - gap.start).clamp(0, length))
  Counters { periods, throttled_periods, throttled_usec } = gap.change
  (periods_from, periods_to) = (fraction(periods, from, length), fraction(periods, to, length))

  // Each total is a fraction of the clock or of another total, and so rises when that does.
  fraction_rises(periods, from, to, length)
  fraction_rises(throttled_usec, from, to, length)
  fraction_rises(throttled_periods, periods_from, periods_to, periods)
  fraction_rises(
    throttled_usec,
    fraction(throttled_periods, periods_from, periods),
    fraction(throttled_periods, periods_to, periods),
    throttled_periods,
  )
}

proof fn fraction_rises(amount: Int, from: Int, to: Int, whole: Int) {
  require 0 <= amount and 0 <= from <= to <= whole
  claim 0 <= fraction(amount, from, whole) <= fraction(amount, to, whole) <= amount
  claim if amount <= whole {
    fraction(amount, to, whole) - fraction(amount, from, whole) <= to - from
  }

  claim fraction(amount, 0, whole) == 0
  claim if whole > 0 { fraction(amount, whole, whole) == amount }
}
