// What a scraper reads from a container.
import error
import time

pub type Container = Text where 1 <= it.size <= 512

// Microseconds since 1970, up to the end of the year 9999.
pub type Instant = Int where 0 <= it <= 253_402_300_799_999_999

pub type Count = Int where it >= 0

// The cumulative counters in a cgroup's cpu.stat.
pub data Counters { periods: Count, throttled_periods: Count, throttled_usec: Count }
  where throttled_periods <= periods

pub data Snapshot { at: Instant, counters: Counters }

// Drops anything finer than a microsecond.
pub fn instant_in(field: Str, timestamp: time.Timestamp) -> Instant {
  error.check_field(field, Instant.of(timestamp.moment().micros()), "can't be before 1970")
}

pub fn timestamp_of(instant: Instant) -> time.Timestamp {
  claim result.moment().micros() == instant

  time.Timestamp.of(Moment.checked_from_micros(instant) else panic("a Moment holds any Instant"))
}
