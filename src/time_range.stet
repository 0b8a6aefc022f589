// Reads the `from`, `to` and `resolution` that a history or a report is asked for.
import error
import time
import ./grid { day_length, Grid, Resolution }
import ./snapshot { Instant }

const max_days = 400
const max_intervals = 100_000
const digits = ascii_set("0123456789")

// A Timestamp drops the digits after the ninth, so the text is kept beside it.
pub type WrittenTime { written: Text, timestamp: time.Timestamp }

pub WrittenTime is Shown, FromText {
  misfit = "must be a date and time, such as 2026-01-02T03:04:05Z"

  fn text(self) -> Text { @written }

  fn read(text: Str) -> WrittenTime? {
    timestamp = time.Timestamp.parse(text) catch _ { return none }
    WrittenTime { written: text, timestamp }
  }
}

// Trailing zeros don't count.
fn WrittenTime.has_digits_past_nanoseconds(self) -> Bool {
  after_point = @written.cut('.').1 else return false
  fraction = after_point.bytes[..after_point.skip(0, digits)]
  fraction.size > 9 and fraction[9..].any(digit => digit != '0')
}

pub fn grid_for(from: WrittenTime, to: WrittenTime, resolution_text: Str) -> Grid {
  // A range is served exactly as it was asked for, or else refused.
  claim if succeeds {
    is_exactly(result.start, from) and is_exactly(result.end, to)
  }

  claim if succeeds {
    result.end - result.start <= max_days * day_length and result.interval_count() <= max_intervals
  }

  (start, end) = (exact_instant("from", from), exact_instant("to", to))
  if end <= start { refuse("to", "must be after from") }
  if end - start > max_days * day_length { refuse("to", "must be within {max_days} days of from") }

  resolution = error.check_field(
    "resolution",
    parse_resolution(resolution_text),
    "must be a positive length of time, such as 100ms, 5m or 1d",
  )
  grid = Grid { start, end, resolution }
  if grid.interval_count() > max_intervals {
    refuse("resolution", "would make more than {max_intervals} intervals")
  }

  grid
}

spec fn is_exactly(instant: Int, asked: WrittenTime) -> Bool {
  (seconds, nanos) = asked.timestamp.to_parts()
  instant * 1_000 == seconds * 1_000_000_000 + nanos
}

// Rounding would answer for another range than the one that was asked for.
fn exact_instant(field: Str, asked: WrittenTime) -> Instant {
  timestamp = asked.timestamp
  if time.Timestamp.of(timestamp.moment()) != timestamp or asked.has_digits_past_nanoseconds() {
    refuse(field, "can't be finer than a microsecond")
  }

  snapshot.instant_in(field, timestamp)
}

fn parse_resolution(text: Str) -> Resolution? {
  duration = try time.parse_duration(text)
  Resolution.of(duration.micros())
}

fn refuse(field: Str, reason: error.Sentence) {
  fail error.with_field(error.bad_request(reason), field)
}
