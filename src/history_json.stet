// Writes histories as JSON, in pieces that can be sent as they're ready: the opening, an item for
// each container with commas between, and the closing.
import json
import ./grid { Grid }
import ./snapshot
import ./usage { Usage }

pub fn opening(grid: Grid) -> Text {
  edges = json.encode(grid.edges().map(edge => snapshot.timestamp_of(edge)))
  "\{\"edges\":{edges},\"histories\":["
}

pub const closing = "]}"

// This has a column for each field, which takes a fraction of the space of an object for each
// interval. It's written by hand because the library would put an i128 in quotes.
pub fn item(container: Str, intervals: [Usage]) -> Text {
  var text = "\{\"container\":{json.quote(container)}"
  add_column(edit text, "periods", intervals, it => if_covered(it, it.periods))
  add_column(edit text, "throttled_periods", intervals, it => if_covered(it, it.throttled_periods))
  add_column(edit text, "throttled_usec", intervals, it => if_covered(it, it.throttled_usec))
  add_column(edit text, "covered_usec", intervals, it => i128(it.covered_usec))
  add_column(edit text, "scrapes", intervals, it => i128(it.scrapes))
  add_column(edit text, "restarts", intervals, it => i128(it.restarts))
  text + "}"
}

// A 0 would say that the container wasn't throttled, when nothing is known.
fn if_covered(usage: Usage, amount: i128) -> i128? {
  claim (result is none) == (usage.covered_usec == 0)
  claim result is none or result == amount

  if usage.covered_usec > 0 { amount } else { none }
}

fn add_column(edit text: Text, name: Str, intervals: [Usage], cell: fn(Usage) -> i128?) {
  text.add(",\"{name}\":[")
  for i, usage in intervals {
    if i > 0 { text.push(',') }
    if cell(usage) is some(amount) { text.add("{amount}") } else { text.add("null") }
  }

  text.push(']')
}
