// Shares out the memory for histories and reports, so that readers take turns when there isn't
// enough for all.
import error
import runtime
import server/slots
import ./access { Reader }
import ./grid { Grid }

// A response holds one container's intervals and their JSON at a time, along with its compressor
// and the snapshots that it's reading. These are a little over what was measured.
const bytes_per_response = 1 << 20
const bytes_per_interval = 400

// A report holds one container's intervals and episodes at a time, which fit in the same room. It
// also keeps these for each container and episode that it may list.
const bytes_per_container = 1_000
const bytes_per_episode = 150

const assumed_memory = 2 << 30  // if the system doesn't say

// It's long because a response keeps its room until the client has read it.
const longest_wait = 5m

// Each pool has its own part of the memory limit. A request that needs both takes them in this
// order.
table Pool  | divisor: Int {
  requests  | 16
  responses | 4
}

// Waits until there's room for a body and the names in it, and holds it while `work` runs.
pub fn for_request(reader: Reader, body_size: Size, work: fn() fails error.Error) {
  hold(:requests, reader, 2 * body_size, work)
}

// The same, for a response on this grid.
pub fn for_response(reader: Reader, grid: Grid, work: fn() fails error.Error) {
  hold(:responses, reader, response_bytes(grid), work)
}

// The same, for a report that lists up to this many containers, and episodes of each.
pub fn for_report(
  reader: Reader,
  grid: Grid,
  containers: Size,
  episodes_each: Size,
  work: fn() fails error.Error,
) {
  listed = containers * (bytes_per_container + episodes_each * bytes_per_episode)
  hold(:responses, reader, response_bytes(grid) + listed, work)
}

fn response_bytes(grid: Grid) -> Size {
  bytes_per_response + grid.interval_count() * bytes_per_interval
}

fn hold(pool: Pool, reader: Reader, bytes: Size, work: fn() fails error.Error) {
  for_all = (runtime.read(:memory_limit) else assumed_memory) / pool.divisor

  // So that a dashboard that has stopped reading can't hold up all of the others.
  for_one = for_all * 3 / 4
  take_turn("{pool.name} of {reader.id}", bytes, for_one, () => {
    take_turn(pool.name, bytes, for_all, work)
  })
}

fn take_turn(queue: Str, bytes: Size, max_bytes: Size, work: fn() fails error.Error) {
  // A request that never gets its turn fails, whichever queue it's in.
  claim if succeeds { slots.run_when_free_by_size<()> returned some(_) }

  slots.run_when_free_by_size(queue, bytes, max_bytes, longest_wait, work)
    else fail error.unavailable("too many histories are being read", code: "busy")
}
