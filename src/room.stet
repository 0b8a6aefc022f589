// Shares out the memory for histories and reports, so that readers take turns when there isn't
// enough for all.
//
// With `least_memory` or more, a small read finds room whatever one other reader holds:
// - A reader gets only its share of a pool, unless it has a single request that's larger.
// - Such requests can fill only `bodies` and `responses`, and a small read waits for neither. Its
//   body needs no room there, and its response can use `spare`.
// - Whatever goes in `first_chunks` or `spare` fits in what one reader's share leaves.
import error
import runtime
import server/slots
import ./access { Reader }
import ./grid { Grid }

// A response holds one container's intervals and their JSON at a time, along with its compressor
// and the snapshots that it's reading. These are a little over what was measured.
const bytes_per_response = 1 << 20
const bytes_per_interval = 400

// A report holds one container's intervals and episodes at a time, which fit in the same room. It
// also keeps these for each container and episode that it may list.
const bytes_per_container = 1_000
const bytes_per_episode = 150

// A body of this size takes no more memory than a URL may, so it doesn't wait for room.
pub const max_small_body = 8 << 10

// The chunk that takes a body past that size may be much larger. This is a little over what was
// measured.
const bytes_for_first_chunks = 96 << 10

const least_memory = 128_000_000
const assumed_memory = 2 << 30  // if the system doesn't say

// It's long because a response keeps its room until the client has read it.
const longest_wait = 5m

// Each pool has its own part of the memory limit. A request that needs several takes them in this
// order. A response is either histories or a report.
table Pool     | divisor: Int {
  first_chunks | 32
  bodies       | 16
  responses    | 4
  spare        | 16
}

fn Pool.size(self, memory: Int) -> Int { memory / @divisor }

// This isn't all of it, so that a dashboard that has stopped reading can't hold up the others.
fn Pool.reader_share(self, memory: Int) -> Int { @size(memory) * 3 / 4 }

fn Pool.left_for_others(self, memory: Int) -> Int { @size(memory) - @reader_share(memory) }

const max_small_response = Pool.spare.left_for_others(least_memory)

claim every memory: Size {
  if memory >= least_memory {
    bytes_for_first_chunks <= Pool.first_chunks.left_for_others(memory)
      and max_small_response <= Pool.spare.left_for_others(memory)
  }
}

expect max_small_response == 2_000_000  // NOTES.md and README.md go by this.

// Waits until there's room for a body and the names in it, and holds it while `work` runs.
pub fn for_body(reader: Reader, body_size: Size, work: fn() fails error.Error) {
  if body_size <= max_small_body { work() } else { hold(:bodies, reader, 2 * body_size, work) }
}

// The same, for reading enough of a body to tell whether it's small.
pub fn for_first_chunks(reader: Reader, work: fn() fails error.Error) {
  hold(:first_chunks, reader, bytes_for_first_chunks, work)
}

// The same, for any number of histories on this grid.
pub fn for_histories(reader: Reader, grid: Grid, work: fn() fails error.Error) {
  hold_response(reader, response_bytes(grid), work)
}

// The same, for a report that lists up to this many containers, and episodes of each.
pub fn for_report(
  reader: Reader,
  grid: Grid,
  containers: Size,
  episodes_each: Size,
  work: fn() fails error.Error,
) {
  listed = containers * (bytes_per_container + episodes_each * bytes_per_episode)
  hold_response(reader, response_bytes(grid) + listed, work)
}

fn response_bytes(grid: Grid) -> Size {
  bytes_per_response + grid.interval_count() * bytes_per_interval
}

fn hold_response(reader: Reader, bytes: Size, work: fn() fails error.Error) {
  if bytes <= max_small_response {
    hold_small_response(reader, bytes, work)
  } else {
    hold(:responses, reader, bytes, work)
  }
}

// It uses `responses` only if that has room at once, since a stalled reader may keep that full for
// minutes. Otherwise it takes its turn for `spare`.
fn hold_small_response(reader: Reader, bytes: Size, work: fn() fails error.Error) {
  had_room = try_hold(:responses, reader, bytes, patience: 0s, work)
  if not had_room { hold(:spare, reader, bytes, work) }
}

fn hold(pool: Pool, reader: Reader, bytes: Size, work: fn() fails error.Error) {
  // A request that never gets its turn fails.
  claim if succeeds { try_hold returned true }

  if not try_hold(pool, reader, bytes, longest_wait, work) {
    fail error.unavailable("too many histories are being read", code: "busy")
  }
}

// Returns false, without running `work`, if either of its queues takes longer than `patience`.
fn try_hold(
  pool: Pool,
  reader: Reader,
  bytes: Size,
  patience: Duration,
  work: fn() fails error.Error,
) -> Bool {
  claim if succeeds and result { slots.run_when_free_by_size<()> returned some(_) }

  memory = runtime.read(:memory_limit) else assumed_memory
  (for_one, for_all) = (pool.reader_share(memory), pool.size(memory))
  slots.run_when_free_by_size("{pool.name} of {reader.id}", bytes, for_one, patience, () => {
    slots.run_when_free_by_size(pool.name, bytes, for_all, patience, work) is not none
  }) else false
}
