// Shares out the memory for histories, so that readers take turns when there isn't enough for all.
import error
import runtime
import server/slots
import ./access { Reader }
import ./grid { Grid }

// A response holds one container's intervals and their JSON at a time, along with its compressor
// and the snapshots that it's reading. These are a little over what was measured.
const bytes_per_response = 1 << 20
const bytes_per_interval = 400

const assumed_memory = 2 << 30  // if the system doesn't say

// It's long because a response keeps its room until the client has read it.
const longest_wait = 5m

// Waits until there's room for a response on this grid, and holds it while `respond` runs.
pub fn with_room_for(reader: Reader, grid: Grid, respond: fn() fails error.Error) {
  bytes = bytes_per_response + grid.interval_count() * bytes_per_interval
  for_all = (runtime.read(:memory_limit) else assumed_memory) / 4

  // So that a dashboard that has stopped reading can't hold up all of the others.
  for_one = for_all * 3 / 4
  take_turn("histories for {reader.id}", bytes, for_one, () => {
    take_turn("histories", bytes, for_all, respond)
  })
}

fn take_turn(queue: Str, bytes: Size, max_bytes: Size, respond: fn() fails error.Error) {
  slots.run_when_free_by_size(queue, bytes, max_bytes, longest_wait, respond)
    else fail error.unavailable("too many histories are being read", code: "busy")
}
