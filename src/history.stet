// Works out a container's history from the store.
import json { Json }
import server/cached
import server/store
import ./grid { day_length, Grid }
import ./snapshot { Container, Snapshot }
import ./state { Fingerprint, State }
import ./usage { Column, Usage, rise }

// Finer days would crowd the cache, and save little, since they have few snapshots to an interval.
const finest_cached = 300_000_000  // five minutes

// Whether there's an item for each of the grid's intervals, which shows what the snapshots give it.
pub spec fn is_history(intervals: [Usage], snapshots: [Snapshot], grid: Grid) -> Bool {
  intervals.size == grid.interval_count() and every column: Column {
    every i in 0..intervals.size {
      intervals[i].amount(column) == rise(snapshots, column, grid.edge(i), grid.edge(i + 1))
    }
  }
}

// Returns the usage in each of the grid's intervals. It goes a day at a time, so that it holds only
// one day's snapshots in memory, and so that a range that moves with the clock reuses cached days.
pub fn history_of(state: Frozen<State>, container: Container, grid: Grid) -> List<Usage> {
  var intervals = List<Usage>()
  for day in grid.days() {
    splits_interval = day.start != grid.start and day.start % grid.resolution != 0
    join(edit intervals, day_of(state, container, day), splits_interval)
  }

  intervals
}

// With `splits_interval`, the first of `next` is the rest of the last of `intervals`.
fn join(edit intervals: List<Usage>, next: [Usage], splits_interval: Bool) {
  claim every column: Column {
    intervals.sum(it => it.amount(column))
      == (old intervals).sum(it => it.amount(column)) + next.sum(it => it.amount(column))
  }

  if splits_interval {
    intervals[intervals.size - 1].extend(next[0])
    intervals.extend(next[1..])
  } else {
    intervals.extend(next)
  }
}

// All that a day's intervals depend on. A late snapshot makes it another question, so an entry is
// never stale and nothing has to evict it.
data DayKey is Json { container: Text, day: Grid, snapshots: Fingerprint }

fn day_of(state: Frozen<State>, container: Container, day: Grid) -> List<Usage> {
  is_whole_day = day.end - day.start == day_length
  if not is_whole_day or day.resolution < finest_cached { return work_out(state, container, day) }

  snapshots = store.read_state(copy state, rows => rows.fingerprint(container, day.start, day.end))
  if snapshots.count == 0 { return work_out(state, container, day) }  // That costs next to nothing.

  key = DayKey { container, day, snapshots }
  cached.any_answer("days", 24h, key, () => work_out(state, container, day))
}

fn work_out(state: Frozen<State>, container: Container, grid: Grid) -> List<Usage> {
  claim if succeeds { is_history(result, state.snapshots_of(container), grid) }

  store.read_state(copy state, rows => from_rows(rows, container, grid))
}

fn from_rows(state: State, container: Container, grid: Grid) -> List<Usage> {
  claim is_history(result, state.snapshots_of(container), grid)

  nearby = state.snapshots_around(container, grid.start, grid.end)
  edges = grid.edges()

  spec all = state.snapshots_of(container)
  prove every column: Column {
    every i in 0..edges.size - 1 {
      rise(nearby, column, edges[i], edges[i + 1]) == rise(all, column, edges[i], edges[i + 1])
    }
  } by {
    usage.nearby_are_enough(nearby, all, grid.start, grid.end, column, edges[i], edges[i + 1])
  }

  usage.apportion(nearby, edges)
}
