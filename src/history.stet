// Works out a container's history by joining its days, which come from the cache or the store.
part history/cache, history/excerpts, history/reading
part proofs/cache, proofs/excerpts, proofs/history

import error
import json { Json }
import tasks
import server/cached
import server/store
import ./grid { day_length, Grid }
import ./snapshot { Container, Snapshot }
import ./state { Fingerprint, Seen, State, max_read_at_once }
import ./usage { Column, Excerpt, Usage, give_the_same, in_order, rise }

// Whether there's an item for each of the grid's intervals, which shows what the snapshots give it.
pub spec fn is_history(intervals: [Usage], snapshots: [Snapshot], grid: Grid) -> Bool {
  intervals.size == grid.interval_count()
    and (every i in 0..intervals.size {
      intervals[i].has_percents_of(snapshots, grid.edge(i), grid.edge(i + 1))
    })
    and every column: Column {
      every i in 0..intervals.size {
        intervals[i].amount(column) == rise(snapshots, column, grid.edge(i), grid.edge(i + 1))
      }
    }
}

// Returns the usage in each of the grid's intervals. It goes a day at a time, so that a range that
// moves with the clock reuses cached days.
pub fn history_of(state: Frozen<State>, container: Container, grid: Grid) -> List<Usage> {
  claim if succeeds and cache_was_right() {
    is_history(result, state.snapshots_of(container), grid)
  }

  spec all = state.snapshots_of(container)
  days = grid.days()
  var intervals = List<Usage>()
  for done, day in days {
    invariant done > 0 or intervals.is_empty()
    invariant if done > 0 and cache_was_right() {
      is_history(intervals, all, Grid { ..grid, end: days[done - 1].end })
    }

    // The store only notices a hang-up if it has to wait.
    if tasks.is_canceled() { fail error.stopped("the request was canceled") }

    splits_interval = day.start != grid.start and day.start % grid.resolution != 0
    next = cached_or_read(state, container, day)
    spec earlier = intervals
    join(edit intervals, next, splits_interval)
    prove if done > 0 and cache_was_right() {
      is_history(intervals, all, Grid { ..grid, end: day.end })
    } by {
      joins_up(all, Grid { ..grid, end: day.start }, day, earlier, next, intervals)
    }
  }

  intervals
}

// With `splits_interval`, the first of `next` is the rest of the last of `intervals`.
fn join(edit intervals: List<Usage>, next: [Usage], splits_interval: Bool) {
  claim is_joined(intervals, old intervals, next, splits_interval)
  claim every column: Column {
    intervals.sum(it => it.amount(column))
      == (old intervals).sum(it => it.amount(column)) + next.sum(it => it.amount(column))
  }

  if splits_interval {
    intervals[intervals.size - 1].extend(next[0])
    intervals.extend(next[1..])
  } else {
    intervals.extend(next)
  }
}
