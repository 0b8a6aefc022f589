// Works out a container's history from the store.
import server/store
import ./grid { Grid }
import ./snapshot { Container }
import ./spread { Counter }
import ./state { State }
import ./usage { Usage }

// Returns the usage in each of the grid's intervals. It goes a day at a time, so that it holds only
// one day's snapshots in memory.
pub fn history_of(state: Frozen<State>, container: Container, grid: Grid) -> List<Usage> {
  var intervals = List<Usage>()
  for day in grid.days() {
    splits_interval = day.start != grid.start and day.start % grid.resolution != 0
    join(edit intervals, work_out(state, container, day), splits_interval)
  }

  intervals
}

// With `splits_interval`, the first of `next` is the rest of the last of `intervals`.
fn join(edit intervals: List<Usage>, next: [Usage], splits_interval: Bool) {
  claim every counter: Counter {
    intervals.sum(it => it.amount(counter))
      == (old intervals).sum(it => it.amount(counter)) + next.sum(it => it.amount(counter))
  }

  if splits_interval {
    intervals[intervals.size - 1].extend(next[0])
    intervals.extend(next[1..])
  } else {
    intervals.extend(next)
  }
}

fn work_out(state: Frozen<State>, container: Container, grid: Grid) -> List<Usage> {
  store.read_state(copy state, rows => {
    usage.apportion(rows.snapshots_around(container, grid.start, grid.end), grid.edges())
  })
}
