// Reads a range from the store, a bounded number of snapshots at a time.
part of history

// Works out a range from the store. Unlike `read_in_halves`, it's called just once for the whole
// range, so `read_through_cache` can claim which range that is.
fn read_uncached(state: Frozen<State>, container: Container, grid: Grid) -> List<Usage> {
  claim if succeeds { is_history(result, state.snapshots_of(container), grid) }

  read_in_halves(state, container, grid)
}

// A range with too many snapshots for one read is halved until its parts have few enough.
fn read_in_halves(state: Frozen<State>, container: Container, grid: Grid) -> List<Usage> {
  decreases grid.end - grid.start
  claim if succeeds { is_history(result, state.snapshots_of(container), grid) }

  at_once = store.read_state(copy state, rows => try_read_at_once(rows, container, grid))
  if take at_once is some(intervals) { return intervals }

  middle = (grid.start + grid.end) / 2
  (first, second) = (Grid { ..grid, end: middle }, Grid { ..grid, start: middle })
  var intervals = read_in_halves(state, container, first)
  next = read_in_halves(state, container, second)
  spec earlier = intervals
  join(edit intervals, next, splits_interval: middle % grid.resolution != 0)
  proof joins_up(state.snapshots_of(container), first, second, earlier, next, intervals)
  intervals
}

// Returns none if the range has too many snapshots to read at once.
fn try_read_at_once(state: State, container: Container, grid: Grid) -> List<Usage>? {
  claim match result {
    some(intervals) => is_history(intervals, state.snapshots_of(container), grid)
    none => grid.end - grid.start >= 2
  }

  if state.count_in(container, grid.start, grid.end) > max_read_at_once { return none }

  spec all = state.snapshots_of(container)
  nearby = state.snapshots_around(container, grid.start, grid.end)
  edges = grid.edges()
  prove every i in 0..edges.size - 1 { give_the_same(nearby, all, edges[i], edges[i + 1]) } by {
    usage.nearby_are_enough(nearby, all, grid.start, grid.end, edges[i], edges[i + 1])
  }

  usage.apportion(nearby, edges)
}
