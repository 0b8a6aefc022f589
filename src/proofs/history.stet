// Why the days join up into one history, and why its intervals add up.
part of history

// A history's intervals add up to what its whole range should show, at any resolution.
pub proof fn a_history_adds_up(
  intervals: [Usage],
  snapshots: [Snapshot],
  grid: Grid,
  column: Column,
) {
  require is_history(intervals, snapshots, grid)
  claim intervals.sum(it => it.amount(column)) == rise(snapshots, column, grid.start, grid.end)

  prove every count in 0..=intervals.size {
    intervals[..count].sum(it => it.amount(column))
      == rise(snapshots, column, grid.start, grid.edge(count))
  }
}

// Whether `whole` is `earlier` and then `next`, with only an interval that they share changed.
spec fn is_joined(whole: [Usage], earlier: [Usage], next: [Usage], splits_interval: Bool) -> Bool {
  shared = if splits_interval { 1 } else { 0 }
  earlier.size >= shared
    and next.size >= shared
    and whole.size == earlier.size + next.size - shared
    and (every i in 0..earlier.size - shared { whole[i] == earlier[i] })
    and (every i in earlier.size..whole.size { whole[i] == next[i - earlier.size + shared] })
    and if splits_interval {
      is_merged(whole[earlier.size - 1], earlier[earlier.size - 1], next[0])
    }
}

spec fn is_merged(whole: Usage, first: Usage, second: Usage) -> Bool {
  whole.lowest_percent == min(first.lowest_percent, second.lowest_percent)
    and whole.highest_percent == max(first.highest_percent, second.highest_percent)
    and every column: Column {
      whole.amount(column) == first.amount(column) + second.amount(column)
    }
}

proof fn joins_up(
  snapshots: [Snapshot],
  first: Grid,
  second: Grid,
  earlier: [Usage],
  next: [Usage],
  whole: [Usage],
) {
  require first.end == second.start, first.resolution == second.resolution
  require is_history(earlier, snapshots, first), is_history(next, snapshots, second)
  require is_joined(whole, earlier, next, second.start % second.resolution != 0)
  claim is_history(whole, snapshots, Grid { ..first, end: second.end })

  shared = if second.start % second.resolution != 0 { 1 } else { 0 }
  both = Grid { ..first, end: second.end }

  // The two grids share an interval unless they meet at a multiple of the resolution.
  prove (second.start - 1) / second.resolution == second.start / second.resolution - 1 + shared

  // The joined grid has the first one's edges, and then the second one's.
  prove (every i in 0..earlier.size { both.edge(i) == first.edge(i) })
    and every i in earlier.size..=whole.size {
      both.edge(i) == second.edge(i - earlier.size + shared)
    }

  if shared == 1 {
    usage.gaps_join_up(snapshots, first.edge(earlier.size - 1), first.end, second.edge(1))
  }
}
