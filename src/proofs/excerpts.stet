// Why an excerpt has the same intervals as the whole history.
part of history

// A part of the range gives the whole history, if it only leaves out time beyond the snapshots.
proof fn the_rest_is_empty(excerpt: Excerpt, snapshots: [Snapshot], part: Grid, grid: Grid) {
  require in_order(snapshots), is_history(excerpt.intervals, snapshots, part)
  require part.resolution == grid.resolution, grid.start <= part.start, part.end <= grid.end
  require part.start == grid.start or every it in snapshots { part.start <= it.at }
  require part.end == grid.end or every it in snapshots { it.at < part.end }
  require excerpt.skipped == part.start / grid.resolution - grid.start / grid.resolution
  claim is_excerpt(excerpt, snapshots, grid)

  prove every column: Column {
    every i in 0..grid.interval_count() {
      excerpt.amount(i, column) == rise(snapshots, column, grid.edge(i), grid.edge(i + 1))
    }
  } by {
    adds_nothing_outside(snapshots, part, grid, column, grid.edge(i))
    adds_nothing_outside(snapshots, part, grid, column, grid.edge(i + 1))
  }

  prove every i in 0..excerpt.intervals.size {
    excerpt.intervals[i].has_percents_of(
      snapshots,
      grid.edge(excerpt.skipped + i),
      grid.edge(excerpt.skipped + i + 1),
    )
  } by {
    usage.gaps_join_up(snapshots, grid.edge(excerpt.skipped + i), part.edge(i), part.edge(i + 1))
    usage.gaps_join_up(
      snapshots,
      grid.edge(excerpt.skipped + i),
      part.edge(i + 1),
      grid.edge(excerpt.skipped + i + 1),
    )
  }
}

proof fn adds_nothing_outside(
  snapshots: [Snapshot],
  part: Grid,
  grid: Grid,
  column: Column,
  at: Int,
) {
  require in_order(snapshots), grid.start <= at <= grid.end
  require part.start == grid.start or every it in snapshots { part.start <= it.at }
  require part.end == grid.end or every it in snapshots { it.at < part.end }
  claim rise(snapshots, column, at, at.clamp(part.start, part.end)) == 0
}
