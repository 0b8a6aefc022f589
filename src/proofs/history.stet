// Why the days join up into one history, and why its intervals add up.
part of history

// A history's intervals add up to what its whole range should show, at any resolution.
pub proof fn a_history_adds_up(
  intervals: [Usage],
  snapshots: [Snapshot],
  grid: Grid,
  column: Column,
) {
  require is_history(intervals, snapshots, grid)
  claim intervals.sum(it => it.amount(column)) == rise(snapshots, column, grid.start, grid.end)

  prove every count in 0..=intervals.size {
    intervals[..count].sum(it => it.amount(column))
      == rise(snapshots, column, grid.start, grid.edge(count))
  }
}

// A day that was cached is still right for any later version of the store that gives the same key.
pub proof fn a_cached_day_is_never_stale(
  intervals: [Usage],
  key: DayKey,
  earlier: State,
  later: State,
) {
  require later.grew_from(earlier), key.fits(earlier), key.fits(later)
  require is_history(intervals, earlier.snapshots_of(key.container), key.day)
  claim is_history(intervals, later.snapshots_of(key.container), key.day)

  DayKey { container, day, snapshots } = key
  (had, has) = (earlier.snapshots_of(container), later.snapshots_of(container))
  prove every i in 0..intervals.size { give_the_same(had, has, day.edge(i), day.edge(i + 1)) } by {
    snapshots.settles(had, has, day.start, day.end, day.edge(i), day.edge(i + 1))
  }
}

// The cache keeps both as JSON, which changes no day, and never makes two keys the same.
pub proof fn the_cache_reads_back(key: DayKey, intervals: List<Usage>) {
  claim json.try_decode<DayKey>(json.encode(key)) == key
  claim json.try_decode<List<Usage>>(json.encode(intervals)) == intervals
}

spec fn is_joined(whole: [Usage], earlier: [Usage], next: [Usage], splits_interval: Bool) -> Bool {
  shared = if splits_interval { 1 } else { 0 }
  earlier.size >= shared
    and next.size >= shared
    and whole.size == earlier.size + next.size - shared
    and (every i in 0..earlier.size - shared { whole[i] == earlier[i] })
    and (every i in earlier.size..whole.size { whole[i] == next[i - earlier.size + shared] })
    and (if splits_interval {
      last = earlier.size - 1
      whole[last].lowest_percent == min(earlier[last].lowest_percent, next[0].lowest_percent)
        and whole[last].highest_percent
          == max(earlier[last].highest_percent, next[0].highest_percent)
    })
    and every column: Column {
      every i in 0..whole.size {
        whole[i].amount(column)
          == (if i < earlier.size { earlier[i].amount(column) } else { 0 })
            + (if i >= earlier.size - shared {
              next[i - earlier.size + shared].amount(column)
            } else {
              0
            })
      }
    }
}

proof fn joins_up(
  snapshots: [Snapshot],
  first: Grid,
  second: Grid,
  earlier: [Usage],
  next: [Usage],
  whole: [Usage],
) {
  require first.end == second.start, first.resolution == second.resolution
  require is_history(earlier, snapshots, first), is_history(next, snapshots, second)
  require is_joined(whole, earlier, next, second.start % second.resolution != 0)
  claim is_history(whole, snapshots, Grid { ..first, end: second.end })

  shared = if second.start % second.resolution != 0 { 1 } else { 0 }
  both = Grid { ..first, end: second.end }

  // The two grids share an interval unless they meet at a multiple of the resolution.
  prove (second.start - 1) / second.resolution == second.start / second.resolution - 1 + shared

  // The joined grid has the first one's edges, and then the second one's.
  prove (every i in 0..earlier.size { both.edge(i) == first.edge(i) })
    and every i in earlier.size..=whole.size {
      both.edge(i) == second.edge(i - earlier.size + shared)
    }

  if shared == 1 {
    usage.gaps_join_up(snapshots, first.edge(earlier.size - 1), first.end, second.edge(1))
  }
}

// A part of the range gives the whole history, if it only leaves out time beyond the snapshots.
proof fn the_rest_is_empty(excerpt: Excerpt, snapshots: [Snapshot], part: Grid, grid: Grid) {
  require in_order(snapshots), is_history(excerpt.intervals, snapshots, part)
  require part.resolution == grid.resolution, grid.start <= part.start, part.end <= grid.end
  require part.start == grid.start or every it in snapshots { part.start <= it.at }
  require part.end == grid.end or every it in snapshots { it.at < part.end }
  require excerpt.skipped == part.start / grid.resolution - grid.start / grid.resolution
  claim is_excerpt(excerpt, snapshots, grid)

  prove every column: Column {
    every i in 0..grid.interval_count() {
      excerpt.amount(i, column) == rise(snapshots, column, grid.edge(i), grid.edge(i + 1))
    }
  } by {
    adds_nothing_outside(snapshots, part, grid, column, grid.edge(i))
    adds_nothing_outside(snapshots, part, grid, column, grid.edge(i + 1))
  }

  prove every i in 0..excerpt.intervals.size {
    excerpt.intervals[i].has_percents_of(
      snapshots,
      grid.edge(excerpt.skipped + i),
      grid.edge(excerpt.skipped + i + 1),
    )
  } by {
    usage.gaps_join_up(snapshots, grid.edge(excerpt.skipped + i), part.edge(i), part.edge(i + 1))
    usage.gaps_join_up(
      snapshots,
      grid.edge(excerpt.skipped + i),
      part.edge(i + 1),
      grid.edge(excerpt.skipped + i + 1),
    )
  }
}

proof fn adds_nothing_outside(
  snapshots: [Snapshot],
  part: Grid,
  grid: Grid,
  column: Column,
  at: Int,
) {
  require in_order(snapshots), grid.start <= at <= grid.end
  require part.start == grid.start or every it in snapshots { part.start <= it.at }
  require part.end == grid.end or every it in snapshots { it.at < part.end }
  claim rise(snapshots, column, at, at.clamp(part.start, part.end)) == 0
}
