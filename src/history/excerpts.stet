// Works out just the part of a history that's within a container's life, for a report.
part of history

// The same as `is_history`, counting the intervals that are left out as empty.
pub spec fn is_excerpt(excerpt: Excerpt, snapshots: [Snapshot], grid: Grid) -> Bool {
  excerpt.skipped + excerpt.intervals.size <= grid.interval_count()
    and (every i in 0..excerpt.intervals.size {
      excerpt.intervals[i].has_percents_of(
        snapshots,
        grid.edge(excerpt.skipped + i),
        grid.edge(excerpt.skipped + i + 1),
      )
    })
    and every column: Column {
      every i in 0..grid.interval_count() {
        excerpt.amount(i, column) == rise(snapshots, column, grid.edge(i), grid.edge(i + 1))
      }
    }
}

// The same history, with no work spent on the time outside the container's life. `seen` has to come
// from this version of the store.
pub fn excerpt_of(state: Frozen<State>, seen: Seen, grid: Grid) -> Excerpt {
  claim if succeeds and cache_was_right() and seen.spans_life_in(state) {
    is_excerpt(result, state.snapshots_of(seen.container), grid)
  }

  spec all = state.snapshots_of(seen.container)
  part = around_life(seen, grid) else return Excerpt {}

  excerpt = Excerpt {
    skipped: part.start / grid.resolution - grid.start / grid.resolution,
    intervals: history_of(state, seen.container, part),
  }

  prove if cache_was_right() and seen.spans_life_in(state) { is_excerpt(excerpt, all, grid) } by {
    the_rest_is_empty(excerpt, all, part, grid)
  }

  excerpt
}

// Only whole days are cached, so a container that lived for a day or more keeps its first and last
// days whole. The thousands that lived for hours would only crowd the cache.
fn around_life(seen: Seen, grid: Grid) -> Grid? {
  claim match result {
    none => seen.last < seen.first or seen.last < grid.start or grid.end <= seen.first
    some(part) => part.resolution == grid.resolution
      and grid.start <= part.start <= max(grid.start, seen.first)
      and min(grid.end, seen.last + 1) <= part.end <= grid.end
  }

  uses_cache = is_worth_caching(seen.last - seen.first, grid.resolution)
  unit = if uses_cache { day_length } else { 1 }
  start = max(grid.start, seen.first / unit * unit)
  end = min(grid.end, (seen.last / unit + 1) * unit)
  if start < end { Grid { ..grid, start, end } } else { none }
}
