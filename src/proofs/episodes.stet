// Why rounding can't make up an episode or hide one. These go by what was scraped.
part of episodes

// An episode has periods from a gap that reaches its peak, and so the threshold.
pub proof fn no_episode_is_made_up(
  excerpt: Excerpt,
  snapshots: [Snapshot],
  grid: Grid,
  criteria: Criteria,
) {
  require in_order(snapshots), is_excerpt(excerpt, snapshots, grid)
  claim every it in episodes_in(excerpt, criteria) {
    any percent: Int {
      has_gap_at(snapshots, percent, grid.edge(it.peak), grid.edge(it.peak + 1))
        and criteria.threshold <= it.peak_percent <= percent
    }
  }
}

// An interval is held back if it has periods, and all are from gaps that reach the threshold.
pub proof fn no_episode_is_hidden(
  excerpt: Excerpt,
  snapshots: [Snapshot],
  grid: Grid,
  i: Int,
  threshold: Threshold,
) {
  require in_order(snapshots), is_excerpt(excerpt, snapshots, grid), 0 <= i < grid.interval_count()
  require rise(snapshots, :counter(:periods), grid.edge(i), grid.edge(i + 1)) > 0
  require every percent: Int {
    if has_gap_at(snapshots, percent, grid.edge(i), grid.edge(i + 1)) { percent >= threshold }
  }

  claim spec_reaches(excerpt, i, threshold)
}
