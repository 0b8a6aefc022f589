// Why a day that comes from the cache is still right.
part of history

// A day that was cached is still right for any later version of the store that gives the same key.
pub proof fn a_cached_day_is_never_stale(
  intervals: [Usage],
  key: DayKey,
  earlier: State,
  later: State,
) {
  require later.grew_from(earlier), key.fits(earlier), key.fits(later)
  require is_history(intervals, earlier.snapshots_of(key.container), key.day)
  claim is_history(intervals, later.snapshots_of(key.container), key.day)

  DayKey { container, day, snapshots } = key
  (had, has) = (earlier.snapshots_of(container), later.snapshots_of(container))
  prove every i in 0..intervals.size { give_the_same(had, has, day.edge(i), day.edge(i + 1)) } by {
    snapshots.settles(had, has, day.start, day.end, day.edge(i), day.edge(i + 1))
  }
}

// The cache keeps both as JSON, which changes no day, and never makes two keys the same.
pub proof fn the_cache_reads_back(key: DayKey, intervals: List<Usage>) {
  claim json.try_decode<DayKey>(json.encode(key)) == key
  claim json.try_decode<List<Usage>>(json.encode(intervals)) == intervals
}
