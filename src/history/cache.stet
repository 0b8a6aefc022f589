// Decides which days are cached, and keeps them under keys that never go stale.
part of history

// Finer days would crowd the cache, and save little, since they have few snapshots to an interval.
const finest_cached = 300_000_000  // five minutes

// Whether this much time is worth caching. Only whole days are, since requests seldom share a part.
fn is_worth_caching(length: Int, resolution: Int) -> Bool {
  length >= day_length and resolution >= finest_cached
}

// All that a day's intervals depend on. A late snapshot makes it another question, so an entry is
// never stale and nothing has to evict it.
data DayKey is Json { container: Container, day: Grid, snapshots: Fingerprint }

spec fn DayKey.fits(self, state: State) -> Bool {
  @day.end - @day.start == day_length
    and @snapshots.stands_for(state.snapshots_of(@container), @day.start, @day.end)
}

// Returns the intervals of a day, or of part of one.
fn cached_or_read(state: Frozen<State>, container: Container, day: Grid) -> List<Usage> {
  proved require day.end - day.start <= day_length
  claim if succeeds and cache_was_right() { is_history(result, state.snapshots_of(container), day) }

  if not is_worth_caching(day.end - day.start, day.resolution) {
    return read_uncached(state, container, day)
  }

  snapshots = fingerprint_of(state, container, day)

  // A day with no snapshots of its own costs next to nothing to read.
  if snapshots.count == 0 { return read_uncached(state, container, day) }

  read_through_cache(state, DayKey { container, day, snapshots })
}

fn fingerprint_of(state: Frozen<State>, container: Container, day: Grid) -> Fingerprint {
  claim if succeeds {
    result.stands_for(state.snapshots_of(container), day.start, day.end)
  }

  store.read_state(copy state, rows => rows.fingerprint(container, day.start, day.end))
}

// What's cached under a key is the history for that key, as it stood when it was worked out.
fn read_through_cache(state: Frozen<State>, key: DayKey) -> List<Usage> {
  proved require key.fits(state)
  claim before cached.any_answer<DayKey, List<Usage>>(_, _, question, _) { question == key }
  claim before read_uncached(version, container, day) {
    identical(version, state) and container == key.container and day == key.day
  }

  cached.any_answer("days", 24h, key, () => read_uncached(state, key.container, key.day))
}

// A proof can't see into server/cached, so the claims about cached days rest on this.
spec fn cache_was_right() -> Bool {
  every read_through_cache(state, key) returned intervals {
    is_history(intervals, state.snapshots_of(key.container), key.day)
  }
}
