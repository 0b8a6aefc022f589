// Works out a container's history from the store.
part proofs/history

import error
import json { Json }
import tasks
import server/cached
import server/store
import ./grid { day_length, Grid }
import ./snapshot { Container, Snapshot }
import ./state { Fingerprint, Seen, State, max_read_at_once }
import ./usage { Column, Excerpt, Usage, give_the_same, in_order, rise }

// Finer days would crowd the cache, and save little, since they have few snapshots to an interval.
const finest_cached = 300_000_000  // five minutes

// Whether this much time is worth caching. Only whole days are, since requests seldom share a part.
fn is_worth_caching(length: Int, resolution: Int) -> Bool {
  length >= day_length and resolution >= finest_cached
}

// Whether there's an item for each of the grid's intervals, which shows what the snapshots give it.
pub spec fn is_history(intervals: [Usage], snapshots: [Snapshot], grid: Grid) -> Bool {
  intervals.size == grid.interval_count()
    and (every i in 0..intervals.size {
      intervals[i].has_percents_of(snapshots, grid.edge(i), grid.edge(i + 1))
    })
    and every column: Column {
      every i in 0..intervals.size {
        intervals[i].amount(column) == rise(snapshots, column, grid.edge(i), grid.edge(i + 1))
      }
    }
}

// Returns the usage in each of the grid's intervals. It goes a day at a time, so that a range that
// moves with the clock reuses cached days.
pub fn history_of(state: Frozen<State>, container: Container, grid: Grid) -> List<Usage> {
  claim if succeeds and cache_was_right() {
    is_history(result, state.snapshots_of(container), grid)
  }

  spec all = state.snapshots_of(container)
  days = grid.days()
  var intervals = List<Usage>()
  for done, day in days {
    invariant done > 0 or intervals.is_empty()
    invariant if done > 0 and cache_was_right() {
      is_history(intervals, all, Grid { ..grid, end: days[done - 1].end })
    }

    // The store only notices a hang-up if it has to wait.
    if tasks.is_canceled() { fail error.stopped("the request was canceled") }

    splits_interval = day.start != grid.start and day.start % grid.resolution != 0
    next = cached_or_read(state, container, day)
    spec earlier = intervals
    join(edit intervals, next, splits_interval)
    prove if done > 0 and cache_was_right() {
      is_history(intervals, all, Grid { ..grid, end: day.end })
    } by {
      joins_up(all, Grid { ..grid, end: day.start }, day, earlier, next, intervals)
    }
  }

  intervals
}

// The same as `is_history`, counting the intervals that are left out as empty.
pub spec fn is_excerpt(excerpt: Excerpt, snapshots: [Snapshot], grid: Grid) -> Bool {
  excerpt.skipped + excerpt.intervals.size <= grid.interval_count()
    and (every i in 0..excerpt.intervals.size {
      excerpt.intervals[i].has_percents_of(
        snapshots,
        grid.edge(excerpt.skipped + i),
        grid.edge(excerpt.skipped + i + 1),
      )
    })
    and every column: Column {
      every i in 0..grid.interval_count() {
        excerpt.amount(i, column) == rise(snapshots, column, grid.edge(i), grid.edge(i + 1))
      }
    }
}

// The same history, with no work spent on the time outside the container's life. `seen` has to come
// from this version of the store.
pub fn excerpt_of(state: Frozen<State>, seen: Seen, grid: Grid) -> Excerpt {
  claim if succeeds and cache_was_right() and seen.spans_life_in(state) {
    is_excerpt(result, state.snapshots_of(seen.container), grid)
  }

  spec all = state.snapshots_of(seen.container)
  part = around_life(seen, grid) else return Excerpt {}

  excerpt = Excerpt {
    skipped: part.start / grid.resolution - grid.start / grid.resolution,
    intervals: history_of(state, seen.container, part),
  }

  prove if cache_was_right() and seen.spans_life_in(state) { is_excerpt(excerpt, all, grid) } by {
    the_rest_is_empty(excerpt, all, part, grid)
  }

  excerpt
}

// Only whole days are cached, so a container that lived for a day or more keeps its first and last
// days whole. The thousands that lived for hours would only crowd the cache.
fn around_life(seen: Seen, grid: Grid) -> Grid? {
  claim match result {
    none => seen.last < seen.first or seen.last < grid.start or grid.end <= seen.first
    some(part) => part.resolution == grid.resolution
      and grid.start <= part.start <= max(grid.start, seen.first)
      and min(grid.end, seen.last + 1) <= part.end <= grid.end
  }

  uses_cache = is_worth_caching(seen.last - seen.first, grid.resolution)
  unit = if uses_cache { day_length } else { 1 }
  start = max(grid.start, seen.first / unit * unit)
  end = min(grid.end, (seen.last / unit + 1) * unit)
  if start < end { Grid { ..grid, start, end } } else { none }
}

// With `splits_interval`, the first of `next` is the rest of the last of `intervals`.
fn join(edit intervals: List<Usage>, next: [Usage], splits_interval: Bool) {
  claim is_joined(intervals, old intervals, next, splits_interval)
  claim every column: Column {
    intervals.sum(it => it.amount(column))
      == (old intervals).sum(it => it.amount(column)) + next.sum(it => it.amount(column))
  }

  if splits_interval {
    intervals[intervals.size - 1].extend(next[0])
    intervals.extend(next[1..])
  } else {
    intervals.extend(next)
  }
}

// All that a day's intervals depend on. A late snapshot makes it another question, so an entry is
// never stale and nothing has to evict it.
data DayKey is Json { container: Container, day: Grid, snapshots: Fingerprint }

spec fn DayKey.fits(self, state: State) -> Bool {
  @day.end - @day.start == day_length
    and @snapshots.stands_for(state.snapshots_of(@container), @day.start, @day.end)
}

// Returns the intervals of a day, or of part of one.
fn cached_or_read(state: Frozen<State>, container: Container, day: Grid) -> List<Usage> {
  proved require day.end - day.start <= day_length
  claim if succeeds and cache_was_right() { is_history(result, state.snapshots_of(container), day) }

  if not is_worth_caching(day.end - day.start, day.resolution) {
    return read_uncached(state, container, day)
  }

  snapshots = fingerprint_of(state, container, day)

  // That costs next to nothing.
  if snapshots.count == 0 { return read_uncached(state, container, day) }

  read_through_cache(state, DayKey { container, day, snapshots })
}

fn fingerprint_of(state: Frozen<State>, container: Container, day: Grid) -> Fingerprint {
  claim if succeeds {
    result.stands_for(state.snapshots_of(container), day.start, day.end)
  }

  store.read_state(copy state, rows => rows.fingerprint(container, day.start, day.end))
}

// What's cached under a key is the history for that key, as it stood when it was worked out.
fn read_through_cache(state: Frozen<State>, key: DayKey) -> List<Usage> {
  proved require key.fits(state)
  claim before cached.any_answer<DayKey, List<Usage>>(_, _, question, _) { question == key }
  claim before read_uncached(version, container, day) {
    identical(version, state) and container == key.container and day == key.day
  }

  cached.any_answer("days", 24h, key, () => read_uncached(state, key.container, key.day))
}

// A proof can't see into server/cached, so the claims about cached days rest on this.
spec fn cache_was_right() -> Bool {
  every read_through_cache(state, key) returned intervals {
    is_history(intervals, state.snapshots_of(key.container), key.day)
  }
}

// Works out a range from the store. Unlike `read_in_halves`, it's called just once for the whole
// range, so `read_through_cache` can claim which range that is.
fn read_uncached(state: Frozen<State>, container: Container, grid: Grid) -> List<Usage> {
  claim if succeeds { is_history(result, state.snapshots_of(container), grid) }

  read_in_halves(state, container, grid)
}

// A range with too many snapshots for one read is halved until its parts have few enough.
fn read_in_halves(state: Frozen<State>, container: Container, grid: Grid) -> List<Usage> {
  decreases grid.end - grid.start
  claim if succeeds { is_history(result, state.snapshots_of(container), grid) }

  at_once = store.read_state(copy state, rows => try_read_at_once(rows, container, grid))
  if take at_once is some(intervals) { return intervals }

  middle = (grid.start + grid.end) / 2
  (first, second) = (Grid { ..grid, end: middle }, Grid { ..grid, start: middle })
  var intervals = read_in_halves(state, container, first)
  next = read_in_halves(state, container, second)
  spec earlier = intervals
  join(edit intervals, next, splits_interval: middle % grid.resolution != 0)
  proof joins_up(state.snapshots_of(container), first, second, earlier, next, intervals)
  intervals
}

// Returns none if the range has too many snapshots to read at once.
fn try_read_at_once(state: State, container: Container, grid: Grid) -> List<Usage>? {
  claim match result {
    some(intervals) => is_history(intervals, state.snapshots_of(container), grid)
    none => grid.end - grid.start >= 2
  }

  if state.count_in(container, grid.start, grid.end) > max_read_at_once { return none }

  spec all = state.snapshots_of(container)
  nearby = state.snapshots_around(container, grid.start, grid.end)
  edges = grid.edges()
  prove every i in 0..edges.size - 1 { give_the_same(nearby, all, edges[i], edges[i + 1]) } by {
    usage.nearby_are_enough(nearby, all, grid.start, grid.end, edges[i], edges[i + 1])
  }

  usage.apportion(nearby, edges)
}
