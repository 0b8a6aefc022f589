// Turns a container's snapshots into its usage in each interval.
part proofs/usage, proofs/nearby

import json { Json }
import ./snapshot { Instant, Snapshot }
import ./spread { Counter, Gap, Percent, goes_backwards, value_of }

// What happened in one interval. The three counters' amounts are i128s because an interval can hold
// several series, each of which may rise by as much as an Int holds.
pub type Usage {
  pub readonly periods: i128 = 0,
  pub readonly throttled_periods: i128 = 0,
  pub readonly throttled_usec: i128 = 0,
  pub readonly covered_usec: Int = 0,  // How much of it lies between two snapshots of one series.
  pub readonly scrapes: Int = 0,       // How many snapshots were taken in it.
  pub readonly restarts: Int = 0,      // How many of those start a new series.

  // The lowest and highest percents of the gaps that give it periods. With no periods it has no
  // such gap, and these are 100 and 0 so that `min` and `max` will take the first gap's percent.
  pub readonly lowest_percent: Percent = 100,
  pub readonly highest_percent: Percent = 0,
}
  claim 0 <= @throttled_periods <= @periods and @throttled_usec >= 0
  // So a history loses nothing by showing an interval that isn't covered as unknown.
  claim @covered_usec > 0 or (@covered_usec == 0 and @periods == 0 and @throttled_usec == 0)
  claim if @periods > 0 {
    @lowest_percent <= @highest_percent
  } else {
    @lowest_percent == 100 and @highest_percent == 0
  }

// This is for the cache, where the short names halve its size.
pub Usage is Json {
  periods as "p"
  throttled_periods as "t"
  throttled_usec as "u"
  covered_usec as "c"
  scrapes as "s"
  restarts as "r"
  lowest_percent as "l"
  highest_percent as "h"
  omits_defaults = true
}

pub fn Usage.empty() -> Usage { Usage {} }

// Each of the six things that a history shows of an interval.
pub type Column = counter(Counter) | covered_usec | scrapes | restarts

pub spec fn Usage.amount(self, column: Column) -> Int {
  match column {
    :counter(:periods) => @periods
    :counter(:throttled_periods) => @throttled_periods
    :counter(:throttled_usec) => @throttled_usec
    :covered_usec => @covered_usec
    :scrapes => @scrapes
    :restarts => @restarts
  }
}

// Extends the interval over the one that follows it.
pub fn Usage.extend(edit self, next: Usage) {
  claim every column: Column {
    @amount(column) == (old self).amount(column) + next.amount(column)
  }

  @periods += next.periods
  @throttled_periods += next.throttled_periods
  @throttled_usec += next.throttled_usec
  @covered_usec += next.covered_usec
  @scrapes += next.scrapes
  @restarts += next.restarts
  @lowest_percent = min(@lowest_percent, next.lowest_percent)
  @highest_percent = max(@highest_percent, next.highest_percent)
}

// A history with the empty intervals at either end left out, or some of them.
pub data Excerpt { skipped: Size = 0, intervals: List<Usage> = [] }

pub fn Excerpt.end(self) -> Int { @skipped + @intervals.size }

// What the whole history shows for interval `i`.
pub spec fn Excerpt.amount(self, i: Int, column: Column) -> Int {
  if 0 <= i - @skipped < @intervals.size { @intervals[i - @skipped].amount(column) } else { 0 }
}

pub fn Excerpt.at(self, i: Int) -> Usage {
  claim every column: Column { result.amount(column) == @amount(i, column) }

  if @skipped <= i < @end() { @intervals[i - @skipped] } else { Usage {} }
}

pub spec fn in_order(snapshots: [Snapshot]) -> Bool {
  every j in 0..snapshots.size {
    every i in 0..j { snapshots[i].at < snapshots[j].at }
  }
}

// Whether a snapshot that was taken at `at` is one of `found`, or else can't bear on the time from
// `start` until `end`, because the first or the last of `found` lies between.
pub spec fn accounts_for(found: [Snapshot], at: Int, start: Int, end: Int) -> Bool {
  if found.size == 0 { return false }
  at < found[0].at < start
    or end <= found[found.size - 1].at < at
    or any it in found { it.at == at }
}

// What `later` has added to a column before the time `at`, along with the gap or the restart that
// lies between it and `earlier`.
spec fn snapshot_adds(earlier: Snapshot, later: Snapshot, column: Column, at: Int) -> Int {
  if earlier.at >= later.at { return 0 }
  is_restart = goes_backwards(earlier.counters, later.counters)
  match column {
    :counter(counter) => {
      gap = spread.gap_between(earlier, later) else return 0
      gap.risen(counter, at)
    }
    :covered_usec => if is_restart { 0 } else { min(max(at, earlier.at), later.at) - earlier.at }
    :scrapes => if later.at < at { 1 } else { 0 }
    :restarts => if is_restart and later.at < at { 1 } else { 0 }
  }
}

// A column's running total before the time `at`, over the first `count` snapshots.
pub spec fn total_by(snapshots: [Snapshot], count: Int, column: Column, at: Int) -> Int {
  if count < 1 or count > snapshots.size { return 0 }
  if count == 1 {
    return if column is :scrapes and snapshots[0].at < at { 1 } else { 0 }
  }

  total_by(snapshots, count - 1, column, at)
    + snapshot_adds(snapshots[count - 2], snapshots[count - 1], column, at)
}

// What a column should show for the time from `start` until just before `end`.
pub spec fn rise(snapshots: [Snapshot], column: Column, start: Int, end: Int) -> Int {
  total_by(snapshots, snapshots.size, column, end)
    - total_by(snapshots, snapshots.size, column, start)
}

// Whether the two have a gap between them that's at `percent`, and gives periods to the time from
// `start` until `end`.
spec fn is_gap_at(earlier: Snapshot, later: Snapshot, percent: Int, start: Int, end: Int) -> Bool {
  periods = later.counters.periods - earlier.counters.periods
  throttled = later.counters.throttled_periods - earlier.counters.throttled_periods
  periods > 0
    and percent == 100 * throttled / periods
    and snapshot_adds(earlier, later, :counter(:periods), start)
      < snapshot_adds(earlier, later, :counter(:periods), end)
}

pub spec fn has_gap_at(snapshots: [Snapshot], percent: Int, start: Int, end: Int) -> Bool {
  any i in 1..snapshots.size {
    is_gap_at(snapshots[i - 1], snapshots[i], percent, start, end)
  }
}

// Whether it has the lowest and highest percents of the gaps that give periods to that time.
pub spec fn Usage.has_percents_of(self, snapshots: [Snapshot], start: Int, end: Int) -> Bool {
  (every percent: Int {
    if has_gap_at(snapshots, percent, start, end) { @lowest_percent <= percent <= @highest_percent }
  })
    and if @periods > 0 {
      has_gap_at(snapshots, @lowest_percent, start, end)
        and has_gap_at(snapshots, @highest_percent, start, end)
    }
}

// Returns the usage between each edge and the next.
pub fn apportion(snapshots: [Snapshot], edges: [Instant]) -> List<Usage> {
  require edges.size >= 2, edges.is_sorted()
  require every i in 1..snapshots.size { snapshots[i - 1].at < snapshots[i].at }
  claim result.size == edges.size - 1
  claim every column: Column {
    every i in 0..result.size {
      result[i].amount(column) == rise(snapshots, column, edges[i], edges[i + 1])
    }
  }

  claim every i in 0..result.size { result[i].has_percents_of(snapshots, edges[i], edges[i + 1]) }
  claim every column: Column {
    result.sum(usage => usage.amount(column))
      == rise(snapshots, column, edges[0], edges[edges.size - 1])
  }

  var intervals = List<Usage>()
  for i in 1..edges.size { intervals.push(usage_in(snapshots, edges[i - 1], edges[i])) }
  intervals
}

fn usage_in(snapshots: [Snapshot], start: Instant, end: Instant) -> Usage {
  proved require in_order(snapshots) and start <= end
  claim every column: Column { result.amount(column) == rise(snapshots, column, start, end) }
  claim result.has_percents_of(snapshots, start, end)

  first = snapshots.partition_point(snapshot => snapshot.at < start)
  past = snapshots.partition_point(snapshot => snapshot.at < end)
  var usage = Usage { scrapes: past - first }
  proof scrapes_before(snapshots, snapshots.size, first, start)
  proof scrapes_before(snapshots, snapshots.size, past, end)

  // The gaps and restarts that the loop leaves out lie wholly before the interval, or after it.
  spec from = min(max(first, 1), snapshots.size)
  spec until = min(past + 1, snapshots.size)
  prove every column: Column {
    column is :scrapes
      or total_by(snapshots, from, column, end) == total_by(snapshots, from, column, start)
  }

  prove every column: Column {
    total_by(snapshots, snapshots.size, column, end) == total_by(snapshots, until, column, end)
      and total_by(snapshots, snapshots.size, column, start)
        == total_by(snapshots, until, column, start)
  }

  // Each gap or restart that reaches into the interval, by the position of its later snapshot.
  for i in max(first, 1)..min(past + 1, snapshots.size) {
    invariant every column: Column {
      column is :scrapes
        or usage.amount(column)
          == total_by(snapshots, i, column, end) - total_by(snapshots, i, column, start)
    }

    // The two bounds hold for every gap so far, and each is the percent of some gap.
    invariant every j in 1..min(i, snapshots.size) {
      every percent: Int {
        if is_gap_at(snapshots[j - 1], snapshots[j], percent, start, end) {
          usage.lowest_percent <= percent <= usage.highest_percent
        }
      }
    }

    invariant if usage.periods > 0 {
      has_gap_at(snapshots, usage.lowest_percent, start, end)
        and has_gap_at(snapshots, usage.highest_percent, start, end)
    }

    if spread.gap_between(snapshots[i - 1], snapshots[i]) is some(gap) {
      usage.add_share(gap, start, end)
    } else if i < past {
      usage.restarts += 1
    }
  }

  usage
}

fn Usage.add_share(edit self, gap: Gap, start: Instant, end: Instant) {
  proved require start <= end

  share = gap.share(start, end)
  @periods += share.periods
  @throttled_periods += share.throttled_periods
  @throttled_usec += share.throttled_usec
  @covered_usec += end.clamp(gap.start, gap.end) - start.clamp(gap.start, gap.end)
  if share.periods > 0 {
    percent = gap.percent()
    @lowest_percent = min(@lowest_percent, percent)
    @highest_percent = max(@highest_percent, percent)
  }
}
