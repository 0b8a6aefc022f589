// Turns a container's snapshots into its usage in each interval.
import json { Json }
import ./snapshot { Instant, Snapshot }
import ./spread { Counter, Span, goes_backwards, value_of }

// What happened in one interval. The three counters' amounts are i128s because an interval can hold
// several series, each of which may rise by as much as an Int holds.
pub type Usage {
  pub readonly periods: i128 = 0,
  pub readonly throttled_periods: i128 = 0,
  pub readonly throttled_usec: i128 = 0,
  pub readonly covered_usec: Int = 0,  // How much of it lies between two snapshots of one series.
  pub readonly scrapes: Int = 0,       // How many snapshots were taken in it.
  pub readonly restarts: Int = 0,      // How many of those start a new series.
}
  claim 0 <= @throttled_periods <= @periods and @throttled_usec >= 0
  // So a history loses nothing by showing an interval that isn't covered as unknown.
  claim @covered_usec > 0 or (@covered_usec == 0 and @periods == 0 and @throttled_usec == 0)

// This is for the cache, where the short names halve its size.
pub Usage is Json {
  periods as "p"
  throttled_periods as "t"
  throttled_usec as "u"
  covered_usec as "c"
  scrapes as "s"
  restarts as "r"
}

pub spec fn Usage.amount(self, counter: Counter) -> Int {
  match counter {
    :periods => @periods
    :throttled_periods => @throttled_periods
    :throttled_usec => @throttled_usec
  }
}

// Extends the interval over the one that follows it.
pub fn Usage.extend(edit self, next: Usage) {
  claim every counter: Counter {
    @amount(counter) == (old self).amount(counter) + next.amount(counter)
  }

  @periods += next.periods
  @throttled_periods += next.throttled_periods
  @throttled_usec += next.throttled_usec
  @covered_usec += next.covered_usec
  @scrapes += next.scrapes
  @restarts += next.restarts
}

pub spec fn in_order(snapshots: [Snapshot]) -> Bool {
  every j in 0..snapshots.size {
    every i in 0..j { snapshots[i].at < snapshots[j].at }
  }
}

// The same for one pair of snapshots.
spec fn risen(earlier: Snapshot, later: Snapshot, counter: Counter, at: Int) -> Int {
  if earlier.at >= later.at { return 0 }
  span = spread.span_between(earlier, later) else return 0
  span.risen(counter, at)
}

// How much a counter has risen by the time `at`, over the first `count` snapshots.
pub spec fn total_by(snapshots: [Snapshot], count: Int, counter: Counter, at: Int) -> Int {
  if count < 2 or count > snapshots.size { return 0 }
  total_by(snapshots, count - 1, counter, at)
    + risen(snapshots[count - 2], snapshots[count - 1], counter, at)
}

// How much a counter rises from `start` until `end`.
pub spec fn rise(snapshots: [Snapshot], counter: Counter, start: Int, end: Int) -> Int {
  total_by(snapshots, snapshots.size, counter, end)
    - total_by(snapshots, snapshots.size, counter, start)
}

// Returns the usage between each edge and the next.
pub fn apportion(snapshots: [Snapshot], edges: [Instant]) -> List<Usage> {
  require edges.size >= 2, edges.is_sorted()
  require every i in 1..snapshots.size { snapshots[i - 1].at < snapshots[i].at }
  claim result.size == edges.size - 1
  claim every counter: Counter {
    every i in 0..result.size {
      result[i].amount(counter) == rise(snapshots, counter, edges[i], edges[i + 1])
    }
  }

  claim every counter: Counter {
    result.sum(usage => usage.amount(counter))
      == rise(snapshots, counter, edges[0], edges[edges.size - 1])
  }

  var intervals = List<Usage>()
  for i in 1..edges.size { intervals.push(usage_in(snapshots, edges[i - 1], edges[i])) }
  intervals
}

fn usage_in(snapshots: [Snapshot], start: Instant, end: Instant) -> Usage {
  proved require in_order(snapshots) and start <= end
  claim every counter: Counter {
    result.amount(counter) == rise(snapshots, counter, start, end)
  }

  first = snapshots.partition_point(snapshot => snapshot.at < start)
  past = snapshots.partition_point(snapshot => snapshot.at < end)
  var usage = Usage { scrapes: past - first }

  // Each pair that reaches into the interval, by the position of its later snapshot.
  for i in max(first, 1)..min(past + 1, snapshots.size) {
    invariant every counter: Counter {
      usage.amount(counter)
        == total_by(snapshots, i, counter, end) - total_by(snapshots, i, counter, start)
    }

    if spread.span_between(snapshots[i - 1], snapshots[i]) is some(span) {
      usage.add_share(span, start, end)
    } else if i < past {
      usage.restarts += 1
    }
  }

  usage
}

fn Usage.add_share(edit self, span: Span, start: Instant, end: Instant) {
  proved require start <= end

  share = span.share(start, end)
  @periods += share.periods
  @throttled_periods += share.throttled_periods
  @throttled_usec += share.throttled_usec
  @covered_usec += end.clamp(span.start, span.end) - start.clamp(span.start, span.end)
}

// With `apportion`'s claims, this says that the intervals add up to exactly the counters' change.
pub proof fn a_series_adds_up(snapshots: [Snapshot], first: Int, last: Int, counter: Counter) {
  require in_order(snapshots), 0 <= first <= last < snapshots.size
  require every i in first + 1..last + 1 {
    not goes_backwards(snapshots[i - 1].counters, snapshots[i].counters)
  }

  claim rise(snapshots, counter, snapshots[first].at, snapshots[last].at)
    == value_of(snapshots[last].counters, counter) - value_of(snapshots[first].counters, counter)

  if first < last {
    a_series_adds_up(snapshots, first, last - 1, counter)
    only_one_pair_counts(
      snapshots,
      snapshots.size,
      last,
      counter,
      snapshots[last - 1].at,
      snapshots[last].at,
    )
  }
}

pub proof fn a_restart_adds_nothing(
  snapshots: [Snapshot],
  later: Int,
  counter: Counter,
  start: Int,
  end: Int,
) {
  require in_order(snapshots), 1 <= later < snapshots.size
  require goes_backwards(snapshots[later - 1].counters, snapshots[later].counters)
  require snapshots[later - 1].at <= start <= end <= snapshots[later].at
  claim rise(snapshots, counter, start, end) == 0
}

proof fn only_one_pair_counts(
  snapshots: [Snapshot],
  count: Int,
  later: Int,
  counter: Counter,
  start: Int,
  end: Int,
) {
  require in_order(snapshots), 1 <= later < snapshots.size, count <= snapshots.size
  require snapshots[later - 1].at <= start <= end <= snapshots[later].at
  claim total_by(snapshots, count, counter, end) - total_by(snapshots, count, counter, start)
    == if count <= later {
      0
    } else {
      risen(snapshots[later - 1], snapshots[later], counter, end)
        - risen(snapshots[later - 1], snapshots[later], counter, start)
    }
}
