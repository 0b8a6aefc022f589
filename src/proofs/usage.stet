// What `rise` comes to, in the spec's terms. Every interval is proved to show just that.
part of usage

// From one snapshot of a series to a later one, the intervals add up to the counters' change.
pub proof fn a_series_adds_up(snapshots: [Snapshot], first: Int, last: Int, counter: Counter) {
  require in_order(snapshots), 0 <= first <= last < snapshots.size
  require is_one_series(snapshots, first, last)
  claim rise(snapshots, :counter(counter), snapshots[first].at, snapshots[last].at)
    == value_of(snapshots[last].counters, counter) - value_of(snapshots[first].counters, counter)

  if first < last {
    a_series_adds_up(snapshots, first, last - 1, counter)
    only_one_snapshot_adds(
      snapshots,
      snapshots.size,
      last,
      :counter(counter),
      snapshots[last - 1].at,
      snapshots[last].at,
    )
  }
}

// All of the time within a series is covered, however many scrapes were missed.
pub proof fn a_series_is_covered(
  snapshots: [Snapshot],
  first: Int,
  last: Int,
  start: Int,
  end: Int,
) {
  require in_order(snapshots), 0 <= first <= last < snapshots.size
  require is_one_series(snapshots, first, last)
  require snapshots[first].at <= start <= end <= snapshots[last].at
  claim rise(snapshots, :covered_usec, start, end) == end - start

  if first < last {
    middle = snapshots[last - 1].at
    a_series_is_covered(snapshots, first, last - 1, min(start, middle), min(end, middle))
    only_one_snapshot_adds(
      snapshots,
      snapshots.size,
      last,
      :covered_usec,
      max(start, middle),
      max(end, middle),
    )
  }
}

// Across a restart, nothing is counted and nothing is covered.
pub proof fn a_restart_adds_nothing(
  snapshots: [Snapshot],
  later: Int,
  column: Column,
  start: Int,
  end: Int,
) {
  require in_order(snapshots), 1 <= later < snapshots.size, column is :counter(_) | :covered_usec
  require goes_backwards(snapshots[later - 1].counters, snapshots[later].counters)
  require snapshots[later - 1].at <= start <= end <= snapshots[later].at
  claim rise(snapshots, column, start, end) == 0
}

// Nothing is made up before the first snapshot or after the last.
pub proof fn nothing_is_made_up(snapshots: [Snapshot], column: Column, start: Int, end: Int) {
  require in_order(snapshots), start <= end
  require (every snapshot in snapshots { end <= snapshot.at })
    or (every snapshot in snapshots { snapshot.at < start })
  claim rise(snapshots, column, start, end) == 0
}

// No interval is covered for longer than it lasts, or at all if it begins at the last snapshot.
pub proof fn covered_time_fits(snapshots: [Snapshot], start: Int, end: Int) {
  require in_order(snapshots), start <= end
  claim 0 <= rise(snapshots, :covered_usec, start, end) <= end - start
  claim if snapshots.last() is some(last) and last.at <= start {
    rise(snapshots, :covered_usec, start, end) == 0
  }

  if snapshots.size > 0 { covered_so_far(snapshots, snapshots.size, start, end) }
}

// Each snapshot is counted in the interval that it was taken in, and so is each restart.
pub proof fn scrapes_and_restarts_are_counted(snapshots: [Snapshot], start: Int, end: Int) {
  require in_order(snapshots), start <= end
  claim rise(snapshots, :scrapes, start, end) == snapshots.count(it => start <= it.at < end)
  claim rise(snapshots, :restarts, start, end)
    == range_list(1, snapshots.size).count(i => is_restart_in(snapshots, i, start, end))

  counts_so_far(snapshots, snapshots.size, start, end)
}

// A gap gives periods to a stretch of time just if it gives some to either part of it.
pub proof fn gaps_join_up(snapshots: [Snapshot], start: Int, middle: Int, end: Int) {
  require start <= middle <= end
  claim every percent: Int {
    has_gap_at(snapshots, percent, start, end)
      == (has_gap_at(snapshots, percent, start, middle)
        or has_gap_at(snapshots, percent, middle, end))
  }
}

pub spec fn is_one_series(snapshots: [Snapshot], first: Int, last: Int) -> Bool {
  every i in max(first + 1, 1)..min(last + 1, snapshots.size) {
    not goes_backwards(snapshots[i - 1].counters, snapshots[i].counters)
  }
}

pub spec fn is_restart_in(snapshots: [Snapshot], i: Int, start: Int, end: Int) -> Bool {
  1 <= i < snapshots.size
    and start <= snapshots[i].at < end
    and goes_backwards(snapshots[i - 1].counters, snapshots[i].counters)
}

proof fn covered_so_far(snapshots: [Snapshot], count: Int, start: Int, end: Int) {
  require in_order(snapshots), start <= end, 1 <= count <= snapshots.size
  claim 0
    <= total_by(snapshots, count, :covered_usec, end)
      - total_by(snapshots, count, :covered_usec, start)
    <= min(end, snapshots[count - 1].at) - min(start, snapshots[count - 1].at)
}

proof fn counts_so_far(snapshots: [Snapshot], count: Int, start: Int, end: Int) {
  require in_order(snapshots), start <= end, 0 <= count <= snapshots.size
  claim total_by(snapshots, count, :scrapes, end) - total_by(snapshots, count, :scrapes, start)
    == snapshots[..count].count(it => start <= it.at < end)
  claim total_by(snapshots, count, :restarts, end) - total_by(snapshots, count, :restarts, start)
    == range_list(1, count).count(i => is_restart_in(snapshots, i, start, end))

  if count > 0 { counts_so_far(snapshots, count - 1, start, end) }
}

proof fn only_one_snapshot_adds(
  snapshots: [Snapshot],
  count: Int,
  later: Int,
  column: Column,
  start: Int,
  end: Int,
) {
  require in_order(snapshots), 1 <= later < snapshots.size, count <= snapshots.size
  require snapshots[later - 1].at <= start <= end <= snapshots[later].at
  require column is :counter(_) | :covered_usec
  claim total_by(snapshots, count, column, end) - total_by(snapshots, count, column, start)
    == if count <= later {
      0
    } else {
      snapshot_adds(snapshots[later - 1], snapshots[later], column, end)
        - snapshot_adds(snapshots[later - 1], snapshots[later], column, start)
    }
}

proof fn scrapes_before(snapshots: [Snapshot], count: Int, taken: Int, at: Int) {
  require in_order(snapshots), 0 <= count <= snapshots.size, 0 <= taken
  require every i in 0..snapshots.size { (snapshots[i].at < at) == (i < taken) }
  claim total_by(snapshots, count, :scrapes, at) == min(count, taken)
}
