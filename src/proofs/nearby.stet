// Why a day's intervals can be worked out from just the snapshots around that day.
part of usage

// Whether two lists of snapshots give the same columns and gaps to the time from `from` until `to`.
pub spec fn give_the_same(one: [Snapshot], other: [Snapshot], from: Int, to: Int) -> Bool {
  (every column: Column { rise(one, column, from, to) == rise(other, column, from, to) })
    and every percent: Int {
      has_gap_at(one, percent, from, to) == has_gap_at(other, percent, from, to)
    }
}

// Between `start` and `end`, the nearby snapshots give the same history as all of them do.
pub proof fn nearby_are_enough(
  nearby: [Snapshot],
  all: [Snapshot],
  start: Int,
  end: Int,
  from: Int,
  to: Int,
) {
  require in_order(nearby), in_order(all), start <= from <= to <= end
  require every snapshot in nearby { all.has(snapshot) }
  require every snapshot in all { accounts_for(nearby, snapshot.at, start, end) }
  claim give_the_same(nearby, all, from, to)

  if nearby.size > 0 and all.find(nearby[0]) is some(skipped) {
    is_a_run(nearby, all, start, end, skipped, nearby.size)
    a_run_has_the_same_gaps(nearby, all, skipped, from, to)
    prove every column: Column {
      rise(nearby, column, from, to) == rise(all, column, from, to)
    } by {
      a_run_adds_the_same(nearby, all, skipped, nearby.size, column, from, to)
    }
  }
}

// None is missing from the middle of the nearby snapshots.
proof fn is_a_run(
  nearby: [Snapshot],
  all: [Snapshot],
  start: Int,
  end: Int,
  skipped: Int,
  count: Int,
) {
  require in_order(nearby), in_order(all), 1 <= count <= nearby.size, start <= end
  require 0 <= skipped < all.size, all[skipped] == nearby[0]
  require every snapshot in nearby { all.has(snapshot) }
  require every snapshot in all { accounts_for(nearby, snapshot.at, start, end) }
  claim skipped + count <= all.size and every i in 0..count { nearby[i] == all[skipped + i] }

  if count > 1 { is_a_run(nearby, all, start, end, skipped, count - 1) }
}

proof fn a_run_adds_the_same(
  run: [Snapshot],
  all: [Snapshot],
  skipped: Int,
  count: Int,
  column: Column,
  from: Int,
  to: Int,
) {
  require in_order(all), 1 <= count <= run.size, 0 <= skipped, skipped + run.size <= all.size
  require every i in 0..run.size { run[i] == all[skipped + i] }
  require from <= to, skipped == 0 or run[0].at < from
  claim total_by(run, count, column, to) - total_by(run, count, column, from)
    == total_by(all, skipped + count, column, to) - total_by(all, skipped + count, column, from)

  if count > 1 {
    a_run_adds_the_same(run, all, skipped, count - 1, column, from, to)
  }
}

proof fn a_run_has_the_same_gaps(
  run: [Snapshot],
  all: [Snapshot],
  skipped: Int,
  from: Int,
  to: Int,
) {
  require in_order(all), 1 <= run.size, 0 <= skipped, skipped + run.size <= all.size
  require every i in 0..run.size { run[i] == all[skipped + i] }
  require from <= to, skipped == 0 or run[0].at < from
  require skipped + run.size == all.size or to <= run[run.size - 1].at
  claim every percent: Int {
    has_gap_at(run, percent, from, to) == has_gap_at(all, percent, from, to)
  }
}
