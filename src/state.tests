const idle = Counters { periods: 5, throttled_periods: 0, throttled_usec: 0 }
const busy = Counters { periods: 5, throttled_periods: 5, throttled_usec: 900 }

// Returns whether the rules allow this edit to a State that has one snapshot.
fn is_allowed(make_edit: fn(edit State)) -> Bool {
  var before = State {}
  _ = before.record("web", 10, idle)
  var after = copy before, tx = saved_state.fake_tx("scraper", Moment.epoch())
  make_edit(edit after)
  saved_state.run_rules(before, after, edit tx)
  tx.broken_rule is none
}

test "a snapshot is never changed or removed" {
  expect is_allowed(state => { _ = state.record("web", 5, idle) })
  expect not is_allowed(state => state.snapshots.put(("web", 10), busy))
  expect not is_allowed(state => state.snapshots.remove(("web", 10)))
}

test "the first counters for a container and a time are the ones that are kept" {
  var state = State {}
  expect state.record("web", 10, idle) == :stored
  expect state.record("web", 10, busy) == :conflict
  expect state.record("web", 10, idle) == :duplicate
  expect state.record("db", 10, busy) == :stored
}

type Time = Int where 0 <= it <= 9

test "a fingerprint changes exactly when the snapshots around its range do" (
  times: List<(Bool, Time)>,
) {
  var state = State {}
  for (is_ours, at) in times {
    (snapshots, fingerprint) = (state.snapshots_around("web", 3, 6), state.fingerprint("web", 3, 6))
    _ = state.record(if is_ours { "web" } else { "web2" }, at, idle)
    expect (state.fingerprint("web", 3, 6) == fingerprint)
      == (state.snapshots_around("web", 3, 6) == snapshots)
  }
}

type Name = Int where 0 <= it <= 3

test "each container that matches is found once, with its first and last times" (
  rows: List<(Name, Time)>,
  prefix_size: Name,
) {
  (names, prefix) = (["w", "web", "web2", "z"], "web2".first_bytes(prefix_size))
  var state = State {}, previous = ""
  for (name, at) in rows { _ = state.record(names[name], at, idle) }
  for i, name in names {
    times = rows.filter(row => row.0 == i).map(row => row.1).sorted()
    if times.is_empty() or not name.starts_with(prefix) { continue }
    expect state.next_container(prefix, previous)
      == Seen { container: name, first: times[0], last: times[times.size - 1] }
    previous = name
  }

  expect state.next_container(prefix, previous) is none
}
