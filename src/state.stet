// The stored data, and the rules that it follows. Each change is synced to disk before its response
// is sent.
part proofs/fingerprint

import server/saved_state { Tx }
import server/store
import ./snapshot { Container, Counters, Instant, Snapshot }
import ./usage { accounts_for, give_the_same, in_order }

// The table is on disk because it only grows.
pub type State { snapshots: store.Table<(Text, Instant), Counters, store.OnDisk> = store.Table() }
pub State is store.Tables

pub fn State.new() -> State { State {} }

pub const database = saved_state.Database<State>.new()

// A conflict is a snapshot whose container already has other counters for that time.
pub type Outcome = stored | duplicate | conflict

pub fn State.record(edit self, container: Container, at: Instant, counters: Counters) -> Outcome {
  // A new snapshot is always stored, and one that's sent again changes nothing.
  claim match (old @snapshots).row((container, at)) {
    none => result is :stored and @snapshots.row((container, at)) == counters
    some(known) => {
      result == (if known == counters { :duplicate } else { :conflict })
        and @snapshots.row((container, at)) == known
    }
  }

  claim @snapshots.differs_only_at(old @snapshots, (container, at))

  if @snapshots.get((container, at)) is some(known) {
    return if known == counters { :duplicate } else { :conflict }
  }

  @snapshots.insert((container, at), counters)
  :stored
}

pub spec fn State.counters_at(self, container: Text, at: Instant) -> Counters? {
  @snapshots.row((container, at))
}

// Every snapshot that's stored for a container, from the earliest to the latest.
pub spec fn State.snapshots_of(self, container: Text) -> [Snapshot] {
  opaque

  claim in_order(result)
  claim every snapshot in result {
    @snapshots.row((container, snapshot.at)) == snapshot.counters
  }

  claim every at: Instant {
    if @snapshots.row((container, at)) is not none {
      any snapshot in result { snapshot.at == at }
    }
  }

  @snapshots.entries()
    .filter(row => row.0.0 == container)
    .map(row => Snapshot { at: row.0.1, counters: row.1 })
}

// Nothing limits how often a container is scraped, so this is what bounds a reader's memory.
pub const max_read_at_once = 8_192

// The snapshots that bear on the time from `start` until `end`, in order: those taken in it, and
// the nearest on each side, however far away that is.
pub fn State.snapshots_around(
  self,
  container: Container,
  start: Instant,
  end: Instant,
) -> List<Snapshot> {
  proved require taken_in(@snapshots_of(container), start, end).size <= max_read_at_once
  claim every i in 1..result.size - 1 { start <= result[i].at < end }
  claim in_order(result)
  claim every snapshot in result {
    @snapshots.row((container, snapshot.at)) == snapshot.counters
  }

  claim every at: Instant {
    if @snapshots.row((container, at)) is not none { accounts_for(result, at, start, end) }
  }

  first = @last_time_before(container, start) else start
  var found = List<Snapshot>()
  for row in @snapshots.all().under(container).from((container, first)) {
    invariant in_order(found)
    invariant every i in 0..found.size { found[i].at < end }
    invariant every snapshot in found {
      first <= snapshot.at and @snapshots.row((container, snapshot.at)) == snapshot.counters
    }

    invariant every at: Instant {
      _rest.rows_left().has((container, at))
        == (@snapshots.row((container, at)) is not none
          and at >= first
          and (found.size == 0 or at > found[found.size - 1].at))
    }

    invariant every at: Instant {
      if found.size > 0
          and first <= at <= found[found.size - 1].at
          and @snapshots.row((container, at)) is not none {
        any snapshot in found { snapshot.at == at }
      }
    }

    at = row.key().1
    found.push(Snapshot { at, counters: row.value() })
    if at >= end { break }
  }

  found
}

// Stands for what `snapshots_around` returns. Snapshots are only ever added, so any change to that
// list changes this too.
pub data Fingerprint { before: Instant?, count: Int, after: Instant? }

pub spec fn Fingerprint.stands_for(self, snapshots: [Snapshot], start: Int, end: Int) -> Bool {
  opaque

  @count == min(taken_in(snapshots, start, end).size, 1 << 50)  // The store counts no higher.
    and is_last_before(@before, snapshots, start)
    and is_first_from(@after, snapshots, end)
}

spec fn taken_in(snapshots: [Snapshot], start: Int, end: Int) -> [Snapshot] {
  claim if in_order(snapshots) { in_order(result) }

  snapshots.filter(it => start <= it.at < end)
}

spec fn is_last_before(found: Instant?, snapshots: [Snapshot], start: Int) -> Bool {
  at = found else return every it in snapshots { it.at >= start }
  at < start
    and (any it in snapshots { it.at == at })
    and every it in snapshots { it.at <= at or it.at >= start }
}

spec fn is_first_from(found: Instant?, snapshots: [Snapshot], end: Int) -> Bool {
  at = found else return every it in snapshots { it.at < end }
  at >= end
    and (any it in snapshots { it.at == at })
    and every it in snapshots { it.at >= at or it.at < end }
}

pub fn State.fingerprint(self, container: Container, start: Instant, end: Instant) -> Fingerprint {
  claim result.stands_for(@snapshots_of(container), start, end)

  Fingerprint {
    before: @last_time_before(container, start),
    count: @count_in(container, start, end),
    after: @first_time_from(container, end),
  }
}

// This doesn't read the snapshots that it counts.
pub fn State.count_in(self, container: Container, start: Instant, end: Instant) -> Int {
  claim result == min(taken_in(@snapshots_of(container), start, end).size, 1 << 50)

  inside = @snapshots.all().from((container, start)).before((container, end))
  proof has_a_row_for_each(
    inside.plan.rows,
    container,
    taken_in(@snapshots_of(container), start, end),
  )
  inside.count()
}

fn State.first_time_from(self, container: Container, at: Instant) -> Instant? {
  claim if result is some(found) {
    found >= at and @snapshots.row((container, found)) is not none
  }

  claim every other: Instant {
    if other >= at and @snapshots.row((container, other)) is not none {
      result is some(found) and found <= other
    }
  }

  keys = @snapshots.all().under(container).from((container, at)).limit(1).keys()
  keys.first().map(key => key.1)
}

fn State.last_time_before(self, container: Container, at: Instant) -> Instant? {
  claim if result is some(found) {
    found < at and @snapshots.row((container, found)) is not none
  }

  claim every other: Instant {
    if other < at and @snapshots.row((container, other)) is not none {
      result is some(found) and found >= other
    }
  }

  keys = @snapshots.all().under(container).before((container, at)).reversed().limit(1).keys()
  keys.first().map(key => key.1)
}

pub data Seen { container: Text, first: Instant, last: Instant }

// Whether none of the container's snapshots is before `first` or after `last`. That
// `next_container` meets this is only tested, since the prover can't see what `with_prefix` takes.
pub spec fn Seen.spans_life_in(self, state: State) -> Bool {
  every it in state.snapshots_of(@container) { @first <= it.at <= @last }
}

// The first container after `previous` whose name starts with `prefix`. It takes two lookups,
// however many snapshots there are.
pub fn State.next_container(self, prefix: Str, previous: Str) -> Seen? {
  oldest = @snapshots.all().with_prefix(prefix).after(some(previous)).limit(1).keys()
  (container, first) = try oldest.first()
  newest = @snapshots.all().under(container).reversed().limit(1).keys()
  Seen { container, first, last: newest[0].1 }
}

// Whether every snapshot in an earlier version of the store is still here, unchanged.
pub spec fn State.grew_from(self, earlier: State) -> Bool {
  every key: (Text, Instant) {
    if earlier.snapshots.row(key) is some(counters) { @snapshots.row(key) == counters }
  }
}

pub State is saved_state.Stored {
  keeps_members = true

  // This runs after every change. If a rule is broken, nothing is saved.
  fn rules(before: State, after: State, edit tx: Tx) {
    State { snapshots } = after  // A new table won't compile until it's listed here.

    only_added = snapshots.all_old_rows(before.snapshots, _ => false)
    kept_only_added = tx.keeps_rule("a snapshot is never changed or removed", only_added)
    proved require kept_only_added

    // The same rule, in the form that the cache's proof needs.
    if not tx.skips_proof {
      proved require after.grew_from(before)
    }
  }
}
