// The stored data, and the rules that it follows. Each change is synced to disk before its response
// is sent.
import server/saved_state { Tx }
import server/store
import ./snapshot { Container, Counters, Instant, Snapshot }

// The table is on disk because it only grows.
pub type State { snapshots: store.Table<(Text, Instant), Counters, store.OnDisk> = store.Table() }
pub State is store.Tables

pub fn State.new() -> State { State {} }

pub const database = saved_state.Database<State>.new()

// A conflict is a snapshot whose container already has other counters for that time.
pub type Outcome = stored | duplicate | conflict

pub fn State.record(edit self, container: Container, at: Instant, counters: Counters) -> Outcome {
  // A new snapshot is always stored, and one that's sent again changes nothing.
  claim match (old @snapshots).row((container, at)) {
    none => result is :stored and @snapshots.row((container, at)) == counters
    some(known) => {
      result == (if known == counters { :duplicate } else { :conflict })
        and @snapshots.row((container, at)) == known
    }
  }

  claim @snapshots.differs_only_at(old @snapshots, (container, at))

  if @snapshots.get((container, at)) is some(known) {
    return if known == counters { :duplicate } else { :conflict }
  }

  @snapshots.insert((container, at), counters)
  :stored
}

// The snapshots that bear on the time from `start` until `end`, in order: those taken in it, and
// the nearest on each side, however far away that is.
pub fn State.snapshots_around(
  self,
  container: Container,
  start: Instant,
  end: Instant,
) -> List<Snapshot> {
  first = @last_time_before(container, start) else start
  var found = List<Snapshot>()
  for row in @snapshots.all().under(container).from((container, first)) {
    at = row.key().1
    found.push(Snapshot { at, counters: row.value() })
    if at >= end { break }
  }

  found
}

// Stands for what `snapshots_around` returns. Snapshots are only ever added, so any change to that
// list changes this too.
pub data Fingerprint { before: Instant?, count: Int, after: Instant? }

// This doesn't read the snapshots that it counts.
pub fn State.fingerprint(self, container: Container, start: Instant, end: Instant) -> Fingerprint {
  Fingerprint {
    before: @last_time_before(container, start),
    count: @snapshots.all().from((container, start)).before((container, end)).count(),
    after: @first_time_from(container, end),
  }
}

fn State.first_time_from(self, container: Container, at: Instant) -> Instant? {
  keys = @snapshots.all().under(container).from((container, at)).limit(1).keys()
  keys.first().map(key => key.1)
}

fn State.last_time_before(self, container: Container, at: Instant) -> Instant? {
  keys = @snapshots.all().under(container).before((container, at)).reversed().limit(1).keys()
  keys.first().map(key => key.1)
}

pub data Seen { container: Text, first: Instant, last: Instant }

// The first container after `previous` whose name starts with `prefix`. It takes two lookups,
// however many snapshots there are.
pub fn State.next_container(self, prefix: Str, previous: Str) -> Seen? {
  oldest = @snapshots.all().with_prefix(prefix).after(some(previous)).limit(1).keys()
  (container, first) = try oldest.first()
  newest = @snapshots.all().under(container).reversed().limit(1).keys()
  Seen { container, first, last: newest[0].1 }
}

pub State is saved_state.Stored {
  keeps_members = true

  // This runs after every change. If a rule is broken, nothing is saved.
  fn rules(before: State, after: State, edit tx: Tx) {
    State { snapshots } = after  // A new table won't compile until it's listed here.

    only_added = snapshots.all_old_rows(before.snapshots, _ => false)
    kept_only_added = tx.keeps_rule("a snapshot is never changed or removed", only_added)
    proved require kept_only_added
  }
}
