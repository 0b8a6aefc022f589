// The stored data, and the rules that it follows. Each change is synced to disk before its response
// is sent.
import server/saved_state { Tx }
import server/store
import ./snapshot { Container, Counters, Instant }

// The table is on disk because it only grows.
pub type State { snapshots: store.Table<(Text, Int), Counters, store.OnDisk> = store.Table() }
pub State is store.Tables

pub const database = saved_state.Database<State>.new()

// A conflict is a snapshot whose container already has other counters for that time.
pub type Outcome = stored | duplicate | conflict

pub fn State.record(edit self, container: Container, at: Instant, counters: Counters) -> Outcome {
  if @snapshots.get((container, at)) is some(known) {
    return if known == counters { :duplicate } else { :conflict }
  }

  @snapshots.insert((container, at), counters)
  :stored
}

pub State is saved_state.Stored {
  keeps_members = true

  // This runs after every change. If a rule is broken, nothing is saved.
  fn rules(before: State, after: State, edit tx: Tx) {
    State { snapshots } = after  // A new table won't compile until it's listed here.

    only_added = snapshots.all_old_rows(before.snapshots, _ => false)
    tx.guard_rule("a snapshot is never changed or removed", only_added)
  }
}
