// Why a fingerprint can stand in for the snapshots, in the key of a cached day.
part of state

// If snapshots have only been added, and the fingerprint is the same, then so is the history.
pub proof fn Fingerprint.settles(
  self,
  earlier: [Snapshot],
  later: [Snapshot],
  start: Int,
  end: Int,
  from: Int,
  to: Int,
) {
  require in_order(earlier), in_order(later), every it in earlier { later.has(it) }
  require @stands_for(earlier, start, end), @stands_for(later, start, end)
  require start <= from <= to <= end, end - start < 1 << 50
  claim give_the_same(earlier, later, from, to)

  none_was_added(earlier, later, start, end)
  low = if @before is some(at) { Int(at) } else { start }
  high = if @after is some(at) { at + 1 } else { end }
  nearby = taken_in(earlier, low, high)

  // Both versions have the same snapshots in the range, and the same nearest one on each side.
  usage.nearby_are_enough(nearby, earlier, start, end, from, to)
  usage.nearby_are_enough(nearby, later, start, end, from, to)
}

// A snapshot that was added in the range would have raised the count.
proof fn none_was_added(earlier: [Snapshot], later: [Snapshot], start: Int, end: Int) {
  require in_order(earlier), in_order(later), every it in earlier { later.has(it) }
  require 0 <= end - start < 1 << 50
  require min(taken_in(earlier, start, end).size, 1 << 50)
    == min(taken_in(later, start, end).size, 1 << 50)
  claim every it in later {
    if start <= it.at < end { earlier.has(it) }
  }

  (had, has) = (taken_in(earlier, start, end), taken_in(later, start, end))
  pigeonhole_in_range(had, it => it.at, start, end)
  pigeonhole(had, it => it, has)
}

proof fn has_a_row_for_each(
  rows: SpecMap<(Text, Instant), Counters>,
  container: Text,
  snapshots: [Snapshot],
) {
  require in_order(snapshots), every it in snapshots { rows.has((container, it.at)) }
  require every key: (Text, Instant) {
    if rows.has(key) {
      key.0 == container and any it in snapshots { it.at == key.1 }
    }
  }

  claim rows.size() == snapshots.size

  pigeonhole(snapshots, it => (container, it.at), rows.keys())
  pigeonhole(rows.keys(), key => key.1, snapshots.map(it => it.at))
}
