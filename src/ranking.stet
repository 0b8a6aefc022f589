// Keeps the heaviest few of any number of items, in memory that doesn't grow with that number.

// `turn` is how many items were offered before this one.
pub data Entry<T> { item: T, weight: i128, turn: Int }

pub spec fn Entry.ranks_above(self, weight: Int, turn: Int) -> Bool {
  @weight > weight or (@weight == weight and @turn < turn)
}

pub type Ranking<T> {
  pub readonly limit: Size,
  pub readonly offered: Int = 0,
  pub readonly kept: List<Entry<T>> = [],
  pub readonly weights: ProofOnly<List<i128>> = proof_only([]),  // of all that were offered
}
  claim @weights.size == @offered and @kept.size == min(@offered, @limit)
  claim every entry in @kept {
    0 <= entry.turn < @weights.size and @weights[entry.turn] == entry.weight
  }
  claim every j in 0..@kept.size {
    every i in 0..j { @kept[i].ranks_above(@kept[j].weight, @kept[j].turn) }
  }
  // One is left out only if there's no room, and all that are kept rank above it.
  claim every turn in 0..@weights.size {
    (any entry in @kept { entry.turn == turn })
      or (@kept.size == @limit and every entry in @kept { entry.ranks_above(@weights[turn], turn) })
  }

pub fn of_at_most<T>(limit: Size) -> Ranking<T> { Ranking<T> { limit } }

pub fn Ranking.offer(edit self, take item: T, weight: i128) {
  claim @weights == old @weights + [weight] and @limit == old @limit
  claim every entry in @kept {
    if entry.turn == old @offered {
      identical(entry.item, old item)
    } else {
      any known in old @kept { identical(known, entry) }
    }
  }

  place = @kept.partition_point(entry => entry.weight >= weight)
  if place < @limit {
    @kept.truncate(@limit - 1)
    @kept.insert(place, Entry { item, weight, turn: @offered })
  }

  @offered += 1
  @weights = proof_only(@weights + [weight])
}
