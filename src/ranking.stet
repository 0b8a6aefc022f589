// Keeps the heaviest few of any number of items, in memory that doesn't grow with that number.

// `turn` is how many items were offered before this one.
pub data Entry<T> { item: T, weight: i128, turn: Int }

// `kept` has the heaviest first, and of those that tie, the one that was offered first.
pub type Ranking<T> {
  pub readonly limit: Size,
  pub readonly offered: Int = 0,
  pub readonly kept: List<Entry<T>> = [],
}

pub fn of_at_most<T>(limit: Size) -> Ranking<T> { Ranking<T> { limit } }

pub fn Ranking.offer(edit self, take item: T, weight: i128) {
  place = @kept.partition_point(entry => entry.weight >= weight)
  if place < @limit {
    @kept.truncate(@limit - 1)
    @kept.insert(place, Entry { item, weight, turn: @offered })
  }

  @offered += 1
}
