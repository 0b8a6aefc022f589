type Limit = Int where 0 <= it <= 6
type Weight = Int where 0 <= it <= 4

test "it keeps what sorting them all would put first" (limit: Limit, weights: List<Weight>) {
  var ranking = of_at_most<Int>(limit)
  for i, weight in weights { ranking.offer(i, i128(weight)) }

  sorted = List.filled_by(weights.size, i => i).sorted_by(i => (-weights[i], i))
  expect ranking.kept.map(entry => entry.item) == sorted.first_items(limit)
  expect ranking.offered == weights.size
}
