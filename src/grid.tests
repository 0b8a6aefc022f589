expect Grid { start: 10, end: 40, resolution: 10 }.edges() == [10, 20, 30, 40]

test "the intervals at either end are cut short to fit the range" {
  expect Grid { start: 9, end: 31, resolution: 10 }.edges() == [9, 10, 20, 30, 31]
  expect Grid { start: 11, end: 12, resolution: 10 }.edges() == [11, 12]
}

test "a range can end at the last instant" {
  last = 253_402_300_799_999_999
  expect Grid { start: 0, end: last, resolution: last - 1 }.edges() == [0, last - 1, last]
}

expect Grid { start: 5, end: day_length + 7, resolution: 10 }.days() == [
  Grid { start: 5, end: day_length, resolution: 10 },
  Grid { start: day_length, end: day_length + 7, resolution: 10 },
]
