// Cuts a range of time into intervals.
import ./snapshot { Instant }

// A number of microseconds.
pub type Resolution = Instant where it > 0

// The time from `start` until just before `end`, cut at each multiple of `resolution` since 1970.
// So a moment is in the same interval whatever the range is, and only the first and the last
// interval can be short.
pub data Grid { start: Instant, end: Instant, resolution: Resolution } where start < end

pub const day_length = 86_400_000_000

pub fn Grid.interval_count(self) -> Int { (@end - 1) / @resolution - @start / @resolution + 1 }

// Where interval `i` begins, and the one before it ends.
pub spec fn Grid.edge(self, i: Int) -> Int {
  claim @start <= result <= @end

  if i <= 0 { return @start }
  if i >= @interval_count() { return @end }
  (@start / @resolution + i) * @resolution
}

// Each interval runs from one edge to the next, so they can't overlap or leave a gap.
pub fn Grid.edges(self) -> List<Instant> {
  claim result.size == @interval_count() + 1 and result.size >= 2
  claim result[0] == @start and result[result.size - 1] == @end
  claim every i in 1..result.size { 0 < result[i] - result[i - 1] <= @resolution }
  claim every i in 1..result.size - 1 { result[i] % @resolution == 0 }
  claim every i in 0..result.size { result[i] == @edge(i) }

  var edges: List<Instant> = [@start]
  for multiple in @start / @resolution + 1..(@end - 1) / @resolution + 1 {
    edges.push(multiple * @resolution)
  }

  edges.push(@end)
  edges
}

// The same grid, cut at each midnight UTC as well.
pub fn Grid.days(self) -> List<Grid> {
  claim result.size >= 1 and result[0].start == @start and result[result.size - 1].end == @end
  claim every i in 1..result.size {
    result[i].start == result[i - 1].end and result[i].start % day_length == 0
  }

  claim every day in result {
    day.resolution == @resolution
      and @start <= day.start
      and day.end <= @end
      and day.end - day.start <= day_length
  }

  midnights = Grid { ..self, resolution: day_length }.edges()
  List.filled_by(midnights.size - 1, i => Grid {
    ..self,
    start: midnights[i],
    end: midnights[i + 1],
  })
}
