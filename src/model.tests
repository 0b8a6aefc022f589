// A slow, plain version of the service, which is exact to the microsecond. It's written from
// SPEC.md, README.md and NOTES.md, and uses none of the service's code.
import format { Flat }
import json { Json }
import time

const second = 1_000_000
const day = 86_400 * second
const first_midnight = 20_850 * day  // 2027-02-01

// Some divide a day and some don't, and they lie on both sides of the finest that's cached.
pub table Spacing   | micros: Int {
  one_hour          | 3_600 * second
  five_minutes      | 300 * second
  under_five        | 300 * second - 1
  seven_minutes     | 420 * second
  five_hours        | 18_000 * second
  one_minute        | 60 * second
  tenth_of_a_second | 100_000
  seven_micros      | 7
  one_micro         | 1
  under_a_day       | day - 1
  one_day           | day
  over_a_day        | day + 1
  one_week          | 7 * day
}

type DayNumber = Int where 0 <= it <= 3
type EdgeNumber = Int where -2 <= it <= 2
type Nudge = Int where -1 <= it <= 1
type TimeOfDay = Int where 0 <= it < 86_400_000_000
type Amount = Int where 0 <= it <= 9
pub type Mark = midnight | edge(EdgeNumber) | anywhere(TimeOfDay)

// A time that's at a mark, or a microsecond to one side of it.
pub data Point { day: DayNumber, mark: Mark, nudge: Nudge }

pub fn Point.micros(self, spacing: Spacing) -> Int {
  midnight = first_midnight + @day * day
  marked = match @mark {
    :midnight => midnight
    :edge(n) => (midnight / spacing.micros + n) * spacing.micros
    :anywhere(time_of_day) => midnight + time_of_day
  }

  marked + @nudge
}

pub data Scrape { at: Point, follows_trend: Bool, idle: Amount, throttled: Amount, usec: Amount }
pub data Reading { at: Int, periods: Int, throttled: Int, usec: Int }

// Those that follow the trend are mostly one series, and the others are mostly restarts.
pub fn Scrape.reading(self, spacing: Spacing) -> Reading {
  at = @at.micros(spacing)
  base = if @follows_trend { (at - first_midnight + 30 * day) / (day / 4) * 10 } else { 0 }
  Reading {
    at,
    periods: base + @idle + base + @throttled,
    throttled: base + @throttled,
    usec: base + @usec,
  }
}

pub data Question { one_end: Point, other_end: Point }

// At a fine resolution, the range is cut short so that the test stays quick.
pub fn Question.range(self, spacing: Spacing) -> (Int, Int) {
  (one, other) = (@one_end.micros(spacing), @other_end.micros(spacing))
  (start, end) = (min(one, other), max(one, other))
  if start == end { return (start, end + 1) }
  if end - start > 1_500 * spacing.micros {
    (start, start + 20 * spacing.micros)
  } else {
    (start, end)
  }
}

pub fn time_text(micros: Int) -> Text { "{time.Timestamp.from_nanos(micros * 1_000)}" }

data History {
  container: Text,
  periods: List<Int?>,
  throttled_periods: List<Int?>,
  throttled_usec: List<Int?>,
  covered_usec: List<Int>,
  scrapes: List<Int>,
  restarts: List<Int>,
  gap_percents: List<List<Int>> = [],  // For each period, the percent of the gap that it came from.
}

History is Json { skip gap_percents }

data Body is Json { edges: List<Text>, histories: List<History> }

// The microsecond in which each thing is taken to have happened.
data Events {
  periods: List<Int> = [],
  gap_percents: List<Int> = [],  // This has an item for each of `periods`.
  throttled: List<Int> = [],
  usec: List<Int> = [],
  restarts: List<Int> = [],
  covered: List<(Int, Int)> = [],
}

// Deals out the change between two readings, one period at a time.
fn Events.add_gap_or_restart(edit self, earlier: Reading, later: Reading) {
  periods = later.periods - earlier.periods
  throttled = later.throttled - earlier.throttled
  usec = later.usec - earlier.usec
  if throttled < 0 or periods < throttled or usec < 0 { return @restarts.push(later.at) }

  @covered.push((earlier.at, later.at))
  length = later.at - earlier.at
  var throttled_so_far = 0, usec_so_far = 0
  for period in 1..=periods {
    at = earlier.at + (period * length).ceil_div(periods) - 1
    @periods.push(at)
    @gap_percents.push(throttled * 100 / periods)
    if (throttled_so_far + 1) * periods > period * throttled { continue }
    throttled_so_far += 1
    @throttled.push(at)
    while (usec_so_far + 1) * throttled <= throttled_so_far * usec {
      usec_so_far += 1
      @usec.push(at)
    }
  }

  for rest in usec_so_far + 1..=usec { @usec.push(earlier.at + (rest * length).ceil_div(usec) - 1) }
}

fn count_in_each(edges: [Int], times: [Int]) -> List<Int> {
  var counts = List.filled(edges.size - 1, 0)
  for at in times {
    edges_passed = edges.partition_point(edge => edge <= at)
    if 0 < edges_passed < edges.size { counts[edges_passed - 1] += 1 }
  }

  counts
}

fn where_covered(covered: [Int], counts: [Int]) -> List<Int?> {
  List.filled_by(counts.size, i => if covered[i] > 0 { some(counts[i]) } else { none })
}

fn edges_between(start: Int, end: Int, resolution: Int) -> List<Int> {
  var edges: List<Int> = [start], edge = start
  while edge < end {
    edge = min(edge - edge % resolution + resolution, end)
    edges.push(edge)
  }

  edges
}

fn history_of(container: Str, readings: [Reading], edges: [Int]) -> History {
  in_order = readings.sorted_by(it => it.at)
  var events = Events {}
  for i in 1..in_order.size { events.add_gap_or_restart(in_order[i - 1], in_order[i]) }

  covered = List.filled_by(edges.size - 1, i => {
    events.covered.sum(((from, to)) => max(min(to, edges[i + 1]) - max(from, edges[i]), 0))
  })

  // The periods are in order of time.
  periods_before = edges.map(edge => events.periods.partition_point(at => at < edge))
  gap_percents = List.filled_by(edges.size - 1, i => {
    copy events.gap_percents[periods_before[i]..periods_before[i + 1]]
  })

  History {
    container,
    periods: where_covered(covered, count_in_each(edges, events.periods)),
    throttled_periods: where_covered(covered, count_in_each(edges, events.throttled)),
    throttled_usec: where_covered(covered, count_in_each(edges, events.usec)),
    covered_usec: covered,
    scrapes: count_in_each(edges, readings.map(it => it.at)),
    restarts: count_in_each(edges, events.restarts),
    gap_percents,
  }
}

// The JSON that a dashboard should get for one container, whose readings may be in any order.
pub fn body(container: Str, readings: [Reading], start: Int, end: Int, resolution: Int) -> Text {
  edges = edges_between(start, end, resolution)
  history = history_of(container, readings, edges)
  json.encode(Body { edges: edges.map(time_text), histories: [history] })
}

type Percent = Int where 1 <= it <= 100
type Few = Int where 1 <= it <= 3
type IntervalCount = Int where 0 <= it <= 2

// What a report is asked for. Its least duration is within a microsecond of a few intervals.
pub data Options {
  threshold: Percent,
  shoulder_share: Percent?,  // of the threshold
  least_intervals: IntervalCount,
  nudge: Nudge,
  limit: Few,
  per_container: Few,
}

pub fn Options.min_usec(self, spacing: Spacing) -> Int {
  max(@least_intervals * spacing.micros + @nudge, 0)
}

pub fn Options.shoulder(self) -> Int? {
  @shoulder_share.map(share => (@threshold * share).ceil_div(100))
}

data Sums {
  periods: Int,
  throttled_periods: Int,
  throttled_usec: Int,
  covered_usec: Int,
  scrapes: Int,
  restarts: Int,
}

fn History.sums(self, intervals: [Int]) -> Sums {
  Sums {
    periods: intervals.sum(i => @periods[i] else 0),
    throttled_periods: intervals.sum(i => @throttled_periods[i] else 0),
    throttled_usec: intervals.sum(i => @throttled_usec[i] else 0),
    covered_usec: intervals.sum(i => @covered_usec[i]),
    scrapes: intervals.sum(i => @scrapes[i]),
    restarts: intervals.sum(i => @restarts[i]),
  }
}

// This is none for an interval that's idle, or has nothing covered.
fn History.percent(self, i: Int) -> Int? {
  (periods, throttled) = (try @periods[i], try @throttled_periods[i])
  if periods == 0 { return none }
  of_gaps = @gap_percents[i].sorted()
  (throttled * 100 / periods).clamp(of_gaps[0], of_gaps[periods - 1])
}

data Episode { from: Text, to: Text, sums: Flat<Sums>, peak_percent: Int, peak_at: Text }
data Listed { container: Text, episode_count: Int, sums: Flat<Sums>, episodes: List<Episode> }
data Report is Json { checked: Int, held_back: Int, containers: List<Listed> }

// `run` has the number of each of its intervals.
fn History.episode(self, run: [Int], edges: [Int]) -> Episode {
  percents = run.filter_map(i => @percent(i))
  peak_percent = percents.max() else panic("a run isn't empty")
  Episode {
    from: time_text(edges[run[0]]),
    to: time_text(edges[run[run.size - 1] + 1]),
    sums: Flat { value: @sums(run) },
    peak_percent,
    peak_at: time_text(edges[run[percents.find(peak_percent) else panic("it's one of them")]]),
  }
}

fn History.widen(self, run: [Int], shoulder: Int) -> List<Int> {
  var first = run[0], last = run[run.size - 1]
  while first > 0 and (@percent(first - 1) else 0) >= shoulder { first -= 1 }
  while last + 1 < @periods.size and (@percent(last + 1) else 0) >= shoulder { last += 1 }
  List.filled_by(last - first + 1, i => first + i)
}

fn History.listed(self, edges: [Int], options: Options, spacing: Spacing) -> Listed {
  var runs = List
    .filled_by(edges.size - 1, i => i)
    .split_where(i => (@percent(i) else 0) < options.threshold)
    .filter(run => not run.is_empty() and @sums(run).covered_usec >= options.min_usec(spacing))
    .map(run => @widen(run, options.shoulder() else options.threshold))
  runs.dedup()  // Those that widen into each other have the same intervals.
  worst_first = runs.sorted_by(run => (-@sums(run).throttled_periods, run[0]))
  shown = worst_first.first_items(options.per_container).sorted_by(run => run[0])
  Listed {
    container: @container,
    episode_count: runs.size,
    sums: Flat { value: @sums(runs.flat_map(run => copy run)) },
    episodes: shown.map(run => @episode(run, edges)),
  }
}

// The JSON of a report on all of these containers.
pub fn report(
  containers: Map<Text, List<Reading>>,
  question: Question,
  spacing: Spacing,
  options: Options,
) -> Text {
  (start, end) = question.range(spacing)
  edges = edges_between(start, end, spacing.micros)
  histories = containers.map((name, readings) => history_of(name, readings, edges))
  held_back = histories
    .map(it => it.listed(edges, options, spacing))
    .filter(it => it.episode_count > 0)
    .sorted_by(it => (-it.sums.value.throttled_periods, it.container[..]))
  json.encode(Report {
    checked: histories.count(it => it.covered_usec.sum() > 0),
    held_back: held_back.size,
    containers: copy held_back.first_items(options.limit),
  })
}
