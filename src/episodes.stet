// Finds the times when a container was held back, in its history.
import ./ranking
import ./usage { Excerpt, Usage }

pub type Threshold = Int where 1 <= it <= 100  // percent

pub data Criteria { threshold: Threshold, min_covered_usec: Int }

// The history's intervals from `first` until just before `past`. `peak` is the first of them that
// reaches `peak_percent`.
pub data Episode { first: Int, past: Int, usage: Usage, peak_percent: i128, peak: Int }

// Returns every episode, in order of time.
pub fn episodes_in(history: Excerpt, criteria: Criteria) -> List<Episode> {
  var episodes = List<Episode>(), next: Int = history.skipped
  while next < history.end() {
    if is_held_back(history.at(next), criteria.threshold) {
      run = run_from(history, next, criteria.threshold)
      if run.usage.covered_usec >= criteria.min_covered_usec { episodes.push(run) }
      next = run.past
    } else {
      next += 1
    }
  }

  episodes
}

// Goes on from a held-back interval for as long as they stay held back.
fn run_from(history: Excerpt, first: Int, threshold: Threshold) -> Episode {
  var run = Episode { first, past: first, usage: Usage.empty(), peak_percent: 0, peak: first }
  while is_held_back(history.at(run.past), threshold) {
    interval = history.at(run.past)
    percent = interval.throttled_periods * 100 / interval.periods
    if percent > run.peak_percent {
      run.peak_percent = percent
      run.peak = run.past
    }

    run.usage.extend(interval)
    run.past += 1
  }

  run
}

fn is_held_back(interval: Usage, threshold: Threshold) -> Bool {
  interval.periods > 0 and interval.throttled_periods * 100 >= interval.periods * i128(threshold)
}

pub fn total_of(episodes: [Episode]) -> Usage {
  var total = Usage.empty()
  for episode in episodes { total.extend(episode.usage) }
  total
}

// The `count` with the most throttled periods, preferring the earlier in a tie, in order of time.
pub fn worst_of(episodes: [Episode], count: Size) -> List<Episode> {
  var worst = ranking.of_at_most<()>(count)
  for episode in episodes { worst.offer((), episode.usage.throttled_periods) }
  worst.kept.map(entry => entry.turn).sorted().map(turn => episodes[turn])
}
