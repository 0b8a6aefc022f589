// Finds the times when a container was held back, in its history.
part proofs/episodes

import ./grid { Grid }
import ./history { is_excerpt }
import ./ranking
import ./snapshot { Snapshot }
import ./usage { Column, Excerpt, Usage, has_gap_at, in_order, rise }

pub type Threshold = Int where 1 <= it <= 100  // percent

// Episodes are found by `threshold` and `min_covered_usec`, and then widened down to `shoulder`.
pub data Criteria { threshold: Threshold, shoulder: Threshold, min_covered_usec: Int }
  where shoulder <= threshold

// The history's intervals from `first` until just before `past`. `peak` is the first of them that
// reaches `peak_percent`.
pub data Episode { first: Int, past: Int, usage: Usage, peak_percent: i128, peak: Int }

// The claims go by `spec_reaches` and `spec_percent`, and the code by `reaches` and `percent_of`.
// They're kept apart so that one slip can't change both.
spec fn spec_reaches(history: Excerpt, i: Int, threshold: Int) -> Bool {
  history.amount(i, :counter(:periods)) > 0 and spec_percent(history, i) >= threshold
}

// An interval gets whole periods, so if it has few, its own percent can be far from any that was
// scraped. That's why it's kept between those of its gaps.
spec fn spec_percent(history: Excerpt, i: Int) -> Int {
  interval = history.intervals.get(i - history.skipped) else return 0
  if interval.periods <= 0 { return 0 }
  own = 100 * interval.throttled_periods / interval.periods
  min(max(own, interval.lowest_percent), interval.highest_percent)
}

spec fn sum_over(history: Excerpt, column: Column, first: Int, past: Int) -> Int {
  range_list(first, past).sum(i => history.amount(i, column))
}

// Whether these intervals all reach `percent`, and can't be made longer.
spec fn is_run(history: Excerpt, first: Int, past: Int, percent: Int) -> Bool {
  first < past
    and (every i in first..past { spec_reaches(history, i, percent) })
    and not spec_reaches(history, first - 1, percent)
    and not spec_reaches(history, past, percent)
}

// Whether they're a run at the threshold that lasts long enough: an episode before it's widened.
pub spec fn is_core(history: Excerpt, first: Int, past: Int, criteria: Criteria) -> Bool {
  is_run(history, first, past, criteria.threshold)
    and sum_over(history, :covered_usec, first, past) >= criteria.min_covered_usec
}

// Whether they're a run at the shoulder, with at least one core in it.
pub spec fn is_episode(history: Excerpt, first: Int, past: Int, criteria: Criteria) -> Bool {
  is_run(history, first, past, criteria.shoulder) and any core_first in first..past {
    any core_past in core_first..=past { is_core(history, core_first, core_past, criteria) }
  }
}

// Whether its sums and its peak are those of its intervals.
pub spec fn Episode.matches(self, history: Excerpt) -> Bool {
  (every column: Column {
    @usage.amount(column) == sum_over(history, column, @first, @past)
  })
    and @first <= @peak < @past
    and spec_percent(history, @peak) == @peak_percent
    and (every i in @first..@past { spec_percent(history, i) <= @peak_percent })
    and every i in @first..@peak { spec_percent(history, i) < @peak_percent }
}

// Whether they're in order of time, and no interval is in two of them.
pub spec fn are_apart(episodes: [Episode]) -> Bool {
  every j in 0..episodes.size {
    every i in 0..j { episodes[i].past < episodes[j].first }
  }
}

pub fn episodes_in(history: Excerpt, criteria: Criteria) -> List<Episode> {
  // None is invented, split, missed or counted twice.
  claim every it in result {
    is_episode(history, it.first, it.past, criteria) and it.matches(history)
  }

  claim every first: Int {
    every past: Int {
      if is_episode(history, first, past, criteria) {
        any it in result { it.first == first and it.past == past }
      }
    }
  }

  claim are_apart(result)

  // Widening loses nothing that reaches the threshold for long enough.
  claim every first: Int {
    every past: Int {
      if is_core(history, first, past, criteria) {
        any it in result { it.first <= first and past <= it.past }
      }
    }
  }

  var episodes = List<Episode>(), next: Int = history.skipped
  while next < history.end() {
    invariant not (spec_reaches(history, next - 1, criteria.threshold)
      and spec_reaches(history, next, criteria.threshold))
    invariant every it in episodes {
      is_episode(history, it.first, it.past, criteria) and it.matches(history) and it.past <= next
    }

    invariant every first: Int {
      every past: Int {
        if first < next and is_core(history, first, past, criteria) {
          any it in episodes { it.first <= first and past <= it.past }
        }
      }
    }

    if reaches(history.at(next), criteria.threshold) {
      run = run_from(history, next, criteria.threshold)
      if run.usage.covered_usec >= criteria.min_covered_usec {
        // A later run that this one widens over is part of the same episode.
        episode = widened(history, run, criteria.shoulder)
        episodes.push(episode)
        next = episode.past
      } else {
        next = run.past
      }
    } else {
      next += 1
    }
  }

  episodes
}

pub proof fn no_shoulder_widens_nothing(
  history: Excerpt,
  first: Int,
  past: Int,
  criteria: Criteria,
) {
  require criteria.shoulder == criteria.threshold
  claim is_episode(history, first, past, criteria) == is_core(history, first, past, criteria)
}

pub proof fn shoulder_never_changes_who_is_held_back(
  history: Excerpt,
  one: Criteria,
  other: Criteria,
) {
  require one.threshold == other.threshold and one.min_covered_usec == other.min_covered_usec
  claim episodes_in(history, one).is_empty() == episodes_in(history, other).is_empty()
}

// Takes in the intervals on both sides of a run, for as long as they reach `shoulder`.
fn widened(history: Excerpt, run: Episode, shoulder: Threshold) -> Episode {
  proved require run.matches(history)
  proved require every i in run.first..run.past { spec_reaches(history, i, shoulder) }
  claim result.first <= run.first and run.past <= result.past
  claim is_run(history, result.first, result.past, shoulder) and result.matches(history)

  var first = run.first
  while reaches(history.at(first - 1), shoulder) { first -= 1 }

  is_wider = first < run.first or reaches(history.at(run.past), shoulder)
  if is_wider { run_from(history, first, shoulder) } else { run }
}

// Goes on from a held-back interval for as long as they stay held back.
fn run_from(history: Excerpt, first: Int, threshold: Threshold) -> Episode {
  proved require spec_reaches(history, first, threshold)
  claim result.first == first and result.matches(history)
  claim every i in first..result.past { spec_reaches(history, i, threshold) }
  claim not spec_reaches(history, result.past, threshold)

  var run = Episode { first, past: first, usage: Usage.empty(), peak_percent: 0, peak: first }
  while reaches(history.at(run.past), threshold) {
    invariant every column: Column {
      run.usage.amount(column) == sum_over(history, column, first, run.past)
    }

    invariant if run.past == first {
      run.peak_percent == 0 and run.peak == first
    } else {
      run.matches(history)
    }

    interval = history.at(run.past)
    percent = percent_of(interval)
    if percent > run.peak_percent {
      run.peak_percent = percent
      run.peak = run.past
    }

    run.usage.extend(interval)
    run.past += 1
  }

  run
}

fn reaches(interval: Usage, threshold: Threshold) -> Bool {
  percent_of(interval) >= i128(threshold)
}

fn percent_of(interval: Usage) -> i128 {
  if interval.periods == 0 { return 0 }

  // This saves a division where its gaps all have one percent, as they do at a fine resolution.
  if interval.lowest_percent == interval.highest_percent { return interval.highest_percent }

  own = interval.throttled_periods * 100 / interval.periods
  own.clamp(interval.lowest_percent, interval.highest_percent)
}

pub fn total_of(episodes: [Episode]) -> Usage {
  claim every column: Column {
    result.amount(column) == episodes.sum(it => it.usage.amount(column))
  }

  var total = Usage.empty()
  for episode in episodes { total.extend(episode.usage) }
  total
}

// The `count` with the most throttled periods, preferring the earlier in a tie, in order of time.
pub fn worst_of(episodes: [Episode], count: Size) -> List<Episode> {
  proved require are_apart(episodes) and every it in episodes { it.first < it.past }
  claim result.size == min(count, episodes.size) and are_apart(result)
  claim every shown in result { episodes.has(shown) }
  claim every other in episodes {
    result.has(other) or every shown in result {
      shown.usage.throttled_periods > other.usage.throttled_periods
        or (shown.usage.throttled_periods == other.usage.throttled_periods
          and shown.first < other.first)
    }
  }

  var worst = ranking.of_at_most<()>(count)
  for done, episode in episodes {
    invariant worst.offered == done and worst.limit == count
    invariant every i in 0..done { worst.weights[i] == episodes[i].usage.throttled_periods }

    worst.offer((), episode.usage.throttled_periods)
  }

  worst.kept.map(entry => entry.turn).sorted().map(turn => episodes[turn])
}
