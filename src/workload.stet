// Adds up each day's pulls.
import time
import ./pulls { NewtonSeconds, Pull, Spike }

pub data Day {
  date: time.Date,
  pull_count: Int,
  pulling: Duration,
  resting: Duration,  // All the time between the day's pulls, even if the gauge was off.
  total: NewtonSeconds,
  sustained: Int?,
  highest: Spike,
  over_sustained_limit: Duration,
  over_peak_limit: Duration,
}

// `all_pulls` has to be in order of time.
pub fn by_day(all_pulls: [Pull]) -> List<Day> {
  all_pulls.chunks_by(pull => pull.date()).map(day_pulls => add_up(day_pulls))
}

fn add_up(day_pulls: [Pull]) -> Day {
  hardest = day_pulls.min_by(pull => -Int(pull.highest.force)) else panic("a day has a pull")
  pulling = day_pulls.sum(pull => pull.duration())
  Day {
    date: day_pulls[0].date(),
    pull_count: day_pulls.size,
    pulling,
    resting: day_pulls[day_pulls.size - 1].end - day_pulls[0].start - pulling,
    total: day_pulls.sum(pull => pull.total),
    sustained: pulls.combined_effort(day_pulls)?.force,
    highest: hardest.highest,
    over_sustained_limit: day_pulls.sum(pull => pull.over_sustained_limit),
    over_peak_limit: day_pulls.sum(pull => pull.over_peak_limit),
  }
}
