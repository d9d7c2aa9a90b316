import random
import ./samples { recorded_pulls }

// One day's pulls, in order of time, added up all at once.
fn plain_day(day_pulls: [Pull]) -> Day {
  efforts = day_pulls.filter_map(pull => pull.sustained)
  hardest = day_pulls.min_by(pull => -Int(pull.highest.force)) else panic("a day has a pull")
  Day {
    date: day_pulls[0].date(),
    first_start: day_pulls[0].start,
    last_end: day_pulls[day_pulls.size - 1].end,
    highest: hardest.highest,
    pull_count: day_pulls.size,
    pulling: day_pulls.sum(pull => pull.duration()),
    total: day_pulls.sum(pull => pull.total),
    efforts: EffortSum {
      newton_micros: efforts.sum(effort => effort.force * effort.time.micros()),
      time: efforts.sum(effort => effort.time),
    },
    over_sustained_limit: day_pulls.sum(pull => pull.over_sustained_limit),
    over_peak_limit: day_pulls.sum(pull => pull.over_peak_limit),
  }
}

test "the days are the same in whatever order their pulls come, even with equal peaks" (seed: u32) {
  var rng = random.new(seed), steps = List<(Int, Int)>()
  for _ in 0..rng.below(25) {
    steps.push((1 + rng.below(6), [0, 0, 900, 1600, 3100][rng.below(5)]))
  }

  all_pulls = recorded_pulls("2027-01-06 23:59:30", steps)

  var batches = all_pulls.chunks(1 + rng.below(3)).list(), workload = Workload()
  rng.shuffle(edit batches)
  for batch in batches { workload.add(batch) }
  expect workload.days() == all_pulls.chunks_by(pull => pull.date()).map(day => plain_day(day))
}
