// Adds up each day's pulls.
import time
import ./pulls { EffortSum, NewtonSeconds, Pull, Spike }

pub data Day {
  date: time.Date,
  first_start: Moment,
  last_end: Moment,
  highest: Spike,
  pull_count: Int = 0,
  pulling: Duration = 0s,
  total: NewtonSeconds = 0,
  efforts: EffortSum = EffortSum {},
  over_sustained_limit: Duration = 0s,
  over_peak_limit: Duration = 0s,
}

// All the time between the day's pulls, even if the gauge was off.
pub fn Day.resting(self) -> Duration { @last_end - @first_start - @pulling }

pub type Workload { by_date: Map<time.Date, Day> }

pub fn Workload.new() -> Workload { Workload { by_date: Map() } }

// Pulls may be added in any order.
pub fn Workload.add(edit self, more: [Pull]) {
  for same_day in more.chunks_by(pull => pull.date()) {
    first = same_day[0]
    date = first.date()
    blank = Day { date, first_start: first.start, last_end: first.end, highest: first.highest }
    edit day = @by_date.get_or_insert(date, blank)
    for pull in same_day { day.add(pull) }
  }
}

pub fn Workload.days(self) -> List<Day> {
  var days = @by_date.values()
  days.sort_by(day => day.date)
  days
}

fn Day.add(edit self, pull: Pull) {
  @first_start = min(@first_start, pull.start)
  @last_end = max(@last_end, pull.end)
  is_equal_and_earlier = pull.highest.force == @highest.force and pull.highest.at < @highest.at
  if pull.highest.force > @highest.force or is_equal_and_earlier { @highest = pull.highest }
  @pull_count += 1
  @pulling += pull.duration()
  @total += pull.total
  @efforts.add(pull)
  @over_sustained_limit += pull.over_sustained_limit
  @over_peak_limit += pull.over_peak_limit
}
