// Adds up each day's pulls.
import time
import ./pulls { EffortSum, NewtonSeconds, Pull, Spike }

pub data Day {
  date: time.Date,
  first_start: Moment,
  last_end: Moment,
  highest: Spike,
  pull_count: Int = 0,
  pulling: Duration = 0s,
  total: NewtonSeconds = 0,
  efforts: EffortSum = EffortSum {},
  over_sustained_limit: Duration = 0s,
  over_peak_limit: Duration = 0s,
}

// All the time between the day's pulls, even if the gauge was off.
pub fn Day.resting(self) -> Duration { @last_end - @first_start - @pulling }

pub spec fn pulls_on(date: time.Date, all: [Pull]) -> List<Pull> {
  all.filter(pull => time.date(pull.start) == date)
}

pub spec fn Day.is_sum_of(self, its_pulls: [Pull]) -> Bool {
  @pull_count == its_pulls.size
    and @total.units == its_pulls.sum(pull => pull.total.units)
    and is_total(@pulling, its_pulls.sum(pull => pull.end.micros() - pull.start.micros()))
    and is_total(@over_sustained_limit, its_pulls.sum(pull => pull.over_sustained_limit.micros()))
    and is_total(@over_peak_limit, its_pulls.sum(pull => pull.over_peak_limit.micros()))
}

// A Duration stops at 36,000 years.
spec fn is_total(total: Duration, micros: Int) -> Bool { total.micros() == min(micros, 1 << 60) }

// Of equal peaks, the earliest counts.
pub spec fn Day.has_peak_of(self, its_pulls: [Pull]) -> Bool {
  (any pull in its_pulls { pull.highest == @highest }) and every pull in its_pulls {
    pull.highest.force < @highest.force
      or (pull.highest.force == @highest.force and pull.highest.at >= @highest.at)
  }
}

spec fn Day.sums_up(self, all: [Pull]) -> Bool {
  @is_sum_of(pulls_on(@date, all)) and @has_peak_of(pulls_on(@date, all))
}

pub type Workload {
  by_date: Map<time.Date, Day>,
  pub readonly added: ProofOnly<List<Pull>> = proof_only([]),
}
  claim every date, day in @by_date { day.date == date and day.sums_up(@added) }
  claim every pull in @added { @by_date.has(time.date(pull.start)) }

pub fn Workload.new() -> Workload {
  claim result.added == []

  Workload { by_date: Map() }
}

// Pulls may be added in any order.
pub fn Workload.add(edit self, more: [Pull]) {
  claim @added == old @added + more

  spec runs = more.chunks_by(pull => pull.date())
  prove runs.flat_map(run => run) == more
  for done, same_day in more.chunks_by(pull => pull.date()) {
    invariant @added == old @added + runs[..done].flat_map(run => run)

    @add_to_one_day(same_day)
  }
}

fn Workload.add_to_one_day(edit self, same_day: [Pull]) {
  proved require same_day.size > 0, every pull in same_day { pull.date() == same_day[0].date() }
  claim @added == old @added + same_day

  first = same_day[0]
  date = first.date()
  prove pulls_on(date, same_day) == same_day
  prove every other: time.Date { other == date or pulls_on(other, same_day) == [] }
  prove every other: time.Date {
    pulls_on(other, @added + same_day) == pulls_on(other, @added) + pulls_on(other, same_day)
  }

  prove @by_date.has(date) or pulls_on(date, @added) == []
  spec earlier = pulls_on(date, @added)
  blank = Day { date, first_start: first.start, last_end: first.end, highest: first.highest }
  edit day = @by_date.get_or_insert(date, blank)
  for done, pull in same_day {
    invariant day.date == date and day.is_sum_of(earlier + same_day[..done])
    invariant if earlier.size + done == 0 {
      day.highest == first.highest
    } else {
      day.has_peak_of(earlier + same_day[..done])
    }

    day.add(pull, proof_only(earlier + same_day[..done]))
  }

  @added = proof_only(@added + same_day)
}

pub fn Workload.days(self) -> List<Day> {
  claim every day in result { day.sums_up(@added) }

  // Each pull counts toward one day, and no other.
  claim every pull in @added {
    any day in result { day.date == time.date(pull.start) }
  }

  claim result.all_distinct(day => day.date)

  var days = @by_date.values()
  days.sort_by(day => day.date)
  days
}

fn Day.add(edit self, pull: Pull, earlier: ProofOnly<List<Pull>>) {
  proved require @is_sum_of(earlier)
  proved require if earlier.is_empty() { @highest == pull.highest } else { @has_peak_of(earlier) }
  claim @date == old @date and @is_sum_of(earlier + [pull]) and @has_peak_of(earlier + [pull])

  @first_start = min(@first_start, pull.start)
  @last_end = max(@last_end, pull.end)
  is_equal_and_earlier = pull.highest.force == @highest.force and pull.highest.at < @highest.at
  if pull.highest.force > @highest.force or is_equal_and_earlier { @highest = pull.highest }
  @pull_count += 1
  @pulling += pull.duration()
  @total += pull.total
  @efforts.add(pull)
  @over_sustained_limit += pull.over_sustained_limit
  @over_peak_limit += pull.over_peak_limit
}
