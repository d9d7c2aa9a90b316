// Plans tomorrow. Each trail's rests are fixed first, and the day then takes the loads that fit.
// `make` comes first, and the spec functions after the code spell out what its claims promise.
part proofs/plan

import ./climbs { Climb }
import ./drag { Lesson, Prediction }
import ./haul_figures { force_if_long, is_haul_of, is_left_out_haul_of }
import ./hauls { Demand, Haul }
import ./left_out_hauls { LeftOutHaul }
import ./limits { Limits }
import ./loads { Loading }
import ./notes { HaulNote, Trail, WaitingLog }
import ./pace { Pace }
import ./pulls { Pull }

pub data TrailPlan {
  trail: Trail,
  learned: Prediction,     // This is from the measured hauls alone.
  prediction: Prediction,  // This allows for the left-out hauls too, and is what the loads go by.
  pace: Pace,
  loading: Loading,
  begins_s: Int,  // How much of the day the earlier trails take.
}

pub data Plan {
  trails: List<TrailPlan> = [],
  pulling_s: Int = 0,
  working_s: Int = 0,  // This includes every breather and rest, even the last.
  elapsed_s: Int = 0,  // With `start_time`, this also includes the waits for a whole minute.
}

// Earlier trails have the first call on the day.
pub fn make(
  trails: [Trail],
  waiting: [WaitingLog],
  lessons: [Lesson],
  recent: [LeftOutHaul],
  likely_climbs: [Climb],
  horse: Limits,
) -> Plan {
  proved require notes.each_has_one_trail(waiting, trails)
  claim result.trails.map(part => part.trail) == trails
  claim every part in result.trails { part.is_predicted_from(lessons, recent) }
  claim every part in result.trails { part.is_paced_for(likely_climbs, horse) }
  claim every part in result.trails { part.spares_the_horse(horse) }
  claim result.keeps_to_the_top_weight(horse)
  claim result.lists_each_log_once(waiting) by { no_log_is_lost(result, trails, waiting) }
  claim result.fits_the_day(horse) and result.only_postpones_when_full(horse)
  claim result.runs_on(horse) and result.keeps_to_whole_minutes(horse)
  claim result.hurries_no_load(horse) by { running_on_hurries_no_load(result, horse) }

  var plan = Plan {}
  for trail in trails {
    invariant every part in plan.trails { part.lists_just_its_logs(waiting) }
    invariant plan.fits_the_day(horse) and plan.only_postpones_when_full(horse)
    invariant plan.keeps_to_whole_minutes(horse)

    learned = drag.predict(trail, lessons)
    prediction = learned.raised_for(trail, recent)
    climb_m = climbs.meters_on(trail, likely_climbs)
    its_pace = pace.for_trail(trail.length_m, prediction.slowest, horse, climb_m)
    its_logs = waiting.filter(log => log.trail == trail.name)
    loading = loads.pack(its_logs, prediction.drag, horse, plan.room_for_loads(its_pace, horse))
    plan.pulling_s += loading.loads.size * its_pace.pulling_s
    plan.working_s += loading.loads.size * its_pace.round_trip_s()
    begins_s = plan.elapsed_s
    plan.elapsed_s += loading.loads.size * its_pace.interval_s(horse)
    plan.trails.push(TrailPlan { trail, learned, prediction, pace: its_pace, loading, begins_s })
  }

  plan
}

fn Plan.room_for_loads(self, each_load: Pace, horse: Limits) -> Size {
  claim @pulling_s + (result + 1) * each_load.pulling_s > 60 * horse.daily_pulling_min
    or @elapsed_s + (result + 1) * time_given(each_load, horse) > 60 * horse.workday_min

  min(
    (60 * horse.daily_pulling_min - @pulling_s) / each_load.pulling_s,
    (60 * horse.workday_min - @elapsed_s) / each_load.interval_s(horse),
  )
}

// How long after the plan's first load this trail's load at `index` sets off.
pub fn TrailPlan.sets_off_s(self, index: Size, horse: Limits) -> Int {
  claim result == @load_begins_s(index, horse)
  claim if horse.start_time is not none and @begins_s % 60 == 0 { result % 60 == 0 }

  @begins_s + index * @pace.interval_s(horse)
}

// Whether they changed its drag or its pulling time, which is whole seconds and at least a walk.
pub fn TrailPlan.is_changed_by_left_out_hauls(self, horse: Limits) -> Bool {
  without = pace.for_trail(@trail.length_m, @learned.slowest, horse)
  @prediction.drag != @learned.drag or @pace.pulling_s != without.pulling_s
}

// The drag is what the measured hauls teach, raised just as far as the left-out ones need.
spec fn TrailPlan.is_predicted_from(self, lessons: [Lesson], recent: [LeftOutHaul]) -> Bool {
  drag.predict(@trail, lessons) returns _
    and @learned == drag.predict(@trail, lessons)
    and @learned.follows_from(lessons, @trail)
    and @is_raised_for(recent)
    and @prediction.is_raised_no_further(@learned, @trail, recent)
}

spec fn TrailPlan.is_raised_for(self, recent: [LeftOutHaul]) -> Bool {
  @prediction.is_as_cautious_as(@learned)
    and @prediction.allows_for_all(recent, @trail, @learned.basis)
}

// The pulling time is that of its slowest haul or of a walk, and the stops suit its climb.
spec fn TrailPlan.is_paced_for(self, likely_climbs: [Climb], horse: Limits) -> Bool {
  @expects_its_slowest()
    and @expects_no_longer(horse)
    and @pace.stops_for(climbs.meters_on(@trail, likely_climbs), @trail.length_m, horse)
}

spec fn TrailPlan.expects_its_slowest(self) -> Bool {
  if @prediction.slowest is some(slowest) { 1_000_000 * @pace.pulling_s >= slowest.micros() }
}

// A second less would be quicker than a walk, or than its slowest haul.
spec fn TrailPlan.expects_no_longer(self, horse: Limits) -> Bool {
  (@pace.pulling_s - 1) * horse.walk_m_per_min < 60 * @trail.length_m
    or (@prediction.slowest is some(slowest)
      and 1_000_000 * (@pace.pulling_s - 1) < slowest.micros())
}

spec fn TrailPlan.spares_the_horse(self, horse: Limits) -> Bool {
  @loading.overloads_nothing(@prediction.drag, horse)
    and @loading.sets_heavy_logs_apart(@prediction.drag, horse)
    and @pace.keeps_required_rests(horse)
    and @pace.is_no_quicker_than_a_walk(@trail.length_m, horse)
}

// However easy a trail looks, the logs in a load never come to more than the top weight.
spec fn Plan.keeps_to_the_top_weight(self, horse: Limits) -> Bool {
  heaviest = horse.heaviest_load_kg else return true
  every part in @trails {
    every load in part.loading.loads { load.logs.sum(log => log.kilograms) <= heaviest }
  }
}

spec fn Plan.lists_each_log_once(self, waiting: [WaitingLog]) -> Bool {
  (every part in @trails { part.lists_just_its_logs(waiting) }) and every log: WaitingLog {
    @trails.sum(part => part.loading.times_listed(log)) == waiting.count(other => other == log)
  }
}

spec fn TrailPlan.lists_just_its_logs(self, waiting: [WaitingLog]) -> Bool {
  every log: WaitingLog {
    @loading.times_listed(log)
      == if log.trail == @trail.name { waiting.count(other => other == log) } else { 0 }
  }
}

// The day has room for every rest in full.
spec fn Plan.fits_the_day(self, horse: Limits) -> Bool {
  @pulling_s == @trails.sum(part => part.loading.loads.size * part.pace.pulling_s)
    and @working_s == @trails.sum(part => part.loading.loads.size * time_needed(part.pace))
    and @pulling_s <= 60 * horse.daily_pulling_min
    and @working_s <= @elapsed_s <= 60 * horse.workday_min
    and if horse.start_time is none { @elapsed_s == @working_s }
}

// A log is only put off if another load on its trail won't fit.
spec fn Plan.only_postpones_when_full(self, horse: Limits) -> Bool {
  every part in @trails {
    part.loading.postponed.is_empty() or @has_no_room_for(part.pace, horse)
  }
}

spec fn Plan.has_no_room_for(self, next: Pace, horse: Limits) -> Bool {
  @pulling_s + next.pulling_s > 60 * horse.daily_pulling_min
    or @elapsed_s + time_needed(next) > 60 * horse.workday_min
}

spec fn time_needed(load: Pace) -> Int {
  load.pulling_s + load.breather_count * load.breather_s + load.rest_s + load.walk_back_s
}

// With `start_time`, that's made up to a whole minute.
spec fn time_given(load: Pace, horse: Limits) -> Int {
  if horse.start_time is none { time_needed(load) } else { 60 * time_needed(load).ceil_div(60) }
}

// The first trail begins the day, each of the others begins as the one before ends, and the day
// ends with the last.
spec fn Plan.runs_on(self, horse: Limits) -> Bool {
  (every index, part in @trails {
    part.begins_s == if index == 0 { 0 } else { @trails[index - 1].ends_s(horse) }
  }) and @elapsed_s == if @trails.last() is some(last) { last.ends_s(horse) } else { 0 }
}

spec fn TrailPlan.ends_s(self, horse: Limits) -> Int {
  @begins_s + @loading.loads.size * time_given(@pace, horse)
}

// A watch can show each time exactly.
spec fn Plan.keeps_to_whole_minutes(self, horse: Limits) -> Bool {
  if horse.start_time is not none {
    @elapsed_s % 60 == 0 and every part in @trails { part.begins_s % 60 == 0 }
  }
}

// The loads set off in the order in which they're listed. None does so, nor is the day done, until
// each earlier one has had its pulling, breathers, rest and walk back in full.
spec fn Plan.hurries_no_load(self, horse: Limits) -> Bool {
  every at, part in @trails {
    every index in 0..part.loading.loads.size {
      ready_s = part.load_begins_s(index, horse) + time_needed(part.pace)
      ready_s <= @elapsed_s and every later_at in at..@trails.size {
        later = @trails[later_at]
        every later_index in 0..later.loading.loads.size {
          if later_at > at or later_index > index {
            ready_s <= later.load_begins_s(later_index, horse)
          }
        }
      }
    }
  }
}

spec fn TrailPlan.load_begins_s(self, index: Int, horse: Limits) -> Int {
  @begins_s + index * time_given(@pace, horse)
}

// No load is one that this haul's forces, scaled to its weight, would put over a limit. Nor is the
// horse rested for a quicker haul than this one was.
spec fn TrailPlan.heeds(self, past: Demand, horse: Limits) -> Bool {
  1_000_000 * @pace.pulling_s >= past.pulling.micros() and every load in @loading.loads {
    load.kilograms * past.sustained_force <= past.kilograms * horse.sustained_limit_n
      and load.kilograms * past.starting_force <= past.kilograms * horse.peak_limit_n
  }
}

// Those are the last five on tomorrow's ground, or if there are none, on each of the trail's
// others. report.write claims this and the next of the plan that it prints.
pub spec fn TrailPlan.heeds_recent_hauls(self, in_order: [Haul], horse: Limits) -> Bool {
  is_untried = drag.last_five(in_order, @trail.name, @trail.ground).is_empty()
  every past in in_order {
    if is_untried or past.note.route.ground == @trail.ground {
      every haul in drag.last_five(in_order, @trail.name, past.note.route.ground) {
        @heeds(haul.demand(), horse)
      }
    }
  }
}

// The same goes for what the gauge caught of the hauls that were left out.
pub spec fn TrailPlan.heeds_left_out_hauls(
  self,
  all: [LeftOutHaul],
  in_order: [Haul],
  horse: Limits,
) -> Bool {
  is_ground_measured = not drag.last_five(in_order, @trail.name, @trail.ground).is_empty()
  every left_out in all {
    if left_out.counts_for(@trail, is_ground_measured) and left_out.is_recent(in_order) {
      @heeds(left_out.demand(), horse)
    }
  }
}
