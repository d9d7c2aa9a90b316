// Plans tomorrow. Each trail's rests are fixed first, and the day then takes the loads that fit.
part proofs/plan

import ./climbs { Climb }
import ./drag { Lesson, Prediction }
import ./haul_figures { force_if_long, is_haul_of, is_left_out_haul_of }
import ./hauls { Demand, Haul }
import ./left_out_hauls { LeftOutHaul }
import ./limits { Limits }
import ./loads { Loading }
import ./notes { HaulNote, Trail, WaitingLog }
import ./pace { Pace }
import ./pulls { Pull }

pub data TrailPlan {
  trail: Trail,
  learned: Prediction,     // This is from the measured hauls alone.
  prediction: Prediction,  // This allows for the left-out hauls too, and is what the loads go by.
  pace: Pace,
  loading: Loading,
  begins_s: Int,  // How much of the day the earlier trails take.
}

pub data Plan {
  trails: List<TrailPlan> = [],
  pulling_s: Int = 0,
  working_s: Int = 0,  // This includes every breather and rest, even the last.
  elapsed_s: Int = 0,  // With `start_time`, this also includes the waits for a whole minute.
}

// Earlier trails have the first call on the day.
pub fn make(
  trails: [Trail],
  waiting: [WaitingLog],
  lessons: [Lesson],
  recent: [LeftOutHaul],
  likely_climbs: [Climb],
  horse: Limits,
) -> Plan {
  proved require notes.each_has_one_trail(waiting, trails)
  claim result.trails.map(part => part.trail) == trails
  claim every part in result.trails {
    drag.predict(part.trail, lessons) returns _
      and part.learned == drag.predict(part.trail, lessons)
  }

  claim every part in result.trails { part.learned.follows_from(lessons, part.trail) }
  claim every part in result.trails {
    part.prediction.is_raised_no_further(part.learned, part.trail, recent)
  }

  claim every part in result.trails { part.is_raised_for(recent) }
  claim every part in result.trails { part.spares_the_horse(horse) }
  claim every part in result.trails { part.expects_its_slowest() }
  claim every part in result.trails { part.expects_no_longer(horse) }
  claim every part in result.trails {
    part.pace.stops_for(climbs.meters_on(part.trail, likely_climbs), part.trail.length_m, horse)
  }

  claim every part in result.trails { part.lists_just_its_logs(waiting) }
  claim every log: WaitingLog {
    result.trails.sum(part => part.loading.times_listed(log))
      == waiting.count(other => other == log)
  } by {
    listed_on_its_trails(result.trails, waiting, log)
  }

  // However easy a trail looks, the logs in a load never come to more than the top weight.
  claim if horse.heaviest_load_kg is some(heaviest) {
    every part in result.trails {
      every load in part.loading.loads { load.logs.sum(log => log.kilograms) <= heaviest }
    }
  }

  // The day has room for every rest in full, and a log is only put off if another load won't fit.
  claim result.pulling_s == result.trails.sum(part => part.loading.loads.size * part.pace.pulling_s)
  claim result.working_s
    == result.trails.sum(part => part.loading.loads.size * time_needed(part.pace))
  claim result.pulling_s <= 60 * horse.daily_pulling_min
  claim result.working_s <= result.elapsed_s <= 60 * horse.workday_min
  claim if horse.start_time is none { result.elapsed_s == result.working_s }
  claim every part in result.trails {
    part.loading.postponed.is_empty() or result.has_no_room_for(part.pace, horse)
  }

  claim result.runs_on(horse)
  claim result.hurries_no_load(horse) by { running_on_hurries_no_load(result, horse) }

  // A watch can show each time exactly.
  claim if horse.start_time is not none {
    result.elapsed_s % 60 == 0 and every part in result.trails { part.begins_s % 60 == 0 }
  }

  var plan = Plan {}
  for trail in trails {
    invariant if horse.start_time is not none { plan.elapsed_s % 60 == 0 }
    invariant every part in plan.trails {
      part.loading.postponed.is_empty() or plan.has_no_room_for(part.pace, horse)
    }

    learned = drag.predict(trail, lessons)
    prediction = learned.raised_for(trail, recent)
    climb_m = climbs.meters_on(trail, likely_climbs)
    its_pace = pace.for_trail(trail.length_m, prediction.slowest, horse, climb_m)
    its_logs = waiting.filter(log => log.trail == trail.name)
    loading = loads.pack(its_logs, prediction.drag, horse, plan.room_for_loads(its_pace, horse))
    plan.pulling_s += loading.loads.size * its_pace.pulling_s
    plan.working_s += loading.loads.size * its_pace.round_trip_s()
    begins_s = plan.elapsed_s
    plan.elapsed_s += loading.loads.size * its_pace.interval_s(horse)
    plan.trails.push(TrailPlan { trail, learned, prediction, pace: its_pace, loading, begins_s })
  }

  plan
}

fn Plan.room_for_loads(self, each_load: Pace, horse: Limits) -> Size {
  claim @pulling_s + (result + 1) * each_load.pulling_s > 60 * horse.daily_pulling_min
    or @elapsed_s + (result + 1) * time_given(each_load, horse) > 60 * horse.workday_min

  min(
    (60 * horse.daily_pulling_min - @pulling_s) / each_load.pulling_s,
    (60 * horse.workday_min - @elapsed_s) / each_load.interval_s(horse),
  )
}

// How long after the plan's first load this trail's load at `index` sets off.
pub fn TrailPlan.sets_off_s(self, index: Size, horse: Limits) -> Int {
  claim result == @load_begins_s(index, horse)
  claim if horse.start_time is not none and @begins_s % 60 == 0 { result % 60 == 0 }

  @begins_s + index * @pace.interval_s(horse)
}

// Whether they changed its drag or its pulling time, which is whole seconds and at least a walk.
pub fn TrailPlan.is_changed_by_left_out_hauls(self, horse: Limits) -> Bool {
  without = pace.for_trail(@trail.length_m, @learned.slowest, horse)
  @prediction.drag != @learned.drag or @pace.pulling_s != without.pulling_s
}

spec fn TrailPlan.spares_the_horse(self, horse: Limits) -> Bool {
  @loading.overloads_nothing(@prediction.drag, horse)
    and @loading.sets_heavy_logs_apart(@prediction.drag, horse)
    and @pace.keeps_required_rests(horse)
    and @pace.is_no_quicker_than_a_walk(@trail.length_m, horse)
}

spec fn TrailPlan.lists_just_its_logs(self, waiting: [WaitingLog]) -> Bool {
  every log: WaitingLog {
    @loading.times_listed(log)
      == if log.trail == @trail.name { waiting.count(other => other == log) } else { 0 }
  }
}

spec fn Plan.has_no_room_for(self, next: Pace, horse: Limits) -> Bool {
  @pulling_s + next.pulling_s > 60 * horse.daily_pulling_min
    or @elapsed_s + time_needed(next) > 60 * horse.workday_min
}

spec fn time_needed(load: Pace) -> Int {
  load.pulling_s + load.breather_count * load.breather_s + load.rest_s + load.walk_back_s
}

// With `start_time`, that's made up to a whole minute.
spec fn time_given(load: Pace, horse: Limits) -> Int {
  if horse.start_time is none { time_needed(load) } else { 60 * time_needed(load).ceil_div(60) }
}

spec fn TrailPlan.ends_s(self, horse: Limits) -> Int {
  @begins_s + @loading.loads.size * time_given(@pace, horse)
}

// The first trail begins the day, each of the others begins as the one before ends, and the day
// ends with the last.
spec fn Plan.runs_on(self, horse: Limits) -> Bool {
  (every index, part in @trails {
    part.begins_s == if index == 0 { 0 } else { @trails[index - 1].ends_s(horse) }
  }) and @elapsed_s == if @trails.last() is some(last) { last.ends_s(horse) } else { 0 }
}

spec fn TrailPlan.load_begins_s(self, index: Int, horse: Limits) -> Int {
  @begins_s + index * time_given(@pace, horse)
}

// The loads set off in the order in which they're listed. None does so, nor is the day done, until
// each earlier one has had its pulling, breathers, rest and walk back in full.
spec fn Plan.hurries_no_load(self, horse: Limits) -> Bool {
  every at, part in @trails {
    every index in 0..part.loading.loads.size {
      ready_s = part.load_begins_s(index, horse) + time_needed(part.pace)
      ready_s <= @elapsed_s and every later_at in at..@trails.size {
        later = @trails[later_at]
        every later_index in 0..later.loading.loads.size {
          if later_at > at or later_index > index {
            ready_s <= later.load_begins_s(later_index, horse)
          }
        }
      }
    }
  }
}

spec fn TrailPlan.is_raised_for(self, recent: [LeftOutHaul]) -> Bool {
  @prediction.is_as_cautious_as(@learned)
    and @prediction.allows_for_all(recent, @trail, @learned.basis)
}

spec fn TrailPlan.expects_its_slowest(self) -> Bool {
  if @prediction.slowest is some(slowest) { 1_000_000 * @pace.pulling_s >= slowest.micros() }
}

// A second less would be quicker than a walk, or than its slowest haul.
spec fn TrailPlan.expects_no_longer(self, horse: Limits) -> Bool {
  (@pace.pulling_s - 1) * horse.walk_m_per_min < 60 * @trail.length_m
    or (@prediction.slowest is some(slowest)
      and 1_000_000 * (@pace.pulling_s - 1) < slowest.micros())
}

// No load is one that this haul's forces, scaled to its weight, would put over a limit. Nor is the
// horse rested for a quicker haul than this one was.
spec fn TrailPlan.heeds(self, past: Demand, horse: Limits) -> Bool {
  1_000_000 * @pace.pulling_s >= past.pulling.micros() and every load in @loading.loads {
    load.kilograms * past.sustained_force <= past.kilograms * horse.sustained_limit_n
      and load.kilograms * past.starting_force <= past.kilograms * horse.peak_limit_n
  }
}

// That's the last five on tomorrow's ground, or if there are none, on each of the trail's others.
pub spec fn TrailPlan.heeds_recent_hauls(self, in_order: [Haul], horse: Limits) -> Bool {
  is_untried = drag.last_five(in_order, @trail.name, @trail.ground).is_empty()
  every past in in_order {
    if is_untried or past.note.route.ground == @trail.ground {
      every haul in drag.last_five(in_order, @trail.name, past.note.route.ground) {
        @heeds(haul.demand(), horse)
      }
    }
  }
}

// The same goes for what the gauge caught of the hauls that were left out.
pub spec fn TrailPlan.heeds_left_out_hauls(
  self,
  all: [LeftOutHaul],
  in_order: [Haul],
  horse: Limits,
) -> Bool {
  is_ground_measured = not drag.last_five(in_order, @trail.name, @trail.ground).is_empty()
  every left_out in all {
    if left_out.counts_for(@trail, is_ground_measured) and left_out.is_recent(in_order) {
      @heeds(left_out.demand(), horse)
    }
  }
}
