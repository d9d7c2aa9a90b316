// Lemmas about a plan. The first few are promises to the owner that follow from `make`'s claims.
part of plan

// No load would pass the sustained limit at the drag of a long pull or a stretch in a haul that the
// plan heeds, whether that haul was measured or left out.
pub proof fn TrailPlan.heeds_long_pulls_and_stretches(
  self,
  note: HaulNote,
  its_pulls: [Pull],
  horse: Limits,
) {
  spec was_left_out = any left_out: LeftOutHaul {
    is_left_out_haul_of(left_out, note, its_pulls) and @heeds(left_out.demand(), horse)
  }

  require was_left_out or any haul: Haul {
    is_haul_of(haul, note, its_pulls) and @heeds(haul.demand(), horse)
  }

  claim every pull in its_pulls {
    if pull.hardest_stretch is some(stretch) {
      every load in @loading.loads {
        load.kilograms * stretch.force <= note.kilograms * horse.sustained_limit_n
      }
    }
  }

  claim every pull in its_pulls {
    if force_if_long(pull, if was_left_out { :left_out } else { :measured }) is some(force) {
      every load in @loading.loads {
        load.kilograms * force <= note.kilograms * horse.sustained_limit_n
      }
    }
  }
}

// No load would pass the starting limit at the drag of any reading in a left-out haul that the plan
// heeds. A pull's `highest` is proved to be its highest reading.
pub proof fn TrailPlan.heeds_every_reading(
  self,
  left_out: LeftOutHaul,
  its_pulls: [Pull],
  horse: Limits,
) {
  require is_left_out_haul_of(left_out, left_out.note, its_pulls), @heeds(left_out.demand(), horse)

  claim every pull in its_pulls {
    every load in @loading.loads {
      load.kilograms * pull.highest.force <= left_out.note.kilograms * horse.peak_limit_n
    }
  }
}

// Setting `stretch_s` never raises a load limit or takes a breather away. `plain_recent` is what
// `recent` would be without it.
pub proof fn stretches_ease_nothing(
  with_them: Plan,
  without: Plan,
  trails: [Trail],
  waiting: [WaitingLog],
  lessons: [Lesson],
  recent: [LeftOutHaul],
  plain_recent: [LeftOutHaul],
  likely_climbs: [Climb],
  horse: Limits,
) {
  spec plain_horse = Limits { ..horse, stretch_s: none }
  spec plain_lessons = drag.without_stretches(lessons)

  require notes.each_has_one_trail(waiting, trails)
  require with_them == make(trails, waiting, lessons, recent, likely_climbs, horse)
  require without == make(trails, waiting, plain_lessons, plain_recent, [], plain_horse)
  require left_out_hauls.are_no_easier(recent, plain_recent)

  claim every index, part in with_them.trails {
    other = without.trails[index]
    loads.max_kilograms(part.prediction.drag, horse)
        <= loads.max_kilograms(other.prediction.drag, plain_horse)
      and part.pace.breather_count >= other.pace.breather_count
  } by {
    plain = without.trails[index]
    prove part.trail == trails[index] and plain.trail == trails[index]
    drag.stretches_lower_no_prediction(part.trail, lessons)
    prove (part.learned.basis is :measured) == (plain.learned.basis is :measured)
    raising_keeps_the_order(part, plain, recent, plain_recent)
    caution_eases_nothing(part, plain, horse)
  }
}

pub proof fn plan_heeds_recent_hauls(
  part: TrailPlan,
  in_order: [Haul],
  lessons: [Lesson],
  horse: Limits,
) {
  require drag.are_lessons_of(lessons, in_order)
  require part.learned.follows_from(lessons, part.trail),
    part.prediction.is_as_cautious_as(part.learned)
  require part.spares_the_horse(horse), part.expects_its_slowest()
  claim part.heeds_recent_hauls(in_order, horse)

  (name, ground) = (part.trail.name, part.trail.ground)
  prove every past in in_order {
    if drag.last_five(in_order, name, ground).is_empty() or past.note.route.ground == ground {
      every haul in drag.last_five(in_order, name, past.note.route.ground) {
        part.heeds(haul.demand(), horse)
      }
    }
  } by {
    prove every haul in drag.last_five(in_order, name, past.note.route.ground) {
      part.heeds(haul.demand(), horse)
    } by {
      drag.prediction_allows_for(
        part.learned, haul, past.note.route.ground, part.trail, in_order, lessons,
      )
      part.heeds_what_it_allows_for(haul.demand(), horse)
    }
  }
}

pub proof fn plan_heeds_left_out_hauls(
  part: TrailPlan,
  all: [LeftOutHaul],
  recent: [LeftOutHaul],
  in_order: [Haul],
  lessons: [Lesson],
  horse: Limits,
) {
  require drag.are_lessons_of(lessons, in_order), part.learned.follows_from(lessons, part.trail)
  require every left_out in all {
    if left_out.is_recent(in_order) { recent.has(left_out) }
  }

  require part.is_raised_for(recent), part.spares_the_horse(horse), part.expects_its_slowest()
  claim part.heeds_left_out_hauls(all, in_order, horse)

  prove every left_out in recent {
    if part.prediction.allows_for(left_out.demand()) { part.heeds(left_out.demand(), horse) }
  } by {
    part.heeds_what_it_allows_for(left_out.demand(), horse)
  }
}

proof fn TrailPlan.heeds_what_it_allows_for(self, past: Demand, horse: Limits) {
  require @prediction.allows_for(past), @spares_the_horse(horse), @expects_its_slowest()
  claim @heeds(past, horse)

  (hauled, predicted) = (past.kilograms, @prediction.drag)
  prove every load in @loading.loads {
    load.kilograms * past.sustained_force <= hauled * horse.sustained_limit_n
      and load.kilograms * past.starting_force <= hauled * horse.peak_limit_n
  } by {
    scaled_force_fits(
      load.kilograms, hauled, past.sustained_force, predicted.sustained, horse.sustained_limit_n,
    )
    scaled_force_fits(
      load.kilograms, hauled, past.starting_force, predicted.starting, horse.peak_limit_n,
    )
  }
}

proof fn scaled_force_fits(planned: Int, hauled: Int, force: Int, per_tonne: Int, limit: Int) {
  require planned >= 0,
    hauled >= 0,
    hauled * per_tonne >= 1000 * force,
    planned * per_tonne <= 1000 * limit
  claim planned * force <= hauled * limit
}

proof fn no_log_is_lost(day: Plan, trails: [Trail], waiting: [WaitingLog]) {
  require notes.each_has_one_trail(waiting, trails), day.trails.map(part => part.trail) == trails
  require every part in day.trails { part.lists_just_its_logs(waiting) }
  claim day.lists_each_log_once(waiting)

  prove every log: WaitingLog {
    day.trails.sum(part => part.loading.times_listed(log)) == waiting.count(other => other == log)
  } by {
    listed_on_its_trails(day.trails, waiting, log)
  }
}

proof fn listed_on_its_trails(parts: [TrailPlan], waiting: [WaitingLog], log: WaitingLog) {
  require every part in parts { part.lists_just_its_logs(waiting) }

  spec its_trails = parts.map(part => part.trail).count(trail => trail.name == log.trail)
  claim parts.sum(part => part.loading.times_listed(log))
    == its_trails * waiting.count(other => other == log)

  if parts.size > 0 { listed_on_its_trails(parts[..parts.size - 1], waiting, log) }
}

proof fn caution_eases_nothing(part: TrailPlan, other: TrailPlan, horse: Limits) {
  require part.trail == other.trail, part.prediction.is_no_easier_than(other.prediction)
  require part.spares_the_horse(horse), part.expects_its_slowest()
  require other.expects_no_longer(horse), other.pace.stops_for(none, other.trail.length_m, horse)
  claim loads.max_kilograms(part.prediction.drag, horse)
    <= loads.max_kilograms(other.prediction.drag, horse)
  claim part.pace.breather_count >= other.pace.breather_count
}

proof fn raising_keeps_the_order(
  part: TrailPlan,
  other: TrailPlan,
  recent: [LeftOutHaul],
  easier: [LeftOutHaul],
) {
  require part.trail == other.trail, part.learned.is_no_easier_than(other.learned)
  require (part.learned.basis is :measured) == (other.learned.basis is :measured)
  require left_out_hauls.are_no_easier(recent, easier), part.is_raised_for(recent)
  require other.prediction.is_raised_no_further(other.learned, other.trail, easier)
  claim part.prediction.is_no_easier_than(other.prediction)
}

proof fn running_on_hurries_no_load(day: Plan, horse: Limits) {
  require day.runs_on(horse)
  claim day.hurries_no_load(horse)

  prove every at, part in day.trails {
    part.ends_s(horse) <= day.elapsed_s and every later_at in at + 1..day.trails.size {
      part.ends_s(horse) <= day.trails[later_at].begins_s
    }
  } by {
    ends_before_later_trails(day, at, horse)
  }

  prove every part in day.trails { loads_follow_each_other(part, horse) }
}

spec fn loads_follow_each_other(part: TrailPlan, horse: Limits) -> Bool {
  every index in 0..part.loading.loads.size {
    ready_s = part.load_begins_s(index, horse) + time_needed(part.pace)
    part.begins_s <= part.load_begins_s(index, horse)
      and ready_s <= part.ends_s(horse)
      and every later in index + 1..part.loading.loads.size {
        ready_s <= part.load_begins_s(later, horse)
      }
  }
}

proof fn ends_before_later_trails(day: Plan, at: Int, horse: Limits) {
  require day.runs_on(horse), 0 <= at < day.trails.size
  claim day.trails[at].ends_s(horse) <= day.elapsed_s
  claim every later_at in at + 1..day.trails.size {
    day.trails[at].ends_s(horse) <= day.trails[later_at].begins_s
  }

  if at + 1 < day.trails.size { ends_before_later_trails(day, at + 1, horse) }
}
