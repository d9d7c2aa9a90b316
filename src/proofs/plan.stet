// Lemmas about a plan.
part of plan

pub proof fn plan_heeds_recent_hauls(
  part: TrailPlan,
  in_order: [Haul],
  lessons: [Lesson],
  horse: Limits,
) {
  require drag.are_lessons_of(lessons, in_order)
  require part.learned.follows_from(lessons, part.trail),
    part.prediction.is_as_cautious_as(part.learned)
  require part.spares_the_horse(horse), part.expects_its_slowest()
  claim part.heeds_recent_hauls(in_order, horse)

  (name, ground) = (part.trail.name, part.trail.ground)
  prove every past in in_order {
    if drag.last_five(in_order, name, ground).is_empty() or past.note.route.ground == ground {
      every haul in drag.last_five(in_order, name, past.note.route.ground) {
        part.has_learned_from(haul, horse)
      }
    }
  } by {
    prove every haul in drag.last_five(in_order, name, past.note.route.ground) {
      part.has_learned_from(haul, horse)
    } by {
      drag.prediction_allows_for(
        part.learned, haul, past.note.route.ground, part.trail, in_order, lessons,
      )
      prove every load in part.loading.loads {
        load.kilograms * haul.sustained_force <= haul.note.kilograms * horse.sustained_limit_n
          and load.kilograms * haul.starting_force <= haul.note.kilograms * horse.peak_limit_n
      } by {
        scaled_force_fits(
          load.kilograms, haul.note.kilograms, haul.sustained_force, part.prediction.drag.sustained,
          horse.sustained_limit_n,
        )
        scaled_force_fits(
          load.kilograms, haul.note.kilograms, haul.starting_force, part.prediction.drag.starting,
          horse.peak_limit_n,
        )
      }
    }
  }
}

pub proof fn plan_heeds_left_out_hauls(
  part: TrailPlan,
  all: [LeftOutHaul],
  recent: [LeftOutHaul],
  in_order: [Haul],
  lessons: [Lesson],
  horse: Limits,
) {
  require drag.are_lessons_of(lessons, in_order), part.learned.follows_from(lessons, part.trail)
  require every left_out in all {
    if left_out.is_recent(in_order) { recent.has(left_out) }
  }

  require part.is_raised_for(recent), part.spares_the_horse(horse), part.expects_its_slowest()
  claim part.heeds_left_out_hauls(all, in_order, horse)

  prove every left_out in recent {
    if part.prediction.allows_for(left_out) { part.has_allowed_for(left_out, horse) }
  } by {
    (hauled, sustained) = (left_out.note.kilograms, left_out.sustained_force else 0)
    predicted = part.prediction.drag
    prove every load in part.loading.loads {
      load.kilograms * sustained <= hauled * horse.sustained_limit_n
        and load.kilograms * (left_out.highest_force else 0) <= hauled * horse.peak_limit_n
    } by {
      scaled_force_fits(
        load.kilograms, hauled, sustained, predicted.sustained, horse.sustained_limit_n,
      )
      scaled_force_fits(
        load.kilograms,
        hauled,
        left_out.highest_force else 0,
        predicted.starting,
        horse.peak_limit_n,
      )
    }
  }
}

proof fn scaled_force_fits(planned: Int, hauled: Int, force: Int, per_tonne: Int, limit: Int) {
  require planned >= 0,
    hauled >= 0,
    hauled * per_tonne >= 1000 * force,
    planned * per_tonne <= 1000 * limit
  claim planned * force <= hauled * limit
}

proof fn listed_on_its_trails(parts: [TrailPlan], waiting: [WaitingLog], log: WaitingLog) {
  require every part in parts { part.lists_just_its_logs(waiting) }

  spec its_trails = parts.map(part => part.trail).count(trail => trail.name == log.trail)
  claim parts.sum(part => part.loading.times_listed(log))
    == its_trails * waiting.count(other => other == log)

  if parts.size > 0 { listed_on_its_trails(parts[..parts.size - 1], waiting, log) }
}

proof fn caution_eases_nothing(part: TrailPlan, other: TrailPlan, horse: Limits) {
  require part.trail == other.trail, part.prediction.is_no_easier_than(other.prediction)
  require part.spares_the_horse(horse), part.expects_its_slowest()
  require other.expects_no_longer(horse), other.pace.stops_for(none, other.trail.length_m, horse)
  claim loads.max_kilograms(part.prediction.drag, horse)
    <= loads.max_kilograms(other.prediction.drag, horse)
  claim part.pace.breather_count >= other.pace.breather_count
}

proof fn raising_keeps_the_order(
  part: TrailPlan,
  other: TrailPlan,
  recent: [LeftOutHaul],
  easier: [LeftOutHaul],
) {
  require part.trail == other.trail, part.learned.is_no_easier_than(other.learned)
  require (part.learned.basis is :measured) == (other.learned.basis is :measured)
  require left_out_hauls.are_no_easier(recent, easier), part.is_raised_for(recent)
  require other.prediction.is_raised_no_further(other.learned, other.trail, easier)
  claim part.prediction.is_no_easier_than(other.prediction)
}

proof fn running_on_hurries_no_load(day: Plan, horse: Limits) {
  require day.runs_on(horse)
  claim day.hurries_no_load(horse)

  prove every at, part in day.trails {
    part.ends_s(horse) <= day.elapsed_s and every later_at in at + 1..day.trails.size {
      part.ends_s(horse) <= day.trails[later_at].begins_s
    }
  } by {
    ends_before_later_trails(day, at, horse)
  }

  prove every part in day.trails { loads_follow_each_other(part, horse) }
}

spec fn loads_follow_each_other(part: TrailPlan, horse: Limits) -> Bool {
  every index in 0..part.loading.loads.size {
    ready_s = part.load_begins_s(index, horse) + time_needed(part.pace)
    part.begins_s <= part.load_begins_s(index, horse)
      and ready_s <= part.ends_s(horse)
      and every later in index + 1..part.loading.loads.size {
        ready_s <= part.load_begins_s(later, horse)
      }
  }
}

proof fn ends_before_later_trails(day: Plan, at: Int, horse: Limits) {
  require day.runs_on(horse), 0 <= at < day.trails.size
  claim day.trails[at].ends_s(horse) <= day.elapsed_s
  claim every later_at in at + 1..day.trails.size {
    day.trails[at].ends_s(horse) <= day.trails[later_at].begins_s
  }

  if at + 1 < day.trails.size { ends_before_later_trails(day, at + 1, horse) }
}
