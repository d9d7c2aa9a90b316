// Learns how hard each trail drags on each kind of ground, and predicts tomorrow's drag.
part proofs/drag

import ./hauls { Demand, Haul }
import ./latest_hauls
import ./left_out_hauls { LeftOutHaul }
import ./notes { Ground, HaulNote, Route, Trail }

pub type NewtonsPerTonne = Int where it >= 1

// The force that a load takes to keep moving, and to start.
pub data Drag { sustained: NewtonsPerTonne, starting: NewtonsPerTonne }

// A trail changes as it's worn in or churned up, so only its latest hauls count.
pub const recent_hauls = 5

// With nothing to go by, a load is taken to drag with its whole weight, and to start with twice
// that.
const untried = Drag { sustained: 9810, starting: 19_620 }

// What the latest hauls show about one trail on one kind of ground.
pub data Lesson {
  trail: Text,
  ground: Ground,
  haul_count: Int,         // This counts the older hauls too.
  usual: NewtonsPerTonne,  // The median sustained drag.
  hardest: Drag,
  slowest: Duration,
  hardest_without_stretches: NewtonsPerTonne,
} where hardest_without_stretches <= hardest.sustained

// What a prediction would go by without `stretch_s`.
pub fn without_stretches(lessons: [Lesson]) -> List<Lesson> {
  lessons.map(lesson => Lesson {
    ..lesson,
    hardest: Drag { ..lesson.hardest, sustained: lesson.hardest_without_stretches },
  })
}

// `in_order` is in order of time.
pub spec fn last_five(in_order: [Haul], trail: Str, ground: Str) -> List<Haul> {
  in_order
    .filter(haul => haul.note.route.trail == trail and haul.note.route.ground == ground)
    .last_items(5)
}

// At this drag, the haul's own load would be predicted to take at least what it really took.
pub spec fn Drag.allows_for(self, past: Demand) -> Bool {
  past.kilograms >= 1
    and past.kilograms * @sustained >= 1000 * past.sustained_force
    and past.kilograms * @starting >= 1000 * past.starting_force
}

// It allows for each of these hauls, and is no more cautious than that takes.
pub spec fn Lesson.is_worst_of(self, recent: [Haul]) -> Bool {
  (every haul in recent {
    @hardest.allows_for(haul.demand()) and @slowest >= haul.pulling
  })
    and (any haul in recent { is_per_tonne(@hardest.sustained, haul.sustained_force, haul) })
    and (any haul in recent { is_per_tonne(@hardest.starting, haul.starting_force, haul) })
    and (any haul in recent { @slowest == haul.pulling })
    and is_hardest_without_stretches(@hardest_without_stretches, recent)
}

spec fn is_hardest_without_stretches(drag: Int, recent: [Haul]) -> Bool {
  (every haul in recent {
    haul.note.kilograms * drag >= 1000 * haul.force_without_stretches
  }) and any haul in recent { is_per_tonne(drag, haul.force_without_stretches, haul) }
}

spec fn is_per_tonne(drag: Int, force: Int, haul: Haul) -> Bool {
  haul.note.kilograms * (drag - 1) < 1000 * force <= haul.note.kilograms * drag
}

pub spec fn are_lessons_of(lessons: [Lesson], in_order: [Haul]) -> Bool {
  (every lesson in lessons {
    lesson.is_worst_of(last_five(in_order, lesson.trail, lesson.ground))
  })
    and every haul in in_order {
      any lesson in lessons {
        lesson.trail == haul.note.route.trail and lesson.ground == haul.note.route.ground
      }
    }
}

// `dropped` counts the hauls before the latest.
pub fn learn(latest: [Haul], dropped: Map<Route, Int> = Map()) -> List<Lesson> {
  proved require latest_hauls.is_in_order(latest)
  claim are_lessons_of(result, latest)

  var lessons = List<Lesson>()
  groups = latest.group_by(haul => haul.note.route.value)
  for route, group in groups {
    invariant every lesson in lessons {
      lesson.is_worst_of(last_five(latest, lesson.trail, lesson.ground))
    }

    invariant every done, _ in groups {
      _rest.has(done)
        or any lesson in lessons { lesson.trail == done.trail and lesson.ground == done.ground }
    }

    lessons.push(lesson_from(route, group, dropped.get(route) else 0))
  }

  lessons.sorted_by(lesson => (lesson.trail[..], lesson.ground[..]))
}

fn lesson_from(route: Route, group: [Haul], dropped_count: Int) -> Lesson {
  claim result.trail == route.trail and result.ground == route.ground
  claim result.is_worst_of(group.last_items(5))

  recent = group.last_items(recent_hauls)
  drags = recent.map(haul => drag_of(haul))
  prove every i, haul in recent {
    drags[i].allows_for(haul.demand())
      and is_per_tonne(drags[i].sustained, haul.sustained_force, haul)
      and is_per_tonne(drags[i].starting, haul.starting_force, haul)
  }

  Lesson {
    trail: route.trail,
    ground: route.ground,
    haul_count: group.size + dropped_count,
    usual: drags.map(drag => drag.sustained).sorted()[drags.size / 2],
    hardest: hardest_of(drags),
    slowest: recent.map(haul => haul.pulling).max() else panic("a group has a haul"),
    hardest_without_stretches: hardest_without_stretches(recent),
  }
}

fn hardest_without_stretches(recent: [Haul]) -> NewtonsPerTonne {
  claim is_hardest_without_stretches(result, recent)

  drags = recent.map(haul => per_tonne(haul.force_without_stretches, haul.note))
  drags.max() else panic("a group has a haul")
}

fn drag_of(haul: Haul) -> Drag {
  claim result.allows_for(haul.demand())
  claim is_per_tonne(result.sustained, haul.sustained_force, haul)
  claim is_per_tonne(result.starting, haul.starting_force, haul)

  Drag {
    sustained: per_tonne(haul.sustained_force, haul.note),
    starting: per_tonne(haul.starting_force, haul.note),
  }
}

fn per_tonne(force: Int, note: HaulNote) -> NewtonsPerTonne {
  (1000 * force).ceil_div(note.kilograms)
}

fn hardest_of(drags: [Drag]) -> Drag {
  require drags.size > 0
  claim every drag in drags { is_no_easier(result, drag) }
  claim any drag in drags { drag.sustained == result.sustained }
  claim any drag in drags { drag.starting == result.starting }

  var hardest = drags[0]
  for drag in drags {
    hardest.sustained = max(hardest.sustained, drag.sustained)
    hardest.starting = max(hardest.starting, drag.starting)
  }

  hardest
}

spec fn is_no_easier(drag: Drag, other: Drag) -> Bool {
  drag.sustained >= other.sustained and drag.starting >= other.starting
}

pub table Basis | description: Str {
  measured      | "measured"
  compared      | "estimated from other trails"
  guessed       | "a cautious guess"
}

pub data Prediction { drag: Drag, basis: Basis, slowest: Duration? }

// Untried ground is never taken to be easier or quicker than ground that this trail has been tried
// on.
pub spec fn Prediction.follows_from(self, lessons: [Lesson], trail: Trail) -> Bool {
  is_tried = any lesson in lessons { lesson.trail == trail.name and lesson.ground == trail.ground }
  (@basis is :measured) == is_tried
    and if is_tried {
      any lesson in lessons {
        lesson.trail == trail.name
          and lesson.ground == trail.ground
          and lesson.hardest == @drag
          and @slowest == lesson.slowest
      }
    } else {
      every lesson in lessons {
        if lesson.trail == trail.name {
          is_no_easier(@drag, lesson.hardest)
            and @slowest is some(slowest)
            and slowest >= lesson.slowest
        }
      }
    }
}

// Stretches can narrow the gap between two grounds on another trail, and so lower an estimate.
pub fn predict(trail: Trail, lessons: [Lesson]) -> Prediction {
  claim result.follows_from(lessons, trail)
  spec plain_lessons = without_stretches(lessons)
  claim result.is_no_easier_than(predict_from(trail, plain_lessons))
  claim if not is_any_from_a_stretch(lessons) { result == predict_from(trail, lessons) }

  prove find_lesson(plain_lessons, trail) == find_lesson(lessons, trail)
  var found = predict_from(trail, lessons)
  if found.basis is not :measured and is_any_from_a_stretch(lessons) {
    without = predict_from(trail, without_stretches(lessons))
    found.drag = hardest_of([found.drag, without.drag])
  }

  found
}

fn is_any_from_a_stretch(lessons: [Lesson]) -> Bool {
  lessons.any(lesson => lesson.hardest.sustained > lesson.hardest_without_stretches)
}

spec fn find_lesson(lessons: [Lesson], trail: Trail) -> Int? {
  lessons.find_where(lesson => lesson.trail == trail.name and lesson.ground == trail.ground)
}

fn predict_from(trail: Trail, lessons: [Lesson]) -> Prediction {
  claim result.follows_from(lessons, trail)
  claim if find_lesson(lessons, trail) is some(at) {
    result.drag == lessons[at].hardest and result.slowest == lessons[at].slowest
  }

  claim if result.slowest is some(slowest) {
    any lesson in lessons { lesson.trail == trail.name and lesson.slowest == slowest }
  }

  own = lessons.filter(lesson => lesson.trail == trail.name)
  if own.first_where(lesson => lesson.ground == trail.ground) is some(exact) {
    return Prediction { drag: exact.hardest, basis: :measured, slowest: exact.slowest }
  }

  estimates = estimates_from_other_trails(own, trail.ground, lessons)
  var candidates = own.map(lesson => lesson.hardest) + estimates
  if estimates.is_empty() {
    candidates.push(untried)
    candidates.append(lessons.map(lesson => lesson.hardest))
  }

  Prediction {
    drag: hardest_of(candidates),
    basis: if estimates.is_empty() { :guessed } else { :compared },
    slowest: own.map(lesson => lesson.slowest).max(),
  }
}

pub spec fn Prediction.is_as_cautious_as(self, other: Prediction) -> Bool {
  @basis == other.basis and @is_no_easier_than(other)
}

pub spec fn Prediction.is_no_easier_than(self, other: Prediction) -> Bool {
  is_no_easier(@drag, other.drag)
    and if other.slowest is some(least) { @slowest is some(slowest) and slowest >= least }
}

pub spec fn Prediction.allows_for(self, past: Demand) -> Bool {
  @drag.allows_for(past) and @slowest is some(slowest) and slowest >= past.pulling
}

// It allows for each of them that counts for the trail.
pub spec fn Prediction.allows_for_all(
  self,
  recent: [LeftOutHaul],
  trail: Trail,
  learned: Basis,
) -> Bool {
  every left_out in recent {
    if left_out.counts_for(trail, learned is :measured) { @allows_for(left_out.demand()) }
  }
}

// Whatever else is no easier than `learned`, and allows for these hauls, is no easier than this.
pub spec fn Prediction.is_raised_no_further(
  self,
  learned: Prediction,
  trail: Trail,
  recent: [LeftOutHaul],
) -> Bool {
  every other: Prediction {
    if other.is_no_easier_than(learned) and other.allows_for_all(recent, trail, learned.basis) {
      other.is_no_easier_than(self)
    }
  }
}

pub fn Prediction.raised_for(self, trail: Trail, recent: [LeftOutHaul]) -> Prediction {
  claim result.is_as_cautious_as(self)
  claim result.allows_for_all(recent, trail, @basis)
  claim if @allows_for_all(recent, trail, @basis) { result == self }
  claim result.is_raised_no_further(self, trail, recent)

  var raised = self
  for done, left_out in recent {
    // It only ever rises, so it still allows for the earlier ones.
    invariant raised.is_as_cautious_as(self)
    invariant raised.allows_for_all(recent[..done], trail, @basis)
    invariant raised.is_raised_no_further(self, trail, recent)

    route = left_out.note.route
    if route.trail == trail.name and (route.ground == trail.ground or @basis is not :measured) {
      raised.allow_for(left_out)
    }
  }

  raised
}

fn Prediction.allow_for(edit self, left_out: LeftOutHaul) {
  require left_out.note.kilograms >= 1

  if left_out.highest_force is some(force) {
    @drag.starting = max(@drag.starting, per_tonne(force, left_out.note))
  }

  if left_out.sustained_force is some(force) {
    @drag.sustained = max(@drag.sustained, per_tonne(force, left_out.note))
  }

  @slowest = max(@slowest else left_out.pulling, left_out.pulling)
}

// If mud made another trail half as hard again as dry ground did, it may do the same to this one.
fn estimates_from_other_trails(own: [Lesson], ground: Str, lessons: [Lesson]) -> List<Drag> {
  var estimates = List<Drag>()
  for wanted in lessons.filter(lesson => lesson.ground == ground) {
    for known in own {
      base = lessons.first_where(
        lesson => lesson.trail == wanted.trail and lesson.ground == known.ground
      ) else continue
      estimates.push(scale(known.hardest, base.hardest, wanted.hardest))
    }
  }

  estimates
}

fn scale(drag: Drag, from: Drag, to: Drag) -> Drag {
  Drag {
    sustained: (drag.sustained * to.sustained).ceil_div(from.sustained),
    starting: (drag.starting * to.starting).ceil_div(from.starting),
  }
}
