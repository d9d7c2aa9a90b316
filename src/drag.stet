// Learns how hard each trail drags on each kind of ground, and predicts tomorrow's drag.
import ./hauls { Haul }
import ./notes { Ground, Route, Trail }

pub type NewtonsPerTonne = Int where it >= 1

// The force that a load takes to keep moving, and to start.
pub data Drag { sustained: NewtonsPerTonne, starting: NewtonsPerTonne }

// A trail changes as it's worn in or churned up, so only its latest hauls count.
pub const recent_hauls = 5

// With nothing to go by, a load is taken to drag with its whole weight, and to start with twice
// that.
const untried = Drag { sustained: 9810, starting: 19_620 }

// What the latest hauls show about one trail on one kind of ground.
pub data Lesson {
  trail: Text,
  ground: Ground,
  haul_count: Int,         // This counts the older hauls too.
  usual: NewtonsPerTonne,  // The median sustained drag.
  hardest: Drag,
  slowest: Duration,
}

// `latest` has to be in order of time. `dropped` counts the hauls before those.
pub fn learn(latest: [Haul], dropped: Map<Route, Int> = Map()) -> List<Lesson> {
  var lessons = List<Lesson>()
  for route, group in latest.group_by(haul => haul.note.route.value) {
    recent = group.last_items(recent_hauls)
    drags = recent.map(haul => drag_of(haul))
    lessons.push(Lesson {
      trail: route.trail,
      ground: route.ground,
      haul_count: group.size + (dropped.get(route) else 0),
      usual: drags.map(drag => drag.sustained).sorted()[drags.size / 2],
      hardest: hardest_of(drags),
      slowest: recent.map(haul => haul.pulling).max() else panic("a group has a haul"),
    })
  }

  lessons.sorted_by(lesson => (lesson.trail[..], lesson.ground[..]))
}

fn drag_of(haul: Haul) -> Drag {
  Drag {
    sustained: (1000 * haul.sustained_force).ceil_div(haul.note.kilograms),
    starting: (1000 * haul.starting_force).ceil_div(haul.note.kilograms),
  }
}

fn hardest_of(drags: [Drag]) -> Drag {
  require drags.size > 0
  claim every drag in drags { is_no_easier(result, drag) }

  var hardest = drags[0]
  for drag in drags {
    hardest.sustained = max(hardest.sustained, drag.sustained)
    hardest.starting = max(hardest.starting, drag.starting)
  }

  hardest
}

spec fn is_no_easier(drag: Drag, other: Drag) -> Bool {
  drag.sustained >= other.sustained and drag.starting >= other.starting
}

pub table Basis | description: Str {
  measured      | "measured"
  compared      | "estimated from other trails"
  guessed       | "a cautious guess"
}

pub data Prediction { drag: Drag, basis: Basis, slowest: Duration? }

pub fn predict(trail: Trail, lessons: [Lesson]) -> Prediction {
  claim (result.basis is :measured)
    == any lesson in lessons { lesson.trail == trail.name and lesson.ground == trail.ground }
  claim if result.basis is :measured {
    any lesson in lessons {
      lesson.trail == trail.name and lesson.ground == trail.ground and lesson.hardest == result.drag
    }
  }

  // Untried ground is never taken to be easier than ground that this trail has been tried on.
  claim if result.basis is not :measured {
    every lesson in lessons {
      if lesson.trail == trail.name { is_no_easier(result.drag, lesson.hardest) }
    }
  }

  own = lessons.filter(lesson => lesson.trail == trail.name)
  if own.first_where(lesson => lesson.ground == trail.ground) is some(exact) {
    return Prediction { drag: exact.hardest, basis: :measured, slowest: exact.slowest }
  }

  estimates = estimates_from_other_trails(own, trail.ground, lessons)
  var candidates = own.map(lesson => lesson.hardest) + estimates
  if estimates.is_empty() {
    candidates.push(untried)
    candidates.append(lessons.map(lesson => lesson.hardest))
  }

  Prediction {
    drag: hardest_of(candidates),
    basis: if estimates.is_empty() { :guessed } else { :compared },
    slowest: own.map(lesson => lesson.slowest).max(),
  }
}

// If mud made another trail half as hard again as dry ground did, it may do the same to this one.
fn estimates_from_other_trails(own: [Lesson], ground: Str, lessons: [Lesson]) -> List<Drag> {
  var estimates = List<Drag>()
  for wanted in lessons.filter(lesson => lesson.ground == ground) {
    for known in own {
      base = lessons.first_where(
        lesson => lesson.trail == wanted.trail and lesson.ground == known.ground
      ) else continue
      estimates.push(scale(known.hardest, base.hardest, wanted.hardest))
    }
  }

  estimates
}

fn scale(drag: Drag, from: Drag, to: Drag) -> Drag {
  Drag {
    sustained: (drag.sustained * to.sustained).ceil_div(from.sustained),
    starting: (drag.starting * to.starting).ceil_div(from.starting),
  }
}
