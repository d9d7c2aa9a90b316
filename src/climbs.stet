// Finds where a trail climbs, from its hauls' hardest stretches.
import ./hauls { Haul, pulling_time }
import ./latest_hauls
import ./notes { Trail }
import ./pulls { Pull }

// A trail is judged by this many of its latest measured hauls, on any ground.
pub const recent_hauls = 5

// One hard stretch may be chance.
const least_hauls = 2

// A stretch of this many percent of its haul's mean force is on a climb.
const climb_percent = 125

// A climb as one haul shows it.
pub data Ascent {
  pulled_before: Duration,  // The haul's pulling time up to the foot.
  force: Int,
}

pub data Climb {
  trail: Text,
  meters: Int,  // From where the logs are hitched to the foot.
  shown_hauls: Int,
  haul_count: Int,
  worst_force: Int,
}

// `its_pulls` are one haul's, in order of time.
pub fn ascent_in(its_pulls: [Pull]) -> Ascent? {
  hardest = try its_pulls.find_max_by(pull => pull.stretch_force() else 0)
  stretch = try its_pulls[hardest].hardest_stretch

  // Both are in newton-microseconds.
  total = 1000 * i128(its_pulls.sum(pull => pull.total.units))
  at_that_force = i128(stretch.force) * pulling_time(its_pulls).micros()
  if 100 * at_that_force < climb_percent * total { return none }
  Ascent {
    pulled_before: pulling_time(its_pulls[..hardest]) + (stretch.foot - its_pulls[hardest].start),
    force: stretch.force,
  }
}

// A trail has at most one.
pub fn likely(trails: [Trail], all_hauls: [Haul]) -> List<Climb> {
  proved require latest_hauls.is_in_order(all_hauls)

  if all_hauls.all(haul => haul.ascent is none) { return [] }
  by_trail = all_hauls.group_by(haul => haul.note.route.trail)
  trails.filter_map(
    trail => climb_on(trail, (try by_trail.get(trail.name)).last_items(recent_hauls))
  )
}

pub fn meters_on(trail: Trail, found: [Climb]) -> Int? {
  found.first_where(climb => climb.trail == trail.name)?.meters
}

fn climb_on(trail: Trail, recent: [Haul]) -> Climb? {
  distances = recent.filter_map(haul => meters_to_foot(haul, trail)).sorted()
  if distances.size < least_hauls { return none }
  Climb {
    trail: trail.name,
    meters: distances[(distances.size - 1) / 2],
    shown_hauls: distances.size,
    haul_count: recent.size,
    worst_force: recent.filter_map(haul => haul.ascent?.force).max()
      else panic("some haul shows it"),
  }
}

fn meters_to_foot(haul: Haul, trail: Trail) -> Int? {
  ascent = try haul.ascent
  meters = trail.length_m.mul_div(ascent.pulled_before.micros(), haul.pulling.micros(), :floor)
  meters else panic("the foot is within the haul")
}
