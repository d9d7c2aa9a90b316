// Measures a noted haul from its pulls, or else says why it's left out.
import ./climbs { Ascent }
import ./haul_figures { is_haul_of, is_left_out, is_left_out_haul_of }
import ./left_out_hauls { Flaw, LeftOutHaul }
import ./notes { HaulNote }
import ./pulls { EffortSum, Pull }

// Less sustained effort than this says little about a trail.
const least_effort = 5s

// A pull that's taut for `long_pull_s` shows the drag by itself, however easy the rest of its haul
// was. In a haul that's left out, the horse may have given up sooner.
pub table HaulKind | long_pull_s: Int {
  measured         | 10
  left_out         | 5
}

// No horse drags a log faster than this, so one that seems to didn't get it down the trail.
const most_meters_a_second = 3

const attoseconds_a_second: i128 = 1_000_000_000_000_000_000

// The gauge doesn't know where it is, so a jerk's place is the share of its haul's pulling time
// that had passed.
pub data Jerk { thousandths: Int, force: Int }

pub data Haul {
  note: HaulNote,
  jerks: List<Jerk>,
  ascent: Ascent?,  // This is none unless it shows a climb.
  pulling: Duration,
  sustained_force: Int,          // The highest of its average, long pulls and stretches.
  starting_force: Int,           // The highest of its pulls' starting peaks.
  force_without_stretches: Int,  // What its sustained force would be without `stretch_s`.
} where force_without_stretches <= sustained_force

// What a haul asked of the horse. Claims use it to speak of measured and left-out hauls alike.
pub spec data Demand {
  kilograms: Int,
  pulling: Duration,
  sustained_force: Int,
  starting_force: Int,
}

pub spec fn Haul.demand(self) -> Demand {
  Demand {
    kilograms: @note.kilograms,
    pulling: @pulling,
    sustained_force: @sustained_force,
    starting_force: @starting_force,
  }
}

// `its_pulls` are in order of time. It fails with the first flaw that the haul has.
pub fn measure(note: HaulNote, its_pulls: [Pull], was_gauge_off: Bool) -> Haul {
  claim fails == is_left_out(note, its_pulls, was_gauge_off)
  claim if succeeds { result.note == note and is_haul_of(result, note, its_pulls) }

  hardest_start = its_pulls.max_by(pull => pull.starting_peak.force) else fail Flaw.no_pulls
  if its_pulls.any(pull => pull.is_cut_off) { fail Flaw.cut_off }
  if was_gauge_off { fail Flaw.gauge_off }
  average = average_force(its_pulls) else fail Flaw.too_short
  if is_too_quick(note, its_pulls) { fail Flaw.too_quick }

  pulling = pulling_time(its_pulls)
  force_without_stretches = raised_to(average, long_pull_force(its_pulls, :measured))
  Haul {
    note,
    jerks: place_jerks(its_pulls, pulling),
    ascent: climbs.ascent_in(its_pulls),
    pulling,
    sustained_force: raised_to(force_without_stretches, stretch_force(its_pulls)),
    starting_force: hardest_start.starting_peak.force,
    force_without_stretches,
  }
}

pub fn leave_out(note: HaulNote, its_pulls: [Pull], flaw: Flaw) -> LeftOutHaul {
  claim is_left_out_haul_of(result, note, its_pulls)

  forces = [
    average_force(its_pulls),
    long_pull_force(its_pulls, :left_out),
    stretch_force(its_pulls),
  ]
  hardest = its_pulls.max_by(pull => pull.highest.force)
  LeftOutHaul {
    note,
    flaw,
    pulling: pulling_time(its_pulls),
    sustained_force: forces.filter_map(force => force).max(),
    highest_force: hardest.map(pull => Int(pull.highest.force)),
  }
}

pub fn pulling_time(its_pulls: [Pull]) -> Duration {
  claim result.micros() == min(haul_figures.pulling_micros(its_pulls), 1 << 60)

  its_pulls.sum(pull => pull.duration())
}

// This is none if there's too little sustained effort to go by.
fn average_force(its_pulls: [Pull]) -> Int? {
  claim result == haul_figures.average_force(its_pulls)

  var efforts = EffortSum {}
  for done, pull in its_pulls {
    invariant efforts.newton_micros == haul_figures.newton_micros(its_pulls[..done])
    invariant efforts.time.micros() == min(haul_figures.effort_micros(its_pulls[..done]), 1 << 60)
      and efforts.time >= 0s

    efforts.add(pull)
  }

  if efforts.time < least_effort { none } else { efforts.mean_force() }
}

// The highest force of a long pull, if there is one.
fn long_pull_force(its_pulls: [Pull], kind: HaulKind) -> Int? {
  its_pulls.filter_map(pull => force_if_long(pull, kind)).max()
}

// A late snag can make nearly all of a pull pass for its start, and then its mean has to do.
fn force_if_long(pull: Pull, kind: HaulKind) -> Int? {
  if pull.taut_count < kind.long_pull_s * pull.rate { return none }
  if pull.sustained is some(effort) and effort.time >= least_effort { return effort.force }
  Int(pull.mean_force)
}

// The highest force of a stretch, if there is one.
fn stretch_force(its_pulls: [Pull]) -> Int? {
  its_pulls.filter_map(pull => pull.stretch_force()).max()
}

fn raised_to(force: Int, other: Int?) -> Int { max(force, other else force) }

// In microseconds, rounding could leave out a haul of just 3 m a second, at a rate such as 30 Hz.
fn is_too_quick(note: HaulNote, its_pulls: [Pull]) -> Bool {
  claim result == haul_figures.is_too_quick(note, its_pulls)

  pulling_attoseconds = its_pulls.sum(pull => {
    (attoseconds_a_second * pull.reading_count + pull.rate - 1) / pull.rate
  })

  attoseconds_a_second * note.trail_m > most_meters_a_second * pulling_attoseconds
}

fn place_jerks(its_pulls: [Pull], pulling: Duration) -> List<Jerk> {
  var jerks = List<Jerk>(), pulled = 0s
  for pull in its_pulls {
    for spike in pull.jerks {
      thousandths = (pulled + (spike.at - pull.start)) * 1000 / pulling
      jerks.push(Jerk { thousandths, force: spike.force })
    }

    pulled += pull.duration()
  }

  jerks
}
