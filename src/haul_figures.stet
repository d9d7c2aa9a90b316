// Says when a haul is left out, and what its figures have to be, given its pulls. Claims use these,
// and the program never runs them. They have their own numbers, so that a slip in one of the
// constants in hauls.stet is noticed.
part proofs/haul_figures

import ./hauls { Haul, HaulKind }
import ./left_out_hauls { LeftOutHaul }
import ./notes { HaulNote }
import ./pulls { Pull }
import ./recording { Rate, most_readings }

pub spec fn effort_micros(some_pulls: [Pull]) -> Int {
  some_pulls.sum(pull => if pull.sustained is some(effort) { effort.time.micros() } else { 0 })
}

pub spec fn newton_micros(some_pulls: [Pull]) -> Int {
  some_pulls.sum(pull => if pull.sustained is some(effort) {
    effort.force * effort.time.micros()
  } else {
    0
  })
}

pub spec fn pulling_micros(some_pulls: [Pull]) -> Int {
  some_pulls.sum(pull => pull.end.micros() - pull.start.micros())
}

// Each pull's time is rounded up.
spec fn pulling_attoseconds(some_pulls: [Pull]) -> Int {
  some_pulls.sum(pull => (1_000_000_000_000_000_000 * pull.reading_count).ceil_div(pull.rate))
}

// Its trail has more than 3 m for each second of its pulling time.
pub spec fn is_too_quick(note: HaulNote, its_pulls: [Pull]) -> Bool {
  1_000_000_000_000_000_000 * note.trail_m > 3 * pulling_attoseconds(its_pulls)
}

// Every haul with 5 s of sustained effort is measured, unless a pull of it was cut off, the gauge
// was off for over a minute of it, or it was too quick.
pub spec fn is_left_out(note: HaulNote, its_pulls: [Pull], was_gauge_off: Bool) -> Bool {
  was_gauge_off
    or is_too_quick(note, its_pulls)
    or effort_micros(its_pulls) < 5_000_000
    or any pull in its_pulls { pull.is_cut_off }
}

// A Duration stops at 2^60 microseconds, which is 36,000 years.
pub spec fn average_force(its_pulls: [Pull]) -> Int? {
  effort = effort_micros(its_pulls)
  if effort < 5_000_000 { return none }
  newton_micros(its_pulls).ceil_div(min(effort, 1 << 60))
}

// A pull is long with 10 s of taut readings, or 5 s in a haul that's left out. It then counts at
// its own sustained effort, or with under 5 s of that, at its mean.
pub spec fn force_if_long(pull: Pull, kind: HaulKind) -> Int? {
  long_s = match kind {
    :measured => 10
    :left_out => 5
  }

  match pull.sustained {
    _ if pull.taut_count < long_s * pull.rate => none
    some(effort) if effort.time >= 5s => effort.force
    else => Int(pull.mean_force)
  }
}

// It's the highest of the average and the long pulls' forces, or none if there are none of those.
pub spec fn is_force_without_stretches(found: Int?, its_pulls: [Pull], kind: HaulKind) -> Bool {
  average = average_force(its_pulls)
  force = found
    else return average is none and every pull in its_pulls { force_if_long(pull, kind) is none }
  (if average is some(mean) { mean <= force })
    and (every pull in its_pulls {
      if force_if_long(pull, kind) is some(own) { own <= force }
    })
    and (average == force or any pull in its_pulls { force_if_long(pull, kind) == force })
}

// The same, with each pull's hardest stretch too.
pub spec fn is_sustained_force_of(found: Int?, its_pulls: [Pull], kind: HaulKind) -> Bool {
  average = average_force(its_pulls)
  force = found
    else return average is none and every pull in its_pulls {
      force_if_long(pull, kind) is none and pull.hardest_stretch is none
    }

  (if average is some(mean) { mean <= force })
    and (every pull in its_pulls {
      (if force_if_long(pull, kind) is some(own) { own <= force })
        and if pull.hardest_stretch is some(stretch) { stretch.force <= force }
    })
    and (average == force or any pull in its_pulls {
      force_if_long(pull, kind) == force
        or (pull.hardest_stretch is some(stretch) and stretch.force == force)
    })
}

pub spec fn is_haul_of(haul: Haul, note: HaulNote, its_pulls: [Pull]) -> Bool {
  opaque

  haul.note == note
    and haul.pulling.micros() == min(pulling_micros(its_pulls), 1 << 60)
    and is_sustained_force_of(haul.sustained_force, its_pulls, :measured)
    and is_force_without_stretches(haul.force_without_stretches, its_pulls, :measured)
    and (every pull in its_pulls { pull.starting_peak.force <= haul.starting_force })
    and any pull in its_pulls { pull.starting_peak.force == haul.starting_force }
}

pub spec fn is_left_out_haul_of(left_out: LeftOutHaul, note: HaulNote, its_pulls: [Pull]) -> Bool {
  opaque

  left_out.note == note
    and left_out.pulling.micros() == min(pulling_micros(its_pulls), 1 << 60)
    and is_sustained_force_of(left_out.sustained_force, its_pulls, :left_out)
    and if left_out.highest_force is some(highest) {
      (every pull in its_pulls { pull.highest.force <= highest })
        and any pull in its_pulls { pull.highest.force == highest }
    } else {
      its_pulls.is_empty()
    }
}
