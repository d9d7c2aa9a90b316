// Says which pulls belong to a noted haul, and what the haul's figures have to be. Claims use
// these, and the program never runs them.
import ./hauls { Haul }
import ./left_out_hauls { LeftOutHaul }
import ./notes { HaulNote }
import ./pulls { Pull }
import ./recording { Rate, most_readings }
import ./scanner { Scanned }

// Each has its own pulls in order of time, and no two overlap.
pub spec fn are_sound(recordings: [Scanned]) -> Bool {
  (every recorded in recordings { recorded.holds_its_pulls() }) and every j in 0..recordings.size {
    every i in 0..j {
      recordings[i].end <= recordings[j].start or recordings[j].end <= recordings[i].start
    }
  }
}

// A haul lasts for a minute past its `to`, or until the next one starts.
pub spec fn is_during(moment: Moment, haul_notes: [HaulNote], index: Int) -> Bool {
  0 <= index < haul_notes.size
    and haul_notes[index].from <= moment < haul_notes[index].to + 1m
    and (index + 1 == haul_notes.size or moment < haul_notes[index + 1].from)
}

spec fn is_under_way(pull: Pull, moment: Moment) -> Bool { pull.start < moment < pull.end }

// A pull belongs to the haul that it starts in, or else to the first that begins while it's under
// way.
pub spec fn belongs_to(pull: Pull, haul_notes: [HaulNote], index: Int) -> Bool {
  if any other in 0..haul_notes.size { is_during(pull.start, haul_notes, other) } {
    return is_during(pull.start, haul_notes, index)
  }

  haul_notes.find_where(note => is_under_way(pull, note.from)) == index
}

pub proof fn no_pull_is_in_two_hauls(pull: Pull, haul_notes: [HaulNote], a: Int, b: Int) {
  require notes.are_in_order(haul_notes)
  claim if belongs_to(pull, haul_notes, a) and belongs_to(pull, haul_notes, b) { a == b }
}

// A pull that's under way when a haul begins always counts, in that haul or another.
pub proof fn no_pull_is_lost(pull: Pull, haul_notes: [HaulNote], note: HaulNote) {
  require notes.are_in_order(haul_notes), haul_notes.has(note)
  claim if is_under_way(pull, note.from) {
    any index in 0..haul_notes.size { belongs_to(pull, haul_notes, index) }
  }
}

pub spec fn pulls_during(some_pulls: [Pull], haul_notes: [HaulNote], index: Int) -> List<Pull> {
  some_pulls.filter(pull => belongs_to(pull, haul_notes, index))
}

pub spec fn pulls_of(recordings: [Scanned]) -> List<Pull> {
  recordings.flat_map(recorded => recorded.pulls)
}

pub spec fn effort_micros(some_pulls: [Pull]) -> Int {
  some_pulls.sum(pull => if pull.sustained is some(effort) { effort.time.micros() } else { 0 })
}

pub spec fn newton_micros(some_pulls: [Pull]) -> Int {
  some_pulls.sum(pull => if pull.sustained is some(effort) {
    effort.force * effort.time.micros()
  } else {
    0
  })
}

pub spec fn pulling_micros(some_pulls: [Pull]) -> Int {
  some_pulls.sum(pull => pull.end.micros() - pull.start.micros())
}

pub spec fn shared_micros(note: HaulNote, recorded: Scanned) -> Int {
  max(min(note.to, recorded.end).micros() - max(note.from, recorded.start).micros(), 0)
}

// The time between a haul's `from` and `to` that's in no recording, if none of them overlap.
pub spec fn unrecorded_micros(note: HaulNote, recordings: [Scanned]) -> Int {
  note.to.micros() - note.from.micros() - recordings.sum(recorded => shared_micros(note, recorded))
}

pub spec fn has_gap(note: HaulNote, recordings: [Scanned]) -> Bool {
  unrecorded_micros(note, recordings) > 60_000_000
}

// Each pull's time is rounded up.
spec fn pulling_attoseconds(some_pulls: [Pull]) -> Int {
  some_pulls.sum(pull => (1_000_000_000_000_000_000 * pull.reading_count).ceil_div(pull.rate))
}

// Its trail has more than 3 m for each second of its pulling time.
pub spec fn is_too_quick(note: HaulNote, its_pulls: [Pull]) -> Bool {
  1_000_000_000_000_000_000 * note.trail_m > 3 * pulling_attoseconds(its_pulls)
}

// Rounding decides nothing for a haul that was all recorded at one rate.
pub proof fn speed_is_exact(note: HaulNote, its_pulls: [Pull], rate: Rate) {
  require its_pulls.size <= most_readings, every pull in its_pulls { pull.rate == rate }
  claim is_too_quick(note, its_pulls)
    == (note.trail_m * rate > 3 * its_pulls.sum(pull => pull.reading_count))

  attoseconds_add_up(its_pulls, rate)
}

proof fn attoseconds_add_up(some_pulls: [Pull], rate: Rate) {
  require every pull in some_pulls { pull.rate == rate }

  spec exact = 1_000_000_000_000_000_000 * some_pulls.sum(pull => pull.reading_count)
  claim exact <= pulling_attoseconds(some_pulls) * rate <= exact + some_pulls.size * (rate - 1)

  if some_pulls.size > 0 { attoseconds_add_up(some_pulls[..some_pulls.size - 1], rate) }
}

// Every haul with 5 s of sustained effort is measured, unless a pull of it was cut off, the gauge
// was off for over a minute of it, or it was too quick.
pub spec fn is_left_out(note: HaulNote, its_pulls: [Pull], was_gauge_off: Bool) -> Bool {
  was_gauge_off
    or is_too_quick(note, its_pulls)
    or effort_micros(its_pulls) < 5_000_000
    or any pull in its_pulls { pull.is_cut_off }
}

// A Duration stops at 2^60 microseconds, which is 36,000 years.
pub spec fn average_force(its_pulls: [Pull]) -> Int? {
  effort = effort_micros(its_pulls)
  if effort < 5_000_000 { return none }
  newton_micros(its_pulls).ceil_div(min(effort, 1 << 60))
}

// A pull is long with `long_s` seconds of taut readings. It then counts at its own sustained
// effort, or with under 5 s of that, at its mean.
pub spec fn force_if_long(pull: Pull, long_s: Int) -> Int? {
  match pull.sustained {
    _ if pull.taut_count < long_s * pull.rate => none
    some(effort) if effort.time >= 5s => effort.force
    else => Int(pull.mean_force)
  }
}

// It's the highest of the average and the long pulls' forces, or none if there are none of those.
pub spec fn is_force_without_stretches(found: Int?, its_pulls: [Pull], long_s: Int) -> Bool {
  average = average_force(its_pulls)
  force = found
    else return average is none and every pull in its_pulls { force_if_long(pull, long_s) is none }
  (if average is some(mean) { mean <= force })
    and (every pull in its_pulls {
      if force_if_long(pull, long_s) is some(own) { own <= force }
    })
    and (average == force or any pull in its_pulls { force_if_long(pull, long_s) == force })
}

// The same, with each pull's hardest stretch too.
pub spec fn is_sustained_force_of(found: Int?, its_pulls: [Pull], long_s: Int) -> Bool {
  average = average_force(its_pulls)
  force = found
    else return average is none and every pull in its_pulls {
      force_if_long(pull, long_s) is none and pull.hardest_stretch is none
    }

  (if average is some(mean) { mean <= force })
    and (every pull in its_pulls {
      (if force_if_long(pull, long_s) is some(own) { own <= force })
        and if pull.hardest_stretch is some(stretch) { stretch.force <= force }
    })
    and (average == force or any pull in its_pulls {
      force_if_long(pull, long_s) == force
        or (pull.hardest_stretch is some(stretch) and stretch.force == force)
    })
}

pub proof fn stretches_lower_no_force(with_them: Int?, without: Int, its_pulls: [Pull]) {
  require is_sustained_force_of(with_them, its_pulls, 10),
    is_force_without_stretches(without, its_pulls, 10)
  claim with_them is some(force) and force >= without
}

pub spec fn is_haul_of(haul: Haul, note: HaulNote, its_pulls: [Pull]) -> Bool {
  opaque

  haul.note == note
    and haul.pulling.micros() == min(pulling_micros(its_pulls), 1 << 60)
    and is_sustained_force_of(haul.sustained_force, its_pulls, 10)
    and is_force_without_stretches(haul.force_without_stretches, its_pulls, 10)
    and (every pull in its_pulls { pull.starting_peak.force <= haul.starting_force })
    and any pull in its_pulls { pull.starting_peak.force == haul.starting_force }
}

pub spec fn is_left_out_haul_of(left_out: LeftOutHaul, note: HaulNote, its_pulls: [Pull]) -> Bool {
  opaque

  left_out.note == note
    and left_out.pulling.micros() == min(pulling_micros(its_pulls), 1 << 60)
    and is_sustained_force_of(left_out.sustained_force, its_pulls, 5)
    and if left_out.highest_force is some(highest) {
      (every pull in its_pulls { pull.highest.force <= highest })
        and any pull in its_pulls { pull.highest.force == highest }
    } else {
      its_pulls.is_empty()
    }
}

// A haul that's left out isn't lost.
pub spec fn is_kept_if_left_out(
  note: HaulNote,
  its_pulls: [Pull],
  was_gauge_off: Bool,
  kept: [LeftOutHaul],
) -> Bool {
  not is_left_out(note, its_pulls, was_gauge_off)
    or any left_out in kept { is_left_out_haul_of(left_out, note, its_pulls) }
}

// Each kept haul is a noted one, measured from all of its pulls, and is there once. One that's
// measured is only dropped if twelve later ones from its route are kept.
pub spec fn are_latest_hauls(kept: [Haul], haul_notes: [HaulNote], recordings: [Scanned]) -> Bool {
  all_pulls = pulls_of(recordings)
  (every haul in kept {
    kept.count(other => other.note.from == haul.note.from) == 1 and any index, note in haul_notes {
      its_pulls = pulls_during(all_pulls, haul_notes, index)
      not is_left_out(note, its_pulls, has_gap(note, recordings))
        and is_haul_of(haul, note, its_pulls)
    }
  })
    and every index, note in haul_notes {
      if not is_left_out(
        note,
        pulls_during(all_pulls, haul_notes, index),
        has_gap(note, recordings),
      ) {
        kept.any(haul => haul.note == note)
          or kept.count(
            haul => haul.note.route.value == note.route.value and haul.note.from >= note.from
          ) >= 12
      }
    }
}
