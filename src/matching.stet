// Says which pulls belong to a noted haul, and which hauls have to be kept. Claims use these, and
// the program never runs them.
part proofs/matching

import ./haul_figures { is_haul_of, is_left_out, is_left_out_haul_of }
import ./hauls { Haul }
import ./left_out_hauls { LeftOutHaul }
import ./notes { HaulNote }
import ./pulls { Pull }
import ./scanner { Scanned }

// Each has its own pulls in order of time, and no two overlap.
pub spec fn are_sound(recordings: [Scanned]) -> Bool {
  (every recorded in recordings { recorded.holds_its_pulls() }) and every j in 0..recordings.size {
    every i in 0..j {
      recordings[i].end <= recordings[j].start or recordings[j].end <= recordings[i].start
    }
  }
}

// A haul lasts for a minute past its `to`, or until the next one starts.
pub spec fn is_during(moment: Moment, haul_notes: [HaulNote], index: Int) -> Bool {
  0 <= index < haul_notes.size
    and haul_notes[index].from <= moment < haul_notes[index].to + 1m
    and (index + 1 == haul_notes.size or moment < haul_notes[index + 1].from)
}

spec fn is_under_way(pull: Pull, moment: Moment) -> Bool { pull.start < moment < pull.end }

// A pull belongs to the haul that it starts in, or else to the first that begins while it's under
// way.
pub spec fn belongs_to(pull: Pull, haul_notes: [HaulNote], index: Int) -> Bool {
  if any other in 0..haul_notes.size { is_during(pull.start, haul_notes, other) } {
    return is_during(pull.start, haul_notes, index)
  }

  haul_notes.find_where(note => is_under_way(pull, note.from)) == index
}

pub spec fn pulls_during(some_pulls: [Pull], haul_notes: [HaulNote], index: Int) -> List<Pull> {
  some_pulls.filter(pull => belongs_to(pull, haul_notes, index))
}

pub spec fn pulls_of(recordings: [Scanned]) -> List<Pull> {
  recordings.flat_map(recorded => recorded.pulls)
}

pub spec fn shared_micros(note: HaulNote, recorded: Scanned) -> Int {
  max(min(note.to, recorded.end).micros() - max(note.from, recorded.start).micros(), 0)
}

// The time between a haul's `from` and `to` that's in no recording, if none of them overlap.
pub spec fn unrecorded_micros(note: HaulNote, recordings: [Scanned]) -> Int {
  note.to.micros() - note.from.micros() - recordings.sum(recorded => shared_micros(note, recorded))
}

pub spec fn has_gap(note: HaulNote, recordings: [Scanned]) -> Bool {
  unrecorded_micros(note, recordings) > 60_000_000
}

// A haul that's left out isn't lost.
pub spec fn is_kept_if_left_out(
  note: HaulNote,
  its_pulls: [Pull],
  was_gauge_off: Bool,
  kept: [LeftOutHaul],
) -> Bool {
  not is_left_out(note, its_pulls, was_gauge_off)
    or any left_out in kept { is_left_out_haul_of(left_out, note, its_pulls) }
}

// Each kept haul is a noted one, measured from all of its pulls, and is there once. One that's
// measured is only dropped if twelve later ones from its route are kept.
pub spec fn are_latest_hauls(kept: [Haul], haul_notes: [HaulNote], recordings: [Scanned]) -> Bool {
  all_pulls = pulls_of(recordings)
  (every haul in kept {
    kept.count(other => other.note.from == haul.note.from) == 1 and any index, note in haul_notes {
      its_pulls = pulls_during(all_pulls, haul_notes, index)
      not is_left_out(note, its_pulls, has_gap(note, recordings))
        and is_haul_of(haul, note, its_pulls)
    }
  })
    and every index, note in haul_notes {
      if not is_left_out(
        note,
        pulls_during(all_pulls, haul_notes, index),
        has_gap(note, recordings),
      ) {
        kept.any(haul => haul.note == note)
          or kept.count(
            haul => haul.note.route.value == note.route.value and haul.note.from >= note.from
          ) >= 12
      }
    }
}
