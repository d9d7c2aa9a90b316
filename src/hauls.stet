// Matches each noted haul with the pulls that the gauge recorded during it.
import ./notes { HaulNote }
import ./pulls { Pull }

// Less sustained effort than this is a false start, which says little about a trail.
const least_effort = 5s

pub data Haul {
  note: HaulNote,
  pulls: List<Pull>,
  pulling: Duration,
  sustained_force: Int,
  starting_force: Int,  // The highest of its pulls' starting peaks.
}

// Why nothing can be learned from a noted haul.
pub table Flaw | explanation: Str {
  no_pulls     | "no pulls were recorded at that time"
  cut_off      | "the recording starts or stops during a pull"
  too_short    | "the horse hardly got the load moving"
}

pub data Unused { line: Int, flaw: Flaw }

pub data Matches {
  hauls: List<Haul> = [],  // In order of time.
  unused: List<Unused> = [],
}

// Both lists have to be in order of time. A pull belongs to the haul that it starts in.
pub fn match_up(haul_notes: [HaulNote], all_pulls: [Pull]) -> Matches {
  var matches = Matches {}
  for index, note in haul_notes {
    // A watch still says 08:14 at 08:14:59, so a haul gets that minute unless the next one needs
    // it.
    grace = note.to + 1m
    end = if haul_notes.get(index + 1) is some(next) { min(grace, next.from) } else { grace }
    first = all_pulls.partition_point(pull => pull.start < note.from)
    last = all_pulls.partition_point(pull => pull.start < end)
    haul = measure(note, all_pulls[first..last]) catch flaw {
      matches.unused.push(Unused { line: note.line, flaw })
      continue
    }

    matches.hauls.push(haul)
  }

  matches
}

fn measure(note: HaulNote, its_pulls: [Pull]) -> Haul {
  starting_force = its_pulls.map(pull => pull.starting_peak.force).max() else fail Flaw.no_pulls
  if its_pulls.any(pull => pull.is_cut_off) { fail Flaw.cut_off }
  effort = pulls.combined_effort(its_pulls) else fail Flaw.too_short
  if effort.time < least_effort { fail Flaw.too_short }
  Haul {
    note,
    pulls: its_pulls,
    pulling: its_pulls.sum(pull => pull.duration()),
    sustained_force: effort.force,
    starting_force,
  }
}
