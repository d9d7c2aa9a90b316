// Matches each noted haul with the pulls that the gauge recorded during it. It takes a recording at
// a time, in any order, and keeps only the hauls that are recent enough to matter.
import ./latest_hauls { LatestHauls }
import ./notes { HaulNote, Route }
import ./pulls { EffortSum, Pull }
import ./scanner { Scanned }

// Less sustained effort than this is a false start, which says little about a trail.
const least_effort = 5s

// The gauge doesn't know where it is, so a jerk's place is the share of its haul's pulling time
// that had passed.
pub data Jerk { thousandths: Int, force: Int }

pub data Haul {
  note: HaulNote,
  jerks: List<Jerk>,
  pulling: Duration,
  sustained_force: Int,
  starting_force: Int,  // The highest of its pulls' starting peaks.
}

// Why nothing can be learned from a noted haul.
pub table Flaw | explanation: Str {
  no_pulls     | "no pulls were recorded at that time"
  cut_off      | "the recording starts or stops during a pull"
  too_short    | "the horse hardly got the load moving"
}

pub data Unused { line: Int, flaw: Flaw }

pub data Matches {
  hauls: List<Haul> = [],            // The latest, in order of time.
  dropped: Map<Route, Int> = Map(),  // How many older ones there were.
  unused: List<Unused> = [],
}

type Outcome = pending | measured | flawed(Flaw)

// Each method has to be given the same notes, in order of time.
pub type Matcher {
  outcomes: List<Outcome>,  // One for each note.
  latest: LatestHauls = LatestHauls(),
  loose: List<Pull> = [],  // These belong to hauls that another recording may add to.
}

pub fn Matcher.new(haul_notes: [HaulNote]) -> Matcher {
  Matcher { outcomes: List.filled(haul_notes.size, Outcome.pending) }
}

// Recordings mustn't overlap.
pub fn Matcher.add(edit self, haul_notes: [HaulNote], recorded: Scanned) {
  first = max(haul_notes.partition_point(note => note.from < recorded.start) - 1, 0)
  for index in first..haul_notes.partition_point(note => note.from < recorded.end) {
    (from, end) = (haul_notes[index].from, end_of(haul_notes, index))
    its_pulls = starting_between(recorded.pulls, from, end)
    if recorded.start <= from and end <= recorded.end {
      @settle(haul_notes, index, its_pulls)
    } else {
      @loose.extend(its_pulls)
    }
  }
}

pub fn Matcher.finish(take self, haul_notes: [HaulNote]) -> Matches {
  var loose = replace(edit @loose, []), matches = Matches {}
  loose.sort_by(pull => pull.start)
  for index, note in haul_notes {
    if @outcomes[index] is :pending {
      @settle(haul_notes, index, starting_between(loose, note.from, end_of(haul_notes, index)))
    }

    if @outcomes[index] is :flawed(flaw) { matches.unused.push(Unused { line: note.line, flaw }) }
  }

  matches.hauls = @latest.in_order()
  matches.dropped = @latest.dropped
  matches
}

// A watch still says 08:14 at 08:14:59, so a haul gets that minute unless the next one needs it.
fn end_of(haul_notes: [HaulNote], index: Size) -> Moment {
  grace = haul_notes[index].to + 1m
  if haul_notes.get(index + 1) is some(next) { min(grace, next.from) } else { grace }
}

// A pull belongs to the haul that it starts in.
fn starting_between(in_order: [Pull], from: Moment, end: Moment) -> [Pull] {
  first = in_order.partition_point(pull => pull.start < from)
  in_order[first..in_order.partition_point(pull => pull.start < end)]
}

fn Matcher.settle(edit self, haul_notes: [HaulNote], index: Size, its_pulls: [Pull]) {
  haul = measure(haul_notes[index], its_pulls) catch flaw {
    @outcomes[index] = :flawed(flaw)
    return
  }

  @outcomes[index] = :measured
  @latest.add(haul)
}

fn measure(note: HaulNote, its_pulls: [Pull]) -> Haul {
  hardest = its_pulls.max_by(pull => pull.starting_peak.force) else fail Flaw.no_pulls
  if its_pulls.any(pull => pull.is_cut_off) { fail Flaw.cut_off }
  var efforts = EffortSum {}
  for pull in its_pulls { efforts.add(pull) }
  sustained_force = efforts.mean_force() else fail Flaw.too_short
  if efforts.time < least_effort { fail Flaw.too_short }

  pulling = its_pulls.sum(pull => pull.duration())
  var jerks = List<Jerk>(), pulled = 0s
  for pull in its_pulls {
    for spike in pull.jerks {
      thousandths = (pulled + (spike.at - pull.start)) * 1000 / pulling
      jerks.push(Jerk { thousandths, force: spike.force })
    }

    pulled += pull.duration()
  }

  Haul { note, jerks, pulling, sustained_force, starting_force: hardest.starting_peak.force }
}
