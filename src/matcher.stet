// Matches each noted haul with the pulls that the gauge recorded during it. It takes a recording at
// a time, in any order, and keeps only the hauls that are recent enough to matter.
part proofs/matcher

import ./haul_figures { is_haul_of, is_left_out, is_left_out_haul_of }
import ./hauls { Haul }
import ./latest_hauls { LatestHauls }
import ./left_out_hauls { LeftOutHaul }
import ./matching {
  are_latest_hauls, are_sound, belongs_to, has_gap, is_kept_if_left_out, pulls_during, pulls_of,
}
import ./notes { HaulNote, Route }
import ./pulls { Pull }
import ./scanner { Scanned }

// The gauge may be off for this much of a haul in all, since its noted times are rough.
const most_unrecorded = 1m

pub data Matches {
  hauls: List<Haul> = [],            // The latest, in order of time.
  dropped: Map<Route, Int> = Map(),  // How many older ones there were.
  left_out: List<LeftOutHaul> = [],  // In order of time.
  noted_late: List<Int> = [],        // The lines of the hauls that began during another's pull.
}

// A note is settled once its haul has been measured or left out. That's as soon as one recording
// covers it, or else after the last recording.
type Status = pending | settled

pub type Matcher {
  pub readonly notes: List<HaulNote>,
  statuses: List<Status>,      // One for each note.
  unrecorded: List<Duration>,  // How much of each is in no recording so far.
  latest: LatestHauls = LatestHauls(),
  left_out: List<LeftOutHaul> = [],
  loose: List<Pull> = [],  // Those of pending notes, which another recording may add to.
  noted_late: List<Int> = [],
  pub readonly recordings: ProofOnly<List<Scanned>> = proof_only([]),
}
  claim notes.are_in_order(@notes)
  claim @unrecorded.size == @notes.size
    and every index, note in @notes { is_unrecorded_part(@unrecorded[index], note, @recordings) }
  claim progress(@notes, @statuses, @loose, @latest, @left_out).accounts_for(@recordings)

pub fn Matcher.new(take haul_notes: List<HaulNote>) -> Matcher {
  proved require notes.are_in_order(haul_notes)
  claim result.notes == old haul_notes and result.recordings == []

  statuses = List.filled(haul_notes.size, Status.pending)
  unrecorded = haul_notes.map(note => note.to - note.from)
  Matcher { notes: haul_notes, statuses, unrecorded }
}

// Recordings mustn't overlap.
pub fn Matcher.add(edit self, recorded: Scanned) {
  claim @notes == old @notes and @recordings == old @recordings + [recorded]

  first = max(@notes.partition_point(note => note.from < recorded.start) - 1, 0)
  last = @notes.partition_point(note => note.from < recorded.end)
  proof progress(@notes, @statuses, @loose, @latest, @left_out)
    .skips_notes_outside(first, last, @recordings, recorded)
  for index in first..last {
    spec before = progress(@notes, @statuses, @loose, @latest, @left_out)

    invariant before.has_yet_to_see(recorded, index, last, @recordings)
    invariant @unrecorded.size == @notes.size and every other, note in @notes {
      seen = if index <= other < last { @recordings } else { @recordings + [recorded] }
      is_unrecorded_part(@unrecorded[other], note, seen)
    }

    @unrecorded[index] -= shared_time(@notes[index], recorded)
    if misses_a_pull(recorded.pulls, @notes, index) { @noted_late.push(@notes[index].line) }
    its_pulls = pulls_for(recorded.pulls, @notes, index)
    is_covered = recorded.start <= @notes[index].from and end_of(@notes, index) <= recorded.end
    if is_covered {
      settle(edit @latest, edit @left_out, @notes[index], its_pulls, was_gauge_off: false)
      @statuses[index] = :settled
      spec added = @latest.added[before.measured.size..]
      proof before.settles(index, last, added, @left_out, @recordings, recorded)
    } else {
      @loose.extend(its_pulls)
      proof before.leaves_loose(index, last, its_pulls, @recordings, recorded)
    }
  }

  @recordings = proof_only(@recordings + [recorded])
}

pub fn Matcher.finish(take self) -> Matches {
  claim latest_hauls.is_in_order(result.hauls)
  claim if are_sound(old @recordings) {
    are_latest_hauls(result.hauls, old @notes, old @recordings)
  }

  claim if are_sound(old @recordings) {
    every index, note in old @notes {
      is_kept_if_left_out(
        note,
        pulls_during(pulls_of(old @recordings), old @notes, index),
        has_gap(note, old @recordings),
        result.left_out,
      )
    }
  }

  spec at_first = progress(@notes, @statuses, @loose, @latest, @left_out)
  spec recordings = @recordings
  noted_late = @noted_late.sorted()
  Matcher {
    notes: haul_notes,
    statuses,
    unrecorded,
    latest: latest_so_far,
    left_out: left_out_so_far,
    loose: loose_so_far,
    ..,
  } = take self

  var latest = latest_so_far, left_out = left_out_so_far, loose = loose_so_far
  loose.sort_by(pull => pull.start)

  // If old recordings have been removed, thousands of hauls are left out here.
  left_out.reserve(statuses.count(status => status is :pending))
  for index, note in haul_notes {
    // Each earlier note has now been measured or left out.
    invariant at_first.is_finished_before(index, latest.added, left_out, recordings)

    spec measured = latest.added
    spec earlier = left_out
    if statuses[index] is :pending {
      its_pulls = pulls_for(loose, haul_notes, index)
      was_gauge_off = unrecorded[index] > most_unrecorded
      settle(edit latest, edit left_out, note, its_pulls, was_gauge_off)
    }

    spec added = latest.added[measured.size..]
    proof at_first.finishes(index, loose, measured, added, earlier, left_out, recordings)
  }

  kept = latest.in_order()
  proof if are_sound(recordings) {
    latest_of_settled(kept, latest.added, left_out, haul_notes, recordings)
  }

  left_out.sort_by(haul => haul.note.from)
  Matches { hauls: kept, dropped: latest.dropped, left_out, noted_late }
}

fn shared_time(note: HaulNote, recorded: Scanned) -> Duration {
  max(min(note.to, recorded.end) - max(note.from, recorded.start), 0s)
}

// A watch still says 08:14 at 08:14:59, so a haul gets that minute unless the next one needs it.
fn end_of(haul_notes: [HaulNote], index: Size) -> Moment {
  grace = haul_notes[index].to + 1m
  if haul_notes.get(index + 1) is some(next) { min(grace, next.from) } else { grace }
}

// A haul has the pulls that start in it, and one from between hauls that's still under way.
fn pulls_for(in_order: [Pull], haul_notes: [HaulNote], index: Size) -> List<Pull> {
  proved require notes.are_in_order(haul_notes)
  claim if pulls.are_in_order(in_order) {
    identical(result, pulls_during(in_order, haul_notes, index))
  }

  from = haul_notes[index].from
  first = if index == 0 { 0 } else { count_before(in_order, end_of(haul_notes, index - 1)) }
  last = count_before(in_order, end_of(haul_notes, index))

  // The rule speaks of every earlier haul, but it's enough to look at the end of the last one.
  prove every at, pull in in_order {
    if pulls.are_in_order(in_order) {
      belongs_to(pull, haul_notes, index)
        == (first <= at < last and (pull.start >= from or pull.end > from))
    }
  } by {
    // The notes are in order, so no earlier haul ends later than that one.
    only_the_haul_before_matters(pull, haul_notes, index)
  }

  in_order[first..last].filter(pull => pull.start >= from or pull.end > from)
}

// Whether a pull that's under way when this haul begins belongs to an earlier one.
fn misses_a_pull(in_order: [Pull], haul_notes: [HaulNote], index: Size) -> Bool {
  if index == 0 { return false }
  earlier = in_order[..count_before(in_order, end_of(haul_notes, index - 1))]
  earlier.last() is some(last) and last.end > haul_notes[index].from
}

fn count_before(in_order: [Pull], moment: Moment) -> Size {
  in_order.partition_point(pull => pull.start < moment)
}

// Adds the haul to `latest` if it can be measured, or else to `left_out`.
fn settle(
  edit latest: LatestHauls,
  edit left_out: List<LeftOutHaul>,
  note: HaulNote,
  its_pulls: [Pull],
  was_gauge_off: Bool,
) {
  spec before = (old latest).added
  claim before.size <= latest.added.size
  claim identical(latest.added, before + latest.added[before.size..])
  claim has_all_of(left_out, old left_out)
  claim is_outcome_of(latest.added[before.size..], left_out, note, its_pulls, was_gauge_off)

  haul = hauls.measure(note, its_pulls, was_gauge_off) catch flaw {
    left_out.push(hauls.leave_out(note, its_pulls, flaw))
    return
  }

  latest.add(haul)
}
