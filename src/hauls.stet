// Matches each noted haul with the pulls that the gauge recorded during it. It takes a recording at
// a time, in any order, and keeps only the hauls that are recent enough to matter.
part proofs/hauls

import ./climbs { Ascent }
import ./latest_hauls { LatestHauls }
import ./left_out_hauls { Flaw, LeftOutHaul }
import ./matching {
  are_latest_hauls, are_sound, belongs_to, has_gap, is_haul_of, is_kept_if_left_out, is_left_out,
  is_left_out_haul_of, pulls_during, pulls_of,
}
import ./notes { HaulNote, Route }
import ./pulls { EffortSum, Pull }
import ./scanner { Scanned }

// Less sustained effort than this says little about a trail.
const least_effort = 5s

// A pull that's taut for this long shows the drag by itself, however easy the rest of its haul was.
const long_pull_s = 10

// In a haul that's left out, the horse may have given up sooner.
const long_pull_if_left_out_s = 5

// The gauge may be off for this much of a haul in all, since its noted times are rough.
const most_unrecorded = 1m

// No horse drags a log faster than this, so one that seems to didn't get it down the trail.
const most_meters_a_second = 3

// The gauge doesn't know where it is, so a jerk's place is the share of its haul's pulling time
// that had passed.
pub data Jerk { thousandths: Int, force: Int }

pub data Haul {
  note: HaulNote,
  jerks: List<Jerk>,
  ascent: Ascent?,  // This is none unless it shows a climb.
  pulling: Duration,
  sustained_force: Int,          // The highest of its average, long pulls and stretches.
  starting_force: Int,           // The highest of its pulls' starting peaks.
  force_without_stretches: Int,  // What its sustained force would be without `stretch_s`.
} where force_without_stretches <= sustained_force

// What a haul asked of the horse. Claims use it to speak of measured and left-out hauls alike.
pub spec data Demand {
  kilograms: Int,
  pulling: Duration,
  sustained_force: Int,
  starting_force: Int,
}

pub spec fn Haul.demand(self) -> Demand {
  Demand {
    kilograms: @note.kilograms,
    pulling: @pulling,
    sustained_force: @sustained_force,
    starting_force: @starting_force,
  }
}

pub data Matches {
  hauls: List<Haul> = [],            // The latest, in order of time.
  dropped: Map<Route, Int> = Map(),  // How many older ones there were.
  left_out: List<LeftOutHaul> = [],  // In order of time.
  noted_late: List<Int> = [],        // The lines of the hauls that began during another's pull.
}

type Outcome = pending | measured

pub type Matcher {
  pub readonly notes: List<HaulNote>,
  outcomes: List<Outcome>,     // One for each note.
  unrecorded: List<Duration>,  // How much of each is in no recording so far.
  latest: LatestHauls = LatestHauls(),
  loose: List<Pull> = [],  // Their hauls are flawed, or another recording may add to them.
  noted_late: List<Int> = [],
  pub readonly recordings: ProofOnly<List<Scanned>> = proof_only([]),
}
  claim notes.are_in_order(@notes)
  claim @unrecorded.size == @notes.size
    and every index, note in @notes { is_unrecorded_part(@unrecorded[index], note, @recordings) }
  claim progress(@notes, @outcomes, @loose, @latest).accounts_for(@recordings)

pub fn Matcher.new(take haul_notes: List<HaulNote>) -> Matcher {
  proved require notes.are_in_order(haul_notes)
  claim result.notes == old haul_notes and result.recordings == []

  outcomes = List.filled(haul_notes.size, Outcome.pending)
  unrecorded = haul_notes.map(note => note.to - note.from)
  Matcher { notes: haul_notes, outcomes, unrecorded }
}

// Recordings mustn't overlap.
pub fn Matcher.add(edit self, recorded: Scanned) {
  claim @notes == old @notes and @recordings == old @recordings + [recorded]

  first = max(@notes.partition_point(note => note.from < recorded.start) - 1, 0)
  last = @notes.partition_point(note => note.from < recorded.end)
  proof progress(@notes, @outcomes, @loose, @latest)
    .skips_notes_outside(first, last, @recordings, recorded)
  for index in first..last {
    spec before = progress(@notes, @outcomes, @loose, @latest)

    invariant before.has_yet_to_see(recorded, index, last, @recordings)
    invariant @unrecorded.size == @notes.size and every other, note in @notes {
      seen = if index <= other < last { @recordings } else { @recordings + [recorded] }
      is_unrecorded_part(@unrecorded[other], note, seen)
    }

    @unrecorded[index] -= shared_time(@notes[index], recorded)
    if misses_a_pull(recorded.pulls, @notes, index) { @noted_late.push(@notes[index].line) }
    its_pulls = pulls_for(recorded.pulls, @notes, index)
    is_covered = recorded.start <= @notes[index].from and end_of(@notes, index) <= recorded.end
    if is_covered and settle(edit @latest, @notes[index], its_pulls, was_gauge_off: false) is none {
      @outcomes[index] = :measured
      spec added = @latest.added[before.measured.size..]
      proof before.settles(index, last, @outcomes[index], added, @recordings, recorded)
    } else {
      @loose.extend(its_pulls)
      proof before.leaves_loose(index, last, its_pulls, @recordings, recorded)
    }
  }

  @recordings = proof_only(@recordings + [recorded])
}

pub fn Matcher.finish(take self) -> Matches {
  claim latest_hauls.is_in_order(result.hauls)
  claim if are_sound(old @recordings) {
    are_latest_hauls(result.hauls, old @notes, old @recordings)
  }

  claim if are_sound(old @recordings) {
    every index, note in old @notes {
      is_kept_if_left_out(
        note,
        pulls_during(pulls_of(old @recordings), old @notes, index),
        has_gap(note, old @recordings),
        result.left_out,
      )
    }
  }

  spec at_first = progress(@notes, @outcomes, @loose, @latest)
  spec recordings = @recordings
  noted_late = @noted_late.sorted()
  Matcher {
    notes: haul_notes,
    outcomes,
    unrecorded,
    latest: latest_so_far,
    loose: loose_so_far,
    ..,
  } = take self

  var latest = latest_so_far, loose = loose_so_far
  var left_out = List<LeftOutHaul>()
  loose.sort_by(pull => pull.start)
  for index, note in haul_notes {
    // Each earlier note has now been measured or left out.
    invariant at_first.is_finished_before(index, latest.added, recordings)
    invariant at_first.has_left_out_before(index, left_out, recordings)

    spec measured = latest.added
    spec earlier = left_out
    its_pulls = pulls_for(loose, haul_notes, index)
    was_gauge_off = unrecorded[index] > most_unrecorded
    if outcomes[index] is :pending
        and settle(edit latest, note, its_pulls, was_gauge_off) is some(flaw) {
      left_out.push(leave_out(note, its_pulls, flaw))
    }

    proof at_first.finishes(index, loose, measured, latest.added[measured.size..], recordings)
    proof at_first.keeps_left_out(index, loose, earlier, left_out, recordings)
  }

  hauls = latest.in_order()
  proof if are_sound(recordings) {
    latest_of_settled(hauls, latest.added, haul_notes, recordings)
  }

  Matches { hauls, dropped: latest.dropped, left_out, noted_late }
}

fn shared_time(note: HaulNote, recorded: Scanned) -> Duration {
  max(min(note.to, recorded.end) - max(note.from, recorded.start), 0s)
}

// A watch still says 08:14 at 08:14:59, so a haul gets that minute unless the next one needs it.
fn end_of(haul_notes: [HaulNote], index: Size) -> Moment {
  grace = haul_notes[index].to + 1m
  if haul_notes.get(index + 1) is some(next) { min(grace, next.from) } else { grace }
}

// A haul has the pulls that start in it, and one from between hauls that's still under way.
fn pulls_for(in_order: [Pull], haul_notes: [HaulNote], index: Size) -> List<Pull> {
  proved require notes.are_in_order(haul_notes)
  claim if pulls.are_in_order(in_order) {
    identical(result, pulls_during(in_order, haul_notes, index))
  }

  from = haul_notes[index].from
  first = if index == 0 { 0 } else { count_before(in_order, end_of(haul_notes, index - 1)) }
  last = count_before(in_order, end_of(haul_notes, index))

  // The rule speaks of every earlier haul, but it's enough to look at the end of the last one.
  prove every at, pull in in_order {
    if pulls.are_in_order(in_order) {
      belongs_to(pull, haul_notes, index)
        == (first <= at < last and (pull.start >= from or pull.end > from))
    }
  } by {
    only_the_haul_before_matters(pull, haul_notes, index)
  }

  in_order[first..last].filter(pull => pull.start >= from or pull.end > from)
}

// Whether a pull that's under way when this haul begins belongs to an earlier one.
fn misses_a_pull(in_order: [Pull], haul_notes: [HaulNote], index: Size) -> Bool {
  if index == 0 { return false }
  earlier = in_order[..count_before(in_order, end_of(haul_notes, index - 1))]
  earlier.last() is some(last) and last.end > haul_notes[index].from
}

fn count_before(in_order: [Pull], moment: Moment) -> Size {
  in_order.partition_point(pull => pull.start < moment)
}

// Adds the haul to `latest`, or else returns why it can't.
fn settle(
  edit latest: LatestHauls,
  note: HaulNote,
  its_pulls: [Pull],
  was_gauge_off: Bool,
) -> Flaw? {
  spec before = (old latest).added
  claim (result is not none) == is_left_out(note, its_pulls, was_gauge_off)
    and before.size <= latest.added.size
  claim identical(latest.added, before + latest.added[before.size..])
  claim is_outcome_of(latest.added[before.size..], note, its_pulls, was_gauge_off)

  haul = measure(note, its_pulls, was_gauge_off) catch flaw { return flaw }
  latest.add(haul)
  none
}

fn leave_out(note: HaulNote, its_pulls: [Pull], flaw: Flaw) -> LeftOutHaul {
  claim is_left_out_haul_of(result, note, its_pulls)

  LeftOutHaul {
    note,
    flaw,
    pulling: pulling_time(its_pulls),
    sustained_force: sustained_force_of(its_pulls, long_pull_if_left_out_s),
    highest_force: its_pulls.map(pull => Int(pull.highest.force)).max(),
  }
}

fn pulling_time(its_pulls: [Pull]) -> Duration {
  claim result.micros() == min(matching.pulling_micros(its_pulls), 1 << 60)

  its_pulls.sum(pull => pull.duration())
}

fn sustained_force_of(its_pulls: [Pull], long_s: Int) -> Int? {
  claim matching.is_sustained_force_of(result, its_pulls, long_s)

  var forces = its_pulls.filter_map(pull => pull.stretch_force())
  if force_without_stretches(its_pulls, long_s) is some(force) { forces.push(force) }
  forces.max()
}

fn force_without_stretches(its_pulls: [Pull], long_s: Int) -> Int? {
  claim matching.is_force_without_stretches(result, its_pulls, long_s)

  var forces = its_pulls.filter_map(pull => force_if_long(pull, long_s))
  if average_force(its_pulls) is some(average) { forces.push(average) }
  forces.max()
}

// This is none if there's too little sustained effort to go by.
fn average_force(its_pulls: [Pull]) -> Int? {
  claim result == matching.average_force(its_pulls)

  var efforts = EffortSum {}
  for done, pull in its_pulls {
    invariant efforts.newton_micros == matching.newton_micros(its_pulls[..done])
    invariant efforts.time.micros() == min(matching.effort_micros(its_pulls[..done]), 1 << 60)
      and efforts.time >= 0s

    efforts.add(pull)
  }

  if efforts.time < least_effort { none } else { efforts.mean_force() }
}

// A late snag can make nearly all of a pull pass for its start, and then its mean has to do.
fn force_if_long(pull: Pull, long_s: Int) -> Int? {
  if pull.taut_count < long_s * pull.rate { return none }
  if pull.sustained is some(effort) and effort.time >= least_effort { return effort.force }
  Int(pull.mean_force)
}

// In microseconds, rounding could leave out a haul of just 3 m a second, at a rate such as 30 Hz.
fn is_too_quick(note: HaulNote, its_pulls: [Pull]) -> Bool {
  claim result == matching.is_too_quick(note, its_pulls)

  second: i128 = 1_000_000_000_000_000_000
  pulling = its_pulls.sum(pull => (second * pull.reading_count + pull.rate - 1) / pull.rate)
  second * note.trail_m > most_meters_a_second * pulling
}

fn measure(note: HaulNote, its_pulls: [Pull], was_gauge_off: Bool) -> Haul {
  claim fails == is_left_out(note, its_pulls, was_gauge_off)
  claim if succeeds { result.note == note and is_haul_of(result, note, its_pulls) }

  hardest = its_pulls.max_by(pull => pull.starting_peak.force) else fail Flaw.no_pulls
  if its_pulls.any(pull => pull.is_cut_off) { fail Flaw.cut_off }
  if was_gauge_off { fail Flaw.gauge_off }
  if average_force(its_pulls) is none { fail Flaw.too_short }
  if is_too_quick(note, its_pulls) { fail Flaw.too_quick }

  pulling = pulling_time(its_pulls)
  var jerks = List<Jerk>(), pulled = 0s
  for pull in its_pulls {
    for spike in pull.jerks {
      thousandths = (pulled + (spike.at - pull.start)) * 1000 / pulling
      jerks.push(Jerk { thousandths, force: spike.force })
    }

    pulled += pull.duration()
  }

  Haul {
    note,
    jerks,
    ascent: climbs.ascent_in(its_pulls),
    pulling,
    sustained_force: sustained_force_of(its_pulls, long_pull_s) else panic("it has an average"),
    starting_force: hardest.starting_peak.force,
    force_without_stretches: force_without_stretches(its_pulls, long_pull_s)
      else panic("it has an average"),
  }
}
