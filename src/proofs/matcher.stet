// What a Matcher knows of each note, and how each of its steps keeps that true.
part of matcher

spec data Progress {
  notes: List<HaulNote>,
  outcomes: List<Outcome>,
  loose: List<Pull>,
  measured: List<Haul>,
}

spec fn progress(
  haul_notes: [HaulNote],
  outcomes: [Outcome],
  loose: [Pull],
  latest: LatestHauls,
) -> Progress {
  Progress { notes: haul_notes, outcomes, loose, measured: latest.added }
}

// Recordings that overlap could take it below zero, as far as a Duration goes.
spec fn is_unrecorded_part(time: Duration, note: HaulNote, recordings: [Scanned]) -> Bool {
  time.micros() == max(matching.unrecorded_micros(note, recordings), -(1 << 60))
}

spec fn Progress.accounts_for(self, recordings: [Scanned]) -> Bool {
  @outcomes.size == @notes.size
    and are_all_noted(@measured, @notes)
    and if are_sound(recordings) {
      every index, outcome in @outcomes {
        is_up_to_date(@notes, index, outcome, @loose, @measured, recordings)
      }
    }
}

// The notes in `from..to` account for the earlier recordings, and the others for the new one too.
spec fn Progress.has_yet_to_see(
  self,
  recorded: Scanned,
  from: Int,
  to: Int,
  earlier: [Scanned],
) -> Bool {
  all = earlier + [recorded]
  @outcomes.size == @notes.size
    and are_all_noted(@measured, @notes)
    and if are_sound(all) {
      every index, outcome in @outcomes {
        is_up_to_date(
          @notes,
          index,
          outcome,
          @loose,
          @measured,
          if from <= index < to { earlier } else { all },
        )
      }
    }
}

proof fn Progress.skips_notes_outside(
  self,
  first: Int,
  last: Int,
  earlier: [Scanned],
  recorded: Scanned,
) {
  require notes.are_in_order(@notes), @accounts_for(earlier)
  require first == 0 or (0 < first < @notes.size and @notes[first].from < recorded.start)
  require last == @notes.size or (0 <= last < @notes.size and @notes[last].from >= recorded.end)
  claim @has_yet_to_see(recorded, first, last, earlier)

  all = earlier + [recorded]
  if not are_sound(all) { return }
  one_more_recording(earlier, recorded)
  prove every index, outcome in @outcomes {
    if index < first or index >= last {
      is_up_to_date(@notes, index, outcome, @loose, @measured, all)
    }
  }
}

proof fn Progress.settles(
  self,
  index: Int,
  last: Int,
  outcome: Outcome,
  added: [Haul],
  earlier: [Scanned],
  recorded: Scanned,
) {
  require 0 <= index < last <= @notes.size,
    notes.are_in_order(@notes),
    @has_yet_to_see(recorded, index, last, earlier)
  require covers(recorded, @notes, index), outcome is not :pending
  require every haul in added { haul.note == @notes[index] }
  require if recorded.holds_its_pulls() {
    is_outcome_of(added, @notes[index], pulls_during(recorded.pulls, @notes, index), false)
      and not is_left_out(@notes[index], pulls_during(recorded.pulls, @notes, index), false)
  }

  spec after = Progress {
    ..self,
    outcomes: @outcomes.with_item_at(index, outcome),
    measured: @measured + added,
  }

  claim after.has_yet_to_see(recorded, index + 1, last, earlier)

  all = earlier + [recorded]
  if not are_sound(all) { return }
  settled_note_is_up_to_date(
    @notes,
    index,
    @outcomes[index],
    outcome,
    @loose,
    @measured,
    added,
    earlier,
    recorded,
  )
  prove every other, had in @outcomes {
    if other != index {
      is_up_to_date(
        @notes,
        other,
        had,
        @loose,
        after.measured,
        if index <= other < last { earlier } else { all },
      )
    }
  }
}

proof fn Progress.leaves_loose(
  self,
  index: Int,
  last: Int,
  more: [Pull],
  earlier: [Scanned],
  recorded: Scanned,
) {
  require 0 <= index < last <= @notes.size,
    notes.are_in_order(@notes),
    @has_yet_to_see(recorded, index, last, earlier)
  require if recorded.holds_its_pulls() {
    identical(more, pulls_during(recorded.pulls, @notes, index))
  }

  spec after = Progress { ..self, loose: @loose + more }
  claim after.has_yet_to_see(recorded, index + 1, last, earlier)

  all = earlier + [recorded]
  if not are_sound(all) { return }
  loose_note_is_up_to_date(@notes, index, @outcomes[index], @loose, @measured, earlier, recorded)
  prove every other, had in @outcomes {
    if other != index {
      is_up_to_date(
        @notes,
        other,
        had,
        after.loose,
        @measured,
        if index <= other < last { earlier } else { all },
      )
    }
  } by {
    seen = if index <= other < last { earlier } else { all }
    other_note_is_left_alone(@notes, other, index, had, @loose, more, @measured, [], seen)
  }
}

// Since the last recording, the notes before `done` have been settled, and the rest left alone.
spec fn Progress.is_finished_before(
  self,
  done: Int,
  measured: [Haul],
  recordings: [Scanned],
) -> Bool {
  are_all_noted(measured, @notes) and every index, note in @notes {
    if index >= done {
      identical(hauls_at(note.from, measured), hauls_at(note.from, @measured))
    } else if are_sound(recordings) {
      is_settled(
        note,
        pulls_during(pulls_of(recordings), @notes, index),
        has_gap(note, recordings),
        measured,
      )
    } else {
      true
    }
  }
}

proof fn Progress.finishes(
  self,
  index: Int,
  sorted: [Pull],
  measured: [Haul],
  added: [Haul],
  recordings: [Scanned],
) {
  require 0 <= index < @notes.size, notes.are_in_order(@notes), @accounts_for(recordings)
  require @is_finished_before(index, measured, recordings), is_permutation(sorted, @loose)

  spec its_pulls = pulls_during(sorted, @notes, index)

  require if @outcomes[index] is :pending {
    is_outcome_of(added, @notes[index], its_pulls, has_gap(@notes[index], recordings))
  } else {
    added.is_empty()
  }

  claim @is_finished_before(index + 1, measured + added, recordings)

  note = @notes[index]
  if @outcomes[index] is :pending {
    order_of_pulls_is_ignored(
      its_pulls,
      pulls_during(@loose, @notes, index),
      note,
      has_gap(note, recordings),
      added,
    )
  }
}

spec fn Progress.has_left_out_before(
  self,
  done: Int,
  kept: [LeftOutHaul],
  recordings: [Scanned],
) -> Bool {
  if are_sound(recordings) {
    every index, note in @notes {
      index >= done
        or is_kept_if_left_out(
          note,
          pulls_during(pulls_of(recordings), @notes, index),
          has_gap(note, recordings),
          kept,
        )
    }
  }
}

proof fn Progress.keeps_left_out(
  self,
  index: Int,
  sorted: [Pull],
  earlier: [LeftOutHaul],
  kept: [LeftOutHaul],
  recordings: [Scanned],
) {
  require 0 <= index < @notes.size, @accounts_for(recordings), is_permutation(sorted, @loose)
  require @has_left_out_before(index, earlier, recordings),
    every left_out in earlier { kept.has(left_out) }

  spec its_pulls = pulls_during(sorted, @notes, index)

  require if @outcomes[index] is :pending {
    is_kept_if_left_out(@notes[index], its_pulls, has_gap(@notes[index], recordings), kept)
  }

  claim @has_left_out_before(index + 1, kept, recordings)

  if not are_sound(recordings) { return }
  if @outcomes[index] is :pending {
    leaving_out_ignores_order(
      its_pulls,
      pulls_during(@loose, @notes, index),
      @notes[index],
      has_gap(@notes[index], recordings),
      kept,
    )
  }
}

proof fn leaving_out_ignores_order(
  a: [Pull],
  b: [Pull],
  note: HaulNote,
  was_gauge_off: Bool,
  kept: [LeftOutHaul],
) {
  require is_permutation(a, b), is_kept_if_left_out(note, a, was_gauge_off, kept)
  claim is_kept_if_left_out(note, b, was_gauge_off, kept)
}

spec fn hauls_at(from: Moment, measured: [Haul]) -> List<Haul> {
  measured.filter(haul => haul.note.from == from)
}

// The note has been measured once, or else it's left out.
spec fn is_settled(
  note: HaulNote,
  its_pulls: [Pull],
  was_gauge_off: Bool,
  measured: [Haul],
) -> Bool {
  found = hauls_at(note.from, measured)
  if not is_left_out(note, its_pulls, was_gauge_off) {
    found.size == 1 and is_haul_of(found[0], note, its_pulls)
  } else {
    found.is_empty()
  }
}

// A note is settled early only if one recording covers it, so that no other can add to it.
spec fn is_up_to_date(
  haul_notes: [HaulNote],
  index: Int,
  outcome: Outcome,
  loose: [Pull],
  measured: [Haul],
  recordings: [Scanned],
) -> Bool {
  opaque

  require 0 <= index < haul_notes.size

  its_pulls = pulls_during(pulls_of(recordings), haul_notes, index)
  if outcome is :pending {
    identical(pulls_during(loose, haul_notes, index), its_pulls)
      and hauls_at(haul_notes[index].from, measured).is_empty()
  } else {
    not is_left_out(haul_notes[index], its_pulls, has_gap(haul_notes[index], recordings))
      and is_settled(haul_notes[index], its_pulls, false, measured)
      and any recorded in recordings { covers(recorded, haul_notes, index) }
  }
}

spec fn covers(recorded: Scanned, haul_notes: [HaulNote], index: Int) -> Bool {
  require 0 <= index < haul_notes.size

  recorded.start <= haul_notes[index].from
    and (haul_notes[index].to + 1m <= recorded.end
      or (index + 1 < haul_notes.size and haul_notes[index + 1].from <= recorded.end))
}

spec fn are_all_noted(measured: [Haul], haul_notes: [HaulNote]) -> Bool {
  every haul in measured {
    any note in haul_notes { note.from == haul.note.from }
  }
}

// An earlier haul has any pull that starts before the last one's end, and lasts into this one.
proof fn only_the_haul_before_matters(pull: Pull, haul_notes: [HaulNote], index: Size) {
  require index < haul_notes.size <= 1 << 48, notes.are_in_order(haul_notes)

  spec from = haul_notes[index].from
  claim belongs_to(pull, haul_notes, index)
    == ((index == 0 or end_of(haul_notes, index - 1) <= pull.start)
      and pull.start < end_of(haul_notes, index)
      and (pull.start >= from or pull.end > from))
}

proof fn others_add_nothing(
  recordings: [Scanned],
  cover: Scanned,
  haul_notes: [HaulNote],
  index: Int,
) {
  require 0 <= index < haul_notes.size,
    notes.are_in_order(haul_notes),
    covers(cover, haul_notes, index)
  require every other in recordings {
    other.holds_its_pulls() and (other.end <= cover.start or cover.end <= other.start)
  }

  claim pulls_during(pulls_of(recordings), haul_notes, index).is_empty()
}

proof fn one_more_recording(earlier: [Scanned], recorded: Scanned) {
  require are_sound(earlier + [recorded])
  claim are_sound(earlier) and recorded.holds_its_pulls()
  claim every other in earlier {
    other.holds_its_pulls() and (other.end <= recorded.start or recorded.end <= other.start)
  }
}

// Working on the note at `changed` leaves any other as it was.
proof fn other_note_is_left_alone(
  haul_notes: [HaulNote],
  index: Int,
  changed: Int,
  outcome: Outcome,
  loose: [Pull],
  more_loose: [Pull],
  measured: [Haul],
  more_measured: [Haul],
  recordings: [Scanned],
) {
  require 0 <= index < haul_notes.size,
    0 <= changed < haul_notes.size,
    index != changed,
    notes.are_in_order(haul_notes)
  require is_up_to_date(haul_notes, index, outcome, loose, measured, recordings)
  require every pull in more_loose { belongs_to(pull, haul_notes, changed) }
  require every haul in more_measured { haul.note == haul_notes[changed] }
  claim is_up_to_date(
    haul_notes,
    index,
    outcome,
    loose + more_loose,
    measured + more_measured,
    recordings,
  )

  prove every pull in more_loose { not belongs_to(pull, haul_notes, index) }
}

// What measuring a note's pulls adds to the hauls.
spec fn is_outcome_of(
  added: [Haul],
  note: HaulNote,
  its_pulls: [Pull],
  was_gauge_off: Bool,
) -> Bool {
  (every haul in added { haul.note == note })
    and if not is_left_out(note, its_pulls, was_gauge_off) {
      added.size == 1 and is_haul_of(added[0], note, its_pulls)
    } else {
      added.is_empty()
    }
}

proof fn settled_note_is_up_to_date(
  haul_notes: [HaulNote],
  index: Int,
  before: Outcome,
  after: Outcome,
  loose: [Pull],
  measured: [Haul],
  added: [Haul],
  earlier: [Scanned],
  recorded: Scanned,
) {
  require 0 <= index < haul_notes.size,
    notes.are_in_order(haul_notes),
    are_sound(earlier + [recorded]),
    covers(recorded, haul_notes, index)
  require is_up_to_date(haul_notes, index, before, loose, measured, earlier), after is not :pending
  require is_outcome_of(
    added,
    haul_notes[index],
    pulls_during(recorded.pulls, haul_notes, index),
    false,
  )
  require not is_left_out(haul_notes[index], pulls_during(recorded.pulls, haul_notes, index), false)
  claim is_up_to_date(haul_notes, index, after, loose, measured + added, earlier + [recorded])

  others_add_nothing(earlier, recorded, haul_notes, index)
}

proof fn loose_note_is_up_to_date(
  haul_notes: [HaulNote],
  index: Int,
  outcome: Outcome,
  loose: [Pull],
  measured: [Haul],
  earlier: [Scanned],
  recorded: Scanned,
) {
  require 0 <= index < haul_notes.size,
    notes.are_in_order(haul_notes),
    are_sound(earlier + [recorded])
  require is_up_to_date(haul_notes, index, outcome, loose, measured, earlier)

  spec more = pulls_during(recorded.pulls, haul_notes, index)
  claim is_up_to_date(haul_notes, index, outcome, loose + more, measured, earlier + [recorded])

  if outcome is not :pending { prove more == [] }
}

proof fn order_of_pulls_is_ignored(
  a: [Pull],
  b: [Pull],
  note: HaulNote,
  was_gauge_off: Bool,
  added: [Haul],
) {
  require is_permutation(a, b), is_outcome_of(added, note, a, was_gauge_off)
  claim is_outcome_of(added, note, b, was_gauge_off)
}

proof fn latest_of_settled(
  kept: [Haul],
  measured: [Haul],
  haul_notes: [HaulNote],
  recordings: [Scanned],
) {
  spec all_pulls = pulls_of(recordings)

  require are_all_noted(measured, haul_notes)
  require every index, note in haul_notes {
    is_settled(
      note,
      pulls_during(all_pulls, haul_notes, index),
      has_gap(note, recordings),
      measured,
    )
  }

  require every haul in kept { kept.count_of(haul) <= measured.count_of(haul) }
  require every haul in measured { latest_hauls.is_kept_if_recent(haul, kept) }

  claim are_latest_hauls(kept, haul_notes, recordings)

  prove every haul in kept { measured.has(haul) }
  prove every haul in kept {
    kept.count(other => other.note.from == haul.note.from) == 1 and any index, note in haul_notes {
      its_pulls = pulls_during(all_pulls, haul_notes, index)
      not is_left_out(note, its_pulls, has_gap(note, recordings))
        and is_haul_of(haul, note, its_pulls)
    }
  } by {
    if haul_notes.find_where(note => note.from == haul.note.from) is some(index) {
      prove hauls_at(haul.note.from, measured).has(haul)
      prove measured.count_of(haul) == 1
      prove every other in kept { (other.note.from == haul.note.from) == (other == haul) }
      prove kept.count(other => other.note.from == haul.note.from) == kept.count_of(haul)
    }
  }
}
