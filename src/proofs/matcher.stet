// What a Matcher knows of each note, and how each of its steps keeps that true.
part of matcher

spec data Progress {
  notes: List<HaulNote>,
  statuses: List<Status>,
  loose: List<Pull>,
  measured: List<Haul>,
  left_out: List<LeftOutHaul>,
}

spec fn progress(
  haul_notes: [HaulNote],
  statuses: [Status],
  loose: [Pull],
  latest: LatestHauls,
  left_out: [LeftOutHaul],
) -> Progress {
  Progress { notes: haul_notes, statuses, loose, measured: latest.added, left_out }
}

// Recordings that overlap could take it below zero, as far as a Duration goes.
spec fn is_unrecorded_part(time: Duration, note: HaulNote, recordings: [Scanned]) -> Bool {
  time.micros() == max(matching.unrecorded_micros(note, recordings), -(1 << 60))
}

spec fn Progress.accounts_for(self, recordings: [Scanned]) -> Bool {
  @statuses.size == @notes.size
    and are_all_noted(@measured, @notes)
    and if are_sound(recordings) {
      every index, status in @statuses {
        is_up_to_date(@notes, index, status, @loose, @measured, @left_out, recordings)
      }
    }
}

// The notes in `from..to` account for the earlier recordings, and the others for the new one too.
spec fn Progress.has_yet_to_see(
  self,
  recorded: Scanned,
  from: Int,
  to: Int,
  earlier: [Scanned],
) -> Bool {
  all = earlier + [recorded]
  @statuses.size == @notes.size
    and are_all_noted(@measured, @notes)
    and if are_sound(all) {
      every index, status in @statuses {
        is_up_to_date(
          @notes,
          index,
          status,
          @loose,
          @measured,
          @left_out,
          if from <= index < to { earlier } else { all },
        )
      }
    }
}

proof fn Progress.skips_notes_outside(
  self,
  first: Int,
  last: Int,
  earlier: [Scanned],
  recorded: Scanned,
) {
  require notes.are_in_order(@notes), @accounts_for(earlier)
  require first == 0 or (0 < first < @notes.size and @notes[first].from < recorded.start)
  require last == @notes.size or (0 <= last < @notes.size and @notes[last].from >= recorded.end)
  claim @has_yet_to_see(recorded, first, last, earlier)

  all = earlier + [recorded]
  if not are_sound(all) { return }
  one_more_recording(earlier, recorded)
  prove every index, status in @statuses {
    if index < first or index >= last {
      is_up_to_date(@notes, index, status, @loose, @measured, @left_out, all)
    }
  }
}

proof fn Progress.settles(
  self,
  index: Int,
  last: Int,
  added: [Haul],
  left_out: [LeftOutHaul],
  earlier: [Scanned],
  recorded: Scanned,
) {
  require 0 <= index < last <= @notes.size,
    notes.are_in_order(@notes),
    @has_yet_to_see(recorded, index, last, earlier)
  require covers(recorded, @notes, index), has_all_of(left_out, @left_out)
  require every haul in added { haul.note == @notes[index] }
  require if recorded.holds_its_pulls() {
    is_outcome_of(
      added,
      left_out,
      @notes[index],
      pulls_during(recorded.pulls, @notes, index),
      false,
    )
  }

  spec after = Progress {
    ..self,
    statuses: @statuses.with_item_at(index, :settled),
    measured: @measured + added,
    left_out,
  }

  claim after.has_yet_to_see(recorded, index + 1, last, earlier)

  all = earlier + [recorded]
  if not are_sound(all) { return }
  @settled_note_is_up_to_date(index, added, left_out, earlier, recorded)
  prove every other, had in @statuses {
    if other != index {
      is_up_to_date(
        @notes,
        other,
        had,
        @loose,
        after.measured,
        left_out,
        if index <= other < last { earlier } else { all },
      )
    }
  }
}

proof fn Progress.leaves_loose(
  self,
  index: Int,
  last: Int,
  more: [Pull],
  earlier: [Scanned],
  recorded: Scanned,
) {
  require 0 <= index < last <= @notes.size,
    notes.are_in_order(@notes),
    @has_yet_to_see(recorded, index, last, earlier)
  require if recorded.holds_its_pulls() {
    identical(more, pulls_during(recorded.pulls, @notes, index))
  }

  spec after = Progress { ..self, loose: @loose + more }
  claim after.has_yet_to_see(recorded, index + 1, last, earlier)

  all = earlier + [recorded]
  if not are_sound(all) { return }
  loose_note_is_up_to_date(
    @notes,
    index,
    @statuses[index],
    @loose,
    @measured,
    @left_out,
    earlier,
    recorded,
  )
  prove every other, had in @statuses {
    if other != index {
      is_up_to_date(
        @notes,
        other,
        had,
        after.loose,
        @measured,
        @left_out,
        if index <= other < last { earlier } else { all },
      )
    }
  } by {
    seen = if index <= other < last { earlier } else { all }
    other_note_is_left_alone(
      @notes,
      other,
      index,
      had,
      @loose,
      more,
      @measured,
      [],
      @left_out,
      seen,
    )
  }
}

// Since the last recording, the notes before `done` have been settled, and the rest left alone.
spec fn Progress.is_finished_before(
  self,
  done: Int,
  measured: [Haul],
  left_out: [LeftOutHaul],
  recordings: [Scanned],
) -> Bool {
  are_all_noted(measured, @notes)
    and has_all_of(left_out, @left_out)
    and every index, note in @notes {
      if index >= done {
        identical(hauls_at(note.from, measured), hauls_at(note.from, @measured))
      } else if are_sound(recordings) {
        is_settled(
          note,
          pulls_during(pulls_of(recordings), @notes, index),
          has_gap(note, recordings),
          measured,
          left_out,
        )
      } else {
        true
      }
    }
}

proof fn Progress.finishes(
  self,
  index: Int,
  sorted: [Pull],
  measured: [Haul],
  added: [Haul],
  earlier: [LeftOutHaul],
  left_out: [LeftOutHaul],
  recordings: [Scanned],
) {
  require 0 <= index < @notes.size, notes.are_in_order(@notes), @accounts_for(recordings)
  require @is_finished_before(index, measured, earlier, recordings), is_permutation(sorted, @loose)
  require has_all_of(left_out, earlier)

  spec its_pulls = pulls_during(sorted, @notes, index)

  require if @statuses[index] is :pending {
    is_outcome_of(added, left_out, @notes[index], its_pulls, has_gap(@notes[index], recordings))
  } else {
    added.is_empty()
  }

  claim @is_finished_before(index + 1, measured + added, left_out, recordings)

  note = @notes[index]
  if @statuses[index] is :pending {
    order_of_pulls_is_ignored(
      its_pulls,
      pulls_during(@loose, @notes, index),
      note,
      has_gap(note, recordings),
      added,
      left_out,
    )
  }
}

spec fn has_all_of(left_out: [LeftOutHaul], earlier: [LeftOutHaul]) -> Bool {
  every haul in earlier { left_out.has(haul) }
}

spec fn hauls_at(from: Moment, measured: [Haul]) -> List<Haul> {
  measured.filter(haul => haul.note.from == from)
}

// The note has been measured once, or else it's left out.
spec fn is_settled(
  note: HaulNote,
  its_pulls: [Pull],
  was_gauge_off: Bool,
  measured: [Haul],
  left_out: [LeftOutHaul],
) -> Bool {
  found = hauls_at(note.from, measured)
  if is_left_out(note, its_pulls, was_gauge_off) {
    found.is_empty() and any haul in left_out { is_left_out_haul_of(haul, note, its_pulls) }
  } else {
    found.size == 1 and is_haul_of(found[0], note, its_pulls)
  }
}

// A note is settled early only if one recording covers it, so that no other can add to it.
spec fn is_up_to_date(
  haul_notes: [HaulNote],
  index: Int,
  status: Status,
  loose: [Pull],
  measured: [Haul],
  left_out: [LeftOutHaul],
  recordings: [Scanned],
) -> Bool {
  opaque

  require 0 <= index < haul_notes.size

  its_pulls = pulls_during(pulls_of(recordings), haul_notes, index)
  if status is :pending {
    identical(pulls_during(loose, haul_notes, index), its_pulls)
      and hauls_at(haul_notes[index].from, measured).is_empty()
  } else {
    not has_gap(haul_notes[index], recordings)
      and is_settled(haul_notes[index], its_pulls, false, measured, left_out)
      and any recorded in recordings { covers(recorded, haul_notes, index) }
  }
}

spec fn covers(recorded: Scanned, haul_notes: [HaulNote], index: Int) -> Bool {
  require 0 <= index < haul_notes.size

  recorded.start <= haul_notes[index].from
    and (haul_notes[index].to + 1m <= recorded.end
      or (index + 1 < haul_notes.size and haul_notes[index + 1].from <= recorded.end))
}

spec fn are_all_noted(measured: [Haul], haul_notes: [HaulNote]) -> Bool {
  every haul in measured {
    any note in haul_notes { note.from == haul.note.from }
  }
}

// An earlier haul has any pull that starts before the last one's end, and lasts into this one.
proof fn only_the_haul_before_matters(pull: Pull, haul_notes: [HaulNote], index: Size) {
  require index < haul_notes.size <= 1 << 48, notes.are_in_order(haul_notes)

  spec from = haul_notes[index].from
  claim belongs_to(pull, haul_notes, index)
    == ((index == 0 or end_of(haul_notes, index - 1) <= pull.start)
      and pull.start < end_of(haul_notes, index)
      and (pull.start >= from or pull.end > from))
}

proof fn others_add_nothing(
  recordings: [Scanned],
  cover: Scanned,
  haul_notes: [HaulNote],
  index: Int,
) {
  require 0 <= index < haul_notes.size,
    notes.are_in_order(haul_notes),
    covers(cover, haul_notes, index)
  require every other in recordings {
    other.holds_its_pulls() and (other.end <= cover.start or cover.end <= other.start)
  }

  claim pulls_during(pulls_of(recordings), haul_notes, index).is_empty()
}

proof fn one_more_recording(earlier: [Scanned], recorded: Scanned) {
  require are_sound(earlier + [recorded])
  claim are_sound(earlier) and recorded.holds_its_pulls()
  claim every other in earlier {
    other.holds_its_pulls() and (other.end <= recorded.start or recorded.end <= other.start)
  }
}

// Working on the note at `changed` leaves any other as it was.
proof fn other_note_is_left_alone(
  haul_notes: [HaulNote],
  index: Int,
  changed: Int,
  status: Status,
  loose: [Pull],
  more_loose: [Pull],
  measured: [Haul],
  more_measured: [Haul],
  left_out: [LeftOutHaul],
  recordings: [Scanned],
) {
  require 0 <= index < haul_notes.size,
    0 <= changed < haul_notes.size,
    index != changed,
    notes.are_in_order(haul_notes)
  require is_up_to_date(haul_notes, index, status, loose, measured, left_out, recordings)
  require every pull in more_loose { belongs_to(pull, haul_notes, changed) }
  require every haul in more_measured { haul.note == haul_notes[changed] }
  claim is_up_to_date(
    haul_notes,
    index,
    status,
    loose + more_loose,
    measured + more_measured,
    left_out,
    recordings,
  )

  prove every pull in more_loose { not belongs_to(pull, haul_notes, index) }
}

// What settling a note adds to the measured hauls, and leaves among the others.
spec fn is_outcome_of(
  added: [Haul],
  left_out: [LeftOutHaul],
  note: HaulNote,
  its_pulls: [Pull],
  was_gauge_off: Bool,
) -> Bool {
  (every haul in added { haul.note == note })
    and if is_left_out(note, its_pulls, was_gauge_off) {
      added.is_empty() and any haul in left_out { is_left_out_haul_of(haul, note, its_pulls) }
    } else {
      added.size == 1 and is_haul_of(added[0], note, its_pulls)
    }
}

proof fn Progress.settled_note_is_up_to_date(
  self,
  index: Int,
  added: [Haul],
  left_out: [LeftOutHaul],
  earlier: [Scanned],
  recorded: Scanned,
) {
  spec all = earlier + [recorded]

  require 0 <= index < @notes.size == @statuses.size, notes.are_in_order(@notes), are_sound(all)
  require covers(recorded, @notes, index)
  require is_up_to_date(@notes, index, @statuses[index], @loose, @measured, @left_out, earlier)
  require is_outcome_of(
    added,
    left_out,
    @notes[index],
    pulls_during(recorded.pulls, @notes, index),
    false,
  )

  claim is_up_to_date(@notes, index, :settled, @loose, @measured + added, left_out, all)

  others_add_nothing(earlier, recorded, @notes, index)
}

proof fn loose_note_is_up_to_date(
  haul_notes: [HaulNote],
  index: Int,
  status: Status,
  loose: [Pull],
  measured: [Haul],
  left_out: [LeftOutHaul],
  earlier: [Scanned],
  recorded: Scanned,
) {
  require 0 <= index < haul_notes.size,
    notes.are_in_order(haul_notes),
    are_sound(earlier + [recorded])
  require is_up_to_date(haul_notes, index, status, loose, measured, left_out, earlier)

  spec more = pulls_during(recorded.pulls, haul_notes, index)
  claim is_up_to_date(
    haul_notes,
    index,
    status,
    loose + more,
    measured,
    left_out,
    earlier + [recorded],
  )

  if status is not :pending { prove more == [] }
}

proof fn order_of_pulls_is_ignored(
  a: [Pull],
  b: [Pull],
  note: HaulNote,
  was_gauge_off: Bool,
  added: [Haul],
  left_out: [LeftOutHaul],
) {
  require is_permutation(a, b), is_outcome_of(added, left_out, note, a, was_gauge_off)
  claim is_outcome_of(added, left_out, note, b, was_gauge_off)
}

proof fn latest_of_settled(
  kept: [Haul],
  measured: [Haul],
  left_out: [LeftOutHaul],
  haul_notes: [HaulNote],
  recordings: [Scanned],
) {
  spec all_pulls = pulls_of(recordings)

  require are_all_noted(measured, haul_notes)
  require every index, note in haul_notes {
    is_settled(
      note,
      pulls_during(all_pulls, haul_notes, index),
      has_gap(note, recordings),
      measured,
      left_out,
    )
  }

  require every haul in kept { kept.count_of(haul) <= measured.count_of(haul) }
  require every haul in measured { latest_hauls.is_kept_if_recent(haul, kept) }

  claim are_latest_hauls(kept, haul_notes, recordings)

  prove every haul in kept { measured.has(haul) }
  prove every haul in kept {
    kept.count(other => other.note.from == haul.note.from) == 1 and any index, note in haul_notes {
      its_pulls = pulls_during(all_pulls, haul_notes, index)
      not is_left_out(note, its_pulls, has_gap(note, recordings))
        and is_haul_of(haul, note, its_pulls)
    }
  } by {
    if haul_notes.find_where(note => note.from == haul.note.from) is some(index) {
      prove hauls_at(haul.note.from, measured).has(haul)
      prove measured.count_of(haul) == 1
      prove every other in kept { (other.note.from == haul.note.from) == (other == haul) }
    }
  }
}
