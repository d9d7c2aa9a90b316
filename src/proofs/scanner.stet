// What a Scanner knows of the text that it has taken, and how each of its steps keeps that true.
part of scanner

spec fn Scanner.search(self) -> Search {
  Search { header: @header, horse: @horse, only_day: @only_day }
}

// What has been taken for each reading so far, whether or not it's still held.
spec fn Scanner.taken(self) -> List<Reading> { @passed + @buffer.first_items(@held) }

// The readings that are no longer held have been measured, and no pull runs on from them.
spec fn Scanner.has_measured_the_rest(self) -> Bool {
  @held <= @buffer.size
    and @skipped == @passed.size
    and ends_at_rest(@passed, @header, @horse)
    and are_all_pulls(@found, @passed, 0, @header, @horse)
}

spec fn Scanner.has_read_its_text(self) -> Bool {
  decodes_as(@text, @line_count - 1, readings_in(@text))
    and @search().stand_in_for(@taken(), readings_in(@text))
}

// Readings may have been measured, and the buffer may have grown.
spec fn Scanner.has_only_tidied(self, before: Scanner) -> Bool {
  @has_measured_the_rest()
    and @search() == before.search()
    and @taken() == before.taken()
    and @text == before.text
    and @line_count == before.line_count
}

// Some lines that are being taken, which begin the `left` bytes that may be skimmed to `level`.
spec data Piece { text: List<u8>, level: Int, left: Int }

spec fn Scanner.has_taken(self, piece: Piece, before: Scanner) -> Bool {
  @is_sound()
    and @search() == before.search()
    and @text == before.text + piece.text
    and @can_skim(piece.level, piece.left - piece.text.size)
}

spec fn Scanner.can_ignore_next(self, count: Int) -> Bool {
  every at in @taken().size..@taken().size + count { @search().can_ignore(@taken(), at) }
}

proof fn Scanner.ignores_next(self, count: Size, reach: Size, day: time.Date) {
  require @has_measured_the_rest(),
    @only_day == day,
    reach == @skipped + @held + count + 3 * @header.rate
  require time.date(@header.time_at(@skipped)) > day or time.date(@header.time_at(reach)) < day
  claim @can_ignore_next(count)

  unfold figures.date_at(@skipped, @header)
  if time.date(@header.time_at(@skipped)) > day {} else {
    prove every at in @taken().size..@taken().size + count { @search().is_early(at) } by {
      stand_ins.dates_are_in_order(at + 3 * @header.rate, reach, @header)
    }
  }
}

spec fn Scanner.can_skim(self, level: Int, count: Int) -> Bool {
  level == @horse.taut_n or @can_ignore_next(count)
}

spec fn zeros_of(count: Int) -> List<Reading> {
  claim result.size == max(count, 0) and every reading in result { reading == 0 }

  range_list(0, count).map(_ => i16(0))
}

proof fn Scanner.takes_zeros(self, piece: [u8], count: Int, level: Int, bytes_left: Int) {
  require @has_read_its_text(), starts_a_line(@text, @text.size)
  require slack_lines.are_all_below(piece, count, level),
    @can_skim(level, bytes_left),
    piece.size <= bytes_left
  claim @can_take(piece, count, zeros_of(count)) and count <= piece.size

  line_lemmas.pieces_join(
    @text,
    @line_count - 1,
    readings_in(@text),
    piece,
    count,
    readings_in(piece),
  )
  @search().more_stand_in(@taken(), readings_in(@text), zeros_of(count), readings_in(piece))
}

proof fn Scanner.takes_readings(self, piece: [u8], line_count: Int, readings: [Reading]) {
  require @has_read_its_text(),
    piece.is_empty() or starts_a_line(@text, @text.size),
    decodes_as(piece, line_count, readings)
  claim @can_take(piece, line_count, readings) and readings.size <= piece.size

  line_lemmas.pieces_join(@text, @line_count - 1, readings_in(@text), piece, line_count, readings)
  @search().more_stand_in(@taken(), readings_in(@text), readings, readings)
}

spec fn Scanner.can_take(self, piece: [u8], line_count: Int, readings: [Reading]) -> Bool {
  real = readings_in(@text + piece)
  decodes_as(@text + piece, @line_count + line_count - 1, real)
    and @search().stand_in_for(@taken() + readings, real)
}

proof fn slack_is_passed(
  found: [Pull],
  passed: [Reading],
  count: Int,
  header: Header,
  horse: Limits,
) {
  require found.size <= 1 << 48, 0 <= count, passed.size + count <= 1 << 56
  require ends_at_rest(passed, header, horse), are_all_pulls(found, passed, 0, header, horse)

  spec all = passed + zeros_of(count)
  claim ends_at_rest(all, header, horse) and are_all_pulls(found, all, 0, header, horse)

  batches.batches_join(found, passed, [], zeros_of(count), header, horse)
}

proof fn wanted_pulls_are_in_order(
  scanned: Scanned,
  readings: [Reading],
  header: Header,
  horse: Limits,
  only_day: time.Date?,
) {
  require readings.size <= most_readings,
    scanned.start == header.start,
    scanned.end == header.time_at(readings.size)
  require are_wanted_pulls(scanned.pulls, readings, header, horse, only_day)
  claim scanned.holds_its_pulls()
  claim only_day is not none or count_each_once(scanned.pulls, readings, header.rate, horse)

  all = figures.pull_spans(readings, header, horse)
  wanted = all.filter(span => figures.is_wanted(span.start, header, only_day))
  spans.spans_follow_rests(readings, readings.size, horse.taut_n, 3 * header.rate)
  prove every j in 0..wanted.size {
    every i in 0..j { wanted[i].start <= wanted[j].start }
  }

  prove every i, span in wanted {
    scanned.pulls[i].start == header.time_at(span.start)
      and scanned.start <= scanned.pulls[i].start < scanned.end
      and scanned.pulls[i].end <= scanned.end
  } by {
    unfold figures.is_measure_of(
      scanned.pulls[i],
      readings[span.start..span.end],
      span.start,
      header,
      figures.thresholds_for(horse),
      horse.stretch_s,
    )
    prove span.start < readings.size
  }

  if only_day is none {
    overloads.pulls_count_each_once(scanned.pulls, readings, 0, header, horse)
  }
}

proof fn Scanner.gives_a_scan(self, scanned: Scanned, all_found: [Pull]) {
  require all_found.size <= 1 << 48,
    @has_read_its_text(),
    are_all_pulls(all_found, @taken(), 0, @header, @horse)
  require scanned.pulls == @search().keep_wanted(all_found), scanned.start == @header.start
  require is_time_at(scanned.end, @taken().size, @header)
  claim scanned.is_scan_of(@text, @header, @horse, @only_day)

  real = readings_in(@text)
  @search().stand_ins_give_the_real_pulls(all_found, @taken(), real)
  if real.size <= most_readings {
    wanted_pulls_are_in_order(scanned, real, @header, @horse, @only_day)
  }
}
