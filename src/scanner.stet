// Finds a recording's pulls as its text is read. It only holds on to the readings of pulls that it
// hasn't measured yet.
part proofs/scanner

import time
import ./figures { are_all_pulls, are_wanted_pulls, count_each_once, ends_at_rest, is_time_at }
import ./force { Reading }
import ./limits { Limits }
import ./lines { decodes_as, is_bad, is_first_bad_line, lines_in, readings_in, starts_a_line }
import ./mistake { Mistake }
import ./proofs/batches
import ./proofs/lines as line_lemmas
import ./proofs/overloads
import ./proofs/spans
import ./proofs/stand_ins { Search }
import ./pull_lines
import ./pulls { Pull }
import ./reading_lines { Decoded, row_room }
import ./recording { Batch, Header, most_readings }
import ./slack_lines

// Readings are decoded and measured in batches of about this many, so that they stay in the cache.
const batch_size = 1 << 13

// Vector code can't reach the last lines of a piece of text, so they wait for the next piece.
const margin = 128

pub data Scanned { start: Moment, end: Moment, pulls: List<Pull> }

pub spec fn Scanned.holds_its_pulls(self) -> Bool {
  pulls.are_in_order(@pulls)
    and every pull in @pulls { @start <= pull.start < @end and pull.end <= @end }
}

// `text` is all that follows a recording's first line. Every line of it is good, and the pulls are
// those that taking one reading at a time would find.
pub spec fn Scanned.is_scan_of(
  self,
  text: [u8],
  header: Header,
  horse: Limits,
  only_day: time.Date?,
) -> Bool {
  readings = readings_in(text)
  (every line in lines_in(text) { not is_bad(line) })
    and @start == header.start
    and is_time_at(@end, readings.size, header)
    and are_wanted_pulls(@pulls, readings, header, horse, only_day)
    and (readings.size > most_readings or @holds_its_pulls())
    and (only_day is not none or count_each_once(@pulls, readings, header.rate, horse))
}

// The header is line 1.
pub spec fn names_first_bad_line(mistake: Mistake, text: [u8]) -> Bool {
  any line: Int {
    is_first_bad_line(line - 1, text) and mistake == bad_reading(line)
  }
}

pub type Scanner {
  pub readonly header: Header,
  pub readonly horse: Limits,
  pub readonly only_day: time.Date?,
  line_count: Int = 1,
  skipped: Size = 0,  // How many readings came before those that are held.
  buffer: List<Reading> = [],
  held: Size = 0,  // The rest of the buffer is room to decode into.
  measure_at: Size = batch_size,
  found: List<Pull> = [],
  pub readonly text: ProofOnly<List<u8>> = proof_only([]),  // All that it has used.
  passed: ProofOnly<List<Reading>> = proof_only([]),  // What it took the skipped readings to be.
}

// This isn't a claim on the type, because its private methods are called partway through a change.
pub spec fn Scanner.is_sound(self) -> Bool { @has_measured_the_rest() and @has_read_its_text() }

pub spec fn Scanner.is_ready(self) -> Bool { @is_sound() and starts_a_line(@text, @text.size) }

// With `only_day`, it still checks every line, but finds just the pulls that start on that day.
pub fn Scanner.new(first_line: [u8], horse: Limits, only_day: time.Date? = none) -> Scanner {
  claim succeeds == (Header.parse(first_line) succeeds)
  claim if succeeds {
    result.is_ready()
      and result.text == []
      and result.header == Header.parse(first_line)
      and result.horse == horse
      and result.only_day == only_day
  }

  Scanner { header: Header.parse(first_line), horse, only_day }
}

// Returns how many bytes it used. Pass the others again, followed by more.
pub fn Scanner.add(edit self, text: [u8]) -> Size {
  proved require @is_ready()
  claim @header == old @header and @horse == old @horse and @only_day == old @only_day
  claim if succeeds {
    @is_ready() and result <= text.size and @text == old @text + text[..result]
  }

  claim if fails mistake {
    text.find_last('\n') is some(last)
      and names_first_bad_line(mistake, old @text + text[..last + 1])
  }

  last_newline = text.find_last('\n') else return 0
  @add_lines(text[..last_newline + 1], max(last_newline + 1 - margin, 0))
}

pub fn Scanner.finish(take self, last_text: [u8]) -> Scanned {
  proved require @is_ready()
  spec whole = old @text + last_text
  claim if succeeds {
    result.is_scan_of(whole, old @header, old @horse, old @only_day)
  }

  claim if fails mistake { names_first_bad_line(mistake, whole) }

  _ = @add_lines(last_text, last_text.size)
  spec at_the_end = self
  end = @header.time_at(@skipped + @held)
  last_pulls = pulls.find(@batch(), @horse)
  proof batches.batches_join(@found, @passed, last_pulls, @buffer[..@held], @header, @horse)
  @found.append(last_pulls)
  spec all_found = @found
  if @only_day is some(day) { @found.retain(pull => pull.date() == day) }
  scanned = Scanned { start: @header.start, end, pulls: take @found }
  proof at_the_end.gives_a_scan(scanned, all_found)
  scanned
}

// Takes lines at least as far as `stop`, and returns where the next one starts.
fn Scanner.add_lines(edit self, text: [u8], stop: Size) -> Size {
  proved require @is_ready(), stop <= text.size
  claim @search() == (old self).search()
  claim if succeeds {
    @is_sound()
      and stop <= result <= text.size
      and @text == old @text + text[..result]
      and (result == text.size or starts_a_line(text, result))
  }

  claim if fails mistake { names_first_bad_line(mistake, old @text + text) }

  // Readings that can't matter are all treated as slack.
  level = if @may_matter(text.size) { @horse.taut_n } else { Int.max_value() }
  var at: Size = 0, room: Size = row_room
  while at < stop {
    invariant @is_sound() and @search() == (old self).search() and @text == old @text + text[..at]

    // What was decided about `level` holds for all the rest of this text.
    invariant @can_skim(level, text.size - at)

    slack = slack_lines.skim(text, at, level)
    @add_slack(
      slack.lines,
      proof_only(Piece { text: text[at..slack.end], level, left: text.size - at }),
    )
    prove @text == old @text + text[..slack.end]
    at = slack.end

    @make_room(batch_size)
    spec before_pull = self
    pulled = pull_lines.decode(text, at, edit @buffer[@held..])
    prove @taken() == before_pull.taken()
    @keep(pulled, proof_only(Piece { text: text[at..pulled.end], level, left: text.size - at }))
    prove @text == old @text + text[..pulled.end]
    at = pulled.end
    if at >= stop { break }

    // The general decoder takes one row, or more and more of them while the others don't get far.
    room = if slack.lines + pulled.lines > row_room { row_room } else { min(2 * room, batch_size) }
    @make_room(room)
    spec before_others = self
    others = reading_lines.decode(text, at, edit @buffer[@held..@held + room]) catch bad {
      proof line_lemmas.bad_line_is_in_the_next_piece(@text, @line_count - 1, text[at..], bad.line)
      fail bad_reading(@line_count + bad.line)
    }

    prove @taken() == before_others.taken()
    @keep(others, proof_only(Piece { text: text[at..others.end], level, left: text.size - at }))
    at = others.end
  }

  at
}

fn bad_reading(line: Int) -> Mistake {
  Mistake.on_line(line, "expected whole newtons, from -32768 to 32767")
}

// Whether the next `count` readings could affect a pull that's wanted. Those just before midnight
// decide whether one starts after it, and one that starts in time may go on into the next day.
fn Scanner.may_matter(self, count: Size) -> Bool {
  proved require @has_measured_the_rest()
  claim result or @can_ignore_next(count)

  day = @only_day else return true
  reach: Size = @skipped + @held + count + pulls.shortest_rest(@header.rate)
  matters = time.date(@header.time_at(@skipped)) <= day <= time.date(@header.time_at(reach))
  proof if not matters { @ignores_next(count, reach, day) }
  matters
}

fn Scanner.keep(edit self, decoded: Decoded, piece: ProofOnly<Piece>) {
  proved require @is_ready(),
    @can_skim(piece.level, piece.left),
    @held + decoded.count <= @buffer.size
  proved require decodes_as(piece.text, decoded.lines, @buffer[@held..@held + decoded.count])
  claim @has_taken(piece, old self)

  spec readings = @buffer[@held..@held + decoded.count]
  proof @takes_readings(piece.text, decoded.lines, readings)
  @held += decoded.count
  @line_count += decoded.lines
  @text = proof_only(@text + piece.text)
  prove @taken() == (old self).taken() + readings
}

// Zeros stand in for slack readings, as far as it takes to end a pull that may be under way.
fn Scanner.add_slack(edit self, count: Size, piece: ProofOnly<Piece>) {
  proved require @is_ready(), @can_skim(piece.level, piece.left), piece.text.size <= piece.left
  proved require slack_lines.are_all_below(piece.text, count, piece.level)
  claim @has_taken(piece, old self)

  proof @takes_zeros(piece.text, count, piece.level, piece.left)
  @line_count += count
  @text = proof_only(@text + piece.text)
  rest = pulls.shortest_rest(@header.rate)
  zeros = if @held == 0 { 0 } else { min(count, rest) }
  @make_room(zeros)
  spec held = @buffer[..@held]
  @buffer[@held..@held + zeros].fill(0)
  @held += zeros
  prove @buffer[..@held] == held + zeros_of(zeros)
  if zeros == rest { @measure_finished_pulls() }
  @skipped += count - zeros
  proof slack_is_passed(@found, @passed, count - zeros, @header, @horse)
  @passed = proof_only(@passed + zeros_of(count - zeros))
  prove @taken() == (old self).taken() + zeros_of(count)
}

fn Scanner.make_room(edit self, room: Size) {
  proved require @has_measured_the_rest()
  claim @has_only_tidied(old self) and @held <= old @held and @held + room <= @buffer.size

  if @held >= @measure_at { @measure_finished_pulls() }
  @buffer.grow_to(@held + room, 0)
}

fn Scanner.measure_finished_pulls(edit self) {
  proved require @has_measured_the_rest()
  spec was_held = (old @buffer).first_items(old @held)
  claim @has_only_tidied(old self) and @held <= old @held
  claim if ends_at_rest(was_held, @header, @horse) { @held == 0 }

  (finished, used) = pulls.find_finished(@batch(), @horse)
  @skipped += used
  proof batches.batches_join(@found, @passed, finished, was_held[..used], @header, @horse)
  @passed = proof_only(@passed + was_held[..used])
  @found.append(finished)
  if used > 0 { @buffer.copy_items(used, 0, @held - used) }
  @held -= used

  // A long pull is searched again only when it has grown several times over.
  @measure_at = max(batch_size, 4 * @held)
}

fn Scanner.batch(self) -> Batch {
  Batch { header: @header, skipped: @skipped, readings: @buffer[..@held] }
}
