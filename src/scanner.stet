// Finds a recording's pulls as its text is read. It only holds on to the readings of pulls that it
// hasn't measured yet.
import time
import ./force { Reading }
import ./limits { Limits }
import ./mistake { Mistake }
import ./pull_lines
import ./pulls { Pull }
import ./reading_lines { Decoded, row_room }
import ./recording { Header, Stretch }
import ./slack_lines

// Readings are decoded and measured in batches of about this many, so that they stay in the cache.
const batch_size = 1 << 13

// Vector code can't reach the last lines of a piece of text, so they wait for the next piece.
const margin = 128

pub data Scanned { start: Moment, end: Moment, pulls: List<Pull> }

pub spec fn Scanned.holds_its_pulls(self) -> Bool {
  pulls.are_in_order(@pulls) and every pull in @pulls { @start <= pull.start < @end }
}

pub type Scanner {
  header: Header,
  horse: Limits,
  only_day: time.Date?,
  line_count: Int = 1,
  skipped: Size = 0,  // How many readings came before those that are held.
  buffer: List<Reading> = [],
  held: Size = 0,  // The rest of the buffer is room to decode into.
  measure_at: Size = batch_size,
  found: List<Pull> = [],
}

// With `only_day`, it still checks every line, but finds just the pulls that start on that day.
pub fn Scanner.new(first_line: [u8], horse: Limits, only_day: time.Date? = none) -> Scanner {
  Scanner { header: Header.parse(first_line), horse, only_day }
}

// Returns how many bytes it used. Pass the others again, followed by more.
pub fn Scanner.add(edit self, text: [u8]) -> Size {
  last_newline = text.find_last('\n') else return 0
  @add_lines(text[..last_newline + 1], max(last_newline + 1 - margin, 0))
}

pub fn Scanner.finish(take self, last_text: [u8]) -> Scanned {
  _ = @add_lines(last_text, last_text.size)
  @found.append(pulls.find(@stretch(), @horse))
  if @only_day is some(day) { @found.retain(pull => pull.date() == day) }
  Scanned { start: @header.start, end: @header.time_at(@skipped + @held), pulls: take @found }
}

// Takes lines at least as far as `stop`, and returns where the next one starts.
fn Scanner.add_lines(edit self, text: [u8], stop: Size) -> Size {
  // Readings that can't matter are all treated as slack.
  level = if @may_matter(text.size) { @horse.taut_n } else { Int.max_value() }
  var at: Size = 0, room: Size = row_room
  while at < stop {
    slack = slack_lines.skim(text, at, level)
    @add_slack(slack.lines)
    at = slack.end

    @make_room(batch_size)
    pulled = pull_lines.decode(text, at, edit @buffer[@held..])
    @keep(pulled)
    at = pulled.end
    if at >= stop { break }

    // The general decoder takes one row, or more and more of them while the others don't get far.
    room = if slack.lines + pulled.lines > row_room { row_room } else { min(2 * room, batch_size) }
    @make_room(room)
    others = reading_lines.decode(text, at, edit @buffer[@held..@held + room]) catch bad {
      fail Mistake.on_line(@line_count + bad.line, "expected whole newtons, from -32768 to 32767")
    }

    @keep(others)
    at = others.end
  }

  at
}

// Whether the next `count` readings could affect a pull that's wanted. Those just before midnight
// decide whether one starts after it, and one that starts in time may go on into the next day.
fn Scanner.may_matter(self, count: Size) -> Bool {
  day = @only_day else return true
  reach = @skipped + @held + count + pulls.shortest_rest(@header.rate)
  time.date(@header.time_at(@skipped)) <= day <= time.date(@header.time_at(reach))
}

fn Scanner.keep(edit self, decoded: Decoded) {
  @held += decoded.count
  @line_count += decoded.lines
}

// Zeros stand in for slack readings, as far as it takes to end a pull that may be under way.
fn Scanner.add_slack(edit self, count: Size) {
  @line_count += count
  rest = pulls.shortest_rest(@header.rate)
  zeros = if @held == 0 { 0 } else { min(count, rest) }
  @make_room(zeros)
  @buffer[@held..@held + zeros].fill(0)
  @held += zeros
  if zeros == rest { @measure_finished_pulls() }
  @skipped += count - zeros
}

fn Scanner.make_room(edit self, room: Size) {
  if @held >= @measure_at { @measure_finished_pulls() }
  @buffer.grow_to(@held + room, 0)
}

fn Scanner.measure_finished_pulls(edit self) {
  (finished, used) = pulls.find_finished(@stretch(), @horse)
  @found.append(finished)
  if used > 0 { @buffer.copy_items(used, 0, @held - used) }
  @skipped += used
  @held -= used

  // A long pull is searched again only when it has grown several times over.
  @measure_at = max(batch_size, 4 * @held)
}

fn Scanner.stretch(self) -> Stretch {
  Stretch { header: @header, skipped: @skipped, readings: @buffer[..@held] }
}
