// Finds a recording's pulls as its text is read. It only holds on to the readings of pulls that it
// hasn't measured yet.
import ./force { Reading }
import ./limits { Limits }
import ./mistake { Mistake }
import ./pulls { Pull }
import ./reading_lines
import ./recording { Header, Stretch }

// Readings are decoded and measured in batches of about this many, so that they stay in the cache.
const batch_size = 1 << 13

// Vector code can't reach the last lines of a piece of text, so they wait for the next piece.
const margin = 128

pub data Scanned { start: Moment, end: Moment, pulls: List<Pull> }

pub type Scanner {
  header: Header,
  horse: Limits,
  line_count: Int = 1,
  skipped: Size = 0,  // How many readings came before those that are held.
  buffer: List<Reading> = [],
  held: Size = 0,  // The rest of the buffer is room to decode into.
  measure_at: Size = batch_size,
  found: List<Pull> = [],
}

pub fn Scanner.new(first_line: [u8], horse: Limits) -> Scanner {
  Scanner { header: Header.parse(first_line), horse }
}

// Returns how many bytes it used. Pass the others again, followed by more.
pub fn Scanner.add(edit self, text: [u8]) -> Size {
  last_newline = text.find_last('\n') else return 0
  @add_lines(text[..last_newline + 1], max(last_newline + 1 - margin, 0))
}

pub fn Scanner.finish(take self, last_text: [u8]) -> Scanned {
  _ = @add_lines(last_text, last_text.size)
  @found.append(pulls.find(@stretch(), @horse))
  Scanned { start: @header.start, end: @header.time_at(@skipped + @held), pulls: take @found }
}

// Takes lines at least as far as `stop`, and returns where the next one starts.
fn Scanner.add_lines(edit self, text: [u8], stop: Size) -> Size {
  var at: Size = 0
  while at < stop {
    @make_room()
    decoded = reading_lines.decode(text, at, edit @buffer[@held..]) catch bad {
      fail Mistake.on_line(@line_count + bad.line, "expected whole newtons, from -32768 to 32767")
    }

    @held += decoded.count
    @line_count += decoded.lines
    at = decoded.end
  }

  at
}

fn Scanner.make_room(edit self) {
  if @held >= @measure_at { @measure_finished_pulls() }
  @buffer.grow_to(@held + batch_size, 0)
}

fn Scanner.measure_finished_pulls(edit self) {
  (finished, used) = pulls.find_finished(@stretch(), @horse)
  @found.append(finished)
  if used > 0 { @buffer.copy_items(used, 0, @held - used) }
  @skipped += used
  @held -= used

  // A long pull is searched again only when it has grown several times over.
  @measure_at = max(batch_size, 4 * @held)
}

fn Scanner.stretch(self) -> Stretch {
  Stretch { header: @header, skipped: @skipped, readings: @buffer[..@held] }
}
