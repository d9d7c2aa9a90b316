// Reads hauls.csv a line at a time, if it's written as the example is: the same header, commas or
// semicolons, and no quotes. This is the one long CSV file. Whatever this accepts,
// note_files.parse_hauls reads in the same way, and it fails for anything else.
import time
import unicode
import ./csv_rows
import ./naming { TrailNames, route_on }
import ./note_files
import ./notes { HaulNote, Route, Trail, TrailMeters }
import ./timber { AnyMeters, Centimeters, Density, Meters }

const header = "date,from,to,trail,ground,wood,length_m,diameter_cm"

// In a name, these could change where a cell ends, or which separator a file is taken to have.
const special = ascii_set_where(byte => byte < ' ' or byte is '"' | ',' | ';' | '|')

pub data NotSimple {}

// What a row's trail and ground were found to mean.
type Place { route: Frozen<Route>, trail_m: TrailMeters }

pub type SimpleReader {
  names: TrailNames,
  line: Int = 0,
  separator: u8 = ',',
  // These two are by the text that was typed.
  places: Map<List<u8>, Place> = Map(),
  densities: Map<List<u8>, Density> = Map(),
  logs: List<HaulNote> = [],
}

pub fn SimpleReader.new(trails: [Trail]) -> SimpleReader {
  SimpleReader { names: TrailNames.of(trails) }
}

// Makes room for all the rows that a file could hold. Room that isn't used takes no memory.
pub fn SimpleReader.reserve_for(edit self, file_size: Size) {
  @logs.reserve(file_size / "2027-01-06,8:00,8:05,a,b,fir,4,9".size)
}

// For a file that's only being checked. It fails unless the rows come in order of time, since a row
// then only has to be compared with the one before it.
pub fn SimpleReader.forget_earlier_rows(edit self) {
  [earlier, later] = @logs else return
  if later.from < earlier.from { fail NotSimple {} }
  @logs = note_files.join_loads(replace(edit @logs, []))
  @logs.remove_range(0, @logs.size - 1)
}

// `text` has no line ending or byte-order mark.
pub fn SimpleReader.add(edit self, text: [u8]) {
  @line += 1
  if @line == 1 {
    if text.has(';') { @separator = ';' }
    if text != header.bytes.replace(",", [@separator]) { fail NotSimple {} }
    return
  }

  if csv_rows.is_empty_row(text) { return }
  log = @parse_row(text) else fail NotSimple {}
  @logs.push(log)
}

pub fn SimpleReader.finish(take self) -> List<HaulNote> {
  if @line == 0 { fail NotSimple {} }
  note_files.join_loads(take @logs)
}

fn SimpleReader.parse_row(edit self, text: [u8]) -> HaulNote? {
  // Each cell ends at the next of these.
  var ends: [Size; 7] = [0; 7], start: Size = 0
  for edit end in ends {
    end = start + try text[start..].find(@separator)
    start = end + 1
  }

  date = try time.Date.parse(text[..ends[0]])
  from = date.at(try parse_clock(text[ends[0] + 1..ends[1]]))
  to = date.at(try parse_clock(text[ends[1] + 1..ends[2]]))
  if to < from { return none }
  place = try @place_of(text[ends[2] + 1..ends[4]])
  density = try @density_of(text[ends[4] + 1..ends[5]])
  length = try parse_meters(text[ends[5] + 1..ends[6]], if @separator == ';' { ',' } else { '.' })
  diameter = try Centimeters.of(try text[start..].parse_digits(10))
  kilograms = timber.weight(density, length, diameter)
  HaulNote { line: @line, from, to, route: place.route, trail_m: place.trail_m, kilograms }
}

fn parse_clock(cell: [u8]) -> time.TimeOfDay? {
  time.TimeOfDay.parse(cell) else time.TimeOfDay.parse(concat(["0", cell]))
}

fn parse_meters(cell: [u8], decimal_mark: u8) -> Meters? {
  (whole, fraction) = cell.cut(decimal_mark)
  hundredths = match fraction {
    none => 0
    some(digits) if digits.size == 1 => 10 * try digits.parse_digits(10)
    some(digits) if digits.size == 2 => try digits.parse_digits(10)
    some(_) => return none
  }

  centimeters = 100 * (try whole.parse_digits_max(10, 100)) + hundredths
  Meters.of(AnyMeters.units(centimeters))
}

// `cells` is a trail, the separator and a ground.
fn SimpleReader.place_of(edit self, cells: [u8]) -> Place? {
  if @places.get(cells) is some(known) { return known }
  (name, ground) = cells.cut(@separator)
  trail = @names.find(@line, try simple_name(name)) catch _ { return none }
  place = Place { route: route_on(trail, try simple_name(try ground)), trail_m: trail.length_m }
  @places[copy cells] = place
  place
}

fn SimpleReader.density_of(edit self, cell: [u8]) -> Density? {
  if @densities.get(cell) is some(known) { return known }
  density = try timber.density_of(try simple_name(cell))
  @densities[copy cell] = density
  density
}

fn simple_name(cell: [u8]) -> Str? {
  name = try cell.utf8()
  if cell.find_in(special) is not none or unicode.name_key(name).is_empty() { return none }
  name
}
