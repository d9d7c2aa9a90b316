// Reads the rows of a CSV file that has a header, as a person or a spreadsheet wrote it.
import csv
import ./mistake { Mistake }

const filler = ascii_set(" \t,;")

// Each row comes with the number of its line.
pub fn numbered_rows<T: csv.Csv + Owned>(text: Str) -> List<(Int, T)> {
  lines = with_empty_rows_cleared(text)
  refuse_stray_quotes(lines)

  // With LF alone, a stray CR at the end of a line would pass for part of its ending.
  decode_rows<T>(lines.join("\r\n"), separator_of(lines)) catch failure {
    fail match failure {
      Mistake(found) => found
      csv.ParseError(e) => Mistake { message: "{e}" }
      csv.RecordError(e) => Mistake { message: "{e}" }
    }
  }
}

// `line` has no line ending.
pub fn is_empty_row(line: [u8]) -> Bool { line.all(byte => filler.has(byte)) }

// An empty row could pass for the header, or have too few cells. The CSV reader skips a line with
// nothing on it, but still counts it.
fn with_empty_rows_cleared(text: Str) -> List<Str> {
  text.lines().map(line => if is_empty_row(line) { line[..0] } else { line })
}

// A quote that's typed for "the same" would swallow the rows up to the next one.
fn refuse_stray_quotes(lines: [Str]) {
  index = lines.find_where(line => breaks_in_a_cell(line)) else return
  fail Mistake.on_line(
    index + 1,
    "a quote isn't closed before a line break. Look for a stray quote",
  )
}

// Whether a quoted cell goes on past the end of this line, or past a lone CR. Any separator may
// come before the cell, since a stray quote can spoil the guess of which one its file has.
fn breaks_in_a_cell(line: Str) -> Bool {
  if line.count("\"") % 2 == 0 and not line.has('\r') { return false }
  with_commas = line.replace(";", ",").replace("\t", ",").replace("|", ",")
  rows = csv.rows(with_commas, ',') catch e { return e.kind is :unclosed_quote }
  rows.any(cells => cells.any(cell => cell.has('\r')))
}

// The guess goes by the first few lines, so empty ones mustn't take their place.
fn separator_of(lines: [Str]) -> csv.Separator {
  csv.guess_separator(lines.filter(line => not line.is_empty()).join("\r\n"))
}

fn decode_rows<T: csv.Csv + Owned>(text: Str, separator: csv.Separator) -> List<(Int, T)> {
  var reader = csv.named_reader(text, separator)
  reader.rename_columns(name => name.trim().lower_ascii())
  refuse_missing_columns<T>(reader)

  // A Romanian spreadsheet puts semicolons between cells, and writes 4,5 for 4.5.
  options = csv.RecordOptions {
    trim_cells: true,
    decimal_mark: if separator == ';' { :comma } else { :point },
  }

  var rows = List<(Int, T)>()
  while reader.next() {
    // A row such as `"",""` or `||` is only seen to be empty once it has been split into cells.
    if reader.row.all(cell => cell.is_blank()) { continue }
    rows.push((reader.line, reader.decode<T>(options)))
  }

  rows
}

// If the header were missing, a file's only row would be taken for it, and be lost.
fn refuse_missing_columns<T: csv.Csv>(reader: csv.Reader) {
  for column in csv.column_names<T>() {
    if not reader.names.has(column) {
      fail Mistake.on_line(reader.line, "there's no column called {column}")
    }
  }
}
