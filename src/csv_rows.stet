// Reads the rows of a CSV file that has a header, as a person or a spreadsheet wrote it.
import csv
import ./mistake { Mistake }

const filler = ascii_set(" \t,;")

// `line` has no line ending.
pub fn is_empty_row(line: [u8]) -> Bool { line.all(byte => filler.has(byte)) }

// A Romanian spreadsheet puts semicolons between cells, and writes 4,5 for 4.5.
pub fn numbered_rows<T: csv.Csv + Owned>(text: Str) -> List<(Int, T)> {
  // The reader skips a line with nothing on it, but still counts it.
  lines = text.lines().map(line => if is_empty_row(line) { line[..0] } else { line })

  // A quote that's typed for "the same" would swallow the rows up to the next one.
  if lines.find_where(line => breaks_in_a_cell(line)) is some(index) {
    fail Mistake.on_line(
      index + 1,
      "a quote isn't closed before a line break. Look for a stray quote",
    )
  }

  // With LF alone, a stray CR at the end of a line would pass for part of its ending.
  cleaned = lines.join("\r\n")
  separator = csv.guess_separator(lines.filter(line => not line.is_empty()).join("\r\n"))
  options = csv.RecordOptions {
    trim_cells: true,
    decimal_mark: if separator == ';' { :comma } else { :point },
  }

  var rows = List<(Int, T)>()
  {
    var reader = csv.named_reader(cleaned, separator)
    reader.rename_columns(name => name.trim().lower_ascii())

    // If the header were missing, a file's only row would be taken for it, and be lost.
    for column in csv.column_names<T>() {
      if not reader.names.has(column) {
        fail Mistake.on_line(reader.line, "there's no column called {column}")
      }
    }

    while reader.next() {
      if reader.row.all(cell => cell.is_blank()) { continue }
      rows.push((reader.line, reader.decode<T>(options)))
    }
  } catch failure {
    fail match failure {
      Mistake(found) => found
      csv.ParseError(e) => Mistake { message: "{e}" }
      csv.RecordError(e) => Mistake { message: "{e}" }
    }
  }

  rows
}

// Whether a quoted cell goes on past the end of this line, or past a lone CR. Any separator may
// come before the cell, since a stray quote can spoil the guess of which one its file has.
fn breaks_in_a_cell(line: Str) -> Bool {
  if line.count("\"") % 2 == 0 and not line.has('\r') { return false }
  with_commas = line.replace(";", ",").replace("\t", ",").replace("|", ",")
  rows = csv.rows(with_commas, ',') catch e { return e.kind is :unclosed_quote }
  rows.any(cells => cells.any(cell => cell.has('\r')))
}
