import sim

const trails: List<Trail> = ["Ridge", "Pârâu", "a;b", "\"Ridge\""].map(name => {
  Trail { name, length_m: 100, ground: "dry" }
})

fn read_simply(text: Str) -> List<HaulNote>? {
  var reader = SimpleReader(trails)
  {
    for line in text.lines() { reader.add(line) }
    reader.finish()
  } catch _ {
    none
  }
}

// Returns whether the simple reader accepted the text.
fn expect_same_notes(text: Str) -> Bool {
  found = read_simply(text) else return false
  expect found == note_files.parse_hauls(text, trails)
  true
}

test "an ordinary file is read here, with commas or semicolons" {
  text = """
    {header}
    2027-01-06,09:00,09:04,PÂRÂU,Mud,spruce,4.5,30
    2027-01-06,8:00,8:05:30,Ridge,dry,900,0.25,30
    2027-01-06,9:00,09:04, pârâu, mud, fag,100,1000
    """
  expect expect_same_notes(
    each(text, text.replace(",", ";").replace(".", ","), "{text}\n\n \n;;\n,\t", header)
  )
}

const odd_cells = [
  "",
  " ",
  "\u{a0}",
  "0",
  "04",
  "4.",
  ".5",
  "4.5",
  "4,5",
  "4.50",
  "4.500",
  "0.00",
  "100.01",
  "101",
  "1001",
  "+4",
  "-4",
  "4.-5",
  "1e1",
  "1_0",
  " 4",
  "4 ",
  "0850",
  "8:00",
  "08:04",
  "8",
  "24:00",
  "08:00:00.5",
  "2027-1-6",
  "2027-02-30",
  "a;b",
  "a|b",
  "a\tb",
  "a\rb",
  "\"Ridge\"",
  "\u{a0}Ridge",
  "\u{feff}dry",
  "OAK",
]

const one_row = ["2027-01-06", "08:00", "08:05", "Ridge", "dry", "spruce", "4", "30"]

test "whatever is in one cell, a file that's accepted is read as usual" {
  var cells = one_row.map(cell => Text(cell))
  cells[each(0..8)] = each(odd_cells)
  separator = each(",", ";")
  _ = expect_same_notes("{header.replace(",", separator)}\n{cells.join(separator)}")
}

test "a file of many rows that's accepted is read as usual" (row_count: u8) {
  separator = sim.one_of([",", ";"])
  var text = header.replace(",", separator)
  for _ in 0..row_count % 25 {
    var cells = one_row.map(cell => Text(cell))
    cells[0] = "2027-01-{10 + Sim.below(20)}"
    cells[6] = if separator == "," { "4.5" } else { "4,5" }
    if Sim.below(10) == 0 { cells[Sim.below(8)] = sim.one_of(odd_cells) }
    if Sim.below(10) == 0 { text.add("\n{sim.one_of(["", " ", ",,", ";;;;;;;"])}") }
    text.add("\n{cells.join(separator)}")
  }

  _ = expect_same_notes(text)
}
