// The workshop's table of sizes, and how it's read from a file.

import csv
import ./inches { InchMeasure, Inches }
import ./markings { French, Inch, Marking }
import ./phrases { Letter, Token }
import ./sizes { Millimeters, TireSize }

// The sizes that the workshop knows, each with the names that it's sold under.
pub type SizeTable { pub readonly entries: List<Entry> }
  // No size is listed twice.
  claim every i in 0..@entries.size {
    every j in 0..i { @entries[i].size != @entries[j].size }
  }

pub data Entry {
  size: TireSize,
  french_names: List<FrenchName> = [],
  inch_names: List<InchName> = [],
}

pub data FrenchName { diameter: Millimeters, width: Millimeters, letter: Letter? }
pub data InchName { diameter: Inches, widths: List<InchMeasure> }

// Why a table was refused. Lines count from 1.
pub data BadTable { line: Size, message: Text }

// Reads a table from CSV with the columns "size" and "markings", and rows such as
// "37-590,26 x 1 3/8; 650x35A". A size may have several rows, and other columns are ignored.
// One bad row fails the whole table, since without it an ambiguous marking could look certain.
export fn SizeTable.read(contents: [u8]) -> SizeTable fails BadTable {
  // Bytes that aren't UTF-8 do no harm in a note, and are refused in a size or a marking.
  rows = read_rows(contents.utf8_lossy()) catch csv.ParseError(error) {
    fail BadTable { line: error.line, message: "{error.kind.message()}" }
  }

  var table = SizeTable { entries: [] }
  for row in rows { table.add(row) }
  table
}

// A size that the table lacks has no names.
pub fn SizeTable.entry_for(self, size: TireSize) -> Entry {
  claim result.size == size

  @entries.first_where(entry => entry.size == size) else Entry { size }
}

fn SizeTable.add(edit self, row: Entry) {
  if @entries.find_where(entry => entry.size == row.size) is some(at) {
    @entries[at].french_names.extend(row.french_names)
    @entries[at].inch_names.extend(row.inch_names)
  } else {
    @entries.push(row)
  }
}

fn read_rows(text: Str) -> List<Entry> {
  var reader = csv.named_reader(text, ','), rows = List<Entry>()
  reader.rename_columns(name => name.trim().lower_ascii())
  while reader.next() {
    (some(size), some(names)) = (reader.get("size"), reader.get("markings"))
      else fail BadTable { line: 1, message: `the header needs the columns "size" and "markings"` }

    rows.push(read_row(size, names, reader.line))
  }

  if rows.is_empty() { fail BadTable { line: 1, message: "the table has no sizes" } }
  rows
}

fn read_row(size_cell: Str, names_cell: Str, line: Size) -> Entry {
  size = read_size(size_cell)
    else fail BadTable { line, message: "\"{size_cell}\" isn't a size such as 37-590" }

  var entry = Entry { size }
  for phrase in phrases.split(names_cell) {
    match parse_unworn(phrase.tokens) {
      some(:french(French { diameter: some(diameter), width: some(width), letter })) =>
        entry.french_names.push(FrenchName { diameter, width, letter })
      some(:inch(Inch { diameter: some(diameter), widths })) if not widths.is_empty() =>
        entry.inch_names.push(InchName { diameter, widths })
      else => fail BadTable {
        line,
        message: "\"{phrase.text}\" isn't a full inch or French marking",
      }
    }
  }

  entry
}

fn read_size(cell: Str) -> TireSize? {
  [phrase] = phrases.split(cell) else return none
  some(:metric(metric)) = markings.parse(phrase.tokens) else return none
  TireSize.of(try metric.width, try metric.rim)
}

fn parse_unworn(tokens: [Token]) -> Marking? {
  if tokens.has(:worn) { none } else { markings.parse(tokens) }
}
