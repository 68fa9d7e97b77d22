// The workshop's table of sizes, and how it's read from a file.

import csv
import unicode
import ./codes { CodeIndex, Listing }
import ./inches { InchMeasure, Inches }
import ./markings { French, Inch }
import ./phrases { Phrase }
import ./sizes { Millimeters, TireSize, smallest_rim }
import ./tokens { Letter }

// The sizes that the workshop knows, each with the names that it's sold under, and its rim codes.
pub type SizeTable { pub readonly entries: List<Entry>, pub readonly codes: CodeIndex }
  // No size is listed twice.
  claim every i in 0..@entries.size {
    every j in 0..i { @entries[i].size != @entries[j].size }
  }

pub data Entry {
  size: TireSize,
  french_names: List<FrenchName> = [],
  inch_names: List<InchName> = [],
}

// No wheel is under 90 mm, so a name such as 26 x 20 is one in inches that has lost its point.
pub data FrenchName { diameter: Millimeters, width: Millimeters, letter: Letter? }
  where diameter >= 90

pub data InchName { diameter: Inches, widths: List<InchMeasure> }

// Why a table was refused. Lines count from 1.
pub data BadTable { line: Size, message: Text }

// Reads a table from CSV with the columns "size" and "markings", and rows such as
// "37-590,26 x 1 3/8; 650x35A". A size may have several rows. A column "codes" may list the rim's
// codes, such as "EA3; Z9", and other columns are ignored.
// One bad row fails the whole table, since without it an ambiguous marking could look certain.
export fn SizeTable.read(contents: [u8]) -> SizeTable fails BadTable {
  // No size or name is lost or made up. Losing one could make an ambiguous marking look certain.
  claim if read_rows(contents.utf8_lossy()) returns rows {
    succeeds and say_the_same(result.entries, rows.entries)
  } else {
    fails
  }

  // Each code belongs to just the rims that it was read under.
  claim if succeeds and read_rows(contents.utf8_lossy()) returns rows {
    result.codes.is_index_of(rows.listings)
  }

  // Bytes that aren't UTF-8 do no harm in a note, and are refused in a size or a marking.
  rows = read_rows(contents.utf8_lossy()) catch csv.ParseError(error) {
    if error.kind is :wrong_cell_count { check_miscounted_row(contents.utf8_lossy(), error.line) }
    fail BadTable { line: error.line, message: "{error.kind.message()}" }
  }

  join_rows(rows)
}

spec fn has_size(entries: [Entry], size: TireSize) -> Bool {
  any entry in entries { entry.size == size }
}

spec fn has_french_name(entries: [Entry], size: TireSize, name: FrenchName) -> Bool {
  any entry in entries { entry.size == size and entry.french_names.has(name) }
}

spec fn has_inch_name(entries: [Entry], size: TireSize, name: InchName) -> Bool {
  any entry in entries { entry.size == size and entry.inch_names.has(name) }
}

// Whether two lists have the same sizes, and the same names under each size.
spec fn say_the_same(a: [Entry], b: [Entry]) -> Bool {
  every size: TireSize {
    has_size(a, size) == has_size(b, size)
      and (every name: FrenchName {
        has_french_name(a, size, name) == has_french_name(b, size, name)
      })
      and (every name: InchName { has_inch_name(a, size, name) == has_inch_name(b, size, name) })
  }
}

// An entry for each row, and all the rows' codes in order.
type Rows { entries: List<Entry> = [], listings: List<Listing> = [] }

fn join_rows(rows: Rows) -> SizeTable {
  claim say_the_same(result.entries, rows.entries)
  claim result.codes.is_index_of(rows.listings)

  var table = SizeTable { entries: [], codes: CodeIndex.new(rows.listings) }
  for at, row in rows.entries {
    invariant say_the_same(table.entries, rows.entries[..at])

    table.add(row)
  }

  table
}

// A size that the table lacks has no names.
pub fn SizeTable.entry_for(self, size: TireSize) -> Entry {
  claim result.size == size
  claim if has_size(@entries, size) { @entries.has(result) } else { result == Entry { size } }

  @entries.first_where(entry => entry.size == size) else Entry { size }
}

fn SizeTable.add(edit self, row: Entry) {
  claim say_the_same(@entries, old @entries + [row])

  if @entries.find_where(entry => entry.size == row.size) is some(at) {
    @entries[at].french_names.extend(row.french_names)
    @entries[at].inch_names.extend(row.inch_names)
  } else {
    @entries.push(row)
  }
}

// A row has a comma, and a line break parts it from the one before. So it can't be inside a cell
// that lacks either.
spec fn has_no_row_inside(cell: [u8]) -> Bool {
  not cell.has(',') or not (cell.has('\n') or cell.has('\r'))
}

fn read_rows(text: Str) -> Rows {
  // There's an entry for every line of cells after the header.
  spec records = csv.table_of(csv.without_bom(text, true), ',')

  claim if succeeds { result.entries.size == records.size - 1 }

  // No row is hidden in another's cell, or in the header's.
  claim if succeeds {
    every record in records {
      every cell in record { has_no_row_inside(cell) }
    }
  }

  var reader = csv.named_reader(text, ','), rows = Rows {}
  check_cells(reader.names, reader.line)
  reader.rename_columns(name => name.trim().lower_ascii())
  while reader.next() {
    invariant rows.entries.size + csv.table_of(reader.remaining(), ',').size
      == max(records.size - 1, 0)
    invariant csv.table_of(reader.remaining(), ',')
      == records[min(rows.entries.size + 1, records.size)..]
    invariant every record in records[..min(rows.entries.size + 1, records.size)] {
      every cell in record { has_no_row_inside(cell) }
    }

    check_cells(reader.row, reader.line)
    (some(size), some(names)) = (reader.get("size"), reader.get("markings"))
      else fail BadTable { line: 1, message: `the header needs the columns "size" and "markings"` }

    entry = read_row(size, names, reader.line)
    if reader.get("codes") is some(cell) {
      rows.listings.append(read_codes(cell, entry.size.rim, reader.line))
    }

    rows.entries.push(entry)
  }

  if rows.entries.is_empty() { fail BadTable { line: 1, message: "the table has no sizes" } }
  rows
}

// Two ditto marks make one cell of all the rows between them, and that's valid CSV.
fn check_cells(row: [Text], line: Size) {
  claim succeeds == every cell in row { has_no_row_inside(cell.bytes) }

  if row.any(cell => cell.has(',') and (cell.has('\n') or cell.has('\r'))) {
    fail BadTable {
      line,
      message: "a quote may be hiding rows, since a cell has both a line break and a comma",
    }
  }
}

// If the marks are in different columns, their row also has the wrong number of cells. Then
// `read_rows` never sees it, so this reads it again to give the real cause.
fn check_miscounted_row(text: Str, line: Size) {
  var reader = csv.reader(text, ',')
  while (reader.next() catch _ { false }) and reader.line <= line {
    check_cells(reader.row, reader.line)
  }
}

// Whether the phrase is a marking that the entry has, whole and unchanged, among its names.
spec fn Entry.is_named(self, phrase: Phrase) -> Bool {
  match markings.parse(phrase.tokens) {
    some(:french(french)) => any name in @french_names {
      french.diameter == name.diameter
        and french.width == name.width
        and french.letter == name.letter
    }
    some(:inch(inch)) => any name in @inch_names {
      inch.diameter == name.diameter and inch.widths == name.widths
    }
    else => false
  }
}

fn read_row(size_cell: Str, names_cell: Str, line: Size) -> Entry {
  spec listed = phrases.split(names_cell)

  // Every marking in the row becomes a name of its size, and nothing else does.
  claim if succeeds { read_size(size_cell) == some(result.size) }
  claim if succeeds {
    every phrase in listed { result.is_named(phrase) }
  }

  claim if succeeds {
    result.french_names.size + result.inch_names.size == listed.size
  }

  size = read_size(size_cell)
    else fail BadTable { line, message: "\"{size_cell}\" isn't a size such as 37-590" }

  var entry = Entry { size }
  for at, phrase in phrases.split(names_cell) {
    invariant every done in listed[..at] { entry.is_named(done) }
    invariant entry.french_names.size + entry.inch_names.size == at

    match markings.parse_unworn(phrase.tokens) {
      some(:french(French { diameter: some(diameter), width: some(width), letter }))
        if diameter >= smallest_rim =>
          entry.french_names.push(FrenchName { diameter, width, letter })
      some(:inch(Inch { diameter: some(diameter), widths })) if not widths.is_empty() =>
        entry.inch_names.push(InchName { diameter, widths })
      else => fail BadTable {
        line,
        message: "\"{phrase.text}\" isn't a full inch or French marking",
      }
    }
  }

  entry
}

fn read_codes(cell: Str, rim: Millimeters, line: Size) -> List<Listing> {
  var listings = List<Listing>()
  for part in cell.split(';') {
    spelling = unicode.trim(part)
    if spelling.is_empty() { continue }
    listing = Listing.of(spelling, rim)
      else fail BadTable { line, message: "\"{spelling}\" isn't a rim code such as EA3" }
    listings.push(listing)
  }

  listings
}

fn read_size(cell: Str) -> TireSize? {
  [phrase] = phrases.split(cell) else return none
  some(:metric(metric)) = markings.parse(phrase.tokens) else return none
  TireSize.of(try metric.width, try metric.rim)
}
