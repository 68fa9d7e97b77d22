import ./codes { Code }

fn refusal(contents: [u8]) -> Text {
  _ = SizeTable.read(contents) catch error { return "{error.line}: {error.message}" }
  "accepted"
}

test "the rows for one size are joined" {
  table = SizeTable.read("size,markings\n37-590,26 x 1 3/8\n28-622,\n37-590,650x35A\n")
  width = InchMeasure { notation: :fractional, value: 1.375 }
  expect table.entries == [
    Entry {
      size: TireSize { width: 37, rim: 590 },
      french_names: [FrenchName { diameter: 650, width: 35, letter: :a }],
      inch_names: [InchName { diameter: 26, widths: [width] }],
    },
    Entry { size: TireSize { width: 28, rim: 622 } },
  ]
}

// One row, from few enough sizes and names that rows often share them.
type Row { is_590: Bool, french_widths: List<Width>, inch_widths: List<Width> }
type Width = Int where 1 <= it <= 3

fn Row.size(self) -> TireSize {
  TireSize { width: 37, rim: if @is_590 { 590 } else { 597 } }
}

fn Row.line(self) -> Text {
  names = @inch_widths.map(width => "26 x {width}") + @french_widths.map(width => "650x{width}A")
  "37-{@size().rim},{names.join("; ")}"
}

test "a size has the names from all its rows, and keeps its first row's place" (
  first: Row,
  more: List<Row>,
) {
  rows = [first] + more
  table = SizeTable.read("size,markings\n" + rows.map(row => row.line()).join("\n"))

  var listed = List<TireSize>()
  for row in rows { listed.push_unique(row.size()) }
  expect table.entries.map(entry => entry.size) == listed

  for entry in table.entries {
    own = rows.filter(row => row.size() == entry.size)
    expect entry.french_names == own
      .flat_map(row => row.french_widths)
      .map(width => FrenchName { diameter: 650, width, letter: :a })
    expect entry.inch_names
      == own
        .flat_map(row => row.inch_widths)
        .filter_map(width => inches.whole(width))
        .map(width => InchName { diameter: 26, widths: [width] })
  }
}

test "a spreadsheet's export is read, whatever is in its other columns" {
  latin_1_note: [u8; 1] = [0xe9]
  exported =
    concat(["\u{feff}Markings, Size,Note\r\n\"26 x 1,75\", 47-559,", latin_1_note, "\r\n\r\n"])
  expect SizeTable.read(exported).entries == SizeTable.read("size,markings\n47-559,26x1.75").entries
}

test "a cell may have several lines" {
  csv_text = "size,markings\n37-590,\"26 x 1 3/8\n650x35A\"\n"
  expect SizeTable.read(csv_text).entries
    == SizeTable.read("size,markings\n37-590,26 x 1 3/8; 650x35A").entries
  expect refusal(csv_text + "37,") == `4: "37" isn't a size such as 37-590`
}

const hidden_rows = "a quote may be hiding rows, since a cell has both a line break and a comma"

test "two ditto marks don't hide a row" {
  expect refusal("size,markings,note\n37-590,26 x 1 3/8,\"\n37-597,26 x 1 3/8,\"")
    == "2: {hidden_rows}"
  expect refusal("size,note,markings\n37-590,\",26 x 1 3/8\n37-597,\",26 x 1 3/8")
    == "2: {hidden_rows}"
}

test "wherever two ditto marks stand, the table is refused at the row with the first" {
  columns: List<Text> = ["a", "size", "b", "markings", "c"]
  var rows: List<List<Text>> = [columns]
  for rim in [590, 597, 622] { rows.push(["", "37-{rim}", "", "26 x 1 3/8", ""]) }
  (line_end, blanks) = (each("\n", "\r\n"), each(0, 2))
  for first in 0..rows.size {
    for second in first + 1..rows.size {
      for opening in 0..columns.size {
        for closing in 0..columns.size {
          var cells = copy rows
          cells[first][opening] = "\""
          cells[second][closing] = "\""
          contents = line_end.repeat(blanks) + cells.map(row => row.join(",")).join(line_end)

          // Marks with just a line break between them enclose no comma.
          if second == first + 1 and opening == columns.size - 1 and closing == 0 {
            expect SizeTable.read(contents) fails BadTable { .. }
          } else {
            expect refusal(contents) == "{blanks + first + 1}: {hidden_rows}"
          }
        }
      }
    }
  }
}

test "a carriage return by itself can't hide a row" {
  expect refusal("size,markings,note\n37-590,26 x 1 3/8,\"\r37-597,26 x 1 3/8,\"")
    == "2: {hidden_rows}"
}

test "an earlier bad row is refused before one that may hide others" {
  later = "37-590,,\"\n37-597,,\""
  expect refusal("size,markings,note\n37,,\n{later}") == `2: "37" isn't a size such as 37-590`
  expect refusal("size,markings,note\n28-622,\n{later}") == refusal("size,markings,note\n28-622,")
}

test "a cell may have a comma, a quote or a line break" {
  note = each(`"English, Dutch"`, `""""`, "\"26 x 1 3/8\n650x35A\"")
  expect refusal("size,markings,note\n37-590,26 x 1 3/8,{note}\n37-597,26 x 1 3/8,{note}")
    == "accepted"
}

test "a size has to be metric and complete" {
  size = each("", "700x28C", "622-28", "?-622", "28-622; 32-622", "28.5-622")
  expect refusal("size,markings\n23-622,\n{size},") == "3: \"{size}\" isn't a size such as 37-590"
}

test "a name has to be a full inch or French marking" {
  name = each("26", "650A", "26 x 1 3/8 x ?", "37-597", "26 x 1.75-2.125", "roadster")
  expect refusal("size,markings\n37-590,650x35A; {name}")
    == "2: \"{name}\" isn't a full inch or French marking"
}

test "a decimal that has lost its point isn't taken for a French name" {
  expect refusal("size,markings\n50-584,26 x 2.0\n50-559,26 x 20")
    == `3: "26 x 20" isn't a full inch or French marking`
}

test "a French name's diameter is at least 90 mm" {
  expect refusal("size,markings\n28-622,89x28C")
    == `2: "89x28C" isn't a full inch or French marking`
  expect refusal("size,markings\n28-622,90x28C") == "accepted"
}

test "an inch diameter that has lost its point loads if it's as large as a French one" {
  expect refusal("size,markings\n50-584,275 x 2") == "accepted"
}

fn rims_with(table: SizeTable, spelling: Str) -> List<Int> {
  code = Code.read(spelling) else panic("each case is a code")
  [590, 597, 622].filter(rim => table.codes.has(code, rim))
}

test "a code belongs to its row's rim, and may belong to several" {
  table = SizeTable.read(
    "size, Codes,markings\n37-590,EA3; Z9,\n28-622, ,\n37-597,z-9;,\n37-597,\u{a0}S-6 ,"
  )
  expect rims_with(table, "ea3") == [590] and rims_with(table, "S6") == [597]
  expect rims_with(table, "Z9") == [590, 597] and rims_with(table, "K35") == []
}

test "anything but a code in the column of codes refuses the table" {
  cell = each("C3", "Schwinn", "590", "EA3 Z9", "EA3,Z9", "EA3\nZ9", "K123456", "-")
  before = each("", "S-6; ")
  expect refusal(
    "size,markings,codes\n37-590,26 x 1 3/8,EA3; Z9; e.a.3\n37-597,26 x 1 3/8,\"{before}{cell}\""
  ) == "3: \"{cell}\" isn't a rim code such as EA3"
}

test refusal {
  ""                                   => "1: the table has no sizes"
  "size,markings\n"                    => "1: the table has no sizes"
  "37-590,26 x 1 3/8\n28-622,700x28C"  => `1: the header needs the columns "size" and "markings"`
  "size,markings\n37-590,\"26 x 1 3/8" => "2: a quote isn't closed"
}
