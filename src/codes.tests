import ../tires { identify_sidewall }
import ./helpers { answer, example_table, no_hint, spell }
import ./size_table { SizeTable }
import ./sizes { TireSize }

test "case, dots and dashes don't count" {
  expect Code.read("EA3") is not none
  expect Code.read(each("ea3", "E.A.3", "E.A.3.", "Ea-3", "EA–3", "-EA3")) == Code.read("EA3")
}

test "codes with different letters or digits are different" {
  spellings = ["EA3", "EA1", "E3A", "E3", "E03", "E30", "EA30", "FA3", "EO3", "ZZZZZ9"]
  expect Set.of(spellings.filter_map(spelling => Code.read(spelling))).size == spellings.size
}

test "a code begins with a letter other than A to D or X" {
  first = each("abcdefghijklmnopqrstuvwxyzABCDEFGHIJKLMNOPQRSTUVWXYZ0123456789".char_list())
  expect (Code.read("{first}3") is none) == "abcdxABCDX0123456789".contains("{first}")
}

test "a code has two to six letters and digits, and one is a digit" {
  expect Code.read(each("S6", "S-6", "K12345", "K.1.2.3.4.5", "E3ABCD")) is not none
  expect Code.read(each("", "-", "S", "S-", "EA", "K123456", "Schwinn", "EA 3", "S/6", "É3"))
    is none
}

test "a code means every size on its rims, in a conflict too" {
  // The sample has two narrow sizes on the 571 mm rim, besides the one whose row has S-7.
  expect answer(:sidewall, "Schwinn 26 x 1.75 S-7")
    == "26 x 1.75 is 47-559, but S-7 is 23-571 25-571 47-571 47-419; Schwinn"
}

test "a code that the table lacks is refused" {
  expect answer(:sidewall, "27 x 1 1/4 K35") fails :not_in_table(no_hint("K35"))

  table = SizeTable.read("size,markings\n37-590,26 x 1 3/8\n37-597,26 x 1 3/8")
  expect identify_sidewall(table, "26 x 1 3/8 EA3") fails :not_in_table(no_hint("EA3"))
}

test "a table's code such as ISO26 loads, but is a number when it's typed" {
  table = SizeTable.read("size,markings,codes\n47-559,26 x 1.75,\n47-406,20 x 1.75,ISO26")
  expect answer(:sidewall, "ISO26", table) == "47-559 labeled ETRTO 47-559"
  expect answer(:sidewall, "Kenda; ISO26", table) == "47-559 labeled ETRTO 47-559; Kenda"
}

fn codes_for(table: SizeTable, typed: Str) -> Text {
  identify_sidewall(table, typed).look_for.map(each => "{each.code} ({each.rim})").join(", ")
}

test "there are only codes to look for while several rims remain" {
  table = example_table()
  expect codes_for(table, "Kenda 26 x 1 3/8 55 PSI") == "EA3 (590), EA1 (597), S-6 (597)"
  expect codes_for(table, each("EA3", "37-590", "37-590 S-6", "S-7", "28 x 1 3/8")) == ""
}

test "a code that two of the rims share isn't one to look for" {
  table =
    SizeTable.read("size,markings,codes\n37-590,26 x 1 3/8,EA3; Z9; e.a.3\n37-597,26 x 1 3/8,z-9")
  expect codes_for(table, each("26 x 1 3/8", "26 x 1 3/8 Z9")) == "EA3 (590)"
}

// A row from few enough sizes and codes that rows often share them.
type CodeRow { is_wide: Bool, rim: SmallRim, codes: List<(CodeDigit, Bool)> }
type SmallRim = Int where 590 <= it <= 593
type CodeDigit = Int where 1 <= it <= 5

fn CodeRow.size(self) -> TireSize {
  TireSize { width: if @is_wide { 37 } else { 32 }, rim: @rim }
}

fn CodeRow.spellings(self) -> List<Text> {
  @codes.map(((digit, is_dashed)) => if is_dashed { "z-{digit}" } else { "Z{digit}" })
}

fn table_of(rows: [CodeRow]) -> SizeTable {
  lines = rows.map(row => "{spell([row.size()])},,{row.spellings().join(";")}")
  SizeTable.read("size,markings,codes\n" + lines.join("\n"))
}

fn is_listed(rows: [CodeRow], digit: Int, rim: Int) -> Bool {
  rows.any(row => row.rim == rim and row.codes.any(code => code.0 == digit))
}

test "the codes to look for go by rim and then by row, once each and as first spelled" (
  more: List<CodeRow>,
) {
  rows = more + [592, 590].map(rim => CodeRow { is_wide: true, rim, codes: [] })
  rims = [590, 591, 592, 593].filter(rim => rows.any(row => row.is_wide and row.rim == rim))
  spellings = rows.flat_map(row => row.spellings())
  var expected = List<Text>()
  for rim in rims {
    for (digit, _) in rows.filter(row => row.rim == rim).flat_map(row => row.codes) {
      if rims.any(other => other != rim and is_listed(rows, digit, other)) { continue }
      first = spellings.first_where(each => each.ends_with("{digit}")) else panic("it's in a row")
      expected.push_unique("{first} ({rim})")
    }
  }

  expect codes_for(table_of(rows), "37-?") == expected.join(", ")
}
