import ./src/helpers { answer, example_table, no_hint, spell }
import ./src/inches { InchMeasure }
import ./src/markings { Marking }
import ./src/size_table { BadTable, Entry }
import ./src/tube_text
import ./src/verdicts { Identified, Undecided }

test "a tire is labeled, undecided or conflicting, by what all its markings mean" {
  (typed, expected) = each(
    ("700x28C", "28-622 labeled ETRTO 28-622"),
    ("26 x 1 3/8; 650A", "37-590 labeled ETRTO 37-590"),
    ("37-622 (28 x 1⅜ x 1 5/8 / 700x35C)", "37-622 labeled ETRTO 37-622"),
    ("26 x 1 3/8", "37-597 37-590 on [590, 597]"),
    ("26 x 1 3/8; 26 x 1 3/8", "37-597 37-590 on [590, 597]"),
    ("700x35C", "35-622 37-622 on [622]"),
    ("26 x 1.75; 26 x 1 3/4", "26 x 1.75 is 47-559, but 26 x 1 3/4 is 47-571"),
    (
      "28-622; 700x28C; 27 x 1 1/8",
      "28-622 is 28-622, but 700x28C is 28-622, but 27 x 1 1/8 is 28-630",
    ),
  )
  expect answer(:tire, typed) == expected
}

test "a marking that can't be used is never skipped" {
  table = example_table()
  expect identify(table, "37-590; S-6") fails :unreadable("S-6")
  expect identify(table, "700x28C; 28-662") fails :not_in_table(no_hint("28-662"))
  expect identify(table, each("", " ; ", "ETRTO")) fails :blank
}

test "a sidewall gets the verdict of its markings and codes" {
  (typed, expected) = each(
    ("Kenda 26 x 1 3/8 55 PSI", "37-597 37-590 on [590, 597]; Kenda; 55 PSI"),
    ("26 x 1 3/8; 35 psi", "37-597 37-590 on [590, 597]; 35 psi"),
    ("700x28C 200 psi", "28-622 labeled ETRTO 28-622; 200 psi"),
    ("26 x 1 3/8; 35", "37-590 labeled ETRTO 37-590"),
    ("26 x 1 3/8 E.A.3", "37-590 labeled ETRTO 37-590"),
    ("26 x 1 3/8 to fit Schwinn s6 rim", "37-597 labeled ETRTO 37-597; to; fit; Schwinn; rim"),
    ("26 x 1 1/4 S-6", "32-597 labeled ETRTO 32-597"),
    ("EA3", "32-590 37-590 on [590]"),
    ("26 x 1 3/4 S-7", "47-571 labeled ETRTO 47-571"),
    ("37-590 S-6", "37-590 is 37-590, but S-6 is 32-597 37-597"),
    ("EA3 EA1", "EA3 is 32-590 37-590, but EA1 is 32-597 37-597"),
    ("700 x 28 mm", "28-622 labeled ETRTO 28-622"),
    ("26 x 1.75 Kenda 26 x 1¾", "26 x 1.75 is 47-559, but 26 x 1¾ is 47-571; Kenda"),
  )
  expect answer(:sidewall, typed) == expected
}

test "a whole sidewall is read, with its words and pressures in order and as typed" {
  typed = "Schwalbe Marathon 37-622 (28 x 1.40 - 700x35C) Max. 6,0 bar/85 psi"
  expect answer(:sidewall, typed)
    == "37-622 labeled ETRTO 37-622; Schwalbe; Marathon; Max.; 6,0 bar; 85 psi"
  expect identify(example_table(), typed) fails :unreadable("Schwalbe Marathon")
  expect answer(:sidewall, "26 x 1 3/8 inflate 35 to 55psi (240-380 kPa)")
    == "37-597 37-590 on [590, 597]; inflate; 35 to 55psi; 240-380 kPa"
}

test "a sidewall is unreadable if skipping part of it could give a wrong size" {
  (typed, named) = each(
    ("26 x 1 3/8; max 35", "35"),
    ("Sprint 28; 700C", "28"),
    ("26 x 2 bar", "26 x"),
    ("26 x Kenda 1.75", "26 x"),
    ("700x28C 28-622 PSI", "28-622 PSI"),
    ("700x28C 201 psi", "700x28C 201 psi"),
    ("700x28C 99 kPa", "700x28C 99 kPa"),
    ("700x23C Tubular", "700x23C Tubular"),
    ("7OOx28C 28-622", "7OOx28C"),
    ("26 x 1 ⅜in", "26 x 1 ⅜in"),
  )
  expect answer(:sidewall, typed) fails :unreadable("{named}")
}

test "a sidewall may be labeled wrongly if it has a length, a worn code or a spaced decimal" {
  expect answer(:sidewall, "26 x 1 3/8 valve 35mm") == "37-590 labeled ETRTO 37-590; valve"
  expect answer(:sidewall, "26 x 1 3/4 EA?") == "47-571 labeled ETRTO 47-571; EA?"
  expect answer(:sidewall, "28 x 1, 75 psi") == "25-622 labeled ETRTO 25-622; 75 psi"
}

test "a number that's neither a size nor a pressure that's set off refuses the sidewall" {
  (typed, named) = each(
    ("37 - 622,85 psi", "85 psi"),
    ("Continental Grand Prix 5000 700x25C", "5000 700x25C"),
    ("700x25C 60 TPI", "700x25C 60"),
    ("26 x 1.75 55 lbs", "26 x 1.75 55"),
  )
  expect answer(:sidewall, typed) fails :unreadable("{named}")
}

test "sew-up with a non-breaking hyphen is skipped as a word" {
  expect answer(:sidewall, "700x23C sew\u{2011}up") == "23-622 labeled ETRTO 23-622; sew\u{2011}up"
}

test "a tubular gets no label, but a tubeless tire does" {
  expect answer(:sidewall, "Vittoria 700x23C Sew-Up") fails :unreadable("700x23C Sew-Up")
  expect answer(:sidewall, "700x23C tubulars") fails :unreadable("700x23C tubulars")
  expect answer(:sidewall, "Boyau; 700x23C") fails :unreadable("Boyau")
  expect answer(:sidewall, "700x23C tubeless") == "23-622 labeled ETRTO 23-622; tubeless"
}

test "a French letter that's joined to a word isn't skipped with it" {
  typed = each("650 x 35 B/TL", "650x35 b-Confort", "650 x 35 B.TL", "700x28 B/W")
  expect answer(:sidewall, typed) fails :unreadable("{typed}")
}

test "such a word is skipped after a semicolon, or a marking that needs no letter" {
  expect answer(:sidewall, each("700x28; B/W", "700x28C B/W", "28-622 B/W"))
    == "28-622 labeled ETRTO 28-622; B/W"
  expect answer(:sidewall, "26 x 1.75 B/W") == "47-559 labeled ETRTO 47-559; B/W"
  expect answer(:sidewall, "650 x 35 Blackwall") == "37-590 labeled ETRTO 37-590; Blackwall"
}

test "CX is a word after a marking that's already whole" {
  expect answer(:sidewall, "Vittoria 700x23C CX 120 psi")
    == "23-622 labeled ETRTO 23-622; Vittoria; CX; 120 psi"
  expect answer(:sidewall, "Vittoria 23-622 CX 700x23C")
    == "23-622 labeled ETRTO 23-622; Vittoria; CX"
  expect answer(:sidewall, "26 x 1.75 DX 65 psi") == "47-559 labeled ETRTO 47-559; DX; 65 psi"
}

test "CX is part of a marking that lacks its letter" {
  expect answer(:sidewall, "700 CX 28") == "28-622 labeled ETRTO 28-622"
  expect answer(:sidewall, "650 x 35 BX 65 psi") fails :unreadable("650 x 35 BX")
}

test "a table's code such as ISO26 loads, but is a number when it's typed" {
  table = SizeTable.read("size,markings,codes\n47-559,26 x 1.75,\n47-406,20 x 1.75,ISO26")
  expect answer(:sidewall, "ISO26", table) == "47-559 labeled ETRTO 47-559"
  expect answer(:sidewall, "Kenda; ISO26", table) == "47-559 labeled ETRTO 47-559; Kenda"
}

test "a code means every size on its rims, in a conflict too" {
  // The sample has two narrow sizes on the 571 mm rim, besides the one whose row has S-7.
  expect answer(:sidewall, "Schwinn 26 x 1.75 S-7")
    == "26 x 1.75 is 47-559, but S-7 is 23-571 25-571 47-571 47-419; Schwinn"
}

test "a code that the table lacks is refused" {
  expect answer(:sidewall, "27 x 1 1/4 K35") fails :not_in_table(no_hint("K35"))

  table = SizeTable.read("size,markings\n37-590,26 x 1 3/8\n37-597,26 x 1 3/8")
  expect identify_sidewall(table, "26 x 1 3/8 EA3") fails :not_in_table(no_hint("EA3"))
}

test "a sidewall with no marking is blank" {
  expect answer(
    :sidewall,
    each("", " ; ", "ETRTO", "Kenda 65 PSI", "Kenda (ISO) Sport"),
  ) fails :blank
}

test "a semicolon keeps a number apart from a word" {
  expect identify_sidewall(example_table(), "Kenda; 26").verdict == identify(example_table(), "26")
}

test "only a sidewall has words and codes" {
  expect identify(example_table(), "26 x 1 3/8; EA3") fails :unreadable("EA3")
  expect identify(example_table(), "Kenda 700x28C") fails :unreadable(_)
  expect tube_text.parse_all("Kenda 700x28-32C") is none
}

fn codes_for(table: SizeTable, typed: Str) -> Text {
  identify_sidewall(table, typed).look_for.map(each => "{each.code} ({each.rim})").join(", ")
}

test "there are only codes to look for while several rims remain" {
  table = example_table()
  expect codes_for(table, "Kenda 26 x 1 3/8 55 PSI") == "EA3 (590), EA1 (597), S-6 (597)"
  expect codes_for(table, each("EA3", "37-590", "37-590 S-6", "S-7", "28 x 1 3/8")) == ""
}

test "a code that two of the rims share isn't one to look for" {
  table =
    SizeTable.read("size,markings,codes\n37-590,26 x 1 3/8,EA3; Z9; e.a.3\n37-597,26 x 1 3/8,z-9")
  expect codes_for(table, each("26 x 1 3/8", "26 x 1 3/8 Z9")) == "EA3 (590)"
}

// A row from few enough sizes and codes that rows often share them.
type CodeRow { is_wide: Bool, rim: SmallRim, codes: List<(CodeDigit, Bool)> }
type SmallRim = Int where 590 <= it <= 593
type CodeDigit = Int where 1 <= it <= 5

fn CodeRow.size(self) -> TireSize {
  TireSize { width: if @is_wide { 37 } else { 32 }, rim: @rim }
}

fn CodeRow.spellings(self) -> List<Text> {
  @codes.map(((digit, is_dashed)) => if is_dashed { "z-{digit}" } else { "Z{digit}" })
}

fn table_of(rows: [CodeRow]) -> SizeTable {
  lines = rows.map(row => "{spell([row.size()])},,{row.spellings().join(";")}")
  SizeTable.read("size,markings,codes\n" + lines.join("\n"))
}

fn is_listed(rows: [CodeRow], digit: Int, rim: Int) -> Bool {
  rows.any(row => row.rim == rim and row.codes.any(code => code.0 == digit))
}

test "the codes to look for go by rim and then by row, once each and as first spelled" (
  more: List<CodeRow>,
) {
  rows = more + [592, 590].map(rim => CodeRow { is_wide: true, rim, codes: [] })
  rims = [590, 591, 592, 593].filter(rim => rows.any(row => row.is_wide and row.rim == rim))
  spellings = rows.flat_map(row => row.spellings())
  var expected = List<Text>()
  for rim in rims {
    for (digit, _) in rows.filter(row => row.rim == rim).flat_map(row => row.codes) {
      if rims.any(other => other != rim and is_listed(rows, digit, other)) { continue }
      first = spellings.first_where(each => each.ends_with("{digit}")) else panic("it's in a row")
      expected.push_unique("{first} ({rim})")
    }
  }

  expect codes_for(table_of(rows), "37-?") == expected.join(", ")
}
