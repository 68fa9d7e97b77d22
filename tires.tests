import ./src/helpers { answer, example_table, no_hint, spell }
import ./src/inches { InchMeasure }
import ./src/markings { Marking }
import ./src/size_table { BadTable, Entry }
import ./src/tube_text
import ./src/verdicts { Identified, Undecided }

test "a tire is labeled, undecided or conflicting, by what all its markings mean" {
  (typed, expected) = each(
    ("700x28C", "28-622 labeled ETRTO 28-622"),
    ("26 x 1 3/8; 650A", "37-590 labeled ETRTO 37-590"),
    ("37-622 (28 x 1⅜ x 1 5/8 / 700x35C)", "37-622 labeled ETRTO 37-622"),
    ("26 x 1 3/8", "37-597 37-590 on [590, 597]"),
    ("26 x 1 3/8; 26 x 1 3/8", "37-597 37-590 on [590, 597]"),
    ("700x35C", "35-622 37-622 on [622]"),
    ("26 x 1.75; 26 x 1 3/4", "26 x 1.75 is 47-559, but 26 x 1 3/4 is 47-571"),
    (
      "28-622; 700x28C; 27 x 1 1/8",
      "28-622 is 28-622, but 700x28C is 28-622, but 27 x 1 1/8 is 28-630",
    ),
  )
  expect answer(:tire, typed) == expected
}

test "a marking that can't be used is never skipped" {
  table = example_table()
  expect identify(table, "37-590; S-6") fails :unreadable("S-6")
  expect identify(table, "700x28C; 28-662") fails :not_in_table(no_hint("28-662"))
  expect identify(table, each("", " ; ", "ETRTO")) fails :blank
}

test "a stray character anywhere in a marking is never skipped" {
  (table, marking) = (example_table(), "ETRTO 28-622; 700x28C")
  stray = each("!#$%&'+.<=>@[\\]^_`\{|}~EFGHIJKLMNOPQRSTUVWYZé\u{0}\u{200b}".char_list())
  for at in 0..=marking.size {
    expect identify(table, "{marking[..at]}{stray}{marking[at..]}") fails :unreadable(_)
  }
}

test "a refusal names the first unreadable marking, or else the first that the table lacks" {
  table = example_table()
  expect identify(table, "28-662; S-6; tubular") fails :unreadable("S-6")
  expect identify(table, "28-622; 28-662; 28-663") fails :not_in_table(no_hint("28-662"))
}

test "a name on a size's second row still makes a marking ambiguous" {
  name = each("26 x 1 3/8", "650x35A")
  table = SizeTable.read("size,markings\n37-590,{name}\n37-597,\n37-597,{name}")
  expect identify(table, name) is :undecided(Undecided { rims: [590, 597], .. })
}

test "700x28D isn't labeled for the rim of a 700C" {
  table = SizeTable.read("size,markings\n28-622,700x28C\n28-587,700x28D")
  expect identify(table, "700x28D") is :identified(Identified { label: "ETRTO 28-587", .. })
  expect identify(example_table(), "700x28D") fails :not_in_table(no_hint("700x28D"))
}

test "a decimal with too many places isn't taken for a whole width and a rim" {
  expect identify(example_table(), "26 x 1,00571") fails :unreadable("00571")
}

test "two decimal widths are one name on a tire and in the table, and not a range" {
  name = "26 x 1.75 x 2.125"
  expect identify(example_table(), name) fails :not_in_table(no_hint("26 x 1.75 x 2.125"))

  table = SizeTable.read("size,markings\n47-559,{name}")
  expect identify(table, name) is :identified(_)
  expect identify(table, "26 x 1.95") fails :not_in_table(no_hint("26 x 1.95"))
}

test "a repeated width doesn't match a name with another width" {
  typed = each("28 x 1 1/8 x 1 1/8", "26 x 1.75 x 1.75")
  expect identify(example_table(), typed) fails :not_in_table(no_hint(typed))

  table = SizeTable.read("size,markings\n47-622,28 x 1 5/8 x 1 3/4\n44-622,28 x 1 5/8 x 1 5/8")
  expect answer(:tire, "28 x 1 5/8 x 1 5/8", table) == "44-622 labeled ETRTO 44-622"
  expect answer(:tire, "28 x 1 5/8", table) == "47-622 44-622 on [622]"
}

test "two widths may come in either order, or with one worn away" {
  expect answer(:tire, each("28 x 1 1/8 x 1 5/8", "28 x 1 1/8 x ?", "28 x 1 1/8"))
    == "28-622 labeled ETRTO 28-622"
}

test "a table's name isn't cut in two at a no-break space" {
  expect SizeTable.read(
    "size,markings\n37-622,28 x 1\u{a0}5/8 x 1 3/8\n37-642,28 x 1 3/8"
  ) fails BadTable { line: 2, .. }
}

test "a decimal with a space after its comma isn't taken for a whole width and a diameter" {
  table = SizeTable.read("size,markings\n54-400,20 x 2\n56-406,20 x 2.20")
  expect identify(table, "20 x 2, 20") fails :unreadable("20 x 2, 20")
}

test "a comma may be a decimal point, but a semicolon isn't" {
  table = SizeTable.read("size,markings\n76-406,20 x 3\n81-406,20 x 3.20")
  expect identify(table, "20 x 3, 20") fails :unreadable("20 x 3, 20")
  expect identify(table, "20 x 3,20") is :identified(Identified { label: "ETRTO 81-406", .. })
  expect identify(table, "20 x 3; 20") is :identified(Identified { label: "ETRTO 76-406", .. })
}

test "a comma with no space after it joins two names in the table into one" {
  rows = "size,markings\n50-559,\"26 x 2,26 x 2.00\"\n50-584,26 x 2"
  expect answer(:tire, "26 x 2", SizeTable.read(rows)) == "50-584 labeled ETRTO 50-584"
  expect answer(:tire, "26 x 2", SizeTable.read(rows.replace("2,26", "2, 26")))
    == "50-559 50-584 on [559, 584]"
}

test "a size whose rim has lost a digit still loads, and is put on the label" {
  table = SizeTable.read("size,markings\n37-59,26 x 1 3/8")
  expect answer(:tire, "26 x 1 3/8", table) == "37-59 labeled ETRTO 37-59"
}

test "an inch mark after a decimal's places doesn't make them a diameter" {
  table = SizeTable.read("size,markings\n76-406,20 x 3\n81-406,20 x 3.20")
  expect identify(table, `20" x 3, 20"`) fails :unreadable(`20" x 3, 20"`)
}

// The markings that `identify` and the table would go by, or none if they'd refuse the text.
fn tire_markings(text: Str) -> List<Marking>? {
  var parsed = List<Marking>()
  for phrase in phrases.split(text) { parsed.push(try markings.parse(phrase.tokens)) }
  parsed
}

fn expect_same_or_refused(typed: Str, meant: Str) {
  expect tire_markings(typed) is none or tire_markings(typed) == tire_markings(meant)

  tube = tube_text.parse_all(typed)
  expect tube is none or tube == tube_text.parse_all(meant)
}

test "however a fraction is spaced or joined, it's never read as anything else" {
  joint = each("", " ", "\t", "\u{a0}", "\u{202f}", ".", ". ", ",", ", ", "-", " - ", "–", "\" ")
  slash = each("/", " /", "/ ", " / ", "\u{a0}/\u{a0}")
  for whole in ["", "1", "2"] {
    for (numerator, denominator) in [(1, 2), (3, 4), (5, 8), (7, 8), (9, 16)] {
      typed = "{whole}{if whole == "" { "" } else { joint }}{numerator}{slash}{denominator}"
      meant = "{whole} {numerator}/{denominator}"
      for shape in ["28 x W", "28 x W x 1 3/8", "28 x 1/4-W", "28 x W-3 1/2", "28 x W 37-622"] {
        expect tube_text.parse_all(shape.replace("W", meant)) is not none
        expect_same_or_refused(shape.replace("W", typed), shape.replace("W", meant))
      }
    }
  }
}

test "however a decimal is spaced, it's never read as anything else" {
  whole = each(1..=9)
  mark = each(".", ". ", " .", ",", ", ", " ,", " , ", ",\u{a0}")
  for places in ["0", "5", "10", "25", "75", "125"] {
    for shape in ["28 x W", `28" x W"`, "28 x W; 37-622", "28 x W (700C)", "28 x 1.0-W", "? x W"] {
      expect_same_or_refused(
        shape.replace("W", "{whole}{mark}{places}"),
        shape.replace("W", "{whole}.{places}"),
      )
    }
  }
}

test "bytes that aren't UTF-8 are refused" {
  expect identify(example_table(), ['2', '6', 0xd7, '2']) fails :unreadable("26\u{fffd}2")
}

test "the order of the markings doesn't change the sizes" {
  pool = ["26", "26 x 1 3/8", "650A", "?-590", "37mm"]
  (first, second) = (each(pool), each(pool))
  expect answer(:tire, "{first}; {second}") == answer(:tire, "{second}; {first}")
}

fn spell_width(width: InchMeasure) -> Text {
  if width.notation is :decimal { return width.value.text() }
  if width.notation is :whole { return width.value.text().without_trailing_zeros() }

  eighths = width.value.units / 1250
  inches = if eighths < 8 { "" } else { "{eighths / 8} " }
  inches + ["", "1/8", "1/4", "3/8", "1/2", "5/8", "3/4", "7/8"][eighths % 8]
}

// What a volunteer might read on a tire of this size, whole or partly worn.
fn readable_on(entry: Entry) -> List<Text> {
  (width, rim) = (entry.size.width, entry.size.rim)
  var texts: List<Text> = [
    "{width}-{rim}",
    "{rim}x{width}",
    "?-{rim}",
    "{width}-?",
    "{rim}",
    "{width}mm",
    "{width}",
    "?x{rim}",
  ]
  for name in entry.french_names {
    letter = name.letter.map(printed => printed.name) else ""
    texts.push("{name.diameter}x{name.width}{letter}")
    texts.push("{name.diameter}x{name.width}")
    texts.push("{name.diameter}{letter}")
    texts.push("?x{name.width}{letter}")
  }

  for name in entry.inch_names {
    diameter = name.diameter.text().without_trailing_zeros()
    widths = name.widths.map(spell_width)
    texts.push(diameter)
    texts.push("{diameter} x {widths.reversed().join(" x ")}")
    texts.push("{diameter} x {widths[0]}")
    texts.push("? x {widths[0]}")
  }

  texts
}

test "no two markings from a tire, however worn, rule out its real size" {
  table = example_table()
  for entry in table.entries {
    texts = readable_on(entry)
    for at, first in texts {
      for second in texts[at..] {
        offered: List<TireSize> = match identify(table, "{first}; {second}") {
          :identified(tire) => [tire.size]
          :undecided(choices) => choices.sizes
          :conflicting(_) => []
        }

        expect offered.has(entry.size)
      }
    }
  }
}

test "a width that's left by itself doesn't get the tire labeled for another rim" {
  // These are what's left of 28-630 or 28x630, and of 27 x 1 1/8.
  typed = each("28", "ETRTO 28", "28 x ?")
  expect answer(:tire, "{typed}; ? x 1 1/8")
    == "28-630 28-622 28-451 28-406 on [406, 451, 622, 630]"
}

test "a fat tire's width isn't only taken for a diameter" {
  table = SizeTable.read("size,markings\n120-559,26 x 4.8")
  expect identify(table, each("120", "120mm")) is :identified(_)
}

test "a label that's typed as a marking identifies its size" (
  size: TireSize,
  others: List<TireSize>,
) {
  // Every row has a French name with the label's numbers, if a table may have that name.
  name = if size.rim >= 90 { "{size.rim}x{size.width}" } else { "" }
  rows = (others + [size]).map(row => "{row.width}-{row.rim},{name}")
  table = SizeTable.read("size,markings\n" + rows.join("\n"))
  label = write_label(size)
  expect identify(table, label) == :identified(Identified { size, label })
}

expect write_label(TireSize { width: 37, rim: 590 }) == "ETRTO 37-590"

test read_label {
  "ETRTO 37-590"  => some(TireSize { width: 37, rim: 590 })
  "ETRTO 120-559" => some(TireSize { width: 120, rim: 559 })
  "ETRTO 590-37"  => none
  "ETRTO 37-37"   => none
  "ETRTO 0-590"   => none
  "ETRTO 37-1000" => none
  "ETRTO +37-590" => none
  "ETRTO 37-590x" => none
  "ETRTO 37-"     => none
  "ETRTO 37"      => none
  "37-590"        => none
  ""              => none
}

test "a sidewall gets the verdict of its markings and codes" {
  (typed, expected) = each(
    ("Kenda 26 x 1 3/8 55 PSI", "37-597 37-590 on [590, 597]; Kenda; 55 PSI"),
    ("26 x 1 3/8; 35 psi", "37-597 37-590 on [590, 597]; 35 psi"),
    ("700x28C 200 psi", "28-622 labeled ETRTO 28-622; 200 psi"),
    ("26 x 1 3/8; 35", "37-590 labeled ETRTO 37-590"),
    ("26 x 1 3/8 E.A.3", "37-590 labeled ETRTO 37-590"),
    ("26 x 1 3/8 to fit Schwinn s6 rim", "37-597 labeled ETRTO 37-597; to; fit; Schwinn; rim"),
    ("26 x 1 1/4 S-6", "32-597 labeled ETRTO 32-597"),
    ("EA3", "32-590 37-590 on [590]"),
    ("26 x 1 3/4 S-7", "47-571 labeled ETRTO 47-571"),
    ("37-590 S-6", "37-590 is 37-590, but S-6 is 32-597 37-597"),
    ("EA3 EA1", "EA3 is 32-590 37-590, but EA1 is 32-597 37-597"),
    ("700 x 28 mm", "28-622 labeled ETRTO 28-622"),
    ("26 x 1.75 Kenda 26 x 1¾", "26 x 1.75 is 47-559, but 26 x 1¾ is 47-571; Kenda"),
  )
  expect answer(:sidewall, typed) == expected
}

test "a whole sidewall is read, with its words and pressures in order and as typed" {
  typed = "Schwalbe Marathon 37-622 (28 x 1.40 - 700x35C) Max. 6,0 bar/85 psi"
  expect answer(:sidewall, typed)
    == "37-622 labeled ETRTO 37-622; Schwalbe; Marathon; Max.; 6,0 bar; 85 psi"
  expect identify(example_table(), typed) fails :unreadable("Schwalbe Marathon")
  expect answer(:sidewall, "26 x 1 3/8 inflate 35 to 55psi (240-380 kPa)")
    == "37-597 37-590 on [590, 597]; inflate; 35 to 55psi; 240-380 kPa"
}

test "a sidewall is unreadable if skipping part of it could give a wrong size" {
  (typed, named) = each(
    ("26 x 1 3/8; max 35", "35"),
    ("Sprint 28; 700C", "28"),
    ("26 x 2 bar", "26 x"),
    ("26 x Kenda 1.75", "26 x"),
    ("700x28C 28-622 PSI", "28-622 PSI"),
    ("700x28C 201 psi", "700x28C 201 psi"),
    ("700x28C 99 kPa", "700x28C 99 kPa"),
    ("700x23C Tubular", "700x23C Tubular"),
    ("7OOx28C 28-622", "7OOx28C"),
    ("26 x 1 ⅜in", "26 x 1 ⅜in"),
  )
  expect answer(:sidewall, typed) fails :unreadable("{named}")
}

test "a sidewall may be labeled wrongly if it has a length, a worn code or a spaced decimal" {
  expect answer(:sidewall, "26 x 1 3/8 valve 35mm") == "37-590 labeled ETRTO 37-590; valve"
  expect answer(:sidewall, "26 x 1 3/4 EA?") == "47-571 labeled ETRTO 47-571; EA?"
  expect answer(:sidewall, "28 x 1, 75 psi") == "25-622 labeled ETRTO 25-622; 75 psi"
}

test "a number that's neither a size nor a pressure that's set off refuses the sidewall" {
  (typed, named) = each(
    ("37 - 622,85 psi", "85 psi"),
    ("Continental Grand Prix 5000 700x25C", "5000 700x25C"),
    ("700x25C 60 TPI", "700x25C 60"),
    ("26 x 1.75 55 lbs", "26 x 1.75 55"),
  )
  expect answer(:sidewall, typed) fails :unreadable("{named}")
}

test "sew-up with a non-breaking hyphen is skipped as a word" {
  expect answer(:sidewall, "700x23C sew\u{2011}up") == "23-622 labeled ETRTO 23-622; sew\u{2011}up"
}

test "a tubular gets no label, but a tubeless tire does" {
  expect answer(:sidewall, "Vittoria 700x23C Sew-Up") fails :unreadable("700x23C Sew-Up")
  expect answer(:sidewall, "700x23C tubulars") fails :unreadable("700x23C tubulars")
  expect answer(:sidewall, "Boyau; 700x23C") fails :unreadable("Boyau")
  expect answer(:sidewall, "700x23C tubeless") == "23-622 labeled ETRTO 23-622; tubeless"
}

test "a French letter that's joined to a word isn't skipped with it" {
  typed = each("650 x 35 B/TL", "650x35 b-Confort", "650 x 35 B.TL", "700x28 B/W")
  expect answer(:sidewall, typed) fails :unreadable("{typed}")
}

test "such a word is skipped after a semicolon, or a marking that needs no letter" {
  expect answer(:sidewall, each("700x28; B/W", "700x28C B/W", "28-622 B/W"))
    == "28-622 labeled ETRTO 28-622; B/W"
  expect answer(:sidewall, "26 x 1.75 B/W") == "47-559 labeled ETRTO 47-559; B/W"
  expect answer(:sidewall, "650 x 35 Blackwall") == "37-590 labeled ETRTO 37-590; Blackwall"
}

test "CX is a word after a marking that's already whole" {
  expect answer(:sidewall, "Vittoria 700x23C CX 120 psi")
    == "23-622 labeled ETRTO 23-622; Vittoria; CX; 120 psi"
  expect answer(:sidewall, "Vittoria 23-622 CX 700x23C")
    == "23-622 labeled ETRTO 23-622; Vittoria; CX"
  expect answer(:sidewall, "26 x 1.75 DX 65 psi") == "47-559 labeled ETRTO 47-559; DX; 65 psi"
}

test "CX is part of a marking that lacks its letter" {
  expect answer(:sidewall, "700 CX 28") == "28-622 labeled ETRTO 28-622"
  expect answer(:sidewall, "650 x 35 BX 65 psi") fails :unreadable("650 x 35 BX")
}

test "a table's code such as ISO26 loads, but is a number when it's typed" {
  table = SizeTable.read("size,markings,codes\n47-559,26 x 1.75,\n47-406,20 x 1.75,ISO26")
  expect answer(:sidewall, "ISO26", table) == "47-559 labeled ETRTO 47-559"
  expect answer(:sidewall, "Kenda; ISO26", table) == "47-559 labeled ETRTO 47-559; Kenda"
}

test "a code means every size on its rims, in a conflict too" {
  // The sample has two narrow sizes on the 571 mm rim, besides the one whose row has S-7.
  expect answer(:sidewall, "Schwinn 26 x 1.75 S-7")
    == "26 x 1.75 is 47-559, but S-7 is 23-571 25-571 47-571 47-419; Schwinn"
}

test "a code that the table lacks is refused" {
  expect answer(:sidewall, "27 x 1 1/4 K35") fails :not_in_table(no_hint("K35"))

  table = SizeTable.read("size,markings\n37-590,26 x 1 3/8\n37-597,26 x 1 3/8")
  expect identify_sidewall(table, "26 x 1 3/8 EA3") fails :not_in_table(no_hint("EA3"))
}

test "a sidewall with no marking is blank" {
  expect answer(
    :sidewall,
    each("", " ; ", "ETRTO", "Kenda 65 PSI", "Kenda (ISO) Sport"),
  ) fails :blank
}

test "a semicolon keeps a number apart from a word" {
  expect identify_sidewall(example_table(), "Kenda; 26").verdict == identify(example_table(), "26")
}

test "only a sidewall has words and codes" {
  expect identify(example_table(), "26 x 1 3/8; EA3") fails :unreadable("EA3")
  expect identify(example_table(), "Kenda 700x28C") fails :unreadable(_)
  expect tube_text.parse_all("Kenda 700x28-32C") is none
}

fn codes_for(table: SizeTable, typed: Str) -> Text {
  identify_sidewall(table, typed).look_for.map(each => "{each.code} ({each.rim})").join(", ")
}

test "there are only codes to look for while several rims remain" {
  table = example_table()
  expect codes_for(table, "Kenda 26 x 1 3/8 55 PSI") == "EA3 (590), EA1 (597), S-6 (597)"
  expect codes_for(table, each("EA3", "37-590", "37-590 S-6", "S-7", "28 x 1 3/8")) == ""
}

test "a code that two of the rims share isn't one to look for" {
  table =
    SizeTable.read("size,markings,codes\n37-590,26 x 1 3/8,EA3; Z9; e.a.3\n37-597,26 x 1 3/8,z-9")
  expect codes_for(table, each("26 x 1 3/8", "26 x 1 3/8 Z9")) == "EA3 (590)"
}

// A row from few enough sizes and codes that rows often share them.
type CodeRow { is_wide: Bool, rim: SmallRim, codes: List<(CodeDigit, Bool)> }
type SmallRim = Int where 590 <= it <= 593
type CodeDigit = Int where 1 <= it <= 5

fn CodeRow.size(self) -> TireSize {
  TireSize { width: if @is_wide { 37 } else { 32 }, rim: @rim }
}

fn CodeRow.spellings(self) -> List<Text> {
  @codes.map(((digit, is_dashed)) => if is_dashed { "z-{digit}" } else { "Z{digit}" })
}

fn table_of(rows: [CodeRow]) -> SizeTable {
  lines = rows.map(row => "{spell([row.size()])},,{row.spellings().join(";")}")
  SizeTable.read("size,markings,codes\n" + lines.join("\n"))
}

fn is_listed(rows: [CodeRow], digit: Int, rim: Int) -> Bool {
  rows.any(row => row.rim == rim and row.codes.any(code => code.0 == digit))
}

test "the codes to look for go by rim and then by row, once each and as first spelled" (
  more: List<CodeRow>,
) {
  rows = more + [592, 590].map(rim => CodeRow { is_wide: true, rim, codes: [] })
  rims = [590, 591, 592, 593].filter(rim => rows.any(row => row.is_wide and row.rim == rim))
  spellings = rows.flat_map(row => row.spellings())
  var expected = List<Text>()
  for rim in rims {
    for (digit, _) in rows.filter(row => row.rim == rim).flat_map(row => row.codes) {
      if rims.any(other => other != rim and is_listed(rows, digit, other)) { continue }
      first = spellings.first_where(each => each.ends_with("{digit}")) else panic("it's in a row")
      expected.push_unique("{first} ({rim})")
    }
  }

  expect codes_for(table_of(rows), "37-?") == expected.join(", ")
}
