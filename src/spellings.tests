// A number that's spelled in an odd way is read as it was meant or is refused, wherever it's typed.

import ../tires { identify }
import ./helpers { answer, example_table }
import ./markings { Marking }
import ./phrases
import ./size_table { BadTable, SizeTable }
import ./tube_text
import ./verdicts { Identified }

// The markings that `identify` and the table would go by, or none if they'd refuse the text.
fn tire_markings(text: Str) -> List<Marking>? {
  var parsed = List<Marking>()
  for phrase in phrases.split(text) { parsed.push(try markings.parse(phrase.tokens)) }
  parsed
}

fn expect_same_or_refused(typed: Str, meant: Str) {
  expect tire_markings(typed) is none or tire_markings(typed) == tire_markings(meant)

  tube = tube_text.parse_all(typed)
  expect tube is none or tube == tube_text.parse_all(meant)
}

test "however a fraction is spaced or joined, it's never read as anything else" {
  joint = each("", " ", "\t", "\u{a0}", "\u{202f}", ".", ". ", ",", ", ", "-", " - ", "–", "\" ")
  slash = each("/", " /", "/ ", " / ", "\u{a0}/\u{a0}")
  for whole in ["", "1", "2"] {
    for (numerator, denominator) in [(1, 2), (3, 4), (5, 8), (7, 8), (9, 16)] {
      typed = "{whole}{if whole == "" { "" } else { joint }}{numerator}{slash}{denominator}"
      meant = "{whole} {numerator}/{denominator}"
      for shape in ["28 x W", "28 x W x 1 3/8", "28 x 1/4-W", "28 x W-3 1/2", "28 x W 37-622"] {
        expect tube_text.parse_all(shape.replace("W", meant)) is not none
        expect_same_or_refused(shape.replace("W", typed), shape.replace("W", meant))
      }
    }
  }
}

test "a table's name isn't cut in two at a no-break space" {
  expect SizeTable.read(
    "size,markings\n37-622,28 x 1\u{a0}5/8 x 1 3/8\n37-642,28 x 1 3/8"
  ) fails BadTable { line: 2, .. }
}

test "however a decimal is spaced, it's never read as anything else" {
  whole = each(1..=9)
  mark = each(".", ". ", " .", ",", ", ", " ,", " , ", ",\u{a0}")
  for places in ["0", "5", "10", "25", "75", "125"] {
    for shape in ["28 x W", `28" x W"`, "28 x W; 37-622", "28 x W (700C)", "28 x 1.0-W", "? x W"] {
      expect_same_or_refused(
        shape.replace("W", "{whole}{mark}{places}"),
        shape.replace("W", "{whole}.{places}"),
      )
    }
  }
}

test "a decimal with too many places isn't taken for a whole width and a rim" {
  expect identify(example_table(), "26 x 1,00571") fails :unreadable("00571")
}

test "a decimal with a space after its comma isn't taken for a whole width and a diameter" {
  table = SizeTable.read("size,markings\n54-400,20 x 2\n56-406,20 x 2.20")
  expect identify(table, "20 x 2, 20") fails :unreadable("20 x 2, 20")
}

test "a comma may be a decimal point, but a semicolon isn't" {
  table = SizeTable.read("size,markings\n76-406,20 x 3\n81-406,20 x 3.20")
  expect identify(table, "20 x 3, 20") fails :unreadable("20 x 3, 20")
  expect identify(table, "20 x 3,20") is :identified(Identified { label: "ETRTO 81-406", .. })
  expect identify(table, "20 x 3; 20") is :identified(Identified { label: "ETRTO 76-406", .. })
}

test "an inch mark after a decimal's places doesn't make them a diameter" {
  table = SizeTable.read("size,markings\n76-406,20 x 3\n81-406,20 x 3.20")
  expect identify(table, `20" x 3, 20"`) fails :unreadable(`20" x 3, 20"`)
}

test "a comma with no space after it joins two names in the table into one" {
  rows = "size,markings\n50-559,\"26 x 2,26 x 2.00\"\n50-584,26 x 2"
  expect answer(:tire, "26 x 2", SizeTable.read(rows)) == "50-584 labeled ETRTO 50-584"
  expect answer(:tire, "26 x 2", SizeTable.read(rows.replace("2,26", "2, 26")))
    == "50-559 50-584 on [559, 584]"
}

test "a stray character anywhere in a marking is never skipped" {
  (table, marking) = (example_table(), "ETRTO 28-622; 700x28C")
  stray = each("!#$%&'+.<=>@[\\]^_`\{|}~EFGHIJKLMNOPQRSTUVWYZé\u{0}\u{200b}".char_list())
  for at in 0..=marking.size {
    expect identify(table, "{marking[..at]}{stray}{marking[at..]}") fails :unreadable(_)
  }
}

test "bytes that aren't UTF-8 are refused" {
  expect identify(example_table(), ['2', '6', 0xd7, '2']) fails :unreadable("26\u{fffd}2")
}
