import ./helpers { Call, answer, example_table, no_hint, spell }
import ./phrases
import ./verdicts { Unlisted }

// The hint for a marking that the table lacks. Both calls have to refuse it with that hint.
fn hint_for(marking: Str, table: SizeTable = example_table()) -> Text {
  closest = closest_sizes(table, phrases.split(marking))
  for call in Call.all {
    expect answer(call, marking, table) fails :not_in_table(Unlisted { marking, closest })
  }

  spell(closest)
}

test hint_for {
  "26 x 1.90"     => "50-559"
  "26x1,9"        => "50-559"
  `26" x 1.90"`   => "50-559"
  "28 x 1.30"     => "32-622 35-622"
  "27.5 x 2.05"   => "50-584 54-584"
  "26 x 2.12"     => "57-559"
  "26 x 1 5/16"   => "32-597 37-597 32-590 37-590"
  "12.5 x 2 3/16" => "62-203"
}

test "a close name has the same diameter, and is at most 0.1 inch away" {
  expect hint_for("29 x 2.35") == "57-622" and hint_for("29 x 2.00") == "54-622"
  expect hint_for(each("29 x 2.36", "29 x 2.3501", "29 x 1.9999", "22 x 1.75", "27 x 2.05")) == ""
}

test "only an unworn marking with an inch diameter and one width gets a hint" {
  expect hint_for(each("26 x 1.90 x 2.10", "26 x 1.90 x 1.90", "700x30C", "52-559", `22"`)) == ""
  expect hint_for(each("? x 1.90", "26 x 1.90 x ?", "26 x ? x 1.90", "22 x ?")) == ""
}

test "a marking only gets a hint if it's the line's only one" {
  line = each("26 x 1.90; 50-559", "50-559; 26 x 1.90", "26 x 1.90; 26 x 1.90")
  expect answer(each(Call.all), line) fails :not_in_table(no_hint("26 x 1.90"))
  expect closest_sizes(example_table(), phrases.split(each(line, ""))) == []
}

test "a sidewall's words and pressures leave its hint, but a code takes it away" {
  expect answer(:sidewall, "Kenda 26 x 1.90 40-65 PSI") fails :not_in_table(Unlisted {
    marking: "26 x 1.90",
    closest: [TireSize { width: 50, rim: 559 }],
  })

  expect answer(:sidewall, each("26 x 1.90 S-7", "S-7 26 x 1.90")) fails :not_in_table(
    no_hint("26 x 1.90")
  )
}

test "a width that's listed gets a label, and not a hint" {
  expect answer(each(Call.all), "26 x 1.95") == "50-559 labeled ETRTO 50-559"
}

test "only the nearest names with one width count, and their sizes come once each and in order" {
  two_rows = "size,markings\n52-559,26 x 1.95\n47-559,26 x 1.85; 26 x 1.95"
  table = SizeTable.read("{two_rows}\n54-559,26 x 1.90 x 2.10")
  expect hint_for("26 x 1.89", table) == "47-559"
  expect hint_for("26 x 1.96", table) == "52-559 47-559"
  expect hint_for("26 x 1.90", SizeTable.read(two_rows)) == "52-559 47-559"
}

test "names with two widths give no hint, even if that leaves only a rare rim" {
  expect hint_for("28 x 1 5/16") == "37-642"
}

test "a decimal and a fraction are never close, even if their values are equal" {
  expect hint_for(each("26 x 1.375", "27 x 1.25", "24 x 1 3/4")) == ""
  expect hint_for("20 x 1.80") == "47-406" and hint_for("20 x 1 13/16") == "47-419"

  // 26 x 1 3/8 is nearer, but doesn't hide 26 x 1.50.
  expect hint_for("26 x 1.40") == "40-559"
}

test "a whole width in the table is close to a typed fraction, but not to a typed decimal" {
  expect hint_for("27 x 15/16") == "25-630" and hint_for("26 x 1 1/16") == "25-571 25-559"
  expect hint_for("26 x 2.05") == "50-559 54-559" and hint_for("27 x 1.00") == ""
  expect hint_for(each("26 x 1.10", "26 x 1.05")) == "25-559"
}

test "a typed whole width may be close to a decimal or a fraction" {
  expect hint_for("27.5 x 2") == "50-584"
  expect hint_for("27 x 1", SizeTable.read("size,markings\n25-630,27 x 1 1/16")) == "25-630"
}
