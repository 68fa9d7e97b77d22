import ../tires { identify }
import ./helpers { answer, example_table, no_hint }
import ./inches { InchMeasure }

test "a refusal names the first unreadable marking, or else the first that the table lacks" {
  table = example_table()
  expect identify(table, "28-662; S-6; tubular") fails :unreadable("S-6")
  expect identify(table, "28-622; 28-662; 28-663") fails :not_in_table(no_hint("28-662"))
}

test "the order of the markings doesn't change the sizes" {
  pool = ["26", "26 x 1 3/8", "650A", "?-590", "37mm"]
  (first, second) = (each(pool), each(pool))
  expect answer(:tire, "{first}; {second}") == answer(:tire, "{second}; {first}")
}

test "a name on a size's second row still makes a marking ambiguous" {
  name = each("26 x 1 3/8", "650x35A")
  table = SizeTable.read("size,markings\n37-590,{name}\n37-597,\n37-597,{name}")
  expect identify(table, name) is :undecided(Undecided { rims: [590, 597], .. })
}

test "a size whose rim has lost a digit still loads, and is put on the label" {
  table = SizeTable.read("size,markings\n37-59,26 x 1 3/8")
  expect answer(:tire, "26 x 1 3/8", table) == "37-59 labeled ETRTO 37-59"
}

test "700x28D isn't labeled for the rim of a 700C" {
  table = SizeTable.read("size,markings\n28-622,700x28C\n28-587,700x28D")
  expect identify(table, "700x28D") is :identified(Identified { label: "ETRTO 28-587", .. })
  expect identify(example_table(), "700x28D") fails :not_in_table(no_hint("700x28D"))
}

test "two decimal widths are one name on a tire and in the table, and not a range" {
  name = "26 x 1.75 x 2.125"
  expect identify(example_table(), name) fails :not_in_table(no_hint("26 x 1.75 x 2.125"))

  table = SizeTable.read("size,markings\n47-559,{name}")
  expect identify(table, name) is :identified(_)
  expect identify(table, "26 x 1.95") fails :not_in_table(no_hint("26 x 1.95"))
}

test "a repeated width doesn't match a name with another width" {
  typed = each("28 x 1 1/8 x 1 1/8", "26 x 1.75 x 1.75")
  expect identify(example_table(), typed) fails :not_in_table(no_hint(typed))

  table = SizeTable.read("size,markings\n47-622,28 x 1 5/8 x 1 3/4\n44-622,28 x 1 5/8 x 1 5/8")
  expect answer(:tire, "28 x 1 5/8 x 1 5/8", table) == "44-622 labeled ETRTO 44-622"
  expect answer(:tire, "28 x 1 5/8", table) == "47-622 44-622 on [622]"
}

test "two widths may come in either order, or with one worn away" {
  expect answer(:tire, each("28 x 1 1/8 x 1 5/8", "28 x 1 1/8 x ?", "28 x 1 1/8"))
    == "28-622 labeled ETRTO 28-622"
}

fn spell_width(width: InchMeasure) -> Text {
  if width.notation is :decimal { return width.value.text() }
  if width.notation is :whole { return width.value.text().without_trailing_zeros() }

  eighths = width.value.units / 1250
  inches = if eighths < 8 { "" } else { "{eighths / 8} " }
  inches + ["", "1/8", "1/4", "3/8", "1/2", "5/8", "3/4", "7/8"][eighths % 8]
}

// What a volunteer might read on a tire of this size, whole or partly worn.
fn readable_on(entry: Entry) -> List<Text> {
  (width, rim) = (entry.size.width, entry.size.rim)
  var texts: List<Text> = [
    "{width}-{rim}",
    "{rim}x{width}",
    "?-{rim}",
    "{width}-?",
    "{rim}",
    "{width}mm",
    "{width}",
    "?x{rim}",
  ]
  for name in entry.french_names {
    letter = name.letter.map(printed => printed.name) else ""
    texts.push("{name.diameter}x{name.width}{letter}")
    texts.push("{name.diameter}x{name.width}")
    texts.push("{name.diameter}{letter}")
    texts.push("?x{name.width}{letter}")
  }

  for name in entry.inch_names {
    diameter = name.diameter.text().without_trailing_zeros()
    widths = name.widths.map(spell_width)
    texts.push(diameter)
    texts.push("{diameter} x {widths.reversed().join(" x ")}")
    texts.push("{diameter} x {widths[0]}")
    texts.push("? x {widths[0]}")
  }

  texts
}

test "no two markings from a tire, however worn, rule out its real size" {
  table = example_table()
  for entry in table.entries {
    texts = readable_on(entry)
    for at, first in texts {
      for second in texts[at..] {
        offered: List<TireSize> = match identify(table, "{first}; {second}") {
          :identified(tire) => [tire.size]
          :undecided(choices) => choices.sizes
          :conflicting(_) => []
        }

        expect offered.has(entry.size)
      }
    }
  }
}

test "a width that's left by itself doesn't get the tire labeled for another rim" {
  // These are what's left of 28-630 or 28x630, and of 27 x 1 1/8.
  typed = each("28", "ETRTO 28", "28 x ?")
  expect answer(:tire, "{typed}; ? x 1 1/8")
    == "28-630 28-622 28-451 28-406 on [406, 451, 622, 630]"
}

test "a fat tire's width isn't only taken for a diameter" {
  table = SizeTable.read("size,markings\n120-559,26 x 4.8")
  expect identify(table, each("120", "120mm")) is :identified(_)
}
