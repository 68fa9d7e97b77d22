import ./helpers { answer, sorted_out }

test "a word divides markings as a semicolon does" {
  (before, after) = (each(" ", "\u{a0}", ";", ",", " (", "\n"), each(" ", "\t", ", ", ")", "\r\n"))
  expect sorted_out("26 x 2{before}Kenda{after}50-559") == "26 x 2 | 50-559 | [Kenda]"
  expect sorted_out("26 x{before}Kenda{after}50-559") == "26 x! | 50-559 | [Kenda]"
}

test "a number with only spaces between it and a word is unreadable" {
  (number, gap) = (each("35", "622", "27.5", "4,5", "12 1/2", "12½"), each(" ", " \t\u{a0}"))
  expect sorted_out("max{gap}{number}; 700C") == "{number}! | 700C | [max]"
  expect sorted_out("700C; {number}{gap}max") == "700C | {number}! | [max]"
}

test sorted_out {
  "Kenda; 26"                => "26 | [Kenda]"
  "Kenda (26) Sport"         => "26 | [Kenda] | [Sport]"
  "Kenda\n26\nSport"         => "26 | [Kenda] | [Sport]"
  "Kenda 700C; 28"           => "700C | 28 | [Kenda]"
  "28; 700C Kenda"           => "28 | 700C | [Kenda]"
  "Kenda ISO 622 ISO Sport"  => "622 | [Kenda] | [Sport]"
  `Kenda 26" Sport 28mm`     => `26" | 28mm | [Kenda] | [Sport]`
  "Kenda 26 x ?"             => "26 x ? | [Kenda]"
  "Kenda ETRTO: 700 x 28 mm" => "700 x 28 mm | [Kenda]"
  "Kenda 700 Cx 28"          => "700 Cx 28 | [Kenda]"
  "Kenda 700 x?C"            => "700 x?C | [Kenda]"
  "Schwalbe CX 35-622"       => "35-622 | [Schwalbe] | [CX]"
  "35-622 CX Comp"           => "35-622 | [CX] | [Comp]"
  "35-622 XC 700x35C DC"     => "35-622 | 700x35C | [XC] | [DC]"
  "28 - 622 X-King"          => "28 - 622 | [X-King]"
  "Kenda 26 - 700x35C"       => "26! | 700x35C | [Kenda]"
  "(28 x 1.40) - 700x35C"    => "28 x 1.40 | 700x35C"
  "700C 55 psi; / 28"        => "700C | / 28! | [55 psi]"
  "700C/55 psi"              => "700C/55 psi!"
  "Kenda 20 x 2, 20"         => "20 x 2, 20! | [Kenda]"
}

test "a pressure divides markings as a semicolon does, and so does a slash after it" {
  before = each(" ", "\u{a0}", ";", ", ", " (", "\n")
  after = each(" ", ",", ")", "\r\n", "/", " / ", " /")
  expect sorted_out("26 x 2{before}35 to 55psi{after}50-559") == "26 x 2 | 50-559 | [35 to 55psi]"
  expect sorted_out("26{before}4 BAR{after}559") == "26 | 559 | [4 BAR]"
}

test "a spaced dash divides markings if a whole number and an x follow it" {
  (first, dash) = (each("28 x 1.40", "37-622", "700C", "622"), each(" - ", "\u{a0}–  "))
  second = each("700x35C", "700 X 35C", "28×1.40", "28 * 1 3/8", "28 x 0,90", "28 x ?")
  expect sorted_out("{first}{dash}{second}") == "{first} | {second}"
}

test "no dash or slash divides markings that lack the spaces, the whole number or the x" {
  text = each("700C - 37-622", "700C - 27.5 x 2", "700C -700x35C", "700C- 700x35C", "700C / 28")
  expect sorted_out("55 psi; {text}") == "{text}! | [55 psi]"
}

test "a pressure never takes part of a marking and leaves the rest to be believed" {
  (typed, found) = each(
    ("26 x 1,75 psi", "26 x! | [1,75 psi]"),
    ("26x1,75 psi", "26x1,75 psi!"),
    ("700x28,85 psi", "700x28,85 psi!"),
    ("700C 200,5 psi", "700C 200! | 5 psi!"),
    ("26 x 1 3/8 bar", "26 x 1 3/8 bar!"),
    ("26 x 2 - 4 bar", "26 x! | [2 - 4 bar]"),
    ("26 x 2 to 4 bar", "26 x! | [2 to 4 bar]"),
    ("28 - 622 kPa", "28 -! | [622 kPa]"),
    ("700C 28 to 622 kPa", "700C 28! | [to] | [622 kPa]"),
  )
  expect sorted_out(typed) == found
}

test "a comma that can't be a decimal point sets off a pressure" {
  marking = each("37-622", "700x28C", "26 x 1 3/8", "26 x 1⅜", "26x1.75", "26 x 1,75", `26"`)
  expect sorted_out("{marking},65 psi") == "{marking} | [65 psi]"
}

test "a code is a marking, and divides others as a semicolon does" {
  (before, after) = (each(" ", ";", ",", " (", "\n"), each(" ", ",", ")", "\r\n"))
  code = each("EA3", "E.A.3.", "s6", "S-6", "K35", "MM1", "ISO-6")
  expect sorted_out("Kenda;{code}{after}26") == "{code} | 26 | [Kenda]"
  expect sorted_out("26 x 2{before}S-6{after}26 x 1 3/8") == "26 x 2 | S-6 | 26 x 1 3/8"
}

test "a marking that's shaped like a code is still that marking" {
  text = each("ISO622", "28 mm-622", "700 mmx28", "28 ISO-622", "28 x ISO0,90")
  expect read("Kenda {text}").markings == phrases.split(text)
}

test "a code that's mistyped or not set off is never skipped" {
  text = each("EA 3", "E.A. 3", "S 6", "S - 6", "EA3/S-6", "C3", "K123456", "26 x 1 3/8EA3")
  expect read("37-590; {text}").markings.any(phrase => markings.parse(phrase.tokens) is none)
}

const bits_of_markings: List<Text> = [
  "28", "622", "1", "0,9", "3/8", "x", "C", "-", "/", "?", "mm", "ISO", ",", " ", " - ",
]

const other_bits: List<Text> = ["Kenda", "to", "S6", "psi", "bar", ".", ";", "(", "\n", "⅜", "\""]

// Calls `check` with every text that's made of `start` and up to `count` more parts.
fn for_each_text(start: Str, parts: [Text], count: Int, check: fn(Str)) {
  for length in 0..=count {
    for choice in 0..parts.size.pow(length) {
      var text = "{start}"
      for at in 0..length { text.add(parts[choice / parts.size.pow(at) % parts.size]) }
      check(text)
    }
  }
}

// The words beside the text keep `cut` from taking its shortcut.
test "markings that need no sidewall are read the same between words" {
  start = each("", "28 ", "700 ", "700C ", "28 x ", "700 x 28 ", "? ")
  for_each_text(start, bits_of_markings, 4, text => {
    found = phrases.split(text)
    if found.all(phrase => markings.parse(phrase.tokens) is not none) {
      expect read("Kenda; {text}; 55 psi")
        == Sidewall { markings: found, ignored: ["Kenda", "55 psi"] }
    }
  })
}

test "words and pressures at either end of any line change nothing else" (choices: List<u8>) {
  parts = bits_of_markings + other_bits + [" ", " ", " ", "26 x 1 3/8", "55 psi"]
  text = choices.map(choice => parts[Int(choice) % parts.size]).join("")
  alone = read(text)
  for skipped in ["Kenda", "to", "CX", "35 psi", "2-4 bar"] {
    expect read("{skipped};{text}") == Sidewall { ..alone, ignored: ["{skipped}"] + alone.ignored }
    expect read("{text};{skipped}") == Sidewall { ..alone, ignored: alone.ignored + ["{skipped}"] }
  }
}

test "no marking or code is skipped or cut short, whatever is on either side of it" {
  sizes: List<Text> = ["37-622", "28 - 622", "700 x 28 C", "700 Cx 28", "700 x 28 mm", "650 B"]
  kept = sizes + [`26"`, "26 x 2", "26 x 1,75", "26 x 1 3/8", "26 x 1 ⅜", "E.A.3", "s-6"]
  skipped: List<Text> = [
    "Kenda", "to fit", "X-King", "CX Comp", "4 bar", "8bar", "35 to 55 psi", "240 - 380 kPa",
  ]
  (first, joint) = (each(kept + skipped), each(" ", "; ", ", ", " (", "\n"))
  for middle in skipped + ["EA3"] {
    for last in kept + skipped {
      typed = [first, middle, last]
      expect read(typed.join(joint)).markings.map(phrase => phrase.text)
        == typed.filter(part => not skipped.has(part))
    }
  }
}

test "a sidewall is unreadable if skipping part of it could give a wrong size" {
  (typed, named) = each(
    ("26 x 1 3/8; max 35", "35"),
    ("Sprint 28; 700C", "28"),
    ("26 x 2 bar", "26 x"),
    ("26 x Kenda 1.75", "26 x"),
    ("700x28C 28-622 PSI", "28-622 PSI"),
    ("700x28C 201 psi", "700x28C 201 psi"),
    ("700x28C 99 kPa", "700x28C 99 kPa"),
    ("700x23C Tubular", "700x23C Tubular"),
    ("7OOx28C 28-622", "7OOx28C"),
    ("26 x 1 ⅜in", "26 x 1 ⅜in"),
  )
  expect answer(:sidewall, typed) fails :unreadable("{named}")
}

test "a number that's neither a size nor a pressure that's set off refuses the sidewall" {
  (typed, named) = each(
    ("37 - 622,85 psi", "85 psi"),
    ("Continental Grand Prix 5000 700x25C", "5000 700x25C"),
    ("700x25C 60 TPI", "700x25C 60"),
    ("26 x 1.75 55 lbs", "26 x 1.75 55"),
  )
  expect answer(:sidewall, typed) fails :unreadable("{named}")
}

test "a sidewall may be labeled wrongly if it has a length, a worn code or a spaced decimal" {
  expect answer(:sidewall, "26 x 1 3/8 valve 35mm") == "37-590 labeled ETRTO 37-590; valve"
  expect answer(:sidewall, "26 x 1 3/4 EA?") == "47-571 labeled ETRTO 47-571; EA?"
  expect answer(:sidewall, "28 x 1, 75 psi") == "25-622 labeled ETRTO 25-622; 75 psi"
}
