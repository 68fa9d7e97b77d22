// The markings, with a ! after each that's unreadable, and then what was skipped in brackets.
fn sorted_out(text: Str) -> Text {
  sidewall = read(text)
  found = sidewall.markings.map(phrase => if markings.parse(phrase.tokens) is none {
    "{phrase.text}!"
  } else {
    phrase.text
  })

  (found + sidewall.ignored.map(skipped => "[{skipped}]")).join(" | ")
}

test "a word divides markings as a semicolon does" {
  (before, after) = (each(" ", "\u{a0}", ";", ",", " (", "\n"), each(" ", "\t", ", ", ")", "\r\n"))
  expect sorted_out("26 x 2{before}Kenda{after}50-559") == "26 x 2 | 50-559 | [Kenda]"
  expect sorted_out("26 x{before}Kenda{after}50-559") == "26 x! | 50-559 | [Kenda]"
}

test "a word has no digit and at least two letters, and is kept as typed" {
  word =
    each("to", "Max.", "T.T.", "X-King", "Größe", "Шина", "Baron", "Isola", "Summit", "Tubeless")
  expect sorted_out("28-622 {word} 700C") == "28-622 | 700C | [{word}]"
}

test "anything else is left for a marking, and refused" {
  text = each("E", "é", "&", "E.", "2Ply", "Kenda2x", "⅜in", "in²", "\u{fffd}in", "7OOx28C")
  expect sorted_out("Kenda; {text}") == "{text}! | [Kenda]"
}

test "tubular and the units aren't words, with any case or punctuation" {
  word = each("tubular", "TUBULAR", "Tubular", "mm", "psi", "PSI", "Bar", "kPa")
  text = each("W", "W.", `"W"`, "W/Kenda", "Kenda-W").replace("W", word)
  expect sorted_out("Kenda; {text}") == "{text}! | [Kenda]"
}

test "five more names for a tubular are refused just as it is" {
  word = each("tubulars", "sew-up", "Sew-Up", "SEW–UP", "sewup", "Boyau", "TUBOLARE")
  text = each("W", "W.", `"W"`, "W/Kenda", "Kenda-W").replace("W", word)
  expect sorted_out("Kenda; {text}") == "{text}! | [Kenda]"
}

test "any other name for a tubular is skipped" {
  word = each("sew-ups", "sewups", "resew-up", "boyaux", "tubolari", "Schlauchreifen")
  expect sorted_out("700x23C {word}") == "700x23C | [{word}]"
  expect sorted_out("700x23C sew up") == "700x23C | [sew] | [up]"
}

test "a number with only spaces between it and a word is unreadable" {
  (number, gap) = (each("35", "622", "27.5", "4,5", "12 1/2", "12½"), each(" ", " \t\u{a0}"))
  expect sorted_out("max{gap}{number}; 700C") == "{number}! | 700C | [max]"
  expect sorted_out("700C; {number}{gap}max") == "700C | {number}! | [max]"
}

test sorted_out {
  "Kenda; 26"                => "26 | [Kenda]"
  "Kenda (26) Sport"         => "26 | [Kenda] | [Sport]"
  "Kenda\n26\nSport"         => "26 | [Kenda] | [Sport]"
  "Kenda 700C; 28"           => "700C | 28 | [Kenda]"
  "28; 700C Kenda"           => "28 | 700C | [Kenda]"
  "Kenda ISO 622 ISO Sport"  => "622 | [Kenda] | [Sport]"
  `Kenda 26" Sport 28mm`     => `26" | 28mm | [Kenda] | [Sport]`
  "Kenda 26 x ?"             => "26 x ? | [Kenda]"
  "Kenda ETRTO: 700 x 28 mm" => "700 x 28 mm | [Kenda]"
  "Kenda 700 Cx 28"          => "700 Cx 28 | [Kenda]"
  "Kenda 700 x?C"            => "700 x?C | [Kenda]"
  "Schwalbe CX 35-622"       => "35-622 | [Schwalbe] | [CX]"
  "35-622 CX Comp"           => "35-622 | [CX] | [Comp]"
  "35-622 XC 700x35C DC"     => "35-622 | 700x35C | [XC] | [DC]"
  "28 - 622 X-King"          => "28 - 622 | [X-King]"
  "Kenda 26 - 700x35C"       => "26! | 700x35C | [Kenda]"
  "(28 x 1.40) - 700x35C"    => "28 x 1.40 | 700x35C"
  "700C 55 psi; / 28"        => "700C | / 28! | [55 psi]"
  "700C/55 psi"              => "700C/55 psi!"
  "Kenda 20 x 2, 20"         => "20 x 2, 20! | [Kenda]"
}

test "a run that follows a marking's number may have its unit, and may lead to a zero" {
  expect sorted_out("Kenda 700 mmx 28") == "700 mmx 28 | [Kenda]"
  expect sorted_out("Kenda; mmx 28") == "28! | [Kenda] | [mmx]"
  expect sorted_out("Kenda; 700 CX 0") == "700 CX 0! | [Kenda]"
}

test "a pressure divides markings as a semicolon does, and so does a slash after it" {
  before = each(" ", "\u{a0}", ";", ", ", " (", "\n")
  after = each(" ", ",", ")", "\r\n", "/", " / ", " /")
  expect sorted_out("26 x 2{before}35 to 55psi{after}50-559") == "26 x 2 | 50-559 | [35 to 55psi]"
  expect sorted_out("26{before}4 BAR{after}559") == "26 | 559 | [4 BAR]"
}

test "a spaced dash divides markings if a whole number and an x follow it" {
  (first, dash) = (each("28 x 1.40", "37-622", "700C", "622"), each(" - ", "\u{a0}–  "))
  second = each("700x35C", "700 X 35C", "28×1.40", "28 * 1 3/8", "28 x 0,90", "28 x ?")
  expect sorted_out("{first}{dash}{second}") == "{first} | {second}"
}

test "no other dash or slash divides them" {
  text = each("700C - 37-622", "700C - 27.5 x 2", "700C -700x35C", "700C- 700x35C", "700C / 28")
  expect sorted_out("55 psi; {text}") == "{text}! | [55 psi]"
}

test "a pressure never takes part of a marking and leaves the rest to be believed" {
  (typed, found) = each(
    ("26 x 1,75 psi", "26 x! | [1,75 psi]"),
    ("26x1,75 psi", "26x1,75 psi!"),
    ("700x28,85 psi", "700x28,85 psi!"),
    ("700C 200,5 psi", "700C 200! | 5 psi!"),
    ("26 x 1 3/8 bar", "26 x 1 3/8 bar!"),
    ("26 x 2 - 4 bar", "26 x! | [2 - 4 bar]"),
    ("26 x 2 to 4 bar", "26 x! | [2 to 4 bar]"),
    ("28 - 622 kPa", "28 -! | [622 kPa]"),
    ("700C 28 to 622 kPa", "700C 28! | [to] | [622 kPa]"),
  )
  expect sorted_out(typed) == found
}

test "a comma that can't be a decimal point sets off a pressure" {
  marking = each("37-622", "700x28C", "26 x 1 3/8", "26 x 1⅜", "26x1.75", "26 x 1,75", `26"`)
  expect sorted_out("{marking},65 psi") == "{marking} | [65 psi]"
}

test "a code is a marking, and divides others as a semicolon does" {
  (before, after) = (each(" ", ";", ",", " (", "\n"), each(" ", ",", ")", "\r\n"))
  code = each("EA3", "E.A.3.", "s6", "S-6", "K35", "MM1", "ISO-6")
  expect sorted_out("Kenda;{code}{after}26") == "{code} | 26 | [Kenda]"
  expect sorted_out("26 x 2{before}S-6{after}26 x 1 3/8") == "26 x 2 | S-6 | 26 x 1 3/8"
}

test "a marking that's shaped like a code is still that marking" {
  text = each("ISO622", "28 mm-622", "700 mmx28", "28 ISO-622", "28 x ISO0,90")
  expect read("Kenda {text}").markings == phrases.split(text)
}

test "a code that's mistyped or not set off is never skipped" {
  text = each("EA 3", "E.A. 3", "S 6", "S - 6", "EA3/S-6", "C3", "K123456", "26 x 1 3/8EA3")
  expect read("37-590; {text}").markings.any(phrase => markings.parse(phrase.tokens) is none)
}

const bits_of_markings: List<Text> = [
  "28", "622", "1", "0,9", "3/8", "x", "C", "-", "/", "?", "mm", "ISO", ",", " ", " - ",
]

const other_bits: List<Text> = ["Kenda", "to", "S6", "psi", "bar", ".", ";", "(", "\n", "⅜", "\""]

// Calls `check` with every text that's made of `start` and up to `count` more parts.
fn for_each_text(start: Str, parts: [Text], count: Int, check: fn(Str)) {
  for length in 0..=count {
    for choice in 0..parts.size.pow(length) {
      var text = "{start}"
      for at in 0..length { text.add(parts[choice / parts.size.pow(at) % parts.size]) }
      check(text)
    }
  }
}

// The words beside the text keep `cut` from taking its shortcut.
test "markings that need no sidewall are read the same between words" {
  start = each("", "28 ", "700 ", "700C ", "28 x ", "700 x 28 ", "? ")
  for_each_text(start, bits_of_markings, 4, text => {
    found = phrases.split(text)
    if found.all(phrase => markings.parse(phrase.tokens) is not none) {
      expect read("Kenda; {text}; 55 psi")
        == Sidewall { markings: found, ignored: ["Kenda", "55 psi"] }
    }
  })
}

test "words and pressures at either end of any line change nothing else" (choices: List<u8>) {
  parts = bits_of_markings + other_bits + [" ", " ", " ", "26 x 1 3/8", "55 psi"]
  text = choices.map(choice => parts[Int(choice) % parts.size]).join("")
  alone = read(text)
  for skipped in ["Kenda", "to", "CX", "35 psi", "2-4 bar"] {
    expect read("{skipped};{text}") == Sidewall { ..alone, ignored: ["{skipped}"] + alone.ignored }
    expect read("{text};{skipped}") == Sidewall { ..alone, ignored: alone.ignored + ["{skipped}"] }
  }
}

test "no marking or code is skipped or cut short, whatever is on either side of it" {
  sizes: List<Text> = ["37-622", "28 - 622", "700 x 28 C", "700 Cx 28", "700 x 28 mm", "650 B"]
  kept = sizes + [`26"`, "26 x 2", "26 x 1,75", "26 x 1 3/8", "26 x 1 ⅜", "E.A.3", "s-6"]
  skipped: List<Text> = [
    "Kenda", "to fit", "X-King", "CX Comp", "4 bar", "8bar", "35 to 55 psi", "240 - 380 kPa",
  ]
  (first, joint) = (each(kept + skipped), each(" ", "; ", ", ", " (", "\n"))
  for middle in skipped + ["EA3"] {
    for last in kept + skipped {
      typed = [first, middle, last]
      expect read(typed.join(joint)).markings.map(phrase => phrase.text)
        == typed.filter(part => not skipped.has(part))
    }
  }
}

// Each way to join each French letter to a word.
fn letters_joined_to_words() -> List<Text> {
  joints = "!\"#$%&'*+-./:<=>?@[\\]^_`\{|}~–‑’·".char_list()
  "ABCDabcd".char_list().flat_map(letter => joints.flat_map(joint => {
    ["W", "TL", "Côte", "/W."].map(word => "{letter}{joint}{word}")
  }))
}

test "no word takes the letter that a French marking lacks, wherever the marking stands" {
  marking = each("650 x 35", "700x28", "650-35", "650  ×\t35 mm", "622x28", "650 x ?", "? x 35")
  (before, gap, after) = each(
    ("", " ", ""),
    ("Kenda ", " \t\u{a0}", " 65 psi"),
    ("26 x 1 1/2 ", "  ", "; 584"),
    ("4 bar/", " ", " 40-584"),
    ("26 x 1.50 / ", " ", " Sport"),
  )
  for word in letters_joined_to_words() {
    found = read("{before}{marking}{gap}{word}{after}").markings
    expect found.any(phrase => phrase.text.contains(word) and markings.parse(phrase.tokens) is none)
  }
}

test "a word that begins with such a letter is skipped wherever else it stands" {
  before = each(
    "",
    "Kenda ",
    "65 psi ",
    "700x28; ",
    "700x28, ",
    "700x28 (",
    "700x28\n",
    "700x28 Kenda ",
    "622x28 ETRTO ",
    "700x28C ",
    "700C x 28 ",
    "700C ",
    "28-622 ",
    "700x28 28-622 ",
    "?-622 ",
    "? x 622 ",
    "26 x 1.75 ",
    "26 x 2 ",
    "26 x ? ",
    `26" `,
    "28mm ",
  )
  alone = read(before)
  for word in letters_joined_to_words() {
    expect read(before + word) == Sidewall { ..alone, ignored: alone.ignored + [word] }
  }
}

test "any other word is skipped after a French marking with no letter" {
  word = each("Blackwall", "Ab/W", "AB", "E/W", "W/B", "X-King", `"B/W"`, "Añejo", "A\u{301}vila")
  expect sorted_out("650 x 35 {word}") == "650 x 35 | [{word}]"
}

test "after a whole marking, any two letters that aren't a unit are a word" {
  marking = each(
    "700x23C",
    "700 Cx 23",
    "650 B x 35 mm",
    "23-622",
    "23 x 622 ETRTO",
    "26 x 1.75",
    "26 x 2",
    "28 x 1 5/8 x 1 3/8",
    "650 x 35 37-590",
    "700 CX 23 700 CX 23",
  )
  after = each("", "120 psi", "700x23C", "700 CX 23", "?-622", "ISO 622", "Comp")
  for first in "ABCDXEcx".char_list() {
    for second in "ACXEx".char_list() {
      word = "{first}{second}"
      expect read("Kenda {marking} {word} {after}") == read("Kenda {marking}; {word} {after}")
      expect read("Kenda {marking} {word} {after}").ignored.has(word)
    }
  }
}

test "after any other marking, a letter and an x that come before a number are never skipped" {
  marking = each("650", "650 x 35", "622x28", "650 x ?", "? x 35", "650B", "?-584", "37-590 650")
  (word, after) = (each("AX", "Bx", "cx", "DX"), each("35", "65 psi", "26 x 1 1/2"))
  expect not read("Kenda; {marking} {word} {after}").ignored.has(word)
}
