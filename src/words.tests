import ./helpers { answer, sorted_out }
import ./markings
import ./sidewalls { Sidewall, read }

test "a word has no digit and at least two letters, and is kept as typed" {
  word =
    each("to", "Max.", "T.T.", "X-King", "Größe", "Шина", "Baron", "Isola", "Summit", "Tubeless")
  expect sorted_out("28-622 {word} 700C") == "28-622 | 700C | [{word}]"
}

test "a run with a digit, or fewer than two letters, is left for a marking and refused" {
  text = each("E", "é", "&", "E.", "2Ply", "Kenda2x", "⅜in", "in²", "\u{fffd}in", "7OOx28C")
  expect sorted_out("Kenda; {text}") == "{text}! | [Kenda]"
}

test "the six names for a tubular and the units aren't words, with any case or punctuation" {
  tubulars = ["tubular", "TUBULAR", "Tubular", "tubulars", "Boyau", "TUBOLARE"]
  sew_ups = ["sew-up", "Sew-Up", "SEW–UP", "sewup"]
  word = each(tubulars[..] + sew_ups + ["mm", "psi", "PSI", "Bar", "kPa"])
  text = each("W", "W.", `"W"`, "W/Kenda", "Kenda-W").replace("W", word)
  expect sorted_out("Kenda; {text}") == "{text}! | [Kenda]"
}

test "a name for a tubular that isn't one of the six is skipped" {
  word = each("sew-ups", "sewups", "resew-up", "boyaux", "tubolari", "Schlauchreifen")
  expect sorted_out("700x23C {word}") == "700x23C | [{word}]"
  expect sorted_out("700x23C sew up") == "700x23C | [sew] | [up]"
}

test "sew-up with a non-breaking hyphen is skipped as a word" {
  expect answer(:sidewall, "700x23C sew\u{2011}up") == "23-622 labeled ETRTO 23-622; sew\u{2011}up"
}

test "a tubular gets no label, but a tubeless tire does" {
  expect answer(:sidewall, "Vittoria 700x23C Sew-Up") fails :unreadable("700x23C Sew-Up")
  expect answer(:sidewall, "700x23C tubulars") fails :unreadable("700x23C tubulars")
  expect answer(:sidewall, "Boyau; 700x23C") fails :unreadable("Boyau")
  expect answer(:sidewall, "700x23C tubeless") == "23-622 labeled ETRTO 23-622; tubeless"
}

test "a French letter that's joined to a word isn't skipped with it" {
  typed = each("650 x 35 B/TL", "650x35 b-Confort", "650 x 35 B.TL", "700x28 B/W")
  expect answer(:sidewall, typed) fails :unreadable("{typed}")
}

test "B/W is skipped after a semicolon, or a marking that needs no letter" {
  expect answer(:sidewall, each("700x28; B/W", "700x28C B/W", "28-622 B/W"))
    == "28-622 labeled ETRTO 28-622; B/W"
  expect answer(:sidewall, "26 x 1.75 B/W") == "47-559 labeled ETRTO 47-559; B/W"
  expect answer(:sidewall, "650 x 35 Blackwall") == "37-590 labeled ETRTO 37-590; Blackwall"
}

// Each way to join each French letter to a word.
fn letters_joined_to_words() -> List<Text> {
  joints = "!\"#$%&'*+-./:<=>?@[\\]^_`\{|}~–‑’·".char_list()
  "ABCDabcd".char_list().flat_map(letter => joints.flat_map(joint => {
    ["W", "TL", "Côte", "/W."].map(word => "{letter}{joint}{word}")
  }))
}

test "no word takes the letter that a French marking lacks, wherever the marking stands" {
  marking = each("650 x 35", "700x28", "650-35", "650  ×\t35 mm", "622x28", "650 x ?", "? x 35")
  (before, gap, after) = each(
    ("", " ", ""),
    ("Kenda ", " \t\u{a0}", " 65 psi"),
    ("26 x 1 1/2 ", "  ", "; 584"),
    ("4 bar/", " ", " 40-584"),
    ("26 x 1.50 / ", " ", " Sport"),
  )
  for word in letters_joined_to_words() {
    found = read("{before}{marking}{gap}{word}{after}").markings
    expect found.any(phrase => phrase.text.contains(word) and markings.parse(phrase.tokens) is none)
  }
}

test "a word with a lone letter in front is skipped wherever no marking awaits one" {
  before = each(
    "",
    "Kenda ",
    "65 psi ",
    "700x28; ",
    "700x28, ",
    "700x28 (",
    "700x28\n",
    "700x28 Kenda ",
    "622x28 ETRTO ",
    "700x28C ",
    "700C x 28 ",
    "700C ",
    "28-622 ",
    "700x28 28-622 ",
    "?-622 ",
    "? x 622 ",
    "26 x 1.75 ",
    "26 x 2 ",
    "26 x ? ",
    `26" `,
    "28mm ",
  )
  alone = read(before)
  for word in letters_joined_to_words() {
    expect read(before + word) == Sidewall { ..alone, ignored: alone.ignored + [word] }
  }
}

test "a word with no lone letter in front is skipped after a French marking that has none" {
  word = each("Blackwall", "Ab/W", "AB", "E/W", "W/B", "X-King", `"B/W"`, "Añejo", "A\u{301}vila")
  expect sorted_out("650 x 35 {word}") == "650 x 35 | [{word}]"
}

test "CX is a word after a marking that's already whole" {
  expect answer(:sidewall, "Vittoria 700x23C CX 120 psi")
    == "23-622 labeled ETRTO 23-622; Vittoria; CX; 120 psi"
  expect answer(:sidewall, "Vittoria 23-622 CX 700x23C")
    == "23-622 labeled ETRTO 23-622; Vittoria; CX"
  expect answer(:sidewall, "26 x 1.75 DX 65 psi") == "47-559 labeled ETRTO 47-559; DX; 65 psi"
}

test "CX is part of a marking that lacks its letter" {
  expect answer(:sidewall, "700 CX 28") == "28-622 labeled ETRTO 28-622"
  expect answer(:sidewall, "650 x 35 BX 65 psi") fails :unreadable("650 x 35 BX")
}

test "after a whole marking, any two letters that aren't a unit are a word" {
  marking = each(
    "700x23C",
    "700 Cx 23",
    "650 B x 35 mm",
    "23-622",
    "23 x 622 ETRTO",
    "26 x 1.75",
    "26 x 2",
    "28 x 1 5/8 x 1 3/8",
    "650 x 35 37-590",
    "700 CX 23 700 CX 23",
  )
  after = each("", "120 psi", "700x23C", "700 CX 23", "?-622", "ISO 622", "Comp")
  for first in "ABCDXEcx".char_list() {
    for second in "ACXEx".char_list() {
      word = "{first}{second}"
      expect read("Kenda {marking} {word} {after}") == read("Kenda {marking}; {word} {after}")
      expect read("Kenda {marking} {word} {after}").ignored.has(word)
    }
  }
}

test "after a marking that isn't whole, a letter and an x before a number are never skipped" {
  marking = each("650", "650 x 35", "622x28", "650 x ?", "? x 35", "650B", "?-584", "37-590 650")
  (word, after) = (each("AX", "Bx", "cx", "DX"), each("35", "65 psi", "26 x 1 1/2"))
  expect not read("Kenda; {marking} {word} {after}").ignored.has(word)
}

test "a run that follows a marking's number may have its unit, and may lead to a zero" {
  expect sorted_out("Kenda 700 mmx 28") == "700 mmx 28 | [Kenda]"
  expect sorted_out("Kenda; mmx 28") == "28! | [Kenda] | [mmx]"
  expect sorted_out("Kenda; 700 CX 0") == "700 CX 0! | [Kenda]"
}
