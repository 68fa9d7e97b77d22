// The markings, with a ! after each that's unreadable, and then what was skipped in brackets.
fn sorted_out(text: Str) -> Text {
  sidewall = read(text)
  found = sidewall.markings.map(phrase => if markings.parse(phrase.tokens) is none {
    "{phrase.text}!"
  } else {
    phrase.text
  })

  (found + sidewall.ignored.map(skipped => "[{skipped}]")).join(" | ")
}

test "a word divides markings as a semicolon does" {
  (before, after) = (each(" ", "\u{a0}", ";", ",", " (", "\n"), each(" ", "\t", ", ", ")", "\r\n"))
  expect sorted_out("26 x 2{before}Kenda{after}50-559") == "26 x 2 | 50-559 | [Kenda]"
  expect sorted_out("26 x{before}Kenda{after}50-559") == "26 x! | 50-559 | [Kenda]"
}

test "a word has no digit and at least two letters, and is kept as typed" {
  word =
    each("to", "Max.", "T.T.", "X-King", "Größe", "Шина", "Baron", "Isola", "Summit", "Tubeless")
  expect sorted_out("28-622 {word} 700C") == "28-622 | 700C | [{word}]"
}

test "anything else is left for a marking, and refused" {
  text = each("E", "é", "&", "E.", "2Ply", "Kenda2x", "⅜in", "in²", "\u{fffd}in", "7OOx28C")
  expect sorted_out("Kenda; {text}") == "{text}! | [Kenda]"
}

test "tubular and the units aren't words, with any case or punctuation" {
  word = each("tubular", "TUBULAR", "Tubular", "mm", "psi", "PSI", "Bar", "kPa")
  text = each("W", "W.", `"W"`, "W/Kenda", "Kenda-W").replace("W", word)
  expect sorted_out("Kenda; {text}") == "{text}! | [Kenda]"
}

test "a number with only spaces between it and a word is unreadable" {
  (number, gap) = (each("35", "622", "27.5", "4,5", "12 1/2", "12½"), each(" ", " \t\u{a0}"))
  expect sorted_out("max{gap}{number}; 700C") == "{number}! | 700C | [max]"
  expect sorted_out("700C; {number}{gap}max") == "700C | {number}! | [max]"
}

test sorted_out {
  "Kenda; 26"                => "26 | [Kenda]"
  "Kenda (26) Sport"         => "26 | [Kenda] | [Sport]"
  "Kenda\n26\nSport"         => "26 | [Kenda] | [Sport]"
  "Kenda 700C; 28"           => "700C | 28 | [Kenda]"
  "28; 700C Kenda"           => "28 | 700C | [Kenda]"
  "Kenda ISO 622 ISO Sport"  => "622 | [Kenda] | [Sport]"
  `Kenda 26" Sport 28mm`     => `26" | 28mm | [Kenda] | [Sport]`
  "Kenda 26 x ?"             => "26 x ? | [Kenda]"
  "Kenda ETRTO: 700 x 28 mm" => "700 x 28 mm | [Kenda]"
  "Kenda 700 Cx 28"          => "700 Cx 28 | [Kenda]"
  "Kenda 700 x?C"            => "700 x?C | [Kenda]"
  "Schwalbe CX 35-622"       => "35-622 | [Schwalbe] | [CX]"
  "35-622 CX Comp"           => "35-622 | [CX] | [Comp]"
  "35-622 XC 700x35C DC"     => "35-622 | 700x35C | [XC] | [DC]"
  "Kenda 20 x 2, 20"         => "20 x 2, 20! | [Kenda]"
}
