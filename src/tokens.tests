import ./phrases { tokens_of }

test tokens_of {
  "xX*"                  => [:times, :times, :times]
  "700×28c"              => [:number(700), :times, :number(28), :letter(:c)]
  "28 MM\u{a0}– ?"       => [:millimeters(28), :dash, :worn]
  `26"`                  => [:inches(InchMeasure { notation: :whole, value: 26 })]
  `622"`                 => [:other]
  "0"                    => [:other]
  "0622"                 => [:other]
  "1000"                 => [:other]
  "99999999999999999999" => [:other]
  "é"                    => [:other]
}

test "each French letter is read as itself" {
  expect tokens_of(each("ABCD", "abcd")) == [:letter(:a), :letter(:b), :letter(:c), :letter(:d)]
}

test "each inch mark is part of its number" {
  mark = each("\"", "''", "”", "\u{2033}")
  expect tokens_of("2{mark}") == [:inches(InchMeasure { notation: :whole, value: 2 })]
  expect tokens_of("2.0{mark}") == [:inches(InchMeasure { notation: :decimal, value: 2 })]
}
