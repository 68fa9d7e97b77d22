// Returns the measure at the start of a text, and what's left.
fn first_measure(text: Str) -> (InchMeasure?, Text) {
  var scanner = scan.new(text)
  found = eat_measure(edit scanner)
  (found, scanner.rest)
}

test "each spelling of a fraction is fractional" {
  text = each("1 3/4", "1  3/4", "1-3/4", "1.3/4", "1¾", "1 ¾")
  expect first_measure(text) == (InchMeasure { notation: :fractional, value: 1.75 }, "")
}

test "each fraction's symbol has its own value" {
  (symbol, spelled) = each(
    ("⅛", "1/8"),
    ("¼", "1/4"),
    ("⅜", "3/8"),
    ("½", "1/2"),
    ("⅝", "5/8"),
    ("¾", "3/4"),
    ("⅞", "7/8"),
  )
  expect first_measure(symbol) == first_measure(spelled)
}

test "each spelling of a decimal is decimal" {
  text = each("1.75", "1,75", "1.750")
  expect first_measure(text) == (InchMeasure { notation: :decimal, value: 1.75 }, "")
}

test "a decimal and a fraction of the same value are different measures" {
  for inches in 0..100 {
    for denominator in [2, 4, 8, 16] {
      for numerator in 1..denominator by 2 {
        places = (numerator * 10_000 / denominator).zero_pad(4)
        fraction = first_measure("{inches} {numerator}/{denominator}").0
        decimal = first_measure("{inches}.{places}").0
        expect fraction?.value == decimal?.value
        expect fraction?.notation == :fractional and decimal?.notation == :decimal
      }
    }
  }
}

test "a measure ends where the rest of a range begins" {
  expect first_measure("7/8-1") == (InchMeasure { notation: :fractional, value: 0.875 }, "-1")
  expect first_measure("1.5/2") == (InchMeasure { notation: :decimal, value: 1.5 }, "/2")
  expect first_measure("1.1/2.1") == (InchMeasure { notation: :decimal, value: 1.1 }, "/2.1")
}

test "what isn't a fraction or a decimal is left unread, and is never rounded" {
  text =
    each("", "26", "13/8", "1 2/3", "1 1/0", "14/16", "1-1 1/4", "1.", "0.0", "100.5", "1.75001")
  expect first_measure(text) == (none, text)
}
