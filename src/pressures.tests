test "a pressure is one or two numbers and a unit, in any case, with or without spaces" {
  gap = each("", " ", "\u{a0}\t")
  numbers = each("6", "6.5", "6,0", "4_-_6", "3,5_–_6.25", "4_to_6", "4_TO_6").replace("_", gap)
  pressure = "{numbers}{gap}{each("psi", "PSI", "bar", "Bar")}"
  for after in ["", " 28-622", ";", ",", ")", "(", "/85 psi", "\r\n"] {
    expect leading("{pressure}{after}") == pressure[..]
  }
}

test "each number is within its unit's limits" {
  (unit, within, beyond) = each(
    ("psi", "0 0.5 199.9 200 200.000000", "201 200.1 200,000001 99999999999999999999"),
    ("bar", "0 14,99 15 15.0", "16 15,1 26"),
    ("kPa", "100 100.0 240,5 1500 1500.0", "0 99 99.999999 1500.1 1501"),
  )
  for good in within.words() {
    expect leading("{good} {unit}") is not none and leading("{good}-{good} {unit}") is not none
    for bad in beyond.words() {
      for numbers in ["{bad}", "{good}-{bad}", "{bad} to {good}"] {
        expect leading("{numbers} {unit}") is none
      }
    }
  }
}

test "a pressure needs well-formed numbers and a unit, and has to be set off" {
  text = each(
    "",
    "psi",
    "55",
    "5 Baron",
    "55psi26",
    "55 psi.",
    "55\npsi",
    "5. bar",
    ".5 bar",
    "3/8 bar",
    "2 3 bar",
    "2-3-4 bar",
    "2- bar",
    "26 x 2 bar",
  )
  expect leading(text) is none
}
