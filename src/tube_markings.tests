import ./helpers { decimal, fraction, whole }
import ./tube_text { parse_all }

fn span(low: Millimeters, high: Millimeters) -> Span { Span { low, high } }

fn only(marking: TubeMarking) -> List<TubeMarking>? { [marking] }

fn inch(diameters: [Inches], widths: [InchMeasure]) -> List<TubeMarking>? {
  diameters.map(diameter => TubeMarking.inch(InchRange { diameter, widths }))
}

test "French ranges" {
  text = each(
    "700x25-32C",
    "700 x 25/32c",
    "700x25C-32C",
    "700C x 25-32mm",
    "700x25/28/32C",
    "700-25/32C",
  )
  expect parse_all(text)
    == only(:french(FrenchRange { diameter: 700, widths: span(25, 32), letter: :c }))
}

test "French widths end with the letter if there are over two, or if an earlier one has it" {
  start = each("700x", "700C x ", "700-")
  (joint, unit) = (each("-", "/", " - "), each("", "mm"))
  series: List<List<Int>> = [[25], [25, 48], [18, 25, 60], [18, 23, 25, 80]]
  for widths in series {
    // Each bit says whether one of the widths has the letter after it.
    for letters in 0..1 << widths.size {
      is_lettered = List.filled_by(widths.size, at => ((letters >> at) & 1) == 1)
      typed =
        List.filled_by(widths.size, at => "{widths[at]}{if is_lettered[at] { "C" } else { unit }}")
      found = parse_all(start + typed.join(joint))

      last = widths.size - 1
      if not is_lettered[last] and (widths.size > 2 or is_lettered[..last].has(true)) {
        expect found is none
      } else {
        expect found is some([:french(range)])
          and range.widths.low == widths[0]
          and range.widths.high == widths[last]
      }
    }
  }
}

test "metric ranges" {
  expect parse_all(each("28/47-622/635", "28-47 x 622-635"))
    == only(:metric(MetricRange { widths: span(28, 47), rims: span(622, 635) }))
  expect parse_all("37-590")
    == only(:metric(MetricRange { widths: span(37, 37), rims: span(590, 590) }))
}

test "a metric range's rims are real ones, above its widths and less than half as large again" {
  expect parse_all(each("47-400/599", "47-90", "119-120")) is some([:metric(_)])
  expect parse_all(each("47-400/600", "47-89", "120-120", "47/120-120")) is none
}

test "a range has room for the widest tire" {
  expect parse_all(each("100/150-559", "559x100-150")) is not none
  expect parse_all(each("100/151-559", "559x100-151")) is none
}

test "inch ranges" {
  expect parse_all("26 x 1.75-2.125") == inch([26], [decimal(1.75), decimal(2.125)])
  expect parse_all("27.5/29 x 2,1 / 2,4") == inch([27.5, 29], [decimal(2.1), decimal(2.4)])
  expect parse_all("26 x 1,1/2,125") == inch([26], [decimal(1.1), decimal(2.125)])
  expect parse_all("27 x 1-1/8-1-1/4") == inch([27], [fraction(1.125), fraction(1.25)])
  expect parse_all("27 x 1-1 1/4") == inch([27], [whole(1), fraction(1.25)])
  expect parse_all("26 x 1-3/8") == inch([26], [fraction(1.375)])
  expect parse_all("28 x 1 5/8 x 1 3/8")
    == only(:three_part(Inch { diameter: 28, widths: [fraction(1.625), fraction(1.375)] }))
}

test "what could be a fraction or a range is a fraction, unless it has a dash" {
  expect parse_all("26 x 1.1/2") == inch([26], [fraction(1.5)])
  expect parse_all("26 x 3/4") == inch([26], [fraction(0.75)])
  expect parse_all(each("26 x 1.1-2", "26 x 3-4"))
    is some([:inch(InchRange { widths: [_, _], .. })])
}

test "an x between two decimals, the smaller first, means what a dash does" {
  rising = ["0.9", "1,75", "1.95\"", "2.0", "2.125", "9.99"]
  times = each("x", " x ", " × ")
  for at, low in rising {
    for high in rising[at + 1..] {
      for shape in [
        "26 x W",
        "27.5/29 x W",
        "700x28C/26 x W 47-559",
        "26 x 0.5 x W",
        "26 x W/9.999",
      ] {
        expect parse_all(shape.replace("W", "{low}{times}{high}")) is some(found)
          and parse_all(shape.replace("W", "{low}-{high}")) == found
      }

      // These are unreadable with a dash.
      for shape in ["W", "26 x 0.5/W", "26 x 1/2 x W", "26 x W x 1.5", "26 x W/48mm"] {
        expect parse_all(shape.replace("W", "{low}{times}{high}")) is none
        expect parse_all(shape.replace("W", "{low}-{high}")) is none
      }
    }
  }
}

test "an x between two widths makes one size, unless they're rising decimals" {
  widths: List<(Text, InchMeasure)> = [
    ("1 1/2", fraction(1.5)),
    ("1.75", decimal(1.75)),
    ("1 3/4", fraction(1.75)),
    ("2", whole(2)),
    ("2.125", decimal(2.125)),
  ]
  ((first_text, first), (second_text, second)) = (each(widths), each(widths))
  if (first_text, second_text) != ("1.75", "2.125") {
    expect parse_all("26 x {first_text} x {second_text}")
      == only(:three_part(Inch { diameter: 26, widths: [first, second] }))
  }
}

test "a long series of widths is kept as its ends and its notations" {
  expect parse_all("26/29 x 1.5/{"1.75/".repeat(1000)}2/2.1/2.125")
    == inch([26, 29], [decimal(1.5), whole(2), decimal(2.125)])
}

test "a box may have several markings" {
  expect parse_all("700x28-32C / 27 x 1 1/8-1 1/4 28/32-622/630")?.size == 3
}

// Markings that begin and end in each way that a tube's can.
fn markings_with(low: Int, high: Int) -> List<Text> {
  [
    "700x{low}",
    "700x{low}C",
    "700x{low}-{high}",
    "700x{low}/{high}C",
    "700C x {low}/{high}",
    "{low}-622",
    "{low}/{high}-622",
    "{low}mm/{high}mm-622/635",
    "{low}-{high} x 622",
    "{low} x 1.75/2.125",
    "{low}/{high} x 1 3/8",
    "{low}/{high}.5 x 2",
    "{low}.5/{high} x 1.5-2",
  ]
}

test "two markings on one line are never read as any others" {
  (low, high) = each((18, 25), (25, 26), (26, 29), (28, 47))
  for first in markings_with(25, 28) {
    for second in markings_with(low, high) {
      both = parse_all("{first}; {second}")
      expect both is not none and parse_all("{first} {second}") == both

      for slash in ["/", " / ", " /", "/ "] {
        found = parse_all("{first}{slash}{second}")
        expect found is none or found == both
      }
    }
  }
}

test "a tube is refused if any marking is incomplete or makes no sense" {
  text = each(
    "",
    "26",
    "700C",
    "26 x",
    "x 1.75",
    "26 x ?",
    "?-622",
    "26 x 1.75-",
    "700x32-25C",
    "26 x 2.1-1.75",
    "26 x 1.25-1 3/4",
    "700x25B-32C",
    "650/700x25C",
    "25-32/622",
    "25-32/622-630",
    "100-120/559",
    "26-2",
    "26 x 1 2/3 x 1 3/8",
    "700x25-32C; Presta",
  )
  expect parse_all(text) is none
}
