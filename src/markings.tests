import ./helpers { decimal, fraction, whole }
import ./phrases

fn read(text: Str) -> Marking? {
  [phrase] = phrases.split(text) else panic("each case is one phrase")
  parse(phrase.tokens)
}

fn inch(diameter: Inches?, widths: [InchMeasure]) -> Marking? { :inch(Inch { diameter, widths }) }

fn lone(number: Millimeters, may_be_inches: Bool) -> Marking? {
  :lone(Lone { number, may_be_inches })
}

test "inch markings keep the notation of each width" {
  expect read("26 x 1 3/8") == inch(26, [fraction(1.375)])
  expect read("26x1.375") == inch(26, [decimal(1.375)])
  expect read(`27.5" X 2.10"`) == inch(27.5, [decimal(2.1)])
  expect read("26 x 2") == inch(26, [whole(2)])
  expect read("26 x 2.0") == inch(26, [decimal(2)])
  expect read("12½ x 2¼") == inch(12.5, [fraction(2.25)])
  expect read("28 x 1 5/8 x 1 3/8") == inch(28, [fraction(1.625), fraction(1.375)])
}

test "a French letter may follow either number" {
  text = each("700x28C", "700 x 28 c", "700Cx28", "700C x 28mm", "700-28C")
  expect read(text) == :french(French { diameter: 700, width: 28, letter: :c })
}

test "a metric marking has its width first" {
  text = each("28-622", "28 - 622", "28x622", "ETRTO 28-622", "28-622mm")
  expect read(text) == :metric(Metric { width: 28, rim: 622 })
}

test "a diameter that comes first may be French or the rim's" {
  expect read(each("622x28", "622-28")) == :french(French { diameter: 622, width: 28 })
}

test "part of a marking is enough" {
  expect read(each("26", "26 x ?")) == lone(26, may_be_inches: true)
  expect read(each(`26"`, `26" x ?`, "26 x ? x ?")) == inch(26, [])
  expect read(each("27.5", "27.5 x ?")) == inch(27.5, [])
  expect read("? x 1 3/8") == inch(none, [fraction(1.375)])
  expect read("650B") == :french(French { diameter: 650, letter: :b })
  expect read("700x?") == lone(700, may_be_inches: true)
  expect read(each("622mm", "?x622")) == lone(622, may_be_inches: false)
  expect read(each("28mm", "?x28")) == lone(28, may_be_inches: false)
  expect read("?-590") == :metric(Metric { rim: 590 })
  expect read("37-?") == :metric(Metric { width: 37 })
}

type Width = Int where 10 <= it < 100
type Diameter = Int where 100 <= it <= 999

test "each number of a metric or French marking is read into its own place" (
  width: Width,
  diameter: Diameter,
  letter: Letter?,
) {
  expect read("{width}-{diameter}") == :metric(Metric { width, rim: diameter })
  expect read("{width}x{diameter}") == :metric(Metric { width, rim: diameter })

  suffix = letter.map(printed => printed.name) else ""
  expect read("{diameter}x{width}{suffix}") == :french(French { diameter, width, letter })
  expect read("{diameter}{suffix}-{width}") == :french(French { diameter, width, letter })
  if letter is none {
    expect read("{diameter}") == lone(diameter, may_be_inches: true)
    expect read("?x{width}") == lone(width, may_be_inches: false)
  } else {
    expect read("{diameter}{suffix}") == :french(French { diameter, letter })
    expect read("?x{width}{suffix}") == :french(French { width, letter })
  }
}

test "a number by itself is never settled by how large it is" (number: Millimeters) {
  expect read(each("{number}", "{number} x ?")) == lone(number, may_be_inches: true)
  expect read("{number}mm") == lone(number, may_be_inches: false)
}

test "a number with little around it goes by how large it is" {
  expect read("120-120") == :french(French { diameter: 120, width: 120 })
  expect read("? x 9") == inch(none, [whole(9)])
  expect read("? x 10") == lone(10, may_be_inches: false)
}

test "what isn't a marking is refused" {
  text = each(
    "?",
    "?-?",
    "? x ?",
    "x",
    "26 x",
    "26 x 13/8",
    "26 x 1 3/",
    "26 x 1 75",
    "28 622",
    "700x28E",
    "700x2?C",
    "700Cx28C",
    "700x1.75",
    "700x25-32C",
    "26x1.75/2.125",
    "26 x 1 3/8 S-6",
    "28-0",
    "Michelin",
  )
  expect read(text) is none
}
