// A tire's markings, as far as they could be read. None of this needs the size table.

import ./codes { Code }
import ./inches { InchMeasure, Inches }
import ./sizes { Millimeters }
import ./tokens { Letter, Token }

// In each kind of marking, a part is none if it was worn away or left out.
pub type Marking = metric(Metric) | french(French) | inch(Inch) | lone(Lone) | code(Code)

// Such as 28-622.
pub data Metric { width: Millimeters? = none, rim: Millimeters? = none }

// Such as 700x28C. With no letter, the diameter may be the rim's own, as in 622x28.
pub data French {
  diameter: Millimeters? = none,
  width: Millimeters? = none,
  letter: Letter? = none,
}

// Such as 26 x 1.75, or with two widths 28 x 1 5/8 x 1 3/8. A diameter's notation tells nothing,
// so 12 1/2 and 12.5 are the same.
pub data Inch { diameter: Inches? = none, widths: List<InchMeasure> = [] }

// A whole number with too little around it to say which measurement it is. 28 may be what's left of
// 28 x 1.75, 700x28C or 28-630.
pub data Lone { number: Millimeters, may_be_inches: Bool }

// Whether the marking has what the token says. A sign between numbers, or a ?, says nothing.
spec fn Marking.keeps(self, token: Token) -> Bool {
  if token is :times | :dash | :worn { return true }
  if token is :letter(letter) { return self is :french(french) and french.letter == letter }

  match self {
    :metric(Metric { width, rim }) =>
      token.as_millimeters() is some(value) and (width == value or rim == value)
    :french(French { diameter, width, .. }) =>
      token.as_millimeters() is some(value) and (diameter == value or width == value)
    :inch(Inch { diameter, widths }) =>
      token.as_inches() is some(measure) and (diameter == measure.value or widths.has(measure))
    :lone(Lone { number, .. }) => token.as_millimeters() == number
    :code(code) => token == :code(code)
  }
}

// Returns none unless all the tokens make one marking, of which something could be read.
pub fn parse(tokens: [Token]) -> Marking? {
  // No number or letter is lost, and an unknown word is never passed over.
  claim if result is some(marking) {
    every token in tokens { marking.keeps(token) }
  }

  // An inch width is one that was typed, in the notation that it was typed in.
  claim if result is some(:inch(inch)) {
    every width in inch.widths {
      any token in tokens { token.is_measure(width) }
    }
  }

  if tokens.all(token => token is :worn | :times | :dash) { return none }
  if tokens is [:code(code)] { return :code(code) }
  if parse_lone(tokens) is some(lone) { return :lone(lone) }
  if parse_inch(tokens) is some(inch) { return :inch(inch) }
  if parse_metric(tokens) is some(metric) { return :metric(metric) }
  :french(try parse_french(tokens))
}

pub fn parse_unworn(tokens: [Token]) -> Marking? {
  if tokens.has(:worn) { none } else { parse(tokens) }
}

fn parse_lone(tokens: [Token]) -> Lone? {
  match tokens {
    [first] | [first, :times, :worn] => Lone {
      number: try first.as_millimeters(),
      may_be_inches: first is :number(_),
    }
    [:worn, :times, last] if inch_width(last) is none => Lone {
      number: try last.as_millimeters(),
      may_be_inches: false,
    }
    else => none
  }
}

fn parse_inch(tokens: [Token]) -> Inch? {
  match tokens {
    [diameter] => inch_of(diameter, [])
    [diameter, :times, width] => inch_of(diameter, [width])
    [diameter, :times, height, :times, width] => inch_of(diameter, [height, width])
    else => none
  }
}

fn inch_of(diameter: Token, widths: [Token]) -> Inch? {
  claim if result is some(inch) {
    (diameter is :worn
        or (diameter.as_inches() is some(measure) and inch.diameter == measure.value))
      and (every token in widths {
        token is :worn or (token.as_inches() is some(width) and inch.widths.has(width))
      })
      and every width in inch.widths {
        width.value < 10 and any token in widths { token.is_measure(width) }
      }
  }

  var inch = Inch {}
  if diameter is not :worn { inch.diameter = (try diameter.as_inches()).value }
  for width in widths {
    if width is not :worn { inch.widths.push(try inch_width(width)) }
  }

  inch
}

// No bicycle tire is 10 inches wide, so a larger number, as in ?x28, is in millimeters.
pub fn inch_width(token: Token) -> InchMeasure? {
  width = try token.as_inches()
  if width.value < 10 { width } else { none }
}

// The smaller number has to come first. That leaves 700-28 and 622-28 to be read as French.
fn parse_metric(tokens: [Token]) -> Metric? {
  [width, joint, rim] = tokens else return none
  if not (joint is :dash or (joint is :times and not tokens.has(:worn))) { return none }

  var metric = Metric {}
  if width is not :worn { metric.width = try width.as_millimeters() }
  if rim is not :worn { metric.rim = try rim.as_millimeters() }
  if metric.width is some(first) and metric.rim is some(second) and first >= second { return none }
  metric
}

fn parse_french(tokens: [Token]) -> French? {
  match tokens {
    [diameter, :letter(letter)] => french_of(diameter, :worn, letter)
    [diameter, :times | :dash, width] => french_of(diameter, width, none)
    [diameter, :times | :dash, width, :letter(letter)] => french_of(diameter, width, letter)
    [diameter, :letter(letter), :times | :dash, width] => french_of(diameter, width, letter)
    else => none
  }
}

fn french_of(diameter: Token, width: Token, letter: Letter?) -> French? {
  var french = French { letter }
  if diameter is not :worn { french.diameter = try diameter.as_millimeters() }
  if width is not :worn { french.width = try width.as_millimeters() }
  french
}
