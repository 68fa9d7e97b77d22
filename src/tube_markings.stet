// An inner tube's markings. Since a tube stretches, these usually give a range of sizes.

import ./inches { InchMeasure, Inches }
import ./markings { Inch }
import ./sizes { Millimeters, smallest_rim, widest_tire }
import ./tokens { Letter, Token }

pub type TubeMarking =
  | metric(MetricRange)
  | french(FrenchRange)
  | inch(InchRange)
  | three_part(Inch)  // Such as 28 x 1 5/8 x 1 3/8, which means what it does on a tire.

// Both ends are included.
pub data Span { low: Millimeters, high: Millimeters }

pub fn Span.has(self, value: Millimeters) -> Bool { @low <= value <= @high }

// Such as 28/47-622/635.
pub data MetricRange { widths: Span, rims: Span }

// Such as 700x25-32C.
pub data FrenchRange { diameter: Millimeters, widths: Span, letter: Letter? }

// Such as 26 x 1.75-2.125. The widths are its ends, and any between that add a notation.
pub data InchRange { diameter: Inches, widths: List<InchMeasure> }

spec fn are_among(widths: [InchMeasure], tokens: [Token]) -> Bool {
  every width in widths {
    any token in tokens { token.is_measure(width) }
  }
}

// Whether a letter comes straight after this number, as it does after the 25 of 700x25C.
spec fn has_letter(number: Millimeters, tokens: [Token]) -> Bool {
  any at in 1..tokens.size {
    tokens[at - 1].as_millimeters() == number and tokens[at] is :letter(_)
  }
}

// A phrase is one marking, except that 27.5/29 x 2.1-2.4 is one for each diameter.
pub fn parse(tokens: [Token]) -> List<TubeMarking>? {
  claim if result is some(own) { not own.is_empty() }

  // No range has both a decimal and a fraction, or it could cover tires of either series.
  claim if result is some(own) {
    every marking in own {
      if marking is :inch(range) {
        (every width in range.widths { width.notation is not :decimal })
          or (every width in range.widths { width.notation is not :fractional })
      }
    }
  }

  // Two decimals with the smaller first are never taken for one size, which would hide the tube.
  claim if result is some([:three_part(inch)]) and inch.widths is [first, second] {
    first.notation is not :decimal or second.notation is not :decimal or first.value >= second.value
  }

  // An inch width is one that was typed, in the notation that it was typed in.
  claim if result is some(own) {
    every marking in own {
      match marking {
        :inch(range) => are_among(range.widths, tokens)
        :three_part(inch) => are_among(inch.widths, tokens)
        else => true
      }
    }
  }

  // No range of widths reaches 152 mm, which is the rim of a 10 inch wheel.
  claim if result is some(own) {
    every marking in own {
      match marking {
        :metric(range) => range.widths.high < 152
        :french(range) => range.widths.high < 152
        else => true
      }
    }
  }

  // A letter is never lost, since a range with none covers more rims.
  claim if result is some([:french(range)]) {
    every token in tokens {
      if token is :letter(letter) { range.letter == letter }
    }
  }

  // A number with no letter never extends a range past a width that has its letter.
  claim if result is some([:french(range)]) and not has_letter(range.widths.high, tokens) {
    every width: Millimeters {
      if range.widths.has(width) { not has_letter(width, tokens) }
    }
  }

  // A worn part would make the tube seem to fit more tires than it does.
  if tokens.has(:worn) { return none }
  dashed = with_range_dashes(tokens)
  if markings.parse(dashed) is some(:inch(inch)) and inch.widths.size == 2 {
    return [:three_part(inch)]
  }

  joint = try (dashed.find(:times) else dashed.find(:dash))
  (before, after) = (dashed[..joint], dashed[joint + 1..])
  if dashed[joint] is :times and parse_inch(before, after) is some(ranges) {
    return ranges.map(range => TubeMarking.inch(range))
  }

  if parse_metric(before, after) is some(range) { return [:metric(range)] }
  [:french(try parse_french(before, after))]
}

// Puts a dash for each x that joins the ends of a range, as the second does in 26 x 1.75 x 2.125.
fn with_range_dashes(tokens: [Token]) -> List<Token> {
  List.filled_by(tokens.size, at => if is_range_times(tokens, at) { :dash } else { tokens[at] })
}

// Only decimals count, since 28 x 1 1/8 x 1 5/8 and 26 x 1.75 x 2 each name one size.
fn is_range_times(tokens: [Token], at: Size) -> Bool {
  some([first, :times, second]) = tokens.slice(at - 1, at + 2) else return false
  (some(low), some(high)) =
    (markings.inch_width(first), markings.inch_width(second)) else return false
  low.notation is :decimal and high.notation is :decimal and low.value < high.value
}

fn parse_inch(before: [Token], after: [Token]) -> List<InchRange>? {
  claim if result is some(ranges) {
    not ranges.is_empty() and every range in ranges { are_among(range.widths, after) }
  }

  diameters = try parse_series(before, token => token.as_inches()?.value)
  widths = try parse_series(after, markings.inch_width)
  if not widths.map(width => width.value).is_sorted() { return none }

  // A range from a decimal to a fraction would join two series of rims.
  notations = widths.map(width => width.notation)
  if notations.has(:decimal) and notations.has(:fractional) { return none }
  outline = outline_of(widths)
  diameters.map(diameter => InchRange { diameter, widths: outline })
}

// Keeps the first width in each notation, and the last of all. Each diameter gets its own copy, so
// with all of them kept, a long enough line would use up the memory.
fn outline_of(widths: [InchMeasure]) -> List<InchMeasure> {
  claim result.first() == widths.first() and result.last() == widths.last()
  claim every kept in result { widths.has(kept) }
  claim every width in widths {
    any kept in result { kept.notation == width.notation }
  }

  var outline = List<InchMeasure>()
  for at, width in widths {
    if at == widths.size - 1 or outline.all(kept => kept.notation != width.notation) {
      outline.push(width)
    }
  }

  outline
}

fn parse_metric(before: [Token], after: [Token]) -> MetricRange? {
  (widths, rims) = (try parse_widths(before), try parse_span(after))
  if rims.low <= widths.high or rims.low < smallest_rim { return none }

  // No tube stretches to a rim that's half as large again. Without this, 100-120/559 would be for
  // every rim from 120 to 559.
  if rims.high * 2 >= rims.low * 3 { return none }
  MetricRange { widths, rims }
}

// The letter may follow the diameter or the widths, or several of them, as in 700x25C-32C.
fn parse_french(before: [Token], after: [Token]) -> FrenchRange? {
  claim if result is some(range) {
    every token in before + after {
      if token is :letter(letter) { range.letter == letter }
    }
  }

  // The diameter isn't among the widths, and if any width has the letter, the widest does.
  claim if result is some(range) {
    not before.any(token => token.as_millimeters() is some(value) and range.widths.has(value))
      and (has_letter(range.widths.high, after)
        or every width: Millimeters { not has_letter(width, after) })
  }

  if may_end_in_valve(after) { return none }
  proof last_number_has_letter(after)
  [first] = without_letters(before) else return none
  (diameter, widths) = (try first.as_millimeters(), try parse_widths(without_letters(after)))
  if diameter <= widths.high or diameter < smallest_rim { return none }

  var letters =
    (before + after).filter_map(token => if token is :letter(letter) { letter } else { none })
  letters.dedup()
  if letters.size > 1 { return none }
  FrenchRange { diameter, widths, letter: letters.first() }
}

// Whether the last of these widths may be a valve's length, as in 700x25C/48mm or 700C x 18-25/60.
// The two bare numbers of 700C x 25/48mm can't be told from a range.
fn may_end_in_valve(widths: [Token]) -> Bool {
  if widths.last() is some(:letter(_)) { return false }
  first = widths.find_where(token => token.as_millimeters() is not none) else return false
  widths.count(token => token.as_millimeters() is not none) > 2
    or widths[first..].any(token => token is :letter(_))
}

fn without_letters(tokens: [Token]) -> List<Token> {
  tokens.filter(token => token is not :letter(_))
}

// If tokens end with a letter, the last number among them has it.
proof fn last_number_has_letter(tokens: [Token]) {
  decreases tokens.size

  claim if tokens.last() is some(:letter(_))
      and tokens.filter(token => token is not :letter(_)).last() is some(last)
      and last.as_millimeters() is some(number) {
    has_letter(number, tokens)
  }

  if tokens.size >= 2 { last_number_has_letter(tokens[..tokens.size - 1]) }
}

// Without the limit, 700x23C-622 would be for every width from 23 to 622.
fn parse_widths(tokens: [Token]) -> Span? {
  widths = try parse_span(tokens)
  if widths.high <= widest_tire { widths } else { none }
}

fn parse_span(tokens: [Token]) -> Span? {
  claim if result is some(span) {
    tokens.last() is some(last) and last.as_millimeters() == span.high
  }

  values = try parse_series(tokens, token => token.as_millimeters())
  if not values.is_sorted() { return none }
  Span { low: try values.first(), high: try values.last() }
}

// Reads one value, or several with a dash or a slash between them.
fn parse_series<T: Owned>(tokens: [Token], value_of: pure fn(Token) -> T?) -> List<T>? {
  claim if result is some(series) {
    every value in series {
      any token in tokens { identical(value_of(token), some(value)) }
    }
  }

  claim if result is some(series) {
    tokens.last() is some(last) and identical(value_of(last), series.last())
  }

  var values = List<T>()
  for part in tokens.split_where(token => token is :dash | :slash) {
    [token] = part else return none
    values.push(try value_of(token))
  }

  values
}
