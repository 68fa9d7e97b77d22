// Measurements in inches, which keep the notation that they were written in.

import scan { Scanner }
import ./scanning { digits, eaten, follows, is_dash, is_gap, skip_gap }

// Four places hold a sixteenth exactly.
pub type FourPlaces = Decimal(4)

// From 100 up, a number on a tire is in millimeters.
pub type Inches = FourPlaces where 0 < it < 100

// A whole number such as the 2 in 26 x 2 could belong to either series, so it's kept apart too.
pub type Notation = whole | decimal | fractional

// Two measures are equal only if their notations are, since 26 x 1.75 fits a 559 mm rim and
// 26 x 1 3/4 fits a 571 mm one.
pub data InchMeasure { notation: Notation, value: Inches }

const units_per_inch = 10_000

pub fn whole(inches: Int) -> InchMeasure? { measure(:whole, inches, 0) }

fn measure(notation: Notation, inches: Int, part: Part) -> InchMeasure? {
  if not 0 <= inches < 100 { return none }
  value = try Inches.of(FourPlaces.units(inches * units_per_inch + part))
  InchMeasure { notation, value }
}

// Less than an inch, in the units of Inches.
type Part = Int where 0 <= it < units_per_inch

// The notation that a measure is written in, going by its characters alone.
pub spec fn notation_of(written: [u8]) -> Notation {
  if every byte in written { byte is '0'..='9' } { return :whole }
  if every byte in written { byte is '0'..='9' | '.' | ',' } { :decimal } else { :fractional }
}

// Consumes a fractional or decimal measure, or nothing if none comes next.
pub fn eat_measure(edit scanner: Scanner) -> InchMeasure? {
  claim follows(scanner, old scanner)
  claim (result is none) == (scanner.remaining() == old scanner.remaining())
  claim if result is some(found) { found.notation == notation_of(eaten(scanner, old scanner)) }

  start = scanner
  if eat_fraction(edit scanner) is some(part) { return measure(:fractional, 0, part) }

  scanner = start
  if eat_mixed_number(edit scanner) is some(found) { return found }

  scanner = start
  if eat_decimal(edit scanner) is some(found) { return found }

  scanner = start
  none
}

// Tires spell one and three eighths as 1 3/8, 1-3/8, 1.3/8 and 1⅜.
fn eat_mixed_number(edit scanner: Scanner) -> InchMeasure? {
  claim follows(scanner, old scanner)
  claim if result is not none { notation_of(eaten(scanner, old scanner)) is :fractional }

  inches = try scanner.eat_while(digits).to_int()
  if not (scanner.eat("-") or scanner.eat(".")) { scanner.skip_while(" ") }
  measure(:fractional, inches, try eat_fraction(edit scanner))
}

const eighths: List<Text> = ["⅛", "¼", "⅜", "½", "⅝", "¾", "⅞"]

// Only a ruler's fractions count, which tells them from a tube's ranges, such as 14/16.
fn is_on_ruler(numerator: Int, denominator: Int) -> Bool {
  denominator is 2 | 4 | 8 | 16 and 0 < numerator < denominator and numerator % 2 == 1
}

// Whether the text ends with a ruler's fraction in digits, whatever comes before that.
pub fn ends_like_fraction(text: [u8]) -> Bool {
  (up_to_slash, denominator) = cut_last_number(text) else return false
  (_, numerator) =
    cut_last_number(up_to_slash.strip_suffix("/") else return false) else return false
  is_on_ruler(numerator, denominator)
}

fn cut_last_number(text: [u8]) -> ([u8], Int)? {
  head = text.trim_end_chars(digits)
  (head, try text[head.size..].to_int())
}

// A point after it makes it a range, such as 3/4.5.
fn eat_fraction(edit scanner: Scanner) -> Part? {
  claim follows(scanner, old scanner)
  claim if result is not none { notation_of(eaten(scanner, old scanner)) is :fractional }

  for index, symbol in eighths {
    if scanner.eat(symbol) { return (index + 1) * units_per_inch / 8 }
  }

  numerator = try scanner.eat_while(digits).to_int()
  if not scanner.eat("/") { return none }
  denominator = try scanner.eat_while(digits).to_int()
  if not is_on_ruler(numerator, denominator) or scanner.eat(".") { return none }
  numerator * units_per_inch / denominator
}

fn eat_decimal(edit scanner: Scanner) -> InchMeasure? {
  claim follows(scanner, old scanner)
  claim if result is not none { notation_of(eaten(scanner, old scanner)) is :decimal }

  inches = scanner.eat_while(digits)
  if inches.is_empty() or not (scanner.eat(".") or scanner.eat(",")) { return none }
  places = scanner.eat_while(digits)
  if places.is_empty() { return none }
  value = try Inches.of(try FourPlaces.read("{inches}.{places}"))
  InchMeasure { notation: :decimal, value }
}

// Consumes what looks like a fraction but isn't spelled as one, such as 1,3/8 or 1.3 / 8. Its
// pieces could otherwise be believed as other numbers, such as the range from 1.3 to 8.
pub fn eat_misspelled_fraction(edit scanner: Scanner) -> Bool {
  claim follows(scanner, old scanner)
  claim result == (scanner.remaining() < old scanner.remaining())

  spelling = scanner.rest.first_bytes(loose_fraction_size(scanner.rest) else return false)
  var strict = copy scanner
  if eat_measure(edit strict)?.notation == :fractional { return false }
  not spelling.is_empty() and scanner.eat(spelling)
}

// The size of the fraction that the text begins with, however it's spaced or joined to its inches.
fn loose_fraction_size(text: Str) -> Size? {
  leading = text.skip(0, digits)
  if leading is not 1 | 2 { return none }

  // Any of the leading digits may be the inches, as in 13/8.
  for size in 0..=leading {
    var scanner = scan.new(text)
    _ = scanner.eat(text.first_bytes(size))
    _ = scanner.eat_chars_while(is_joint)
    if eat_loose_fraction(edit scanner) { return scanner.offset() }
  }

  none
}

fn eat_loose_fraction(edit scanner: Scanner) -> Bool {
  for symbol in eighths {
    if scanner.eat(symbol) { return true }
  }

  numerator = scanner.eat_while(digits).to_int() else return false
  skip_gap(edit scanner)
  if not scanner.eat("/") { return false }
  skip_gap(edit scanner)
  denominator = scanner.eat_while(digits).to_int() else return false
  is_on_ruler(numerator, denominator) and scanner.rest.bytes is not ['.' | ',', '0'..='9', ..]
}

fn is_joint(char: Char) -> Bool {
  char is '.' | ',' | '"' | '\'' | '”' | '\u{2033}' or is_dash(char) or is_gap(char)
}
