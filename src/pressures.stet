// The pressures that are printed on a tire, such as "6,0 bar" and "35 to 55psi".

import scan { Scanner }
import ./scanning { dashes, digits, eat_any, eaten, follows, is_boundary, skip_gap }

// The limits keep a size, such as the 28-622 of "28-622 PSI", from being skipped as a pressure.
pub table Unit | low: Int | high: Int {
  psi          | 0        | 200
  bar          | 0        | 15
  kpa          | 100      | 1500
}

pub spec fn ends_with_unit(text: [u8]) -> Bool {
  unit = text.last_items(3)
  unit.equals_no_case_ascii("psi")
    or unit.equals_no_case_ascii("bar")
    or unit.equals_no_case_ascii("kpa")
}

// Returns the pressure that the text begins with, if a space, separator or slash sets it off.
pub fn leading(text: Str) -> Str? {
  claim if result is some(pressure) { text.starts_with(pressure) and ends_with_unit(pressure) }

  var scanner = scan.new(text)
  first = try eat_number(edit scanner)
  second = if eat_joint(edit scanner) { try eat_number(edit scanner) } else { first }
  unit = try eat_unit(edit scanner)
  if scanner.peek() is some(next) and next != '/' and not is_boundary(next) { return none }
  if unit.allows(first) and unit.allows(second) { text.first_bytes(scanner.offset()) } else { none }
}

// A decimal may have any number of places, so this only keeps whether they add anything.
type Number { whole: Int, has_fraction: Bool }

fn Unit.allows(self, number: Number) -> Bool {
  @low <= number.whole <= @high and not (number.whole == @high and number.has_fraction)
}

// Consumes a whole or decimal number, and any spaces after it.
fn eat_number(edit scanner: Scanner) -> Number? {
  claim follows(scanner, old scanner)

  whole = try scanner.eat_while(digits).to_int()
  var has_fraction = false
  if scanner.eat(".") or scanner.eat(",") {
    places = scanner.eat_while(digits)
    if places.is_empty() { return none }
    has_fraction = places.bytes.any(digit => digit != '0')
  }

  skip_gap(edit scanner)
  Number { whole, has_fraction }
}

fn eat_unit(edit scanner: Scanner) -> Unit? {
  claim follows(scanner, old scanner)
  claim if result is not none { ends_with_unit(eaten(scanner, old scanner)) }

  if eat_any(edit scanner, ["psi"]) { return :psi }
  if eat_any(edit scanner, ["bar"]) { return :bar }
  if eat_any(edit scanner, ["kpa"]) { :kpa } else { none }
}

fn eat_joint(edit scanner: Scanner) -> Bool {
  claim follows(scanner, old scanner)

  if not (eat_any(edit scanner, dashes) or eat_any(edit scanner, ["to"])) { return false }
  skip_gap(edit scanner)
  true
}
