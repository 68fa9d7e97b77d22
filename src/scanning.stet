// Terms for claims about what a Scanner has consumed.

import scan { Scanner }

// Whether a scanner is in the same text as an earlier one, and no nearer to its start.
pub spec fn follows(later: Scanner, earlier: Scanner) -> Bool {
  later.text == earlier.text
    and later.rest.size <= earlier.rest.size
    and later.rest.bytes == earlier.rest.bytes[earlier.rest.size - later.rest.size..]
}

// What was consumed between two positions of a scanner.
pub spec fn eaten(later: Scanner, earlier: Scanner) -> [u8] {
  earlier.rest.bytes[..max(earlier.rest.size - later.rest.size, 0)]
}

pub proof fn eaten_in_two(last: Scanner, middle: Scanner, first: Scanner) {
  require follows(last, middle), follows(middle, first)

  spec cut = eaten(middle, first).size

  claim eaten(last, first)[..cut] == eaten(middle, first)
  claim eaten(last, first)[cut..] == eaten(last, middle)
}
