// The basics of reading typed text, and terms for claims about what a Scanner has consumed.

import scan { Scanner }

pub const digits = ascii_set("0123456789")

// A hyphen and an en dash, which mean the same.
pub const dashes: [Str] = ["-", "–"]

pub fn is_dash(char: Char) -> Bool { char is '-' | '–' }

pub fn with_hyphens(text: Str) -> Text { text.replace("–", "-") }

// A space within a line.
pub fn is_gap(char: Char) -> Bool { char.is_space() and char != '\n' }

pub fn is_separator(char: Char) -> Bool { char is ';' | ',' | '(' | ')' | '\n' }

// A space or a separator, which sets off a word, a pressure or a code on a sidewall.
pub fn is_boundary(char: Char) -> Bool { char.is_space() or is_separator(char) }

pub fn last_char(text: Str) -> Char? {
  var rest = text
  rest.next_back()
}

pub inline fn skip_gap(edit scanner: Scanner) {
  claim follows(scanner, old scanner)

  _ = scanner.eat_chars_while(is_gap)
}

// Consumes a run, which is everything up to the next space or separator.
pub fn eat_run(edit scanner: Scanner) -> Str {
  scanner.eat_chars_while(char => not is_boundary(char))
}

// Consumes the first of the spellings that comes next, in either case.
pub fn eat_any(edit scanner: Scanner, spellings: [Str]) -> Bool {
  for spelling in spellings {
    next = scanner.rest.first_bytes(spelling.size)
    if next.equals_no_case_ascii(spelling) { return scanner.eat(next) }
  }

  false
}

// Whether a scanner is in the same text as an earlier one, and no nearer to its start.
pub spec fn follows(later: Scanner, earlier: Scanner) -> Bool {
  later.text == earlier.text
    and later.rest.size <= earlier.rest.size
    and later.rest.bytes == earlier.rest.bytes[earlier.rest.size - later.rest.size..]
}

// What was consumed between two positions of a scanner.
pub spec fn eaten(later: Scanner, earlier: Scanner) -> [u8] {
  earlier.rest.bytes[..max(earlier.rest.size - later.rest.size, 0)]
}

pub proof fn eaten_in_two(last: Scanner, middle: Scanner, first: Scanner) {
  require follows(last, middle), follows(middle, first)

  spec cut = eaten(middle, first).size

  claim eaten(last, first)[..cut] == eaten(middle, first)
  claim eaten(last, first)[cut..] == eaten(last, middle)
}
