// Reads what a volunteer typed as tokens, which are the numbers, letters and signs of markings.

import scan { Scanner }
import ./codes { Code }
import ./inches { InchMeasure }
import ./scanning { eat_any, eaten, follows, is_dash, is_gap, is_separator }
import ./sizes { Millimeters }

// In a French size it's the letter that settles the rim, so 650A, 650B and 650C all differ.
pub type Letter = a | b | c | d

pub type Token =
  | number(Millimeters)  // This has no unit, so its place in the marking may make it inches.
  | millimeters(Millimeters)
  | inches(InchMeasure)
  | worn  // A ? stands for a number that can't be read.
  | letter(Letter)
  | times
  | dash
  | slash
  | separator
  | code(Code)  // Only a sidewall has these.
  | other       // No marking has one of these, so its phrase will be refused.

pub fn Token.as_millimeters(self) -> Millimeters? {
  claim every value: Millimeters {
    (result == value) == (self == :number(value) or self == :millimeters(value))
  }

  if self is :number(value) | :millimeters(value) { value } else { none }
}

// Whether the token is this many inches, in this notation.
pub spec fn Token.is_measure(self, measure: InchMeasure) -> Bool {
  self == :inches(measure)
    or (self is :number(value)
      and measure.notation is :whole
      and measure.value.units == value * 10_000)
}

pub fn Token.as_inches(self) -> InchMeasure? {
  claim if result is some(measure) { @is_measure(measure) }

  match self {
    :number(value) => inches.whole(value)
    :inches(measure) => measure
    else => none
  }
}

pub fn Token.is_value(self) -> Bool { self is :number(_) | :millimeters(_) | :inches(_) | :worn }

// A token as it was typed.
pub data Lexeme { token: Token, text: Text, follows_space: Bool }

// Spaces within a line, or the name of the metric standard.
spec fn is_filler(piece: Str) -> Bool {
  (every char in piece.chars { char.is_space() and char != '\n' })
    or piece.equals_no_case_ascii("etrto")
    or piece.equals_no_case_ascii("etrto:")
    or piece.equals_no_case_ascii("iso")
    or piece.equals_no_case_ascii("iso:")
}

// Whether the text up to `end` is the lexemes, in order, with nothing but filler around them.
pub spec fn is_made_of(text: Str, end: Int, lexemes: [Lexeme]) -> Bool {
  decreases end

  if end <= 0 { return lexemes.is_empty() }
  any start in 0..end {
    text.slice(start, end) is some(piece)
      and ((is_filler(piece) and is_made_of(text, start, lexemes))
        or (lexemes.last() is some(lexeme)
          and lexeme.text == piece
          and is_made_of(text, start, lexemes[..lexemes.size - 1])))
  }
}

pub fn read_lexemes(text: Str) -> List<Lexeme> {
  claim is_made_of(text, text.size, result)
  claim every lexeme in result { lexeme.token.may_be_spelled(lexeme.text) }
  claim terminates

  var scanner = scan.new(text), lexemes = List<Lexeme>(), follows_space = false
  while not scanner.is_at_end() {
    invariant scanner.text == text and scanner.rest.bytes == text.bytes[scanner.offset()..]
    invariant is_made_of(text, scanner.offset(), lexemes)
    decreases scanner.remaining()

    start = scanner.offset()
    if eat_filler(edit scanner) {
      prove text.slice(start, scanner.offset()) is some(piece) and is_filler(piece)
      follows_space = true
      continue
    }

    token = eat_token(edit scanner)
    prove text.slice(start, scanner.offset()) is some(piece) and piece == scanner.text_since(start)
    lexemes.push(Lexeme { token, text: scanner.text_since(start), follows_space })
    follows_space = false
  }

  lexemes
}

// No other word is skipped, since one such as "S-6" or "tubular" can change which rim is meant.
fn eat_filler(edit scanner: Scanner) -> Bool {
  claim follows(scanner, old scanner)
  claim result == (scanner.remaining() < old scanner.remaining())
  claim (old scanner).rest.slice(0, old scanner.remaining() - scanner.remaining()) is some(piece)
    and is_filler(piece)

  if scanner.peek() is some(char) and is_gap(char) {
    _ = scanner.next()
    return true
  }

  eat_any(edit scanner, ["etrto:", "etrto", "iso:", "iso"])
}

// What each token can stand for. This repeats `symbol` on purpose, so that a slip there is caught.
pub spec fn Token.may_be_spelled(self, piece: [u8]) -> Bool {
  match self {
    :number(value) => piece.parse_digits(10) == value
    :millimeters(value) => any end in 0..piece.size {
      piece[..end].parse_digits(10) == value
        and (piece[end..].equals_no_case_ascii("mm") or piece[end..].equals_no_case_ascii(" mm"))
    }
    :inches(measure) => any end in 0..=piece.size {
      inches.notation_of(piece[..end]) == measure.notation
        and (end == piece.size or is_inch_mark(piece[end..]))
    }
    :worn => piece == "?"
    :letter(:a) => piece is ['A' | 'a']
    :letter(:b) => piece is ['B' | 'b']
    :letter(:c) => piece is ['C' | 'c']
    :letter(:d) => piece is ['D' | 'd']
    :times => piece is ['x' | 'X' | '*'] or piece == "×"
    :dash => piece == "-" or piece == "–"
    :slash => piece == "/"
    :separator => piece is [';' | ',' | '(' | ')' | '\n']
    :code(_) => false
    :other => true
  }
}

spec fn is_inch_mark(piece: [u8]) -> Bool {
  piece == "\"" or piece == "''" or piece == "”" or piece == "\u{2033}"
}

fn eat_token(edit scanner: Scanner) -> Token {
  claim follows(scanner, old scanner)
  claim scanner.remaining() < old scanner.remaining() or (old scanner).is_at_end()
  claim result.may_be_spelled(eaten(scanner, old scanner))

  if inches.eat_misspelled_fraction(edit scanner) { return :other }
  if inches.eat_measure(edit scanner) is some(measure) {
    spec after_number = scanner
    _ = eat_inch_mark(edit scanner)
    proof scanning.eaten_in_two(scanner, after_number, old scanner)
    return :inches(measure)
  }

  digits = scanner.eat_while(scanning.digits)
  if digits.is_empty() { return scanner.next().map(symbol) else :other }

  // Without this, 26 x 1,00571 would be 26 x 1 and 571, since it has too many places for a decimal.
  if digits.size > 3 { return :other }
  value = Millimeters.read(digits) else return :other
  spec after_digits = scanner
  prove eaten(scanner, old scanner) == digits.bytes
  if eat_any(edit scanner, ["mm", " mm"]) { return :millimeters(value) }
  if not eat_inch_mark(edit scanner) { return :number(value) }
  prove inches.notation_of(digits) is :whole
  proof scanning.eaten_in_two(scanner, after_digits, old scanner)
  :inches(inches.whole(value) else return :other)
}

// The token that a character is by itself.
pub fn symbol(char: Char) -> Token {
  match char {
    'x' | 'X' | '×' | '*' => :times
    '/' => :slash
    '?' => :worn
    'a' | 'A' => :letter(:a)
    'b' | 'B' => :letter(:b)
    'c' | 'C' => :letter(:c)
    'd' | 'D' => :letter(:d)
    _ if is_dash(char) => :dash
    _ if is_separator(char) => :separator
    else => :other
  }
}

pub fn is_french_letter(char: Char) -> Bool { symbol(char) is :letter(_) }

fn eat_inch_mark(edit scanner: Scanner) -> Bool {
  claim follows(scanner, old scanner)
  claim if result {
    is_inch_mark(eaten(scanner, old scanner))
  } else {
    scanner.remaining() == old scanner.remaining()
  }

  eat_any(edit scanner, ["\"", "''", "”", "\u{2033}"])
}
