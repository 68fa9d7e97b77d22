// Splits what a volunteer typed into phrases, one for each marking, and those into tokens.

import scan { Scanner }
import ./codes { Code }
import ./inches { FourPlaces, InchMeasure }
import ./scanning { eat_any, eaten, follows, is_dash, is_gap, is_separator }
import ./sizes { Millimeters, widest_tire }

// In a French size it's the letter that settles the rim, so 650A, 650B and 650C all differ.
pub type Letter = a | b | c | d

pub type Token =
  | number(Millimeters)  // This has no unit, so its place in the marking may make it inches.
  | millimeters(Millimeters)
  | inches(InchMeasure)
  | worn  // A ? stands for a number that can't be read.
  | letter(Letter)
  | times
  | dash
  | slash
  | separator
  | code(Code)  // Only a sidewall has these.
  | other       // No marking has one of these, so its phrase will be refused.

pub fn Token.as_millimeters(self) -> Millimeters? {
  claim every value: Millimeters {
    (result == value) == (self == :number(value) or self == :millimeters(value))
  }

  if self is :number(value) | :millimeters(value) { value } else { none }
}

// Whether the token is this many inches, in this notation.
pub spec fn Token.is_measure(self, measure: InchMeasure) -> Bool {
  self == :inches(measure)
    or (self is :number(value)
      and measure.notation is :whole
      and measure.value.units == value * 10_000)
}

pub fn Token.as_inches(self) -> InchMeasure? {
  claim if result is some(measure) { @is_measure(measure) }

  match self {
    :number(value) => inches.whole(value)
    :inches(measure) => measure
    else => none
  }
}

pub fn Token.is_value(self) -> Bool { self is :number(_) | :millimeters(_) | :inches(_) | :worn }

pub data Phrase { text: Text = "", tokens: List<Token> = [] }

// Whether the phrases hold all of the text, apart from filler and what divides markings.
pub spec fn skip_nothing(phrases: [Phrase], text: Str) -> Bool {
  words = read_words(text)
  is_made_of(text, text.size, words)
    and (every word in words { word.token.may_be_spelled(word.text) })
    and are_grouped_into(words.map(word => word.token), phrases)
}

// Whether the tokens are the phrases', in order, with only separators and slashes between phrases.
spec fn are_grouped_into(tokens: [Token], phrases: [Phrase]) -> Bool {
  decreases tokens.size

  last = tokens.last() else return phrases.is_empty()
  if last is :separator | :slash and are_grouped_into(tokens[..tokens.size - 1], phrases) {
    return true
  }

  phrase = phrases.last() else return false
  start = tokens.size - phrase.tokens.size
  0 <= start < tokens.size
    and tokens[start..] == phrase.tokens
    and are_grouped_into(tokens[..start], phrases[..phrases.size - 1])
}

pub fn split(text: Str) -> List<Phrase> {
  claim skip_nothing(result, text)

  words = read_words(text)
  spec tokens = words.map(word => word.token)
  var phrases = List<Phrase>(), phrase = Phrase {}, is_lone_number = true
  for at, word in words {
    spec start = at - phrase.tokens.size

    invariant start >= 0 and phrase.tokens == tokens[start..at]
    invariant are_grouped_into(tokens[..start], phrases)

    // A lone number stays with what follows, since "25 32-622" may be a mistyped 25/32-622.
    may_end = not is_lone_number and phrase.tokens.last() is not some(:times | :dash | :slash)
    ends_here = (word.token is :separator and not may_be_decimal_comma(phrase, words[at..]))
      or (may_end and leads_to_marking(words[at..]) and not may_cut_range(words[..at], words[at..]))
    if ends_here {
      if not phrase.tokens.is_empty() { phrases.push(replace(edit phrase, Phrase {})) }
      is_lone_number = true
      if not word.token.is_value() { continue }
    }

    if word.follows_space and not phrase.tokens.is_empty() { phrase.text.add(" ") }
    phrase.text.add(word.text)
    phrase.tokens.push(word.token)
    if word.token is :times | :dash | :letter(_) { is_lone_number = false }
  }

  if not phrase.tokens.is_empty() { phrases.push(phrase) }
  phrases
}

// Whether the words begin with a comma between one digit and a number that stands alone, as in
// 20 x 2, 20. That may be 20 x 2,20, so it mustn't leave 20 x 2 standing.
fn may_be_decimal_comma(before: Phrase, words: [Word]) -> Bool {
  [comma, places, ..] = words else return false
  before.tokens.last() is some(:number(1..=9))
    and comma.text == ","
    and places.token is :number(_) | :inches(InchMeasure { notation: :whole, .. })
    and words.get(2)?.token is not some(:times | :dash | :slash | :letter(_))
}

// Whether these begin with a space or a slash, and then a new marking. After a slash, a number and
// a letter are the end of a range, as in 700x25/32C.
fn leads_to_marking(words: [Word]) -> Bool {
  match words {
    // This is a mistyped fraction, as in 26 x 1 3/9, which mustn't leave 26 x 1 standing.
    [first, second, ..] if first.token is :number(1..=9) and second.token is :slash => false
    [first, second, third, ..] if first.token is :slash =>
      second.token.is_value() and third.token is :times | :dash
    [first, second, ..] if first.follows_space =>
      first.token.is_value() and second.token is :times | :dash | :slash | :letter(_)
    else => false
  }
}

// Whether the number before this slash may begin the next marking, as the second 28 does in
// 700x28C/28/47-622. It can't if only this slash is set off by a space, as in 700x18/25 / 27 x 1.
fn may_cut_range(before: [Word], words: [Word]) -> Bool {
  [.., earlier, low] = before else return false
  [slash, high, ..] = words else return false
  earlier.token is :slash
    and slash.token is :slash
    and (earlier.follows_space or not slash.follows_space)
    and may_begin_marking(low.token, high.token)
}

// Whether these could be a tube's widths in millimeters, or its diameters in inches.
fn may_begin_marking(low: Token, high: Token) -> Bool {
  first = low.as_millimeters() else return false
  if first < 10 { return false }
  if high is :inches(last) { return FourPlaces(first) < last.value }
  high.as_millimeters() is some(last) and first < last <= widest_tire
}

type Word { token: Token, text: Text, follows_space: Bool }

// Spaces within a line, or the name of the metric standard.
spec fn is_filler(piece: Str) -> Bool {
  (every char in piece.chars { char.is_space() and char != '\n' })
    or piece.equals_no_case_ascii("etrto")
    or piece.equals_no_case_ascii("etrto:")
    or piece.equals_no_case_ascii("iso")
    or piece.equals_no_case_ascii("iso:")
}

// Whether the text up to `end` is the words, in order, with nothing but filler around them.
spec fn is_made_of(text: Str, end: Int, words: [Word]) -> Bool {
  decreases end

  if end <= 0 { return words.is_empty() }
  any start in 0..end {
    text.slice(start, end) is some(piece)
      and ((is_filler(piece) and is_made_of(text, start, words))
        or (words.last() is some(word)
          and word.text == piece
          and is_made_of(text, start, words[..words.size - 1])))
  }
}

fn read_words(text: Str) -> List<Word> {
  claim is_made_of(text, text.size, result)
  claim every word in result { word.token.may_be_spelled(word.text) }
  claim terminates

  var scanner = scan.new(text), words = List<Word>(), follows_space = false
  while not scanner.is_at_end() {
    invariant scanner.text == text and scanner.rest.bytes == text.bytes[scanner.offset()..]
    invariant is_made_of(text, scanner.offset(), words)
    decreases scanner.remaining()

    start = scanner.offset()
    if eat_filler(edit scanner) {
      prove text.slice(start, scanner.offset()) is some(piece) and is_filler(piece)
      follows_space = true
      continue
    }

    token = eat_token(edit scanner)
    prove text.slice(start, scanner.offset()) is some(piece) and piece == scanner.text_since(start)
    words.push(Word { token, text: scanner.text_since(start), follows_space })
    follows_space = false
  }

  words
}

// No other word is skipped, since one such as "S-6" or "tubular" can change which rim is meant.
fn eat_filler(edit scanner: Scanner) -> Bool {
  claim follows(scanner, old scanner)
  claim result == (scanner.remaining() < old scanner.remaining())
  claim (old scanner).rest.slice(0, old scanner.remaining() - scanner.remaining()) is some(piece)
    and is_filler(piece)

  if scanner.peek() is some(char) and is_gap(char) {
    _ = scanner.next()
    return true
  }

  eat_any(edit scanner, ["etrto:", "etrto", "iso:", "iso"])
}

// What each token can stand for. This repeats `symbol` on purpose, so that a slip there is caught.
spec fn Token.may_be_spelled(self, piece: [u8]) -> Bool {
  match self {
    :number(value) => piece.parse_digits(10) == value
    :millimeters(value) => any end in 0..piece.size {
      piece[..end].parse_digits(10) == value
        and (piece[end..].equals_no_case_ascii("mm") or piece[end..].equals_no_case_ascii(" mm"))
    }
    :inches(measure) => any end in 0..=piece.size {
      inches.notation_of(piece[..end]) == measure.notation
        and (end == piece.size or is_inch_mark(piece[end..]))
    }
    :worn => piece == "?"
    :letter(:a) => piece is ['A' | 'a']
    :letter(:b) => piece is ['B' | 'b']
    :letter(:c) => piece is ['C' | 'c']
    :letter(:d) => piece is ['D' | 'd']
    :times => piece is ['x' | 'X' | '*'] or piece == "×"
    :dash => piece == "-" or piece == "–"
    :slash => piece == "/"
    :separator => piece is [';' | ',' | '(' | ')' | '\n']
    :code(_) => false
    :other => true
  }
}

spec fn is_inch_mark(piece: [u8]) -> Bool {
  piece == "\"" or piece == "''" or piece == "”" or piece == "\u{2033}"
}

fn eat_token(edit scanner: Scanner) -> Token {
  claim follows(scanner, old scanner)
  claim scanner.remaining() < old scanner.remaining() or (old scanner).is_at_end()
  claim result.may_be_spelled(eaten(scanner, old scanner))

  if inches.eat_misspelled_fraction(edit scanner) { return :other }
  if inches.eat_measure(edit scanner) is some(measure) {
    spec after_number = scanner
    _ = eat_inch_mark(edit scanner)
    proof scanning.eaten_in_two(scanner, after_number, old scanner)
    return :inches(measure)
  }

  digits = scanner.eat_while(scanning.digits)
  if digits.is_empty() { return scanner.next().map(symbol) else :other }

  // Without this, 26 x 1,00571 would be 26 x 1 and 571, since it has too many places for a decimal.
  if digits.size > 3 { return :other }
  value = Millimeters.read(digits) else return :other
  spec after_digits = scanner
  prove eaten(scanner, old scanner) == digits.bytes
  if eat_any(edit scanner, ["mm", " mm"]) { return :millimeters(value) }
  if not eat_inch_mark(edit scanner) { return :number(value) }
  prove inches.notation_of(digits) is :whole
  proof scanning.eaten_in_two(scanner, after_digits, old scanner)
  :inches(inches.whole(value) else return :other)
}

// The token that a character is by itself.
pub fn symbol(char: Char) -> Token {
  match char {
    'x' | 'X' | '×' | '*' => :times
    '/' => :slash
    '?' => :worn
    'a' | 'A' => :letter(:a)
    'b' | 'B' => :letter(:b)
    'c' | 'C' => :letter(:c)
    'd' | 'D' => :letter(:d)
    _ if is_dash(char) => :dash
    _ if is_separator(char) => :separator
    else => :other
  }
}

fn eat_inch_mark(edit scanner: Scanner) -> Bool {
  claim follows(scanner, old scanner)
  claim if result {
    is_inch_mark(eaten(scanner, old scanner))
  } else {
    scanner.remaining() == old scanner.remaining()
  }

  eat_any(edit scanner, ["\"", "''", "”", "\u{2033}"])
}
