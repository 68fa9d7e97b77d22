// Cuts everything that's printed on a tire into pieces, and picks out its markings.

import scan { Scanner }
import unicode
import ./codes { Code }
import ./marking_parts { may_be_in_marking, may_begin_with_number }
import ./markings
import ./phrases { Phrase }
import ./pressures
import ./scanning { dashes, digits, eat_run, is_gap, is_separator, last_char, skip_gap }
import ./tokens { symbol }
import ./words { is_numeral, is_word }

// The markings, rim codes included, and what was skipped, each in the order that they were typed.
pub data Sidewall { markings: List<Phrase> = [], ignored: List<Text> = [] }

pub fn read(text: Str) -> Sidewall {
  // Text that's all markings is read as it is anywhere else.
  claim if is_all_markings(text) { result == Sidewall { markings: phrases.split(text) } }

  // Each marking and code is kept whole, unless the sidewall is going to be refused.
  claim every piece in cut(text) { result.accounts_for(piece) }

  pieces = cut(text)
  var sidewall = Sidewall {}
  for at, piece in pieces {
    match piece.kind {
      :markings => sidewall.markings.append(
        read_markings(
          piece.text,
          follows_word: pieces.get(at - 1)?.kind == :word,
          precedes_word: pieces.get(at + 1)?.kind == :word,
        )
      )
      :code(code) => sidewall.markings.push(Phrase { text: piece.text, tokens: [:code(code)] })
      :word | :pressure => sidewall.ignored.push(piece.text)
      :divider => {}
    }
  }

  sidewall
}

spec fn Sidewall.accounts_for(self, piece: Piece) -> Bool {
  match piece.kind {
    :markings => keeps_or_refuses(@markings, piece.text)
    :code(code) => any phrase in @markings { phrase.tokens == [:code(code)] }
    :word | :pressure => @ignored.has(piece.text)
    :divider => true
  }
}

spec fn keeps_or_refuses(found: [Phrase], text: Str) -> Bool {
  (every phrase in phrases.split(text) { found.has(phrase) })
    or any phrase in found { phrase.tokens.has(:other) }
}

// A number that stands beside a word, as in "max 35" or "Sprint 28", is made unreadable.
fn read_markings(text: Str, follows_word: Bool, precedes_word: Bool) -> List<Phrase> {
  claim keeps_or_refuses(result, text)

  bare = unicode.trim_where(text, is_gap)
  var found = phrases.split(text)
  if follows_word and edit found.first() is some(first) {
    if is_just_number(first) and bare.starts_with(first.text) { first.tokens.push(:other) }
  }

  if precedes_word and edit found.last() is some(last) {
    if is_just_number(last) and bare.ends_with(last.text) { last.tokens.push(:other) }
  }

  found
}

fn is_just_number(phrase: Phrase) -> Bool {
  phrase.tokens.size == 1 and last_char(phrase.text) is some(char) and is_numeral(char)
}

// Whatever isn't known to be something else is taken for markings, so it's read or refused.
// That includes spaces and separators, and no two pieces of markings are side by side.
type Kind = markings | code(Code) | word | pressure | divider

type Piece { kind: Kind, text: Text }

// What each kind of piece can stand for. The only digits that are skipped are a pressure's.
spec fn Kind.may_be_spelled(self, text: Str) -> Bool {
  match self {
    :markings => true
    :code(code) => Code.read(text) == code
    :word => every char in text.chars { char is not '0'..='9' }
    :pressure => pressures.ends_with_unit(text)
    :divider => text == "/" or text == "-" or text == "–"
  }
}

fn is_all_markings(text: Str) -> Bool {
  phrases.split(text).all(phrase => markings.parse(phrase.tokens) is not none)
}

fn cut(text: Str) -> List<Piece> {
  claim if is_all_markings(text) { result == [Piece { kind: :markings, text }] }
  claim result.flat_map(piece => piece.text.bytes) == text.bytes
  claim every piece in result { piece.kind.may_be_spelled(piece.text) }
  claim terminates

  // This is what makes sure that text which `identify` accepts is read the same way.
  if is_all_markings(text) { return [Piece { kind: :markings, text }] }

  var pieces = List<Piece>(), rest = text
  while not rest.is_empty() {
    invariant pieces.flat_map(piece => piece.text.bytes) + rest.bytes == text.bytes
    invariant every piece in pieces { piece.kind.may_be_spelled(piece.text) }
    decreases rest.size

    (kind, typed) = first_piece(rest, pieces)
    rest = rest[typed.size..]
    if kind is :markings and edit pieces.last() is some(last) and last.kind is :markings {
      last.text.add(typed)
    } else {
      pieces.push(Piece { kind, text: typed })
    }
  }

  pieces
}

// Returns what the text begins with, and its kind, which may depend on the pieces before it.
fn first_piece(text: Str, earlier: [Piece]) -> (Kind, Str) {
  from text

  claim text.starts_with(result.1) and text.is_boundary(result.1.size)
  claim text.is_empty() or not result.1.is_empty()
  claim result.0.may_be_spelled(result.1)

  if text.starts_with("/") and neighbor(earlier)?.kind == :pressure { return (:divider, "/") }
  if pressures.leading(text) is some(pressure) { return (:pressure, pressure) }

  var scanner = scan.new(text)
  gap = scanner.eat_chars_while(is_gap)
  if not gap.is_empty() { return (:markings, gap) }

  run = eat_run(edit scanner)
  if run.is_empty() { return (:markings, text.first_chars(1)) }  // This is a separator.
  if dashes.has(run) and ends_with_gap(earlier) and is_after_dividing_dash(scanner.rest) {
    return (:divider, run)
  }

  before = neighboring_markings(earlier)
  if is_word(run, before, scanner.rest) { return (:word, run) }
  if Code.read(run) is some(code)
      and not may_be_in_marking(run, follows_marking: not before.is_empty(), scanner.rest) {
    return (:code(code), run)
  }

  // Otherwise 26x1,75 psi would be a 26x1 and a pressure.
  if may_take_decimal_comma(run) and scanner.rest.bytes is [',', '0'..='9', ..] {
    _ = scanner.eat(",")
    _ = eat_run(edit scanner)
  }

  (:markings, scanner.text_since(0))
}

// The last piece that isn't just spaces, unless a separator has ended it.
fn neighbor(earlier: [Piece]) -> read Piece? {
  last = try earlier.last()
  (bare, _) = unicode.split_suffix_where(last.text, is_gap)
  char = last_char(bare) else return earlier.get(earlier.size - 2)
  if is_separator(char) { none } else { last }
}

// The neighbor's text if it's markings, and otherwise nothing.
fn neighboring_markings(earlier: [Piece]) -> Str {
  if neighbor(earlier) is some(piece) and piece.kind is :markings { piece.text } else { "" }
}

fn ends_with_gap(earlier: [Piece]) -> Bool {
  earlier.last() is some(piece) and last_char(piece.text) is some(char) and is_gap(char)
}

// Whether this is a space, a whole number, an x and a width. The X of "28 - 622 X-King" isn't one.
fn is_after_dividing_dash(text: Str) -> Bool {
  var scanner = scan.new(text)
  if scanner.eat_chars_while(is_gap).is_empty() or scanner.eat_while(digits).is_empty() {
    return false
  }

  skip_gap(edit scanner)
  scanner.next().map(symbol) == :times and may_begin_with_number(scanner.rest)
}

// A fraction or a decimal can't take one, and nor can a marking's rim, as in 37-622,85 psi.
fn may_take_decimal_comma(run: Str) -> Bool {
  head = run.trim_end_chars(digits)
  head.is_empty() or (1 <= run.size - head.size <= 2 and head.bytes is not [.., '/' | '.'])
}
