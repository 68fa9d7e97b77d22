// Picks out the markings from everything that's printed on a tire.

import scan { Scanner }
import unicode
import ./codes { Code }
import ./markings
import ./phrases { Phrase }
import ./pressures { Unit }
import ./scanning { dashes, digits, eat_run, is_boundary, is_gap, skip_gap, with_hyphens }
import ./sizes { smallest_rim, widest_tire }
import ./tokens { Token, symbol }

// The markings, rim codes included, and what was skipped, each in the order that they were typed.
pub data Sidewall { markings: List<Phrase> = [], ignored: List<Text> = [] }

pub fn read(text: Str) -> Sidewall {
  // Text that's all markings is read as it is anywhere else.
  claim if is_all_markings(text) { result == Sidewall { markings: phrases.split(text) } }

  // Each marking and code is kept whole, unless the sidewall is going to be refused.
  claim every piece in cut(text) { result.accounts_for(piece) }

  pieces = cut(text)
  var sidewall = Sidewall {}
  for at, piece in pieces {
    match piece.kind {
      :markings => sidewall.markings.append(
        read_markings(
          piece.text,
          follows_word: pieces.get(at - 1)?.kind == :word,
          precedes_word: pieces.get(at + 1)?.kind == :word,
        )
      )
      :code(code) => sidewall.markings.push(Phrase { text: piece.text, tokens: [:code(code)] })
      :word | :pressure => sidewall.ignored.push(piece.text)
      :divider => {}
    }
  }

  sidewall
}

spec fn Sidewall.accounts_for(self, piece: Piece) -> Bool {
  match piece.kind {
    :markings => keeps_or_refuses(@markings, piece.text)
    :code(code) => any phrase in @markings { phrase.tokens == [:code(code)] }
    :word | :pressure => @ignored.has(piece.text)
    :divider => true
  }
}

spec fn keeps_or_refuses(found: [Phrase], text: Str) -> Bool {
  (every phrase in phrases.split(text) { found.has(phrase) })
    or any phrase in found { phrase.tokens.has(:other) }
}

// A number that stands beside a word, as in "max 35" or "Sprint 28", is made unreadable.
fn read_markings(text: Str, follows_word: Bool, precedes_word: Bool) -> List<Phrase> {
  claim keeps_or_refuses(result, text)

  bare = unicode.trim_where(text, is_gap)
  var found = phrases.split(text)
  if follows_word and edit found.first() is some(first) {
    if is_just_number(first) and bare.starts_with(first.text) { first.tokens.push(:other) }
  }

  if precedes_word and edit found.last() is some(last) {
    if is_just_number(last) and bare.ends_with(last.text) { last.tokens.push(:other) }
  }

  found
}

fn is_just_number(phrase: Phrase) -> Bool {
  phrase.tokens.size == 1 and phrase.text.char_list().last() is some(char) and is_numeral(char)
}

// Whatever isn't known to be something else is taken for markings, so it's read or refused.
type Kind = markings | code(Code) | word | pressure | divider

type Piece { kind: Kind, text: Text }

// What each kind of piece can stand for. The only digits that are skipped are a pressure's.
spec fn Kind.may_be_spelled(self, text: Str) -> Bool {
  match self {
    :markings => true
    :code(code) => Code.read(text) == code
    :word => every char in text.chars { char is not '0'..='9' }
    :pressure => pressures.ends_with_unit(text)
    :divider => text == "/" or text == "-" or text == "–"
  }
}

fn is_all_markings(text: Str) -> Bool {
  phrases.split(text).all(phrase => markings.parse(phrase.tokens) is not none)
}

fn cut(text: Str) -> List<Piece> {
  claim if is_all_markings(text) { result == [Piece { kind: :markings, text }] }
  claim result.flat_map(piece => piece.text.bytes) == text.bytes
  claim every piece in result { piece.kind.may_be_spelled(piece.text) }
  claim terminates

  // This is what makes sure that text which `identify` accepts is read the same way.
  if is_all_markings(text) { return [Piece { kind: :markings, text }] }

  var pieces = List<Piece>(), rest = text, previous: Kind? = none, follows_space = false
  while not rest.is_empty() {
    invariant pieces.flat_map(piece => piece.text.bytes) + rest.bytes == text.bytes
    invariant every piece in pieces { piece.kind.may_be_spelled(piece.text) }
    decreases rest.size

    before = if previous == :markings and pieces.last() is some(piece) {
      piece.text[..]
    } else {
      ""
    }

    (kind, typed) = first_piece(rest, before, previous, follows_space)
    rest = rest[typed.size..]
    follows_space = typed.chars.all(is_gap)
    if not follows_space {
      previous = if typed.chars.all(is_boundary) { none } else { kind }
    }

    if kind is :markings and edit pieces.last() is some(last) and last.kind is :markings {
      last.text.add(typed)
    } else {
      pieces.push(Piece { kind, text: typed })
    }
  }

  pieces
}

// Returns what the text begins with, and its kind. `previous` is the kind of what came before,
// apart from spaces, or none after a separator. `before` is its text, if it's markings.
fn first_piece(text: Str, before: Str, previous: Kind?, follows_space: Bool) -> (Kind, Str) {
  from text

  claim text.starts_with(result.1) and text.is_boundary(result.1.size)
  claim text.is_empty() or not result.1.is_empty()
  claim result.0.may_be_spelled(result.1)

  if previous == :pressure and text.starts_with("/") { return (:divider, "/") }
  if pressures.leading(text) is some(pressure) { return (:pressure, pressure) }

  var scanner = scan.new(text)
  gap = scanner.eat_chars_while(is_gap)
  if not gap.is_empty() { return (:markings, gap) }

  run = eat_run(edit scanner)
  if follows_space and dashes.has(run) and is_after_dividing_dash(scanner.rest) {
    return (:divider, run)
  }

  if run.is_empty() { return (:markings, text.first_chars(1)) }  // This is a separator.
  if code_or_word(run) is some(kind) and not may_be_in_marking(run, before, scanner.rest) {
    return (kind, run)
  }

  // Otherwise 26x1,75 psi would be a 26x1 and a pressure.
  if may_take_decimal_comma(run) and scanner.rest.bytes is [',', '0'..='9', ..] {
    _ = scanner.eat(",")
    _ = eat_run(edit scanner)
  }

  (:markings, scanner.text_since(0))
}

// Whether this is a space, a whole number, an x and a width. The X of "28 - 622 X-King" isn't one.
fn is_after_dividing_dash(text: Str) -> Bool {
  var scanner = scan.new(text)
  if scanner.eat_chars_while(is_gap).is_empty() or scanner.eat_while(digits).is_empty() {
    return false
  }

  skip_gap(edit scanner)
  scanner.next().map(symbol) == :times and may_begin_with_number(scanner.rest)
}

// A fraction or a decimal can't take one, and nor can a marking's rim, as in 37-622,85 psi.
fn may_take_decimal_comma(run: Str) -> Bool {
  head = run.trim_end_chars(digits)
  head.is_empty() or (1 <= run.size - head.size <= 2 and head.bytes is not [.., '/' | '.'])
}

fn code_or_word(run: Str) -> Kind? {
  if Code.read(run) is some(code) { return :code(code) }
  if is_word(run) { :word } else { none }
}

fn is_word(run: Str) -> Bool {
  // A byte that wasn't UTF-8 may have been a fraction.
  if run.chars.any(char => is_numeral(char) or char == '\u{fffd}') { return false }

  // Punctuation divides names, apart from the dash of sew-up.
  names = with_hyphens(run).lower_ascii().replace("sew-up", "sewup")
  run.char_list().count(unicode.is_letter) >= 2
    and not unicode.split_where(names, char => not unicode.is_letter(char)).any(is_never_skipped)
}

// A tubular needs another kind of rim, and a unit belongs to a number.
fn is_never_skipped(name: Str) -> Bool {
  name is "tubular" | "tubulars" | "sewup" | "boyau" | "tubolare" | "mm"
    or Unit.from_name(name) is not none
}

// A digit, or a sign such as ⅜.
fn is_numeral(char: Char) -> Bool {
  char.is_digit() or unicode.category(char) is :decimal_number | :other_number
}

// Whether this has a meaning where it stands, as ISO622 does, and the Cx of 700 Cx 28.
fn may_be_in_marking(run: Str, before: Str, after: Str) -> Bool {
  // Nothing tells the B of 650 x 35 B/TL from the start of a word, so it's left to be refused.
  if begins_with_lone_letter(run) and awaits_letter(before) { return true }

  // A marking that's whole has no place for these, so the CX of 700x23C CX is a word.
  if run.lower_ascii() is "ax" | "bx" | "cx" | "dx" and ends_with_whole_marking(before) {
    return false
  }

  // Otherwise any number will do in place of the marking.
  lead = if before.is_empty() { "" } else { "1 " }
  var previous: Token = :separator
  for token in token_kinds("{lead}{run}") {
    if not may_follow(previous, token) { return false }
    previous = token
  }

  previous is not :times | :dash or may_begin_with_number(after)
}

fn may_follow(previous: Token, token: Token) -> Bool {
  match token {
    :letter(_) => previous.is_value()
    :times | :dash => previous.is_value() or previous is :letter(_)
    else => token is not :other
  }
}

// Whether punctuation joins a letter from A to D to the rest, as in B/TL.
fn begins_with_lone_letter(run: Str) -> Bool {
  [first, second, ..] = run.char_list() else return false
  is_french_letter(first) and unicode.is_punctuation_or_symbol(second)
}

fn is_french_letter(char: Char) -> Bool { symbol(char) is :letter(_) }

// Whether the text ends with a French marking that has no letter, and then only spaces. The marking
// may be worn, as 650 x ? and ? x 35 are.
fn awaits_letter(text: Str) -> Bool {
  phrase = last_phrase(text) else return false

  // A phrase's text leaves out any ETRTO or ISO after it.
  (bare, _) = unicode.split_suffix_where(text, is_gap)
  if not bare.ends_with(phrase.text.last_bytes(1)) { return false }
  match markings.parse(phrase.tokens) {
    some(:french(french)) => french.letter is none
    some(:lone(lone)) => match phrase.tokens {
      [_, :times, :worn] => lone.number >= smallest_rim
      [:worn, :times, _] => lone.number <= widest_tire
      else => false
    }
    else => false
  }
}

fn ends_with_whole_marking(text: Str) -> Bool {
  phrase = last_phrase(text) else return false
  match markings.parse_unworn(phrase.tokens) {
    some(:metric(_)) => true
    some(:french(french)) => french.width is not none and french.letter is not none
    some(:inch(inch)) => not inch.widths.is_empty()
    else => false
  }
}

// No marking has two letters, so this only reads back that far, which keeps a long line fast.
fn last_phrase(text: Str) -> Phrase? {
  var start = text.size
  for _ in 0..2 {
    start = text.bytes[..start].find_last_where(byte => is_french_letter(Char(byte))) else 0
  }

  phrases.split(text.last_bytes(text.size - start)).last()
}

fn may_begin_with_number(text: Str) -> Bool {
  var scanner = scan.new(text)
  skip_gap(edit scanner)
  run = eat_run(edit scanner)

  // ETRTO and ISO have no tokens, and a number may follow them.
  not run.is_empty() and (token_kinds(run).first()?.is_value() else true)
}

// Only the tokens' kinds are right. A 0 is read as a 1, since it may be the start of 0,90.
fn token_kinds(run: Str) -> List<Token> { phrases.tokens_of(run.replace("0", "1")) }
