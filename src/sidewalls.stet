// Picks out the markings from everything that's printed on a tire.

import scan
import unicode
import ./inches { is_gap }
import ./markings
import ./phrases { Phrase, Token }

// The markings, and what was skipped, each in the order that they were typed.
pub data Sidewall { markings: List<Phrase> = [], ignored: List<Text> = [] }

pub fn read(text: Str) -> Sidewall {
  pieces = cut(text)
  var sidewall = Sidewall {}
  for at, piece in pieces {
    match piece.kind {
      :markings => sidewall.markings.append(
        read_markings(
          piece.text,
          follows_word: pieces.get(at - 1)?.kind == :word,
          precedes_word: pieces.get(at + 1)?.kind == :word,
        )
      )
      :word => sidewall.ignored.push(piece.text)
    }
  }

  sidewall
}

// A number that stands beside a word, as in "max 35" or "Sprint 28", is made unreadable.
fn read_markings(text: Str, follows_word: Bool, precedes_word: Bool) -> List<Phrase> {
  bare = unicode.trim_where(text, is_gap)
  var found = phrases.split(text)
  if follows_word and edit found.first() is some(first) {
    if is_just_number(first) and bare.starts_with(first.text) { first.tokens.push(:other) }
  }

  if precedes_word and edit found.last() is some(last) {
    if is_just_number(last) and bare.ends_with(last.text) { last.tokens.push(:other) }
  }

  found
}

fn is_just_number(phrase: Phrase) -> Bool {
  phrase.tokens.size == 1 and phrase.text.char_list().last() is some(char) and is_numeral(char)
}

// Whatever isn't known to be something else is taken for markings, so it's read or refused.
type Kind = markings | word

type Piece { kind: Kind, text: Text }

fn cut(text: Str) -> List<Piece> {
  // This is what makes sure that text which `identify` accepts is read the same way.
  if phrases.split(text).all(phrase => markings.parse(phrase.tokens) is not none) {
    return [Piece { kind: :markings, text }]
  }

  var pieces = List<Piece>(), rest = text, follows_marking = false
  while not rest.is_empty() {
    (kind, size) = measure_piece(rest, follows_marking)
    typed = rest.first_bytes(size)
    rest = rest[typed.size..]
    if not typed.chars.all(is_gap) {
      follows_marking = kind is :markings and not typed.chars.any(phrases.is_boundary)
    }

    if kind is :markings and edit pieces.last() is some(last) and last.kind is :markings {
      last.text.add(typed)
    } else {
      pieces.push(Piece { kind, text: typed })
    }
  }

  pieces
}

// Returns the kind and size of what the text begins with.
fn measure_piece(text: Str, follows_marking: Bool) -> (Kind, Size) {
  var scanner = scan.new(text)
  if not scanner.eat_chars_while(phrases.is_boundary).is_empty() {
    return (:markings, scanner.offset())
  }

  run = scanner.eat_chars_while(char => not phrases.is_boundary(char))
  if is_word(run) and not may_be_in_marking(run, follows_marking, scanner.rest) {
    return (:word, run.size)
  }

  (:markings, run.size)
}

// The first is for another kind of rim, and the others are units, which belong to a number.
const never_skipped: List<Text> = ["tubular", "mm", "psi", "bar", "kpa"]

fn is_word(run: Str) -> Bool {
  // A byte that wasn't UTF-8 may have been a fraction.
  if run.chars.any(char => is_numeral(char) or char == '\u{fffd}') { return false }

  chars = run.lower_ascii().char_list()
  chars.count(unicode.is_letter) >= 2
    and not chars
      .split_where(char => not unicode.is_letter(char))
      .any(letters => never_skipped.any(word => word.char_list() == letters))
}

// A digit, or a sign such as ⅜.
fn is_numeral(char: Char) -> Bool { unicode.category(char) is :decimal_number | :other_number }

// Whether this has a meaning where it stands, as ETRTO does, and the Cx of 700 Cx 28.
fn may_be_in_marking(run: Str, follows_marking: Bool, after: Str) -> Bool {
  // Any number will do in place of the marking.
  tokens = tokens_of(if follows_marking { "1 {run}" } else { "{run}" })
  var previous: Token = :separator
  for token in tokens {
    if not may_follow(previous, token) { return false }
    previous = token
  }

  previous is not :times | :dash or may_begin_with_number(after)
}

fn may_follow(previous: Token, token: Token) -> Bool {
  match token {
    :letter(_) => previous.is_value()
    :times | :dash => previous.is_value() or previous is :letter(_)
    else => token is not :other
  }
}

fn may_begin_with_number(text: Str) -> Bool {
  var scanner = scan.new(text)
  _ = scanner.eat_chars_while(is_gap)
  run = scanner.eat_chars_while(char => not phrases.is_boundary(char))

  // ETRTO and ISO have no tokens, and a number may follow them.
  not run.is_empty() and (tokens_of(run).first()?.is_value() else true)
}

fn tokens_of(text: Str) -> List<Token> { phrases.split(text).flat_map(phrase => phrase.tokens) }
