// Groups the tokens of what a volunteer typed into phrases, one for each marking.

import ./inches { FourPlaces, InchMeasure }
import ./sizes { widest_tire }
import ./tokens { Lexeme, Token, is_made_of, read_lexemes }

pub data Phrase { text: Text = "", tokens: List<Token> = [] }

// Whether the phrases hold all of the text, apart from filler and what divides markings.
pub spec fn skip_nothing(phrases: [Phrase], text: Str) -> Bool {
  lexemes = read_lexemes(text)
  is_made_of(text, text.size, lexemes)
    and (every lexeme in lexemes { lexeme.token.may_be_spelled(lexeme.text) })
    and are_grouped_into(lexemes.map(lexeme => lexeme.token), phrases)
}

// Whether the tokens are the phrases', in order, with only separators and slashes between phrases.
spec fn are_grouped_into(tokens: [Token], phrases: [Phrase]) -> Bool {
  decreases tokens.size

  last = tokens.last() else return phrases.is_empty()
  if last is :separator | :slash and are_grouped_into(tokens[..tokens.size - 1], phrases) {
    return true
  }

  phrase = phrases.last() else return false
  start = tokens.size - phrase.tokens.size
  0 <= start < tokens.size
    and tokens[start..] == phrase.tokens
    and are_grouped_into(tokens[..start], phrases[..phrases.size - 1])
}

pub fn split(text: Str) -> List<Phrase> {
  claim skip_nothing(result, text)

  lexemes = read_lexemes(text)
  spec tokens = lexemes.map(lexeme => lexeme.token)
  var phrases = List<Phrase>(), phrase = Phrase {}, is_lone_number = true
  for at, lexeme in lexemes {
    spec start = at - phrase.tokens.size

    invariant start >= 0 and phrase.tokens == tokens[start..at]
    invariant are_grouped_into(tokens[..start], phrases)

    // A lone number stays with what follows, since "25 32-622" may be a mistyped 25/32-622.
    may_end = not is_lone_number and phrase.tokens.last() is not some(:times | :dash | :slash)
    ends_here = (lexeme.token is :separator and not may_be_decimal_comma(phrase, lexemes[at..]))
      or (may_end
        and leads_to_marking(lexemes[at..])
        and not may_cut_range(lexemes[..at], lexemes[at..]))
    if ends_here {
      if not phrase.tokens.is_empty() { phrases.push(replace(edit phrase, Phrase {})) }
      is_lone_number = true
      if not lexeme.token.is_value() { continue }
    }

    if lexeme.follows_space and not phrase.tokens.is_empty() { phrase.text.add(" ") }
    phrase.text.add(lexeme.text)
    phrase.tokens.push(lexeme.token)
    if lexeme.token is :times | :dash | :letter(_) { is_lone_number = false }
  }

  if not phrase.tokens.is_empty() { phrases.push(phrase) }
  phrases
}

// The tokens of all the text's phrases, which leaves out those that divide them.
pub fn tokens_of(text: Str) -> List<Token> { split(text).flat_map(phrase => phrase.tokens) }

// Whether the lexemes begin with a comma between one digit and a number that stands alone, as in
// 20 x 2, 20. That may be 20 x 2,20, so it mustn't leave 20 x 2 standing.
fn may_be_decimal_comma(before: Phrase, lexemes: [Lexeme]) -> Bool {
  [comma, places, ..] = lexemes else return false
  before.tokens.last() is some(:number(1..=9))
    and comma.text == ","
    and places.token is :number(_) | :inches(InchMeasure { notation: :whole, .. })
    and lexemes.get(2)?.token is not some(:times | :dash | :slash | :letter(_))
}

// Whether these begin with a space or a slash, and then a new marking. After a slash, a number and
// a letter are the end of a range, as in 700x25/32C.
fn leads_to_marking(lexemes: [Lexeme]) -> Bool {
  match lexemes {
    // This is a mistyped fraction, as in 26 x 1 3/9, which mustn't leave 26 x 1 standing.
    [first, second, ..] if first.token is :number(1..=9) and second.token is :slash => false
    [first, second, third, ..] if first.token is :slash =>
      second.token.is_value() and third.token is :times | :dash
    [first, second, ..] if first.follows_space =>
      first.token.is_value() and second.token is :times | :dash | :slash | :letter(_)
    else => false
  }
}

// Whether the number before this slash may begin the next marking, as the second 28 does in
// 700x28C/28/47-622. It can't if only this slash is set off by a space, as in 700x18/25 / 27 x 1.
fn may_cut_range(before: [Lexeme], lexemes: [Lexeme]) -> Bool {
  [.., earlier, low] = before else return false
  [slash, high, ..] = lexemes else return false
  earlier.token is :slash
    and slash.token is :slash
    and (earlier.follows_space or not slash.follows_space)
    and may_begin_marking(low.token, high.token)
}

// Whether these could be a tube's widths in millimeters, or its diameters in inches.
fn may_begin_marking(low: Token, high: Token) -> Bool {
  first = low.as_millimeters() else return false
  if first < 10 { return false }
  if high is :inches(last) { return FourPlaces(first) < last.value }
  high.as_millimeters() is some(last) and first < last <= widest_tire
}
