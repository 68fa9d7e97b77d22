// Which runs on a sidewall are words, such as Kenda, that can be skipped.

import unicode
import ./last_marking
import ./marking_parts { may_be_in_marking }
import ./pressures { Unit }
import ./scanning { with_hyphens }
import ./tokens { is_french_letter }

// `before` is the markings that lead up to the run, if any do, and `after` is the rest of the line.
pub fn is_word(run: Str, before: Str, after: Str) -> Bool {
  if not is_spelled_like_word(run) { return false }

  // Skipping the B/TL of 650 x 35 B/TL could lose the letter that settles the rim.
  if begins_with_lone_letter(run) and last_marking.awaits_letter(before) { return false }

  // CX is a letter and an x in 700 CX 28, but 700x23C has no place for either.
  if is_letter_and_x(run) and last_marking.is_whole(before) { return true }

  not may_be_in_marking(run, follows_marking: not before.is_empty(), after)
}

// Two or more letters and no digit, with no name among them that's never skipped.
fn is_spelled_like_word(run: Str) -> Bool {
  // A byte that wasn't UTF-8 may have been a fraction.
  if run.chars.any(char => is_numeral(char) or char == '\u{fffd}') { return false }

  // Punctuation divides names, apart from the dash of sew-up.
  names = with_hyphens(run).lower_ascii().replace("sew-up", "sewup")
  run.char_list().count(unicode.is_letter) >= 2
    and not unicode.split_where(names, char => not unicode.is_letter(char)).any(is_never_skipped)
}

// A tubular needs another kind of rim, and a unit belongs to a number.
fn is_never_skipped(name: Str) -> Bool {
  name is "tubular" | "tubulars" | "sewup" | "boyau" | "tubolare" | "mm"
    or Unit.from_name(name) is not none
}

// A digit, or a sign such as ⅜.
pub fn is_numeral(char: Char) -> Bool {
  char.is_digit() or unicode.category(char) is :decimal_number | :other_number
}

// Whether punctuation joins a letter from A to D to the rest, as in B/TL.
fn begins_with_lone_letter(run: Str) -> Bool {
  [first, second, ..] = run.char_list() else return false
  is_french_letter(first) and unicode.is_punctuation_or_symbol(second)
}

fn is_letter_and_x(run: Str) -> Bool {
  run.bytes is [first, 'x' | 'X'] and is_french_letter(Char(first))
}
