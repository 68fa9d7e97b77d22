// What the marking before a word on a sidewall still lacks.

import unicode
import ./markings
import ./phrases { Phrase }
import ./scanning { is_gap }
import ./sizes { smallest_rim, widest_tire }
import ./tokens { is_french_letter }

// Whether the text ends with a French marking that has no letter, and then only spaces. The marking
// may be worn, as 650 x ? and ? x 35 are.
pub fn awaits_letter(text: Str) -> Bool {
  phrase = last_phrase(text) else return false

  // A phrase's text leaves out any ETRTO or ISO after it.
  (bare, _) = unicode.split_suffix_where(text, is_gap)
  if not bare.ends_with(phrase.text.last_bytes(1)) { return false }
  match markings.parse(phrase.tokens) {
    some(:french(french)) => french.letter is none
    some(:lone(lone)) => match phrase.tokens {
      [_, :times, :worn] => lone.number >= smallest_rim
      [:worn, :times, _] => lone.number <= widest_tire
      else => false
    }
    else => false
  }
}

// Whether the text ends with an unworn marking that has a diameter, a width and, if it may be
// French, a letter.
pub fn is_whole(text: Str) -> Bool {
  phrase = last_phrase(text) else return false
  match markings.parse_unworn(phrase.tokens) {
    some(:metric(_)) => true
    some(:french(french)) => french.width is not none and french.letter is not none
    some(:inch(inch)) => not inch.widths.is_empty()
    else => false
  }
}

// No marking has two letters, so this only reads back that far, which keeps a long line fast.
fn last_phrase(text: Str) -> Phrase? {
  var start = text.size
  for _ in 0..2 {
    start = text.bytes[..start].find_last_where(byte => is_french_letter(Char(byte))) else 0
  }

  phrases.split(text.last_bytes(text.size - start)).last()
}
