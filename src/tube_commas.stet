// Tells a tube's decimal comma from one that divides markings, where it comes straight after what
// looks like a fraction. It's a point in 26 x 3/4,8, and a divider in 26 x 1 1/2,40/47-584.

import ./inches { FourPlaces }
import ./phrases { tokens_of }
import ./scanning { digits }
import ./sizes { widest_tire_in_inches }
import ./tokens { Token }
import ./tube_markings { TubeMarking }

// Returns the tube with a point for each such comma that's a decimal one.
pub fn with_points(typed: [u8]) -> List<u8> {
  // Nothing changes but a comma between digits.
  claim result.size == typed.size and every at, byte in typed {
    result[at] == byte or (result[at] == '.' and is_comma_between_digits(typed, at))
  }

  var pointed = copy typed, comma = next_in_doubt(typed, 0)
  var before: Text = typed[..comma].utf8_lossy()
  while comma < typed.size {
    next = next_in_doubt(typed, comma + 1)
    after = typed[comma + 1..next].utf8_lossy()
    joined = join_at_point(before, after)
    if joined is not none { pointed[comma] = '.' }
    before = joined else after
    comma = next
  }

  pointed
}

spec fn is_comma_between_digits(typed: [u8], at: Int) -> Bool {
  typed.slice(at - 1, at + 2) is some(['0'..='9', ',', '0'..='9'])
}

// The position of the next comma that could be either, or else the end.
fn next_in_doubt(typed: [u8], start: Size) -> Size {
  require start <= typed.size

  claim start <= result <= typed.size
  claim result == typed.size or is_comma_between_digits(typed, result)

  for at in start..typed.size {
    if typed.slice(at - 1, at + 2) is some(['0'..='9', ',', '0'..='9'])
        and inches.ends_like_fraction(typed[..at]) {
      return at
    }
  }

  typed.size
}

// Settles one comma. If it's a point, this returns the marking that it's in, carried on to the end
// of `after`. If it divides markings, this returns none.
// `before` has all of that marking up to the comma, and `after` runs to the next comma in doubt.
fn join_at_point(take before: Text, after: Str) -> Text? {
  following = tokens_of(after)
  if begins_marking(after, following) { return none }

  // A new marking needs an x or a dash, so without one the widths just go on. Adding to them in
  // place, and not reading them again, keeps a long range fast.
  if not following.any(token => token is :times | :dash) {
    before.add(".{after}")
    return before
  }

  marking = last_phrase_text(before)
  joined = "{marking}.{after}"
  if first_marking(joined) is not none { return joined }

  // 26 x 3/4.8 / 100/120-559 is unreadable, since either slash could be the divider. With a comma
  // it has to be too, or the 8 would be a width. But no tire is as wide as 28 x 7/8.18.
  (places, _) = after.cut('/')
  if following is [_, :slash, ..] and is_real_inch_range("{marking}.{places}") { return joined }
  none
}

// Whether the first number has an x or a dash after it, as in 700x23C and 23-622.
fn begins_marking(text: Str, tokens: [Token]) -> Bool {
  has_hyphen_after_digits(text)
    or (tokens is [_, :times | :dash, ..] and not has_divider_after_digits(text))
}

// The tokens don't show the dash of 1-3/4, which they take for one number.
fn has_hyphen_after_digits(text: Str) -> Bool { text.trim_start_chars(digits).starts_with("-") }

// The tokens take the 8,26 of 8,26 x 2 for one number too, but a diameter such as 27,5 has just one
// place. So its first number is the 8, which has no x after it.
fn has_divider_after_digits(text: Str) -> Bool {
  text.trim_start_chars(digits).bytes is [',', '0'..='9', '0'..='9', ..]
}

fn is_real_inch_range(text: Str) -> Bool {
  first_marking(text) is some(:inch(range))
    and range.widths.all(width => width.value < FourPlaces(widest_tire_in_inches))
}

fn first_marking(text: Str) -> TubeMarking? {
  (try tube_markings.parse((try phrases.split(text).first()).tokens)).first()
}

fn last_phrase_text(text: Str) -> Text { phrases.split(text).last()?.text else "" }
