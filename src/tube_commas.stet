// Tells a tube's decimal comma from one that divides markings, where it comes straight after what
// looks like a fraction. It's a point in 26 x 3/4,8, and a divider in 26 x 1 1/2,40/47-584.

import ./inches
import ./phrases { tokens_of }
import ./scanning { digits }
import ./tube_markings { TubeMarking }

// The widest tires, on fat bikes, are well under this many inches.
const widest_in_inches = 6

// Returns the tube with a point for each such comma that's a decimal one.
pub fn with_points(typed: [u8]) -> List<u8> {
  // Nothing changes but a comma between digits.
  claim result.size == typed.size and every at, byte in typed {
    result[at] == byte or (result[at] == '.' and is_comma_between_digits(typed, at))
  }

  // `before` is the text up to the comma, from no later than where its marking begins.
  var pointed = copy typed, comma = next_in_doubt(typed, 0), before = ""
  before.add(typed[..comma].utf8_lossy())
  while comma < typed.size {
    next = next_in_doubt(typed, comma + 1)
    after = typed[comma + 1..next].utf8_lossy()

    // A new marking needs an x or a dash. Without one the widths go on, and aren't read again.
    may_divide = tokens_of(after).any(token => token is :times | :dash)
    if may_divide { before = last_phrase_text(before) }
    if has_joint_after_number(after) or (may_divide and not is_point(before, after)) {
      before = after
    } else {
      pointed[comma] = '.'
      before.add(".{after}")
    }

    comma = next
  }

  pointed
}

spec fn is_comma_between_digits(typed: [u8], at: Int) -> Bool {
  typed.slice(at - 1, at + 2) is some(['0'..='9', ',', '0'..='9'])
}

// The position of the next comma that could be either, or else the end.
fn next_in_doubt(typed: [u8], start: Size) -> Size {
  require start <= typed.size

  claim start <= result <= typed.size
  claim result == typed.size or is_comma_between_digits(typed, result)

  for at in start..typed.size {
    if typed.slice(at - 1, at + 2) is some(['0'..='9', ',', '0'..='9'])
        and inches.ends_like_fraction(typed[..at]) {
      return at
    }
  }

  typed.size
}

// Whether the first number has an x or a dash after it, as in 700x23C and 23-622.
fn has_joint_after_number(text: Str) -> Bool {
  after_digits = text.trim_start_chars(digits)

  // The dash of 25-3/4 is inside a token.
  if after_digits.starts_with("-") { return true }

  // A diameter such as 27,5 has one place, so the first number of 8,26 x 2 is just the 8.
  if after_digits.bytes is [',', '0'..='9', '0'..='9', ..] { return false }
  tokens_of(text) is [_, :times | :dash, ..]
}

// Whether the comma between these is a point. `marking` is just the one that comes before it.
fn is_point(marking: Str, after: Str) -> Bool {
  if first_marking("{marking}.{after}") is not none { return true }

  // 26 x 3/4.8 / 100/120-559 is unreadable, since either slash could be the divider. With a comma
  // it has to be too, or the 8 would be a width. But no tire is as wide as 28 x 7/8.18.
  (places, _) = after.cut('/')
  tokens_of(after) is [_, :slash, ..]
    and first_marking("{marking}.{places}") is some(:inch(range))
    and range.widths.all(width => width.value < widest_in_inches)
}

fn first_marking(text: Str) -> TubeMarking? {
  (try tube_markings.parse((try phrases.split(text).first()).tokens)).first()
}

fn last_phrase_text(text: Str) -> Text { phrases.split(text).last()?.text else "" }
