// Whether a run on a sidewall could be part of a marking, going by the order of its parts alone.

import scan
import ./scanning { eat_any, eat_run, skip_gap }
import ./tokens { Token, read_lexemes }

// A joint is an x or a dash, and a number may be worn.
type Part = number | letter | joint | slash | other

// `previous` is none at the start of a marking.
table may_follow(previous: Part?, part: Part) -> Bool {
  _             | :number or :slash => true
  some(:number) | :letter or :joint => true
  some(:letter) | :joint            => true
  _             | _                 => false
}

// Whether the run has a meaning where it stands, as ISO622 does, and the Cx of 700 Cx 28.
pub fn may_be_in_marking(run: Str, follows_marking: Bool, after: Str) -> Bool {
  // Any marking before the run is taken to end with a number, which may have its mm here.
  var scanner = scan.new(run), previous: Part? = none
  if follows_marking {
    previous = :number
    _ = eat_any(edit scanner, ["mm"])
  }

  for part in parts_of(scanner.rest) {
    if not may_follow(previous, part) { return false }
    previous = part
  }

  previous != :joint or may_begin_with_number(after)
}

pub fn may_begin_with_number(text: Str) -> Bool {
  var scanner = scan.new(text)
  skip_gap(edit scanner)
  run = eat_run(edit scanner)

  // ETRTO and ISO have no parts, and a number may follow them.
  not run.is_empty() and parts_of(run).first() is none | some(:number)
}

// A run ends at a comma, so its 0 may be the start of 0,90. No token is zero, so to count as a
// number, a 0 has to be read as another digit.
fn parts_of(run: Str) -> List<Part> {
  read_lexemes(run.replace("0", "1")).map(lexeme => part_of(lexeme.token))
}

fn part_of(token: Token) -> Part {
  match token {
    :number(_) | :millimeters(_) | :inches(_) | :worn => :number
    :letter(_) => :letter
    :times | :dash => :joint
    :slash => :slash
    :separator | :code(_) | :other => :other
  }
}
