// What a tire's markings say together, or why they're refused.

import ./closest { closest_sizes }
import ./codes { RimCode }
import ./labels
import ./markings { Inch, Marking }
import ./matching { all_agree, can_mean, possible_sizes }
import ./phrases { Phrase }
import ./size_table { Entry, SizeTable }
import ./sizes { Millimeters, TireSize }

// What a tire's markings say together. Only `identified` declares a rim.
pub type Verdict =
  | identified(Identified)
  | undecided(Undecided)
  | conflicting(List<Reading>)  // No size fits them all, so this has what each means by itself.

pub data Identified { size: TireSize, label: Text }

// The sizes that remain, in the table's order, and their different rims from the smallest up.
pub data Undecided { sizes: List<TireSize>, rims: List<Millimeters> }

pub data Reading { marking: Text, sizes: List<TireSize> }

// Why typed text was refused, with the marking that's at fault.
pub type BadMarking = blank | unreadable(Text) | not_in_table(Unlisted)

// `closest` is only a hint, for an inch width that's near a listed one. It's in the table's order,
// and may be empty.
pub data Unlisted { marking: Text, closest: List<TireSize> }

// Whether the phrase is a marking that can mean the entry's size.
spec fn stands_for(table: SizeTable, phrase: Phrase, entry: Entry) -> Bool {
  markings.parse(phrase.tokens) is some(marking) and can_mean(table, marking, entry)
}

spec fn is_candidate(table: SizeTable, entry: Entry, typed: [Phrase]) -> Bool {
  every phrase in typed { stands_for(table, phrase, entry) }
}

spec fn is_unreadable(phrase: Phrase) -> Bool { markings.parse(phrase.tokens) is none }

spec fn is_in_table(table: SizeTable, phrase: Phrase) -> Bool {
  any entry in table.entries { stands_for(table, phrase, entry) }
}

// Whether this has the phrase's text, and just those sizes that the phrase can mean by itself.
spec fn Reading.explains(self, phrase: Phrase, table: SizeTable) -> Bool {
  @marking == phrase.text
    and (every entry in table.entries {
      @sizes.has(entry.size) == stands_for(table, phrase, entry)
    })
    and every size in @sizes {
      any entry in table.entries { entry.size == size }
    }
}

// Whether the entry has a name with the marking's diameter, only decimals where the marking has a
// decimal, and none where it has a fraction.
spec fn is_sold_like(entry: Entry, inch: Inch) -> Bool {
  any name in entry.inch_names {
    inch.diameter == name.diameter and every width in inch.widths {
      every listed in name.widths {
        not (width.notation is :decimal and listed.notation is not :decimal)
          and not (width.notation is :fractional and listed.notation is :decimal)
      }
    }
  }
}

spec fn Verdict.offers(self, size: TireSize) -> Bool {
  match self {
    :identified(tire) => tire.size == size
    :undecided(choices) => choices.sizes.has(size)
    :conflicting(_) => false
  }
}

pub fn judge(table: SizeTable, typed: [Phrase]) -> Verdict fails BadMarking {
  // The sizes that are offered are exactly those of the table on which every marking agrees.
  claim if succeeds {
    every entry in table.entries {
      result.offers(entry.size) == is_candidate(table, entry, typed)
    }
  }

  claim if succeeds {
    every size: TireSize {
      if result.offers(size) {
        any entry in table.entries { entry.size == size }
      }
    }
  }

  // A rim is declared exactly when there's one candidate, and its label reads back as that size.
  claim if succeeds {
    (result is :identified(_))
      == (table.entries.count(entry => is_candidate(table, entry, typed)) == 1)
  }

  claim if succeeds and result is :identified(tire) { labels.read(tire.label) == some(tire.size) }

  // Whatever the table says, no tire is labeled for another rim than the one that's printed on it.
  claim if succeeds and result is :identified(tire) {
    every phrase in typed {
      if markings.parse(phrase.tokens) is some(:metric(printed)) and printed.rim is some(rim) {
        tire.size.rim == rim
      }
    }
  }

  // No size is offered on a rim that a typed code doesn't belong to.
  claim if succeeds {
    every phrase in typed {
      every entry in table.entries {
        if phrase.tokens is [:code(code)] and result.offers(entry.size) {
          table.codes.has(code, entry.size.rim)
        }
      }
    }
  }

  // An undecided verdict has several sizes, and each of their rims once, from the smallest up.
  claim if succeeds and result is :undecided(Undecided { sizes: left, rims }) {
    left.size >= 2
      and left.size == table.entries.count(entry => is_candidate(table, entry, typed))
      and (every rim: Millimeters { rims.has(rim) == left.any(size => size.rim == rim) })
      and every at in 1..rims.size { rims[at - 1] < rims[at] }
  }

  // A conflict explains every marking, in the order that they were typed.
  claim if succeeds and result is :conflicting(readings) {
    readings.size == typed.size
      and every at, phrase in typed { readings[at].explains(phrase, table) }
  }

  // Text is refused exactly when it has no marking, or one that means no size in the table.
  claim fails == (typed.is_empty() or any phrase in typed { not is_in_table(table, phrase) })
  claim (fails :blank) == typed.is_empty()

  // The refusal names the first unreadable marking, or else the first that the table lacks.
  claim if fails :unreadable(named) {
    typed.first_where(phrase => is_unreadable(phrase)) is some(first) and first.text == named
  }

  claim if fails :not_in_table(unlisted) {
    not typed.any(phrase => is_unreadable(phrase))
      and typed.first_where(phrase => not is_in_table(table, phrase)) is some(first)
      and first.text == unlisted.marking
  }

  claim if fails :not_in_table(unlisted) { unlisted.closest == closest_sizes(table, typed) }

  // A hint never sends a volunteer to another diameter, from a decimal to any other kind of width,
  // or from a fraction to a decimal.
  claim if fails :not_in_table(unlisted) {
    every size in unlisted.closest {
      typed is [phrase]
        and markings.parse(phrase.tokens) is some(:inch(inch))
        and any entry in table.entries { entry.size == size and is_sold_like(entry, inch) }
    }
  }

  if typed.is_empty() { fail :blank }
  parsed = parse_or_refuse(typed)

  // This carries the claims of `possible_sizes`, which are about markings, over to the phrases.
  prove every entry in table.entries {
    is_candidate(table, entry, typed) == all_agree(table, parsed, entry)
  }

  candidates = possible_sizes(table, parsed)
  match candidates {
    [] => :conflicting(explain_or_refuse(table, typed, parsed))
    [size] => :identified(Identified { size, label: labels.write(size) })
    else => :undecided(Undecided { sizes: candidates, rims: rims_of(candidates) })
  }
}

// Refuses the first phrase that isn't a marking.
fn parse_or_refuse(typed: [Phrase]) -> List<Marking> fails BadMarking {
  claim fails == any phrase in typed { is_unreadable(phrase) }
  claim if fails refusal {
    refusal is :unreadable(named)
      and typed.first_where(phrase => is_unreadable(phrase)) is some(first)
      and first.text == named
  }

  claim if succeeds {
    result.size == typed.size
      and every at, phrase in typed { markings.parse(phrase.tokens) == some(result[at]) }
  }

  var parsed = List<Marking>()
  for phrase in typed {
    parsed.push(markings.parse(phrase.tokens) else fail :unreadable(phrase.text))
  }

  parsed
}

// No size fits all the markings. If one means nothing even by itself, this refuses it as not in the
// table. Otherwise they conflict, and this returns what each one means.
fn explain_or_refuse(table: SizeTable, typed: [Phrase], parsed: [Marking]) -> List<Reading>
    fails BadMarking {
  require parsed.size == typed.size
  proved require every at, phrase in typed { markings.parse(phrase.tokens) == some(parsed[at]) }

  claim fails == any phrase in typed { not is_in_table(table, phrase) }
  claim if fails refusal {
    refusal is :not_in_table(unlisted)
      and typed.first_where(phrase => not is_in_table(table, phrase)) is some(first)
      and first.text == unlisted.marking
      and unlisted.closest == closest_sizes(table, typed)
  }

  claim if succeeds {
    result.size == typed.size and every at, phrase in typed { result[at].explains(phrase, table) }
  }

  var readings = List<Reading>()
  for at, phrase in typed {
    invariant readings.size == at
    invariant every done in 0..at { is_in_table(table, typed[done]) }

    meanings = possible_sizes(table, [parsed[at]])
    if meanings.is_empty() {
      fail :not_in_table(Unlisted { marking: phrase.text, closest: closest_sizes(table, typed) })
    }

    readings.push(Reading { marking: phrase.text, sizes: meanings })
  }

  readings
}

fn rims_of(candidates: [TireSize]) -> List<Millimeters> {
  claim every rim: Millimeters { result.has(rim) == candidates.any(size => size.rim == rim) }
  claim every at in 1..result.size { result[at - 1] < result[at] }

  var rims = candidates.map(size => size.rim).sorted()
  rims.dedup()
  rims
}

// If several rims remain, returns the codes that would each settle it.
pub fn codes_to_look_for(table: SizeTable, verdict: Verdict) -> List<RimCode> {
  :undecided(choices) = verdict else return []
  if choices.rims.size < 2 { [] } else { table.codes.telling_apart(choices.rims) }
}
