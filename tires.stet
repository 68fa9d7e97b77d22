// Works out a bicycle tire's size from the markings on it, for a stock program in C.

// A panic would end the stock program.
must not panic

import ./src/markings { Marking }
import ./src/matching { all_agree, can_mean, possible_sizes }
import ./src/phrases { Phrase }
import ./src/size_table { Entry, SizeTable }
import ./src/sizes { Millimeters, TireSize }
import ./src/tubes

// What a tire's markings say together. Only `identified` declares a rim.
pub type Verdict =
  | identified(Identified)
  | undecided(Undecided)
  | conflicting(List<Reading>)  // No size fits them all, so this has what each means by itself.

pub data Identified { size: TireSize, label: Text }

// The sizes that remain, in the table's order, and their different rims from the smallest up.
pub data Undecided { sizes: List<TireSize>, rims: List<Millimeters> }

pub data Reading { marking: Text, sizes: List<TireSize> }

// Why typed text was refused, with the marking that's at fault.
pub type BadMarking = blank | unreadable(Text) | not_in_table(Text)

// Combines all the markings that were typed from one tire, such as "26 x 1 3/8; 650A".
export fn identify(table: SizeTable, typed: [u8]) -> Verdict fails BadMarking {
  judge(table, phrases.split(typed.utf8_lossy()))
}

// Whether every phrase is a marking that can mean the entry's size.
spec fn is_candidate(entry: Entry, typed: [Phrase]) -> Bool {
  every phrase in typed {
    markings.parse(phrase.tokens) is some(marking) and can_mean(marking, entry)
  }
}

spec fn Verdict.offers(self, size: TireSize) -> Bool {
  match self {
    :identified(tire) => tire.size == size
    :undecided(choices) => choices.sizes.has(size)
    :conflicting(_) => false
  }
}

fn judge(table: SizeTable, typed: [Phrase]) -> Verdict fails BadMarking {
  // The sizes that are offered are exactly those of the table on which every marking agrees.
  claim if succeeds {
    every entry in table.entries { result.offers(entry.size) == is_candidate(entry, typed) }
  }

  claim if succeeds {
    every size: TireSize {
      if result.offers(size) {
        any entry in table.entries { entry.size == size }
      }
    }
  }

  claim if fails {
    typed.is_empty() or every entry in table.entries { not is_candidate(entry, typed) }
  }

  // A rim is declared exactly when there's one candidate, and its label reads back as that size.
  claim if succeeds {
    (result is :identified(_)) == (table.entries.count(entry => is_candidate(entry, typed)) == 1)
  }

  claim if succeeds and result is :identified(tire) { read_label(tire.label) == some(tire.size) }

  // Whatever the table says, no tire is labeled for another rim than the one that's printed on it.
  claim if succeeds and result is :identified(tire) {
    every phrase in typed {
      if markings.parse(phrase.tokens) is some(:metric(printed)) and printed.rim is some(rim) {
        tire.size.rim == rim
      }
    }
  }

  if typed.is_empty() { fail :blank }
  parsed = parse_all(typed)

  // This carries the claims of `possible_sizes`, which are about markings, over to the phrases.
  prove every entry in table.entries { is_candidate(entry, typed) == all_agree(parsed, entry) }

  candidates = possible_sizes(table, parsed)
  match candidates {
    [] => :conflicting(read_each(table, typed, parsed))
    [size] => :identified(Identified { size, label: write_label(size) })
    else => :undecided(Undecided { sizes: candidates, rims: rims_of(candidates) })
  }
}

fn parse_all(typed: [Phrase]) -> List<Marking> fails BadMarking {
  claim fails == any phrase in typed { markings.parse(phrase.tokens) is none }
  claim if succeeds {
    result.size == typed.size
      and every at, phrase in typed { markings.parse(phrase.tokens) == some(result[at]) }
  }

  var parsed = List<Marking>()
  for phrase in typed {
    parsed.push(markings.parse(phrase.tokens) else fail :unreadable(phrase.text))
  }

  parsed
}

fn read_each(table: SizeTable, typed: [Phrase], parsed: [Marking]) -> List<Reading>
    fails BadMarking {
  require parsed.size == typed.size

  var readings = List<Reading>()
  for at, phrase in typed {
    meanings = possible_sizes(table, [parsed[at]])
    if meanings.is_empty() { fail :not_in_table(phrase.text) }
    readings.push(Reading { marking: phrase.text, sizes: meanings })
  }

  readings
}

fn rims_of(candidates: [TireSize]) -> List<Millimeters> {
  claim every rim: Millimeters { result.has(rim) == candidates.any(size => size.rim == rim) }

  var rims = candidates.map(size => size.rim).sorted()
  rims.dedup()
  rims
}

// Returns the shelf label for a size, such as "ETRTO 37-590". It leaves out the inch and French
// names, since those can mean more than one size.
export fn write_label(size: TireSize) -> Text { "ETRTO {size.width}-{size.rim}" }

// Returns the size on a shelf label, or none if the text isn't a label. It needs no table, so a
// label keeps its meaning when the table changes.
export fn read_label(label: [u8]) -> TireSize? {
  (width, rim) = (try label.strip_prefix("ETRTO ")).cut('-')
  TireSize.of(try Millimeters.read(width), try Millimeters.read(try rim))
}

pub proof fn label_reads_back(size: TireSize) { claim read_label(write_label(size)) == some(size) }
