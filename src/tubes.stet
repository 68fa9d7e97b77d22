// Which inner tubes suit a size of tire.

import ./inches { InchMeasure }
import ./matching
import ./size_table { Entry, InchName, SizeTable }
import ./sizes { TireSize }
import ./tube_markings { FrenchRange, InchRange, TubeMarking }
import ./tube_rules
import ./tube_text

// Positions in the stock that was searched. A tube that's in none of these doesn't fit.
pub data Tubes {
  suitable: List<Size> = [],
  doubtful: List<Size> = [],  // These may fit, but could be meant for another rim or width.
  unreadable: List<Size> = [],
}

// Sorts the tubes in stock by whether they suit a size. Each item has all of one tube's markings,
// such as "700x28-32C; 27 x 1 1/8-1 1/4".
export fn find_tubes(table: SizeTable, size: TireSize, stock: [[u8]]) -> Tubes {
  spec entry = table.entry_for(size)
  spec printed = stock.map(typed => tube_text.parse_all(typed))

  claim every at: Size {
    result.suitable.has(at)
      == (printed.get(at) is some(some(tube)) and tube_rules.is_suitable(table, entry, tube))
  }

  claim every at: Size {
    result.doubtful.has(at)
      == (printed.get(at) is some(some(tube)) and tube_rules.is_doubtful(table, entry, tube))
  }

  claim every at: Size { result.unreadable.has(at) == (printed.get(at) is some(none)) }

  // Each list is in the stock's order, with no tube twice.
  claim is_rising(result.suitable) and is_rising(result.doubtful) and is_rising(result.unreadable)

  tire = table.entry_for(size)
  var found = Tubes {}
  for at, typed in stock {
    match fit_of(table, tire, typed) {
      :suitable => found.suitable.push(at)
      :doubtful => found.doubtful.push(at)
      :unreadable => found.unreadable.push(at)
      :unsuitable => {}
    }
  }

  found
}

spec fn is_rising(positions: [Size]) -> Bool {
  every at in 1..positions.size { positions[at - 1] < positions[at] }
}

type Fit = suitable | doubtful | unsuitable | unreadable

fn fit_of(table: SizeTable, tire: Entry, typed: [u8]) -> Fit {
  spec printed = tube_text.parse_all(typed) else []

  claim (result is :suitable) == tube_rules.is_suitable(table, tire, printed)
  claim (result is :doubtful) == tube_rules.is_doubtful(table, tire, printed)
  claim (result is :unreadable) == (tube_text.parse_all(typed) is none)

  tube = tube_text.parse_all(typed) else return :unreadable

  // A metric marking settles what the others on the same tube mean.
  if tube.any(marking => marking is :metric(_)) {
    is_covered = tube.any(marking => marking is :metric(_) and covers(marking, tire))
    return if is_covered { :suitable } else { :unsuitable }
  }

  if tube.any(marking => covers(marking, tire) and not may_mean_other_rim(table, marking, tire)) {
    return :suitable
  }

  if tube.any(marking => may_cover(marking, tire)) { :doubtful } else { :unsuitable }
}

fn may_mean_other_rim(table: SizeTable, marking: TubeMarking, tire: Entry) -> Bool {
  table.entries.any(other => other.size.rim != tire.size.rim and may_cover(marking, other))
}

// A name such as 28 x 1 5/8 x 1 1/8 doesn't say which is the tire's real width, so a range is only
// sure to cover it if it has both.
fn covers(marking: TubeMarking, tire: Entry) -> Bool {
  claim result == tube_rules.includes(marking, tire)

  match marking {
    :metric(range) => range.widths.has(tire.size.width) and range.rims.has(tire.size.rim)
    :french(range) => covers_french(range, tire)
    :inch(range) => tire.inch_names.any(name => widths_covered(range, name) is :all)
    :three_part(inch) => matching.inch_can_mean(inch, tire)
  }
}

fn may_cover(marking: TubeMarking, tire: Entry) -> Bool {
  claim result == tube_rules.may_include(marking, tire)

  :inch(range) = marking else return covers(marking, tire)
  tire.inch_names.any(name => widths_covered(range, name) is not :nothing)
}

// As on a tire, a diameter with no letter may be the rim's own.
fn covers_french(range: FrenchRange, tire: Entry) -> Bool {
  (range.letter is none and range.diameter == tire.size.rim and range.widths.has(tire.size.width))
    or tire.french_names.any(name => {
      name.diameter == range.diameter
        and range.widths.has(name.width)
        and (range.letter is none or range.letter == name.letter)
    })
}

type Coverage = nothing | part | all

fn widths_covered(range: InchRange, name: InchName) -> Coverage {
  if range.diameter != name.diameter { return :nothing }
  if not name.widths.any(width => has_width(range, width)) { return :nothing }
  if name.widths.all(width => has_width(range, width)) { :all } else { :part }
}

fn has_width(range: InchRange, width: InchMeasure) -> Bool {
  range.widths.any(printed => printed.notation == width.notation)
    and range.widths.any(printed => printed.value <= width.value)
    and range.widths.any(printed => printed.value >= width.value)
}

// A range in decimals says nothing about a tire that's only sold in fractions, and so on.
pub proof fn range_keeps_its_notation(range: InchRange, tire: Entry) {
  require every name in tire.inch_names {
    every width in name.widths {
      every printed in range.widths { printed.notation != width.notation }
    }
  }

  claim not covers(:inch(range), tire) and not may_cover(:inch(range), tire)
}

// A tube for 700C says nothing about a tire that's only sold as 700B, or with no letter.
pub proof fn range_keeps_its_letter(range: FrenchRange, tire: Entry) {
  require range.letter is not none, every name in tire.french_names { name.letter != range.letter }

  claim not covers(:french(range), tire) and not may_cover(:french(range), tire)
}

// However the table is filled in, one inch or French marking never sends a tube to two rims.
pub proof fn one_marking_suits_one_rim(table: SizeTable, typed: [u8], a: Entry, b: Entry) {
  require table.entries.has(a), table.entries.has(b)

  claim if tube_text.parse_all(typed) is some([marking])
      and marking is not :metric(_)
      and fit_of(table, a, typed) is :suitable
      and fit_of(table, b, typed) is :suitable {
    a.size.rim == b.size.rim
  }
}
