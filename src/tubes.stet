// Which inner tubes suit a size of tire.

import ./inches { InchMeasure }
import ./matching
import ./size_table { Entry, InchName, SizeTable }
import ./sizes { TireSize }
import ./tube_markings { FrenchRange, InchRange, TubeMarking }

// Positions in the stock that was searched. A tube that's in none of these doesn't fit.
pub data Tubes {
  suitable: List<Size> = [],
  doubtful: List<Size> = [],  // These may fit, but could be meant for another rim or width.
  unreadable: List<Size> = [],
}

// Sorts the tubes in stock by whether they suit a size. Each item has all of one tube's markings,
// such as "700x28-32C; 27 x 1 1/8-1 1/4".
export fn find_tubes(table: SizeTable, size: TireSize, stock: [[u8]]) -> Tubes {
  spec fits = stock.map(typed => fit_of(table, table.entry_for(size), typed))

  claim every at: Size { result.suitable.has(at) == (fits.get(at) is some(:suitable)) }
  claim every at: Size { result.doubtful.has(at) == (fits.get(at) is some(:doubtful)) }

  tire = table.entry_for(size)
  var found = Tubes {}
  for at, typed in stock {
    match fit_of(table, tire, typed) {
      :suitable => found.suitable.push(at)
      :doubtful => found.doubtful.push(at)
      :unreadable => found.unreadable.push(at)
      :unsuitable => {}
    }
  }

  found
}

type Fit = suitable | doubtful | unsuitable | unreadable

fn fit_of(table: SizeTable, tire: Entry, typed: [u8]) -> Fit {
  spec printed = tube_markings.parse_all(typed) else []

  // A tube with metric ranges is suitable exactly when the tire is within one of them.
  claim if printed.any(marking => marking is :metric(_)) {
    (result is :suitable) == any marking in printed {
      marking is :metric(range)
        and range.widths.low <= tire.size.width <= range.widths.high
        and range.rims.low <= tire.size.rim <= range.rims.high
    }
  } else {
    // Any other needs a marking that covers the tire, and could mean no other rim in the table.
    (result is :suitable) == any marking in printed {
      covers(marking, tire) and every other in table.entries {
        if may_cover(marking, other) { other.size.rim == tire.size.rim }
      }
    }
  }

  tube = tube_markings.parse_all(typed) else return :unreadable

  // A metric marking settles what the others on the same tube mean.
  if tube.any(marking => marking is :metric(_)) {
    is_covered = tube.any(marking => marking is :metric(_) and covers(marking, tire))
    return if is_covered { :suitable } else { :unsuitable }
  }

  if tube.any(marking => covers(marking, tire) and not may_mean_other_rim(table, marking, tire)) {
    return :suitable
  }

  if tube.any(marking => may_cover(marking, tire)) { :doubtful } else { :unsuitable }
}

fn may_mean_other_rim(table: SizeTable, marking: TubeMarking, tire: Entry) -> Bool {
  table.entries.any(other => other.size.rim != tire.size.rim and may_cover(marking, other))
}

// A name such as 28 x 1 5/8 x 1 1/8 doesn't say which is the tire's real width, so a range is only
// sure to cover it if it has both.
fn covers(marking: TubeMarking, tire: Entry) -> Bool {
  match marking {
    :metric(range) => range.widths.has(tire.size.width) and range.rims.has(tire.size.rim)
    :french(range) => covers_french(range, tire)
    :inch(range) => tire.inch_names.any(name => widths_covered(range, name) is :all)
    :three_part(inch) => matching.can_mean(:inch(inch), tire)
  }
}

fn may_cover(marking: TubeMarking, tire: Entry) -> Bool {
  :inch(range) = marking else return covers(marking, tire)
  tire.inch_names.any(name => widths_covered(range, name) is not :nothing)
}

// As on a tire, a diameter with no letter may be the rim's own.
fn covers_french(range: FrenchRange, tire: Entry) -> Bool {
  (range.letter is none and range.diameter == tire.size.rim and range.widths.has(tire.size.width))
    or tire.french_names.any(name => {
      name.diameter == range.diameter
        and range.widths.has(name.width)
        and (range.letter is none or range.letter == name.letter)
    })
}

type Coverage = nothing | part | all

fn widths_covered(range: InchRange, name: InchName) -> Coverage {
  if range.diameter != name.diameter { return :nothing }
  if not name.widths.any(width => has_width(range, width)) { return :nothing }
  if name.widths.all(width => has_width(range, width)) { :all } else { :part }
}

fn has_width(range: InchRange, width: InchMeasure) -> Bool {
  range.widths.any(printed => printed.notation == width.notation)
    and range.widths.any(printed => printed.value <= width.value)
    and range.widths.any(printed => printed.value >= width.value)
}

// A range in decimals says nothing about a tire that's only sold in fractions, and so on.
pub proof fn range_keeps_its_notation(range: InchRange, tire: Entry) {
  require every name in tire.inch_names {
    every width in name.widths {
      every printed in range.widths { printed.notation != width.notation }
    }
  }

  claim not covers(:inch(range), tire) and not may_cover(:inch(range), tire)
}
