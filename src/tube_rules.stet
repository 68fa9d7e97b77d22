// The rules that tubes.stet is proved to follow. They repeat it on purpose, and call none of its
// helpers, so that one slip can't change both the code and its claims.

import ./inches { InchMeasure }
import ./matching { has_same_widths }
import ./size_table { Entry, SizeTable }
import ./tube_markings { InchRange, TubeMarking }

pub spec fn is_suitable(table: SizeTable, tire: Entry, tube: [TubeMarking]) -> Bool {
  // If a tube has metric ranges, the tire has to be within one of them.
  if has_metric(tube) {
    return any marking in tube { marking is :metric(_) and includes(marking, tire) }
  }

  // Any other needs a marking that includes the tire, and could mean no other rim in the table.
  any marking in tube {
    includes(marking, tire) and every other in table.entries {
      if may_include(marking, other) { other.size.rim == tire.size.rim }
    }
  }
}

// Unless a metric range settles it, a tube that might fit is never left out.
pub spec fn is_doubtful(table: SizeTable, tire: Entry, tube: [TubeMarking]) -> Bool {
  not has_metric(tube)
    and not is_suitable(table, tire, tube)
    and any marking in tube { may_include(marking, tire) }
}

spec fn has_metric(tube: [TubeMarking]) -> Bool {
  any marking in tube { marking is :metric(_) }
}

pub spec fn includes(marking: TubeMarking, tire: Entry) -> Bool {
  match marking {
    :metric(range) => range.widths.low <= tire.size.width <= range.widths.high
      and range.rims.low <= tire.size.rim <= range.rims.high
    :french(range) => {
      is_own_size = range.letter is none
        and range.diameter == tire.size.rim
        and range.widths.low <= tire.size.width <= range.widths.high
      is_own_size or any name in tire.french_names {
        name.diameter == range.diameter
          and range.widths.low <= name.width <= range.widths.high
          and (range.letter is none or name.letter == range.letter)
      }
    }
    :inch(range) => any name in tire.inch_names {
      name.diameter == range.diameter
        and name.widths.size > 0
        and every width in name.widths { is_within(width, range) }
    }
    :three_part(inch) => any name in tire.inch_names {
      (inch.diameter is none or inch.diameter == name.diameter)
        and (every width in inch.widths { name.widths.has(width) })
        and (inch.widths.size != 2 or has_same_widths(name, inch.widths))
    }
  }
}

// An inch range may also include a tire by just one of the two widths in its name.
pub spec fn may_include(marking: TubeMarking, tire: Entry) -> Bool {
  includes(marking, tire)
    or (marking is :inch(range) and any name in tire.inch_names {
      name.diameter == range.diameter and any width in name.widths { is_within(width, range) }
    })
}

// The width has to be in one of the range's own notations, and not beyond either end.
spec fn is_within(width: InchMeasure, range: InchRange) -> Bool {
  (any printed in range.widths { printed.notation == width.notation })
    and not (every printed in range.widths { width.value < printed.value })
    and not (every printed in range.widths { width.value > printed.value })
}
