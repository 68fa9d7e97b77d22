// Which of the table's sizes a tire's markings can mean.

import ./markings { French, Inch, Marking, Metric }
import ./size_table { Entry, FrenchName, InchName, SizeTable }
import ./sizes { TireSize }

// Returns the sizes that every marking can mean, in the table's order.
pub fn possible_sizes(table: SizeTable, markings: [Marking]) -> List<TireSize> {
  claim every entry in table.entries { result.has(entry.size) == all_agree(markings, entry) }
  claim every size in result {
    any entry in table.entries { entry.size == size }
  }

  claim result.size == table.entries.count(entry => all_agree(markings, entry))

  table.entries.filter(entry => all_agree(markings, entry)).map(entry => entry.size)
}

pub fn all_agree(markings: [Marking], entry: Entry) -> Bool {
  markings.all(marking => can_mean(marking, entry))
}

pub fn can_mean(marking: Marking, entry: Entry) -> Bool {
  // A width only ever means a size for which the table has it in the same notation.
  claim if result and marking is :inch(inch) {
    every width in inch.widths {
      any name in entry.inch_names {
        any listed in name.widths {
          listed.notation == width.notation and listed.value == width.value
        }
      }
    }
  }

  match marking {
    :metric(metric) => matches_size(metric, entry.size)
    :french(french) => entry.french_names.any(name => matches_french(french, name))
      or (french.letter is none
        and matches_size(Metric { width: french.width, rim: french.diameter }, entry.size))
    :inch(inch) => entry.inch_names.any(name => matches_inch(inch, name))
  }
}

fn matches_size(metric: Metric, size: TireSize) -> Bool {
  allows(metric.width, size.width) and allows(metric.rim, size.rim)
}

fn matches_french(french: French, name: FrenchName) -> Bool {
  allows(french.diameter, name.diameter)
    and allows(french.width, name.width)
    and (french.letter is none or french.letter == name.letter)
}

// Makers print the widths of 28 x 1 5/8 x 1 3/8 in either order, and one of them may be worn away.
fn matches_inch(inch: Inch, name: InchName) -> Bool {
  allows(inch.diameter, name.diameter) and inch.widths.all(width => name.widths.has(width))
}

// A part that couldn't be read rules nothing out.
fn allows<T: Equal>(part: T?, listed: T) -> Bool {
  if part is some(value) { value == listed } else { true }
}
