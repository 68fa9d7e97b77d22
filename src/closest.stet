// Finds the sizes that come closest to an inch marking whose width the table doesn't list.

import ./inches { FourPlaces, InchMeasure, Inches }
import ./markings { Inch }
import ./phrases { Phrase }
import ./size_table { Entry, InchName, SizeTable }
import ./sizes { TireSize }

const max_gap: FourPlaces = 0.1

// The rules for `closest_sizes`. They use none of its helpers, so a slip in one can't change both.
// A distance is in ten-thousandths of an inch, and is none unless the name is close.
spec fn distance(typed: Inch, name: InchName) -> Int? {
  ([width], [listed]) = (typed.widths, name.widths) else return none
  apart = max(width.value.units - listed.value.units, listed.value.units - width.value.units)
  may_compare = width.notation == listed.notation
    or width.notation is :whole
    or (width.notation is :fractional and listed.notation is :whole)
  if typed.diameter == name.diameter and may_compare and apart <= 1000 { apart } else { none }
}

spec fn is_nearest(table: SizeTable, typed: Inch, name: InchName) -> Bool {
  distance(typed, name) is some(least) and every entry in table.entries {
    every other in entry.inch_names {
      if distance(typed, other) is some(apart) { least <= apart }
    }
  }
}

spec fn is_hinted(table: SizeTable, line: [Phrase], entry: Entry) -> Bool {
  line is [phrase]
    and not phrase.tokens.has(:worn)
    and markings.parse(phrase.tokens) is some(:inch(typed))
    and any name in entry.inch_names { is_nearest(table, typed, name) }
}

// Returns the sizes with the nearest close names, in the table's order. There are none unless the
// line is one unworn marking, with an inch diameter and one width.
pub fn closest_sizes(table: SizeTable, line: [Phrase]) -> List<TireSize> {
  claim result
    == table.entries.filter(entry => is_hinted(table, line, entry)).map(entry => entry.size)

  [phrase] = line else return []
  some(:inch(Inch { diameter: some(diameter), widths: [width] })) =
    markings.parse_unworn(phrase.tokens) else return []

  least = least_gap(table, diameter, width) else return []
  spec typed = Inch { diameter, widths: [width] }
  prove every entry in table.entries {
    every name in entry.inch_names {
      is_nearest(table, typed, name) == (gap_to(name, diameter, width) == least)
    }
  }

  prove every entry in table.entries {
    is_hinted(table, line, entry)
      == entry.inch_names.any(name => gap_to(name, diameter, width) == least)
  }

  table.entries
    .filter(entry => entry.inch_names.any(name => gap_to(name, diameter, width) == least))
    .map(entry => entry.size)
}

fn least_gap(table: SizeTable, diameter: Inches, width: InchMeasure) -> FourPlaces? {
  claim result is none or any entry in table.entries {
    any name in entry.inch_names { gap_to(name, diameter, width) == result }
  }

  claim every entry in table.entries {
    every name in entry.inch_names {
      if gap_to(name, diameter, width) is some(gap) { result is some(least) and least <= gap }
    }
  }

  table.entries
    .filter_map(entry => entry.inch_names.filter_map(name => gap_to(name, diameter, width)).min())
    .min()
}

// How far the name's width is from the typed one, or none if the name isn't close.
fn gap_to(name: InchName, diameter: Inches, width: InchMeasure) -> FourPlaces? {
  [listed] = name.widths else return none
  if name.diameter != diameter { return none }

  // However near they are, 26 x 1.76 and 26 x 1 3/4 are for different rims, and 26 x 2.05
  // and 26 x 2 may be too.
  if (width.notation, listed.notation) is (:decimal, :fractional | :whole)
      | (:fractional, :decimal) {
    return none
  }

  gap = (listed.value - width.value).abs()
  if gap <= max_gap { gap } else { none }
}
