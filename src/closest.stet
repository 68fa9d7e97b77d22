// Finds the sizes that come closest to an inch marking whose width the table doesn't list.

import ./inches { FourPlaces, InchMeasure, Inches }
import ./markings { Inch }
import ./phrases { Phrase }
import ./size_table { InchName, SizeTable }
import ./sizes { TireSize }

const max_gap: FourPlaces = 0.1

// Returns the sizes with the nearest close names, in the table's order. There are none unless the
// line is one unworn marking, with an inch diameter and one width.
pub fn closest_sizes(table: SizeTable, line: [Phrase]) -> List<TireSize> {
  [phrase] = line else return []
  some(:inch(Inch { diameter: some(diameter), widths: [width] })) =
    markings.parse_unworn(phrase.tokens) else return []

  var gaps = List<FourPlaces>()
  for entry in table.entries {
    gaps.append(entry.inch_names.filter_map(name => gap_to(name, diameter, width)))
  }

  least = gaps.min() else return []
  table.entries
    .filter(entry => entry.inch_names.any(name => gap_to(name, diameter, width) == least))
    .map(entry => entry.size)
}

// How far the name's width is from the typed one, or none if the name isn't close.
fn gap_to(name: InchName, diameter: Inches, width: InchMeasure) -> FourPlaces? {
  [listed] = name.widths else return none
  if name.diameter != diameter { return none }

  // However near they are, 26 x 1.76 and 26 x 1 3/4 are for different rims.
  if (width.notation, listed.notation) is (:decimal, :fractional) | (:fractional, :decimal) {
    return none
  }

  gap = (listed.value - width.value).abs()
  if gap <= max_gap { gap } else { none }
}
