// Which of the table's sizes a tire's markings can mean.

import ./inches { FourPlaces, InchMeasure }
import ./markings { French, Inch, Lone, Marking, Metric }
import ./size_table { Entry, FrenchName, InchName, SizeTable }
import ./sizes { TireSize }
import ./tokens { Token }

// Returns the sizes that every marking can mean, in the table's order.
pub fn possible_sizes(table: SizeTable, markings: [Marking]) -> List<TireSize> {
  claim every entry in table.entries { result.has(entry.size) == all_agree(table, markings, entry) }
  claim every size in result {
    any entry in table.entries { entry.size == size }
  }

  claim result.size == table.entries.count(entry => all_agree(table, markings, entry))

  table.entries.filter(entry => all_agree(table, markings, entry)).map(entry => entry.size)
}

pub fn all_agree(table: SizeTable, markings: [Marking], entry: Entry) -> Bool {
  markings.all(marking => can_mean(table, marking, entry))
}

// The rule for `can_mean`. It uses none of the code's helpers, so a slip in one can't change both.
spec fn describes(table: SizeTable, marking: Marking, entry: Entry) -> Bool {
  match marking {
    :metric(Metric { width, rim }) =>
      (width is none or width == entry.size.width) and (rim is none or rim == entry.size.rim)
    :french(French { diameter, width, letter }) => {
      is_own_size = letter is none
        and (diameter is none or diameter == entry.size.rim)
        and (width is none or width == entry.size.width)
      is_own_size or any name in entry.french_names {
        (diameter is none or diameter == name.diameter)
          and (width is none or width == name.width)
          and (letter is none or letter == name.letter)
      }
    }
    :inch(Inch { diameter, widths }) => any name in entry.inch_names {
      (diameter is none or diameter == name.diameter)
        and (every width in widths { name.widths.has(width) })
        and (widths.size != 2 or has_same_widths(name, widths))
    }
    :lone(Lone { number, may_be_inches }) => number == entry.size.width
      or number == entry.size.rim
      or (any name in entry.french_names { number == name.width or number == name.diameter })
      or (may_be_inches and any name in entry.inch_names { name.diameter.units == number * 10_000 })
    :code(code) => table.codes.rims.has((code, entry.size.rim))
  }
}

// Whether the name has each of these widths just as often, and no others.
pub spec fn has_same_widths(name: InchName, widths: [InchMeasure]) -> Bool {
  name.widths.size == widths.size and every width in widths {
    name.widths.count(each => each == width) == widths.count(each => each == width)
  }
}

pub fn can_mean(table: SizeTable, marking: Marking, entry: Entry) -> Bool {
  claim result == describes(table, marking, entry)

  // A letter settles the rim, so it only ever means a size that's sold under that letter.
  claim if result and marking is :french(french) and french.letter is some(letter) {
    any name in entry.french_names { name.letter == letter }
  }

  // A width only ever means a size for which the table has it in the same notation.
  claim if result and marking is :inch(inch) {
    every width in inch.widths {
      any name in entry.inch_names {
        any listed in name.widths {
          listed.notation == width.notation and listed.value == width.value
        }
      }
    }
  }

  // Two widths never mean a size whose names all have some other width, or only one.
  claim if result and marking is :inch(inch) and inch.widths.size == 2 {
    any name in entry.inch_names {
      name.widths.size == 2 and every listed in name.widths { inch.widths.has(listed) }
    }
  }

  match marking {
    :metric(metric) => matches_size(metric, entry.size)
    :french(french) => french_can_mean(french, entry)
    :inch(inch) => inch_can_mean(inch, entry)
    :lone(Lone { number, may_be_inches }) => french_can_mean(French { width: number }, entry)
      or french_can_mean(French { diameter: number }, entry)
      or (may_be_inches and entry.inch_names.any(name => name.diameter == FourPlaces(number)))
    :code(code) => table.codes.has(code, entry.size.rim)
  }
}

fn french_can_mean(french: French, entry: Entry) -> Bool {
  entry.french_names.any(name => matches_french(french, name))
    or (french.letter is none
      and matches_size(Metric { width: french.width, rim: french.diameter }, entry.size))
}

pub fn inch_can_mean(inch: Inch, entry: Entry) -> Bool {
  entry.inch_names.any(name => matches_inch(inch, name))
}

fn matches_size(metric: Metric, size: TireSize) -> Bool {
  allows(metric.width, size.width) and allows(metric.rim, size.rim)
}

fn matches_french(french: French, name: FrenchName) -> Bool {
  allows(french.diameter, name.diameter)
    and allows(french.width, name.width)
    and (french.letter is none or french.letter == name.letter)
}

// Makers print the widths of 28 x 1 5/8 x 1 3/8 in either order, and one of them may be worn away.
fn matches_inch(inch: Inch, name: InchName) -> Bool {
  allows(inch.diameter, name.diameter) and match (inch.widths[..], name.widths[..]) {
    ([a, b], [first, second]) => (a == first and b == second) or (a == second and b == first)
    ([_, _], _) => false
    else => inch.widths.all(width => name.widths.has(width))
  }
}

// A part that couldn't be read rules nothing out.
fn allows<T: Equal>(part: T?, listed: T) -> Bool {
  if part is some(value) { value == listed } else { true }
}

// Whether `worn` is what's left of `whole` when some of its parts can't be read.
spec fn is_worn_from(worn: Marking, whole: Marking) -> Bool {
  match (worn, whole) {
    (:metric(left), :metric(printed)) => (left.width is none or left.width == printed.width)
      and (left.rim is none or left.rim == printed.rim)
    (:french(left), :french(printed)) => (left.diameter is none
        or left.diameter == printed.diameter)
      and (left.width is none or left.width == printed.width)
      and (left.letter is none or left.letter == printed.letter)
    // With no letter, a French marking may give the rim's own diameter, as 590x37 does.
    (:french(left), :metric(printed)) => (left.diameter is none or left.diameter == printed.rim)
      and (left.width is none or left.width == printed.width)
      and left.letter is none
    (:inch(left), :inch(printed)) => (left.diameter is none or left.diameter == printed.diameter)
      and (every width in left.widths { printed.widths.has(width) })
      and (left.widths.size != 2
        or (printed.widths is [a, b] and (left.widths == [a, b] or left.widths == [b, a])))
    (:lone(left), :metric(printed)) => printed.width == left.number or printed.rim == left.number
    (:lone(left), :french(printed)) =>
      printed.width == left.number or printed.diameter == left.number
    (:lone(left), :inch(printed)) =>
      left.may_be_inches and printed.diameter?.units == left.number * 10_000
    else => false
  }
}

// If wear ruled out the tire's real size, another could be left as the only candidate.
pub proof fn wear_loses_no_size(table: SizeTable, worn: Marking, whole: Marking, entry: Entry) {
  require is_worn_from(worn, whole), can_mean(table, whole, entry)

  claim can_mean(table, worn, entry)
}

// The same from what's typed, when one whole number is all that's left of a marking. A single digit
// is left out, since that's a width in inches, which is typed as ? x 2.
pub proof fn one_number_loses_no_size(
  table: SizeTable,
  printed: [Token],
  left: Token,
  entry: Entry,
) {
  require printed.has(left), left is :number(value) | :millimeters(value) and value >= 10

  claim if markings.parse(printed) is some(whole) and can_mean(table, whole, entry) {
    (markings.parse([left]) is some(worn) and can_mean(table, worn, entry))
      and (markings.parse([left, :times, :worn]) is some(first) and can_mean(table, first, entry))
  }
}
