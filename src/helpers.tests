// Helpers for the other tests.

import ../tires { identify, identify_sidewall }
import ./inches { InchMeasure, Inches }
import ./markings
import ./sidewalls
import ./size_table { SizeTable }
import ./sizes { TireSize }
import ./verdicts { Unlisted, Verdict }

const example_csv: [u8] = embed "../examples/sizes.csv"

pub fn example_table() -> SizeTable {
  SizeTable.read(example_csv) catch _ { panic("the example table is valid") }
}

pub fn spell(sizes: [TireSize]) -> Text { sizes.map(size => "{size.width}-{size.rim}").join(" ") }

pub fn whole(value: Inches) -> InchMeasure { InchMeasure { notation: :whole, value } }
pub fn decimal(value: Inches) -> InchMeasure { InchMeasure { notation: :decimal, value } }
pub fn fraction(value: Inches) -> InchMeasure { InchMeasure { notation: :fractional, value } }

// Whether text is given to `identify` or to `identify_sidewall`.
pub type Call = tire | sidewall

// The call's verdict, and then whatever it ignored. A refusal is passed on.
pub fn answer(call: Call, typed: Str, table: SizeTable = example_table()) -> Text {
  if call is :tire { return describe(identify(table, typed)) }
  sidewall = identify_sidewall(table, typed)
  ([describe(sidewall.verdict)] + sidewall.ignored).join("; ")
}

fn describe(verdict: Verdict) -> Text {
  match verdict {
    :identified(tire) => "{spell([tire.size])} labeled {tire.label}"
    :undecided(choices) => "{spell(choices.sizes)} on {choices.rims}"
    :conflicting(readings) =>
      readings.map(each => "{each.marking} is {spell(each.sizes)}").join(", but ")
  }
}

pub fn no_hint(marking: Str) -> Unlisted { Unlisted { marking, closest: [] } }

// A sidewall's markings, with a ! after each that's unreadable, and then in brackets what's
// skipped.
pub fn sorted_out(text: Str) -> Text {
  sidewall = sidewalls.read(text)
  found = sidewall.markings.map(phrase => if markings.parse(phrase.tokens) is none {
    "{phrase.text}!"
  } else {
    phrase.text
  })

  (found + sidewall.ignored.map(skipped => "[{skipped}]")).join(" | ")
}
