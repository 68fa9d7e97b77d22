// Helpers for the other tests.

import ./size_table { SizeTable }
import ./sizes { TireSize }

const example_csv: [u8] = embed "../examples/sizes.csv"

pub fn example_table() -> SizeTable {
  SizeTable.read(example_csv) catch _ { panic("the example table is valid") }
}

pub fn spell(sizes: [TireSize]) -> Text { sizes.map(size => "{size.width}-{size.rim}").join(" ") }
