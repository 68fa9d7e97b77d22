import ../tires { identify, read_label, write_label }
import ./size_table { SizeTable }
import ./verdicts { Identified }

expect write_label(TireSize { width: 37, rim: 590 }) == "ETRTO 37-590"

test read_label {
  "ETRTO 37-590"  => some(TireSize { width: 37, rim: 590 })
  "ETRTO 120-559" => some(TireSize { width: 120, rim: 559 })
  "ETRTO 590-37"  => none
  "ETRTO 37-37"   => none
  "ETRTO 0-590"   => none
  "ETRTO 37-1000" => none
  "ETRTO +37-590" => none
  "ETRTO 37-590x" => none
  "ETRTO 37-"     => none
  "ETRTO 37"      => none
  "37-590"        => none
  ""              => none
}

test "a label that's typed as a marking identifies its size" (
  size: TireSize,
  others: List<TireSize>,
) {
  // Every row has a French name with the label's numbers, if a table may have that name.
  name = if size.rim >= 90 { "{size.rim}x{size.width}" } else { "" }
  rows = (others + [size]).map(row => "{row.width}-{row.rim},{name}")
  table = SizeTable.read("size,markings\n" + rows.join("\n"))
  label = write_label(size)
  expect identify(table, label) == :identified(Identified { size, label })
}
