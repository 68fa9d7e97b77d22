expect write_label(TireSize { width: 37, rim: 590 }) == "ETRTO 37-590"

test read_label {
  "ETRTO 37-590"  => some(TireSize { width: 37, rim: 590 })
  "ETRTO 120-559" => some(TireSize { width: 120, rim: 559 })
  "ETRTO 590-37"  => none
  "ETRTO 37-37"   => none
  "ETRTO 0-590"   => none
  "ETRTO 37-1000" => none
  "ETRTO +37-590" => none
  "ETRTO 37-590x" => none
  "ETRTO 37-"     => none
  "ETRTO 37"      => none
  "37-590"        => none
  ""              => none
}
