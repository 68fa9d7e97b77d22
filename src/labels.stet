// Shelf labels, such as "ETRTO 37-590".

import ./sizes { Millimeters, TireSize }

// A label leaves out the inch and French names, since those can mean more than one size.
pub fn write(size: TireSize) -> Text { "ETRTO {size.width}-{size.rim}" }

pub fn read(label: [u8]) -> TireSize? {
  (width, rim) = (try label.strip_prefix("ETRTO ")).cut('-')
  TireSize.of(try Millimeters.read(width), try Millimeters.read(try rim))
}
