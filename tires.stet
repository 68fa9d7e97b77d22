// Works out a bicycle tire's size from the markings on it, for a stock program in C.

// A panic would end the stock program.
must not panic

import ./src/sizes { Millimeters, TireSize }

// Returns the shelf label for a size, such as "ETRTO 37-590". It leaves out the inch and French
// names, since those can mean more than one size.
export fn write_label(size: TireSize) -> Text { "ETRTO {size.width}-{size.rim}" }

// Returns the size on a shelf label, or none if the text isn't a label. It needs no table, so a
// label keeps its meaning when the table changes.
export fn read_label(label: [u8]) -> TireSize? {
  (width, rim) = (try label.strip_prefix("ETRTO ")).cut('-')
  TireSize.of(try Millimeters.read(width), try Millimeters.read(try rim))
}

pub proof fn label_reads_back(size: TireSize) { claim read_label(write_label(size)) == some(size) }
