// Sizes in the metric system of ETRTO and ISO 5775, the only one that says which rim a tire fits.

// A metric marking has at most three digits for each measurement.
pub type Millimeters = Int where 1 <= it <= 999

pub fn Millimeters.read(digits: [u8]) -> Millimeters? {
  Millimeters.of(try digits.parse_digits(10))
}

// The smallest wheels, on scooters and carts, have rims of just over this many millimeters.
pub const smallest_rim = 90

// The widest tires, on fat bikes, are well under this many millimeters.
pub const widest_tire = 150

// The same limit, rounded up to whole inches.
pub const widest_tire_in_inches = (widest_tire * 10).ceil_div(254)

// A tire's width, and the diameter of the rim where the tire's bead sits.
pub data TireSize { width: Millimeters, rim: Millimeters } where width < rim

pub fn TireSize.of(width: Millimeters, rim: Millimeters) -> TireSize? {
  if width < rim { TireSize { width, rim } } else { none }
}
