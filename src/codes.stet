// Rim codes, such as EA3 and S-6, which tell apart rims whose tires have the same inch marking.

import ./scanning { with_hyphens }
import ./sizes { Millimeters }

// A code's letters and digits, as a number in base 36, so that E.A.3 and ea3 are equal. Since none
// begins with 0, different codes have different numbers.
pub data Code { number: Int }

pub fn Code.read(spelling: Str) -> Code? {
  bare = with_hyphens(spelling).replace("-", "").replace(".", "").lower_ascii()

  // A to D and X already have a meaning in a marking.
  if bare.bytes is not ['e'..='w' | 'y' | 'z', ..] { return none }
  if bare.size > 6 or not bare.bytes.any(byte => byte.is_digit()) { return none }
  Code { number: try bare.parse_digits(36) }
}

// A code that the table lists under a rim.
pub type Listing { pub readonly code: Code, pub readonly rim: Millimeters, spelling: Text }
  claim Code.read(@spelling) == @code

pub fn Listing.of(spelling: Str, rim: Millimeters) -> Listing? {
  Listing { code: try Code.read(spelling), rim, spelling }
}

// The rims that each of a table's codes belongs to.
pub type CodeIndex {
  pub readonly rims: Set<(Code, Millimeters)>,  // These are in the table's order.
  spellings: Map<Code, Text>,
}
  claim every pair in @rims { @spellings.has(pair.0) }
  claim every code, spelling in @spellings { Code.read(spelling) == code }

pub spec fn CodeIndex.is_index_of(self, listings: [Listing]) -> Bool {
  every code: Code {
    every rim: Millimeters {
      @has(code, rim) == any listing in listings { listing.code == code and listing.rim == rim }
    }
  }
}

pub fn CodeIndex.new(listings: [Listing]) -> CodeIndex {
  claim result.is_index_of(listings)

  var index = CodeIndex { rims: Set(), spellings: Map() }
  for listing in listings {
    _ = index.spellings.get_or_insert(listing.code, listing.spelling)
    index.rims.add((listing.code, listing.rim))
  }

  index
}

pub fn CodeIndex.has(self, code: Code, rim: Millimeters) -> Bool { @rims.has((code, rim)) }

// A code that would settle which rim a tire fits, as it's first spelled in the table.
pub data RimCode { code: Text, rim: Millimeters }

// Whether the hint reads as a code that belongs to its own rim, and to none of the others.
pub spec fn CodeIndex.settles(self, hint: RimCode, rims: [Millimeters]) -> Bool {
  rims.has(hint.rim)
    and Code.read(hint.code) is some(code)
    and every rim in rims { @has(code, rim) == (rim == hint.rim) }
}

// Returns the codes that belong to exactly one of the rims, by rim and then in the table's order.
pub fn CodeIndex.telling_apart(self, rims: [Millimeters]) -> List<RimCode> {
  claim every hint in result { @settles(hint, rims) }

  var found = List<RimCode>()
  for (code, rim) in @rims {
    if rims.has(rim) and rims.all(other => other == rim or not @has(code, other)) {
      found.push(RimCode { code: @spellings[code], rim })
    }
  }

  found.sorted_by(each => each.rim)
}
