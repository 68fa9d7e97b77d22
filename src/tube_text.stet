// Reads all that's printed on one tube, which may be several markings.

import ./phrases
import ./tube_commas
import ./tube_markings { TubeMarking, parse }

// Returns all the markings of one tube, or none if it has none or any of them can't be read.
pub fn parse_all(typed: [u8]) -> List<TubeMarking>? {
  spec found = phrases.split(tube_commas.with_points(typed).utf8_lossy())

  // No marking is skipped, since the one that's lost could be the metric one that settles the rim.
  claim if result is some(tube) {
    every phrase in found {
      parse(phrase.tokens) is some(own) and every marking in own { tube.has(marking) }
    }
  }

  claim if result is some(tube) {
    every marking in tube {
      any phrase in found { parse(phrase.tokens) is some(own) and own.has(marking) }
    }
  }

  claim (result is none)
    == (found.is_empty() or any phrase in found { parse(phrase.tokens) is none })

  var parsed = List<TubeMarking>()
  for phrase in phrases.split(tube_commas.with_points(typed).utf8_lossy()) {
    parsed.append(try parse(phrase.tokens))
  }

  if parsed.is_empty() { none } else { parsed }
}
