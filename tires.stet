// Works out a bicycle tire's size from the markings on it, for a stock program in C.
//
// C can call the four functions here, `SizeTable.read` in src/size_table.stet, and `find_tubes` in
// src/tubes.stet.

// A panic would end the stock program.
must not panic

import ./src/codes { RimCode }
import ./src/labels
import ./src/phrases
import ./src/sidewalls
import ./src/size_table { SizeTable }
import ./src/sizes { TireSize }
import ./src/tubes
import ./src/verdicts { BadMarking, Verdict, codes_to_look_for, judge }

// Combines all the markings that were typed from one tire, such as "26 x 1 3/8; 650A".
export fn identify(table: SizeTable, typed: [u8]) -> Verdict fails BadMarking {
  spec text = typed.utf8_lossy()
  spec found = phrases.split(text)

  // The answer is that of `judge`, on phrases that leave out nothing of what was typed.
  claim phrases.skip_nothing(found, text)
  claim if judge(table, found) returns verdict { succeeds and result == verdict }
  claim if judge(table, found) fails refusal { fails refusal }

  judge(table, phrases.split(typed.utf8_lossy()))
}

pub data SidewallVerdict {
  verdict: Verdict,
  look_for: List<RimCode>,  // If several rims remain, these codes would each settle it.
  ignored: List<Text>,      // The words and pressures that were skipped, in order and as typed.
}

// Like `identify`, but for all that's printed on a tire, such as "Kenda 26 x 1 3/8 55 PSI".
export fn identify_sidewall(table: SizeTable, typed: [u8]) -> SidewallVerdict fails BadMarking {
  spec found = sidewalls.read(typed.utf8_lossy())

  // The answer is that of `judge` on the markings and codes alone.
  claim if judge(table, found.markings) returns verdict {
    succeeds and result.verdict == verdict and result.ignored == found.ignored
  }

  claim if judge(table, found.markings) fails refusal { fails refusal }

  // Text that `identify` accepts gets the same verdict.
  claim if identify(table, typed) returns verdict {
    succeeds and result.verdict == verdict and result.ignored.is_empty()
  }

  // Whoever finds a code that they were told to look for is left with just the rim beside it.
  claim if succeeds {
    every hint in result.look_for {
      result.verdict is :undecided(choices) and table.codes.settles(hint, choices.rims)
    }
  }

  sidewall = sidewalls.read(typed.utf8_lossy())
  verdict = judge(table, sidewall.markings)
  SidewallVerdict {
    verdict,
    look_for: codes_to_look_for(table, verdict),
    ignored: sidewall.ignored,
  }
}

// Returns the shelf label for a size, such as "ETRTO 37-590".
export fn write_label(size: TireSize) -> Text { labels.write(size) }

// Returns the size on a shelf label, or none if the text isn't a label. It needs no table, so a
// label keeps its meaning when the table changes.
export fn read_label(label: [u8]) -> TireSize? {
  // This carries over what `judge` claims of a verdict's label.
  claim result == labels.read(label)

  labels.read(label)
}

pub proof fn label_reads_back(size: TireSize) { claim read_label(write_label(size)) == some(size) }
