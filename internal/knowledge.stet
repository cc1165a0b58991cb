// All that has been learned, in the shape that it's saved in, and the check on what's read back.

import ./calibration { Calibration }
import ./estimate { Estimate }
import ./matches { Matches }
import ./ranges { Range }
import ./repeats { Repeats }
import ./strays { Strays }

// All of a learner's fields that aren't only for proofs.
pub data Knowledge {
  calibrations: List<Calibration>,
  errors: Estimate,
  groups: List<Size>,
  signals: Map<(Size, Size), F64>,
  strays: Strays,
  matches: Matches,
  // A file of the first format has these apart from the rest.
  repeats: Repeats = Repeats.new(),
}

// Whether it keeps the rules that every learner of these ranges does.
pub fn Knowledge.is_possible_for(self, ranges: [Range]) -> Bool {
  if @calibrations.size != ranges.size
      or @errors.means.size != 2 * ranges.size
      or @groups.size != ranges.size
      or @matches.range_count != ranges.size {
    return false
  }

  for i, learned in @calibrations {
    if not learned.is_allowed_by(ranges[i]) { return false }
    if learned.comparisons > 0 { continue }
    if not learned.is_as_described(ranges[i]) { return false }
    if @groups[..i].has(@groups[i]) or @groups[i + 1..].has(@groups[i]) { return false }
  }

  true
}
