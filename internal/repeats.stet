// Finds the comparisons that only repeat an earlier one's rounding.
//
// Unless noise varies it, the wider range rounds a level the same way every time. The filter takes
// each comparison as new evidence, so it would learn that rounding as a mismatch, and grow so sure
// of it that it took a better comparison for a stray one.

import bytes { Bytes }
import ./comparison { Level }
import ./estimate { outlier_limit }
import ./matches { Step }

// If the signal goes round more levels than this, their rounding errors nearly cancel out.
const max_visits = 64

// Readings that flicker between two values have a variance of up to about this, in counts. It takes
// half a count of noise to go beyond it, and then rounding averages away like any other noise.
const max_quiet_scatter = 0.3

// The mean scatter is of about this many comparisons, so that it follows a change in the noise.
const max_runs = 64.0

// A level that two ranges have been compared at.
data Visit {
  finer: Level,
  wider_range: Size,
  mean_scatter: F64,
  runs: F64 = 1.0,
  // How far the differences here have gone beyond rounding, added up since one was last learned
  // from. It's in common units, and falls back to 0 while they're within rounding.
  unexplained: F64 = 0.0,
}

// The level that was compared last is at the end.
pub type Repeats { visits: List<Visit> = [] }
  claim @visits.size <= max_visits

pub Repeats is Bytes

pub fn Repeats.new() -> Repeats { Repeats {} }

// Whether a comparison has anything to add to the earlier ones at its level.
pub type Novelty = news | same_rounding

// Records a step at its level.
pub fn Repeats.visit(edit self, step: Step) -> Novelty {
  Step { comparison, fine_count, wide_count, .. } = step
  (finer, wider) = (comparison.finer(), comparison.wider())
  index = @visits.find_last_where(visit => {
    visit.finer.range == finer.range
      and visit.wider_range == wider.range
      and (visit.finer.raw - finer.raw).abs() * fine_count <= 0.5 * wide_count
  }) else {
    if @visits.size == max_visits { _ = @visits.remove(0) }
    @visits.push(Visit { finer, wider_range: wider.range, mean_scatter: comparison.scatter })
    return :news
  }

  // One run is too short to judge the noise by, and picking runs by their scatter would bias them.
  var visit = @visits.remove(index)
  visit.runs = min(visit.runs + 1.0, max_runs)
  visit.mean_scatter += (comparison.scatter - visit.mean_scatter) / visit.runs

  // A large change shows at once, and a small one once it has added up to more than noise could.
  rounding = 0.5 * fine_count + 0.5 * wide_count + 0.5 * comparison.leverage()
  total = visit.unexplained + step.size
  visit.unexplained = total - min(max(total, -rounding), rounding)
  @visits.push(visit)

  is_news = visit.mean_scatter > max_quiet_scatter
    or visit.unexplained.abs() > outlier_limit * comparison.variance.sqrt()
  if is_news { :news } else { :same_rounding }
}

// Notes that the last step wasn't dropped as a repeat, so its level's differences add up afresh.
pub fn Repeats.admit_last(edit self) {
  if @visits.size > 0 { @visits[@visits.size - 1].unexplained = 0.0 }
}
