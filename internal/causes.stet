// Judges what may have made a comparison's two levels differ. Every rule about bends is here.
//
// A signal that repeats bends the same way each time, and a quiet one is rounded the same way. Left
// in, those would add up to a mismatch.

part of comparison

pub type Cause =
  | clear_bend   // The signal bent by more than its noise, and that could explain it.
  | hidden_bend  // A bend that the runs wouldn't show could explain it.
  | imprecision  // Rounding could explain it, or a bend or a drift that's no more than noise.
  | mismatch     // None of those could.

// The difference is how far the first level's value is above the second's.
pub fn Comparison.cause_of(self, difference: F64, ranges: [Range]) -> Cause {
  require @before.range < ranges.size, @after.range < ranges.size

  (first, second) = (ranges[@before.range].scale, ranges[@after.range].scale)
  cause = match @kind {
    :steady(runs) => runs.cause_of(difference, first + second)
    :lines(lines) => {
      step = if @before.range < @after.range { -difference } else { difference }
      lines.cause_of(step, first + second, deviation: @variance.sqrt())
    }
  }

  if cause == :mismatch and could_be_rounding(difference, first, second) {
    :imprecision
  } else {
    cause
  }
}

// Levels are means of whole numbers, so a tie does happen, and floats mustn't decide it.
fn could_be_rounding(difference: F64, first: Scale, second: Scale) -> Bool {
  claim if difference.abs() <= 0.5 * first + 0.5 * second { result }

  difference.abs() <= 0.5001 * (first + second)
}

// A sharp corner between the runs can leave this many times as much as an even bend would.
const corner_factor = 2.0

fn SteadyRuns.cause_of(self, difference: F64, count_of_each: F64) -> Cause {
  if @is_bend_clear and difference.abs() <= 0.5 * count_of_each + corner_factor * @ignored_bend {
    return :clear_bend
  }

  // The signal may have stood still, if the runs agreed before the drift was taken out.
  drift = @doubtful_drift else return :mismatch
  if (difference - drift).abs() <= level_error * count_of_each { :imprecision } else { :mismatch }
}

// The step is how far the wider range's value is above the finer one's.
fn Lines.cause_of(self, step: F64, count_of_each: F64, deviation: F64) -> Cause {
  rounding = 0.5 * (count_of_each + @leverage)
  if step.abs() > rounding + corner_factor * @allowed_bend.abs() + @hidden_bend { return :mismatch }

  // The bend is judged by the step that the finer range's line leaves. The wider one's slope has
  // most of the noise, so going by that would keep just the comparisons where it's out one way. The
  // step itself counts too, since after a late corner it's the allowance that's wrong.
  if max(step.abs(), (step - @allowed_bend).abs()) > outlier_limit * deviation {
    return :clear_bend
  }

  if @hidden_bend > 2.0 * deviation { :hidden_bend } else { :imprecision }
}

// How much a signal that turned round between the runs could add to their step, even if the bend
// isn't clear. Lines have allowed for that already.
pub fn Comparison.most_from_turning(self) -> F64 {
  match @kind {
    :steady(runs) => corner_factor * runs.ignored_bend
    :lines(_) => 0.0
  }
}

// The variance of a comparison that shows no mismatch. It's weak evidence that there's none, if a
// hidden bend could have made up for one.
pub fn Comparison.variance_of_agreement(self) -> F64 {
  match @kind {
    :steady(_) => @variance
    :lines(lines) => @variance + lines.hidden_bend.powi(2)
  }
}
