// A Kalman filter over unknowns that are each known to be between -1 and 1.

import bytes { Bytes }

pub type Estimate {
  pub readonly means: List<F64>,
  // How far the limits have moved each mean from where the measurements alone would put it.
  forced: List<F64>,
  covariance: List<List<F64>>,
}
  claim @forced.size == @means.size and @covariance.size == @means.size
  claim every row in @covariance { row.size == @means.size }

pub Estimate is Bytes

pub fn Estimate.new(size: Size) -> Estimate {
  claim result.means.size == size

  Estimate {
    means: List.filled(size, 0.0),
    forced: List.filled(size, 0.0),
    covariance: List.filled_by(size, i => List.filled_by(size, j => first_covariance(i, j))),
  }
}

// At first each unknown could be anywhere in its limits, and they're unrelated.
fn first_covariance(i: Int, j: Int) -> F64 {
  if i == j { 1.0 } else { 0.0 }
}

// A measurement that's off by more than this many standard deviations is taken to be a stray one.
pub const outlier_limit = 4.0

// The share of its certainty that the filter gives up after each measurement, so that it can follow
// a drift. This also keeps every variance well above its rounding error. It gives up more once a
// change is confirmed.
const usual_doubt = 0.000_001
const doubt_after_change = 0.03

// Takes a measurement of a weighted sum of the unknowns, which came out higher than the means
// predict by `surprise`. Returns false, and changes nothing, if it's a stray one. An unknown is
// linked if a chain of measurements ties it to this one.
pub fn Estimate.measure(
  edit self,
  weights: [F64],
  surprise: F64,
  variance: F64,
  is_linked: [Bool],
) -> Bool {
  require weights.size == @means.size, is_linked.size == @means.size

  claim @means.size == old @means.size
  claim result or identical(self, old self)

  leverage = @covariance.map(row => dot(row, weights))
  expected = dot(leverage, weights) + variance
  if surprise * surprise > outlier_limit * outlier_limit * expected { return false }

  // A forced shift that this measurement sees is corrected along with the means.
  seen = dot(weights, @forced)
  for i, edit shift in @forced { shift -= leverage[i] / expected * seen }
  @update(leverage, expected, surprise)
  @doubt(usual_doubt)
  @release(is_linked)
  @confine(self)
  true
}

// A weighted sum of the unknowns, and how much it has to change.
pub data Change { weights: List<F64>, amount: F64 }

// The share of its first variance that a sum keeps once it's set. It's well above the rounding
// error.
const set_doubt = 1e-11

// Changes some sums, as far as the limits allow, and moves the related unknowns along. This is no
// measurement, so only a copy becomes certain of them.
pub fn Estimate.apply(edit self, changes: [Change]) {
  proved require every change in changes { change.weights.size == @means.size }

  claim @means.size == old @means.size

  var certain = copy self
  for change in changes {
    Change { weights, amount } = change
    leverage = certain.covariance.map(row => dot(row, weights))
    expected = dot(leverage, weights) + set_doubt * dot(weights, weights)
    left = amount - (dot(weights, certain.means) - dot(weights, @means))
    if expected > 0.0 { certain.update(leverage, expected, left) }
  }

  @means = certain.means
  @confine(certain)
}

// Gives up enough certainty that a measurement with this surprise won't be taken for a stray one.
// It stays as certain as it was of the sums that are kept.
pub fn Estimate.make_room_for(edit self, weights: [F64], surprise: F64, kept: [List<F64>] = []) {
  require weights.size == @means.size
  proved require every sum in kept { sum.size == @means.size }

  claim @means.size == old @means.size

  // This is the variance that the sum had before any measurement.
  first_variance = dot(weights, weights)
  wanted = (surprise / (outlier_limit - 1.0)).powi(2)
  if @variance_of(weights) >= wanted { return }
  variances = kept.map(sum => @variance_of(sum))
  @doubt(min(doubt_after_change + wanted / first_variance, 1.0))
  for i, sum in kept {
    leverage = @covariance.map(row => dot(row, sum))
    expected = dot(leverage, sum) + variances[i]
    if expected > 0.0 { @update(leverage, expected, 0.0) }
  }
}

// How uncertain a weighted sum of the unknowns is.
pub fn Estimate.variance_of(self, weights: [F64]) -> F64 {
  require weights.size == @means.size

  dot(@covariance.map(row => dot(row, weights)), weights)
}

// The leverage is each unknown's covariance with what was measured, and `expected` is the variance
// of the surprise.
fn Estimate.update(edit self, leverage: [F64], expected: F64, surprise: F64) {
  require leverage.size == @means.size

  for i, edit mean in @means { mean += leverage[i] / expected * surprise }
  for i, edit row in @covariance {
    for j, edit entry in row { entry -= leverage[i] * leverage[j] / expected }
  }
}

// Moves the covariance part of the way back to where it began.
fn Estimate.doubt(edit self, share: F64) {
  for i, edit row in @covariance {
    for j, edit entry in row { entry += share * (first_covariance(i, j) - entry) }
  }
}

// Gives back what the limits forced, which `confine` forces again if it's still needed. It could
// otherwise stay for good, since no measurement may ever see it. This stops where the means are
// nearest to 0, because a limit may also have put right an old measurement that no longer holds.
fn Estimate.release(edit self, is_linked: [Bool]) {
  require is_linked.size == @means.size

  claim @means.size == old @means.size

  shifts = List.filled_by(@means.size, i => if is_linked[i] { @forced[i] } else { 0.0 })
  squares = dot(shifts, shifts)
  if squares == 0.0 { return }
  @slide(shifts, -min(max(dot(@means, shifts) / squares, 0.0), 1.0))
}

fn Estimate.slide(edit self, direction: [F64], distance: F64) {
  require direction.size == @means.size

  for i, edit mean in @means { mean += direction[i] * distance }
  for i, edit shift in @forced { shift += direction[i] * distance }
}

// A mean that has been brought back to its limit may be left this far over it by rounding.
const slack = 0.000_001

// Brings each mean that's past a limit back to it, and moves the related ones along. A plain clamp
// would undo part of a measurement, while the covariance stayed sure of it. The guide has the same
// means, and its covariance says what's related.
fn Estimate.confine(edit self, guide: Estimate) {
  require guide.means.size == @means.size

  if @means.all(mean => mean.abs() <= 1.0 + slack) { return }

  // Only the copy becomes certain of the means that it pins, so they're free to move again later.
  var pinned = copy guide
  for _ in 0..@means.size {
    worst = pinned.means.find_max_by(mean => mean.abs()) else break
    mean = pinned.means[worst]
    if mean.abs() <= 1.0 + slack { break }
    leverage = pinned.covariance[worst]
    pinned.update(leverage, leverage[worst], mean.sign() - mean)
  }

  for i, edit shift in @forced { shift += pinned.means[i] - @means[i] }
  @means = pinned.means
}

// Slides the means along a direction, as near to 0 as their limits let them go.
pub fn Estimate.center(edit self, direction: [F64]) {
  require direction.size == @means.size

  claim @means.size == old @means.size

  wanted = -dot(@means, direction) / dot(direction, direction)
  var distance = wanted.abs()
  for i, mean in @means {
    pace = direction[i] * wanted.sign()
    if pace != 0.0 {
      distance = min(distance, max(1.0 - mean * pace.sign(), 0.0) / pace.abs())
    }
  }

  @slide(direction, wanted.sign() * distance)
}

fn dot(left: [F64], right: [F64]) -> F64 {
  require left.size == right.size

  var total = 0.0
  for i, number in left { total += number * right[i] }
  total
}
