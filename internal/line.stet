// Fits the least-squares line through a run of readings, for both kinds of comparison.

part of steady

// A reading, measured from the mean time and the mean reading of its run.
data Point { seconds: F64, counts: F64 }

// Its time counts from the run's first reading, and its slope is in counts for each second.
data Line {
  range: Size,
  start: Duration,
  mean_seconds: F64,
  mean_raw: F64,
  points: List<Point>,
  // The sums of each point's seconds times its seconds, and times its counts.
  time_squares: F64,
  products: F64,
  slope: F64,
}

// Returns none if no time passed during the run. The readings are added up as their differences
// from the origin, which only changes how floats round them.
fn Line.through(run: [Observation], origin: Int = 0) -> Line? {
  claim if result is some(line) { run.size > 0 and line.range == run[0].range }

  first = try run.first()
  size = F64(run.size)
  var points = run.map(observation => Point {
    seconds: (observation.at - first.at).float_seconds(),
    counts: F64(observation.raw) - F64(origin),
  })

  mean_seconds = points.sum(point => point.seconds) / size
  mean_counts = points.sum(point => point.counts) / size
  var time_squares = 0.0, products = 0.0
  for edit point in points {
    point.seconds -= mean_seconds
    point.counts -= mean_counts
    time_squares += point.seconds * point.seconds
    products += point.seconds * point.counts
  }

  if time_squares == 0.0 { return none }
  Line {
    range: first.range,
    start: first.at,
    mean_seconds,
    mean_raw: F64(origin) + mean_counts,
    points,
    time_squares,
    products,
    slope: products / time_squares,
  }
}

// The time from the middle of this line's run to the middle of another's.
fn Line.seconds_to(self, other: Line) -> F64 {
  (other.start - @start).float_seconds() + other.mean_seconds - @mean_seconds
}

// The variance, in counts, that comes from rounding to a whole number.
const rounding_variance = 1.0 / 12.0
