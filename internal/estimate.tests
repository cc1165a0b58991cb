test "what a limit forced is given back, but only by a measurement that's linked to it" {
  // This would take the first unknown to 1.15, so it's held at its limit.
  (first_pair, second_pair) = ([true, true, false, false], [false, false, true, true])
  weights = [2.0, -1.0, 0.0, 0.0]
  var estimate = Estimate.new(4)
  expect estimate.measure(weights, 2.875, 1e-6, first_pair)
  held = estimate.means
  expect held[0].is_near(1.0, 1e-9) and held[1].is_near(-0.875, 1e-4)

  expect estimate.measure([0.0, 0.0, 1.0, -1.0], 0.5, 1e-6, second_pair)
  expect estimate.means[..2] == held[..2]

  estimate.make_room_for(weights, -dot(weights, estimate.means))
  for _ in 0..100 {
    _ = estimate.measure(weights, -dot(weights, estimate.means), 1e-6, first_pair)
  }

  expect estimate.means[0].is_near(0.0, 1e-3) and estimate.means[1].is_near(0.0, 1e-3)
}
