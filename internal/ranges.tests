fn two_sided(scale: Scale) -> Range {
  Range { scale, low_limit: -1000, high_limit: 1000, settling: 0s }
}

test "a reading at or beyond a limit is clipped" {
  expect two_sided(1.0).clips(each(Int.min_value(), -1001, -1000, 1000, 1001, Int.max_value()))
  expect not two_sided(1.0).clips(each(-999, 0, 999))
}

test "a value is measured from the range's zero" {
  range = Range { scale: 0.5, zero: 2048.0, low_limit: 0, high_limit: 4095, settling: 0s }
  expect range.nominal_value(2058) == 5.0 and range.nominal_value(2038) == -5.0
}

test "ranges have to go from the narrowest to the widest" {
  check_ranges([two_sided(1.0)])
  check_ranges([two_sided(1.0), two_sided(10.0)])
  expect check_ranges([]) fails :empty
  expect check_ranges([two_sided(10.0), two_sided(each(1.0, 10.0))]) fails :not_wider_than_previous(
    1
  )

  coarse_but_short = Range { ..two_sided(10.0), high_limit: 100 }
  expect check_ranges([two_sided(1.0), coarse_but_short]) fails :not_wider_than_previous(1)
}

test "a range that would clip every reading is refused" {
  range = Range { ..two_sided(1.0), low_limit: each(999, 1000, 2000) }
  expect check_ranges([range]) fails :no_room_between_limits(0)
}
