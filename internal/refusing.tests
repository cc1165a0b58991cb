test "ranges have to go from the narrowest to the widest" {
  check_ranges([two_sided(1.0)], usual)
  check_ranges([two_sided(1.0), two_sided(10.0)], usual)
  expect check_ranges([], usual) fails :empty
  expect check_ranges(
    [two_sided(10.0), two_sided(each(1.0, 10.0))],
    usual,
  ) fails :not_wider_than_previous(1)

  coarse_but_short = Range { ..two_sided(10.0), high_limit: 100 }
  expect check_ranges([two_sided(1.0), coarse_but_short], usual) fails :not_wider_than_previous(1)
}

test "a range that would clip every reading is refused" {
  range = Range { ..two_sided(1.0), low_limit: each(999, 1000, 2000) }
  expect check_ranges([range], usual) fails :no_room_between_limits(0)
}

test "a range that could never be selected is refused" {
  // A reading of 0 could be a signal of three counts, which on the wider range is 900 or 750.
  expect check_ranges([two_sided(1.0), two_sided(300.0)], usual) fails :never_selected(0)
  check_ranges([two_sided(1.0), two_sided(250.0)], usual)
  check_ranges([two_sided(1.0), two_sided(10.0), two_sided(300.0)], usual)
}

test "a range needn't be centered on zero, or even include it" {
  low_limit = each(-10, 0, 400)
  check_ranges([Range { ..two_sided(1.0), low_limit }, two_sided(10.0)], usual)
}

test "a refusal names the ranges that are at fault" {
  expect "{BadRanges.empty}" == "there has to be at least one range"
  expect "{BadRanges.no_room_between_limits(2)}" == "range 2 has no readings between its limits"
  expect "{BadRanges.not_wider_than_previous(2)}".starts_with("range 2 needs a larger scale")
  expect "{BadRanges.never_selected(2)}".starts_with("no reading on range 3 is sure to fit range 2")
  expect "{BadRanges.missed_in_the_dark(2)}".starts_with("darkness could stay off range 2")
  expect "{BadRanges.never_at_rest(2)}".contains("keep being sent to range 2")
}
