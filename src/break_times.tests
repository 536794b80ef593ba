import ./samples { night_cover }

test "a break is safe only while colleagues can cover it, and the most even comes first" {
  times = safe_breaks(night_cover(), 0, 90)
  expect times.map(time => (time.span.start - 24 * 60, time.longest_stretch))
    == [(-45, 195), (-60, 210), (-30, 210)]
}

test "a break that's too long has no times" {
  expect safe_breaks(night_cover(), 0, each(121, u32.max_value())) == []
}

test "only this week's shifts get breaks" {
  expect safe_breaks(night_cover(), each(3, 4), 30) fails :not_this_week(_)
}
