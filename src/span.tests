fn at(hour: u8, minute: u8 = 0) -> TimeOfDay { TimeOfDay { hour, minute } }

test "a span on the clock ends on the next day only if it has to" {
  expect clock_span(0, at(9), at(17, 30)) == Span { start: 540, end: 1050 }
  expect clock_span(0, at(22), at(2)) == Span { start: 1320, end: 1560 }
  expect clock_span(1, at(18), at(0)) == Span { start: 2520, end: 2880 }
  expect clock_span(0, at(0), at(0)) == Span { start: 0, end: 1440 }
}

test "a night can cross either end of the week" {
  expect clock_span(-1, at(22), at(2)) == Span { start: -120, end: 120 }
  expect clock_span(6, at(22), at(2)) == Span { start: 9960, end: 10_200 }
}

test "spans that meet at midnight share no minute" {
  evening = clock_span(0, at(18), at(0))
  night = clock_span(1, at(0), at(6))
  expect not evening.overlaps(night) and not night.overlaps(evening)
  expect night.has(1440) and not evening.has(1440)
}
