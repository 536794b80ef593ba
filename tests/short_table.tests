// The table of needs has to take in every minute of the week.

import /rota { Rota }
import /src/samples { able, ann, cook, week_of, works }
import /src/span { Minute }
import /src/week { Week }

// Ann's Monday is the only shift.
fn week_with(quarters: Size, end: Minute = 10_080) -> Week {
  var week = week_of([able([cook], 1500)], [works(ann, 9, 17, role: cook)], role_count: 1)
  week.needed.truncate(quarters)
  Week { ..week, end }
}

fn is_accepted(take week: Week) -> Bool {
  _ = Rota(week) catch _ { return false }
  true
}

test "a table that stops before the week does is refused, even if the shifts stop too" {
  expect not is_accepted(week_with(each(96, 671)))
  expect is_accepted(week_with(672))
}

test "the table has to reach the week's own end when the clocks change" {
  expect not is_accepted(week_with(672, end: 10_140))
  expect is_accepted(week_with(676, end: 10_140))
  expect is_accepted(week_with(668, end: 10_020))
}

test "a week that ends inside a quarter hour needs that quarter hour's row" {
  expect not is_accepted(week_with(672, end: 10_081))
  expect is_accepted(week_with(673, end: 10_081))
}
