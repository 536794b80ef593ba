// The table of needs has to take in every minute of the week.

import /rota { Rota }
import /src/samples { able, ann, cook, week_of, works }
import /src/span { Minute }
import /src/week { Week }

// Ann's Monday is the only shift.
fn week_with(quarters: Size, end: Minute = 10_080) -> Week {
  var week = week_of([able([cook], 1500)], [works(ann, 9, 17, role: cook)], role_count: 1)
  week.needed.truncate(quarters)
  Week { ..week, end }
}

test "a table that stops before the week does is refused, even if the shifts stop too" {
  expect Rota(week_with(each(96, 671))) fails :needs_end_before_week
  expect Rota(week_with(672)) succeeds
}

test "the table has to reach the week's own end when the clocks change" {
  expect Rota(week_with(672, end: 10_140)) fails :needs_end_before_week
  expect Rota(week_with(676, end: 10_140)) succeeds
  expect Rota(week_with(668, end: 10_020)) succeeds
}

test "a week that ends inside a quarter hour needs that quarter hour's row" {
  expect Rota(week_with(672, end: 10_081)) fails :needs_end_before_week
  expect Rota(week_with(673, end: 10_081)) succeeds
}

test "the table still has to reach the end of Sunday night's shift" {
  var week = week_with(672)
  week.shifts.push(works(ann, 165, 170))
  expect Rota(week) fails :needs_end_early(1)
}
