import ./samples { able, ann, hours, week_of, works }
import ./week { Overtime }

fn minutes_of(take shifts: List<Shift>) -> Int { minutes_worked(week_of([able([])], shifts), ann) }

test "an overnight shift counts once, less a break over midnight" {
  expect minutes_of([works(ann, 20, 28, [hours(23, 25)])]) == 6 * 60
}

test "Sunday night counts in its own week, and not again in the next" {
  expect minutes_of([works(ann, 165, 170)]) == 5 * 60
  expect minutes_of([works(ann, 165 - 168, 170 - 168)]) == 0
}

test "a shift that starts as the week turns is the new week's" {
  expect minutes_of([works(ann, 168, 172)]) == 0
  expect minutes_of([works(ann, 0, 4)]) == 4 * 60
}

test "a week in which the clocks go back has another hour" {
  week = Week { ..week_of([able([])], [works(ann, 168, 172)]), end: 169 * 60 }
  expect minutes_worked(week, ann) == 4 * 60
}

test "only the minutes past the threshold are overtime" {
  wage = Wage { hourly_cents: 1200, overtime: Overtime { after_minutes: 2400, hourly_cents: 1800 } }
  expect cents_for(wage, 2400) == 48_000 and cents_for(wage, 2401) == 48_030
}

test "half a cent is rounded up" {
  expect cents_for(Wage { hourly_cents: 1229 }, 1) == 20
  expect cents_for(Wage { hourly_cents: 1230 }, 1) == 21
}
