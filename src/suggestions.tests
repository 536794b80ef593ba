import ./samples { able, ann, bo, cook, cy, hours, server, week_of, works }
import ./week { Overtime }

fn suggested(week: Week) -> List<(Size, Size?, Int)> {
  suggestions_for(week, 0)
    .map(each => (each.change.to, each.change.in_return?.id, each.added_cents))
}

test "overtime can make the lower wage the dearer choice" {
  var week = week_of(
    [able([server], 1500), able([server], 1200), able([server], 1600)],
    [works(ann, 22, 26), works(bo, 40, 46)],
    [(server, hours(22, 26))],
  )
  expect suggested(week) == [(bo, none, -1200), (cy, none, 400), (bo, 1, 600)]

  week.staff[bo].wage.overtime = Overtime { after_minutes: 6 * 60, hourly_cents: 1800 }
  expect suggested(week) == [(cy, none, 400), (bo, 1, 600), (bo, none, 1200)]
}

test "at the same cost, substitutes come before swaps" {
  week = week_of([able([]), able([]), able([])], [works(ann, 9, 12), works(bo, 33, 36)])
  expect suggested(week) == [(bo, none, 0), (cy, none, 0), (bo, 1, 0)]
}

test "nothing is suggested when nobody else can do the job" {
  week = week_of([able([cook]), able([server])], [works(ann, 9, 12)], [(cook, hours(9, 12))])
  expect suggested(week) == []
  expect suggestions_for(week, 1) fails :not_this_week(1)
}

test "the cheapest suggestion for a spare shift may lack its planned skill" {
  staff = [able([cook], 1500), able([cook], 1600), able([], 1400)]
  week = week_of(staff, [works(ann, 9, 12, role: cook)])
  expect suggested(week) == [(cy, none, -300), (bo, none, 300)]
}
