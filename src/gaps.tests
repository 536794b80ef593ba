import ./samples { able, ann, bo, cook, cy, hours, server, week_of, works }

test "a newcomer mends the minutes at which they, or a colleague they free, can fill the gap" {
  week = week_of(
    [able([cook, server]), able([server]), able([cook])],
    [works(ann, 10, 12, [Span { start: 610, end: 617 }], role: server)],
    [(cook, hours(9, 13)), (server, hours(9, 13))],
  )

  gaps = gaps_in(week, cook, hours(-100, 1000))
  (newcomer, minutes) =
    each((Post { person: bo, role: none }, 120 - 7), (Post { person: cy, role: cook }, 240))

  expect mendable_minutes(week, gaps, newcomer, 0, 1440).between(0, 1440) == minutes
  expect mendable_minutes(week, gaps, newcomer, 631, 633).between(0, 1440) == 2
}
