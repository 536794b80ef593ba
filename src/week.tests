import ./samples { able, ann, bo, cook, hours, week_of, works }

fn validate(take shifts: List<Shift>) { week_of([able([cook]), able([])], shifts).validate() }

test "an empty week makes sense, so long as it has its table of needs" {
  var week = Week { role_count: 0, needed: [], staff: [], shifts: [] }
  expect week.validate() fails :needs_end_before_week
  week.needed.grow_to(7 * 96, [])
  week.validate()
}

test "every id has to name something" {
  expect week_of([able([cook]), able([3])], []).validate() fails :unknown_skill(1)
  expect validate([works(2, 9, 17)]) fails :unknown_person(0)
  expect validate([works(ann, 9, 17, role: 3)]) fails :unknown_role(0)
}

test "each quarter hour has a need for each role" {
  var week = week_of([], [])
  week.needed[5].push(1)
  expect week.validate() fails :wrong_row_size(5)
}

test "the needs have to reach the end of this week's shifts, and no others" {
  validate([works(ann, 167, 192), works(bo, 168, 200), works(ann, -4, 2)])
  expect validate([works(ann, 167, 193)]) fails :needs_end_early(0)
}

test "breaks are inside their shift and don't overlap, in any order" {
  validate([works(ann, 9, 17, [hours(13, 14), hours(12, 13)])])
  expect validate([works(ann, 9, 17, [hours(16, 18)])]) fails :misplaced_break(0)
  expect validate([works(ann, 9, 17, [hours(12, 14), hours(11, 13)])]) fails :misplaced_break(0)
}

test "nobody has two shifts at once, even across midnight" {
  validate([works(ann, 18, 24), works(ann, 24, 30)])
  expect validate([works(ann, 25, 30), works(bo, 18, 26), works(ann, 18, 26)]) fails :double_booked(
    0,
    2,
  )
}
