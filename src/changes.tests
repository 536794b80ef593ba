import ./samples {
  able, add_need, ann, bo, cook, cy, hand_to, hours, named, server, week_of, works,
}
import ./week { RestRules }

const first_night = hours(20, 26)
const trade = hand_to(bo, first_night, in_return: named(1, hours(44, 51)))

// Ann serves on the first night, and Bo on the second, for an hour longer.
fn two_nights() -> Week {
  week_of(
    [able([server]), able([server]), able([cook])],
    [works(ann, 20, 26, role: server), works(bo, 44, 51, role: server)],
    [(server, hours(20, 26)), (server, hours(44, 51))],
  )
}

test "a swap moves both shifts, and can't be made twice" {
  after = with_change(two_nights(), trade)
  expect after.shifts.map(shift => shift.person) == [bo, ann]
  expect with_change(after, trade) fails :wrong_holder(0)
}

test "a swap has to suit each of the two people" {
  (person, received) = each((bo, 0), (ann, 1))
  var week = two_nights()
  week.staff[person].weekly_limit = 5 * 60
  expect with_change(week, trade) fails :breach(Breach { reason: :over_weekly_limit(_), .. })
  week.staff[person].time_off = [week.shifts[received].span]
  expect with_change(week, trade) fails :breach(Breach { reason: :time_off, .. })
}

test "the shift that someone gives up no longer counts against their rest or their limit" {
  var week = two_nights()
  week.staff[bo].rest = RestRules { between_shifts: 24 * 60 }
  week.staff[bo].weekly_limit = 7 * 60
  expect with_change(week, hand_to(bo, first_night)) fails :breach(Breach {
    shift: 0,
    reason: :short_rest(1),
  })

  expect with_change(week, trade).shifts[0].person == bo
}

test "someone who is already at work can't stand in" {
  var week = two_nights()
  week.shifts.push(works(bo, 25, 30))
  expect with_change(week, hand_to(bo, first_night)) fails :double_booked(0, 2)
}

test "a cook can replace a server only if a colleague can move over" {
  var week = two_nights()
  expect with_change(week, hand_to(cy, first_night)) fails :new_shortage(Shortage {
    role: 1,
    missing: 1,
    ..,
  })

  week.staff.push(able([cook, server]))
  week.shifts.push(works(3, 20, 26, role: cook))
  add_need(edit week, cook, first_night)
  expect with_change(week, hand_to(cy, first_night)).shifts[0].person == cy
}

test "a shortage may stay where it is, but can't move to another role" {
  var week = two_nights()
  week.needed[22 * 4][cook] = 1
  week.staff[bo].skills.push(cook)
  expect with_change(week, hand_to(bo, first_night)).shifts[0].person == bo

  for quarter in 20 * 4..26 * 4 { week.needed[quarter][cook] = 1 }
  expect with_change(week, hand_to(cy, first_night)) fails :new_shortage(Shortage { role: 1, .. })
}

test "a change has to name this week's shifts and two members of staff" {
  var week = two_nights()
  week.shifts.push(works(bo, -4, 2))
  expect with_change(week, hand_to(each(ann, 3), first_night)) fails :not_a_colleague
  expect with_change(week, Change { ..trade, to: cy }) fails :wrong_holder(1)

  for_last_weeks = Change { ..trade, in_return: named(2, hours(-4, 2)) }
  expect with_change(week, for_last_weeks) fails :not_this_week(2)
  of_no_shift = Change { ..trade, shift: named(3, first_night) }
  expect with_change(week, of_no_shift) fails :not_this_week(3)
}
