import ./samples {
  able, add_need, ann, bo, call_in, cook, cy, hours, lengthen, server, week_of, works,
}
import ./week { RestRules }

// A cook is needed from 08:00 to 20:00, and Ann cooks from 10:00 to 16:00, with an hour off.
fn short_day() -> Week {
  week_of(
    [able([cook, server]), able([cook]), able([server])],
    [works(ann, 10, 16, [hours(12, 13)], role: cook)],
    [(cook, hours(8, 20))],
  )
}

test "a lengthened shift keeps its position, breaks and planned role" {
  var week = short_day()
  week.shifts.push(works(cy, 30, 32))
  (added, whole) = each((hours(8, 10), hours(8, 16)), (hours(16, 22), hours(10, 22)))
  after = with_extra_work(week, lengthen(ann, 0, added))
  week.shifts[0].span = whole
  expect after == week
}

test "a call-in comes last, and mending a single minute is enough" {
  span = Span { start: 20 * 60 - 1, end: 22 * 60 + 7 }
  after = with_extra_work(short_day(), call_in(bo, span))
  expect after.shifts == short_day().shifts + [Shift { person: bo, span, role: cook }]
  expect with_extra_work(short_day(), call_in(bo, hours(20, 22))) fails :mends_nothing
}

test "mending another role doesn't count" {
  var week = short_day()
  week.needed[17 * 4][server] = 1
  expect with_extra_work(week, call_in(cy, hours(16, 20))) fails :mends_nothing
}

test "someone who stays on keeps to their planned role, if that's short too" {
  var week = short_day()
  add_need(edit week, server, hours(16, 21))
  to_serve = ExtraWork { ..lengthen(ann, 0, hours(16, 20)), role: server }
  expect with_extra_work(week, to_serve) fails :mends_nothing
  after = with_extra_work(week, ExtraWork { ..to_serve, span: hours(16, 21) })
  expect after.shifts[0].role == cook
}

test "extra work has to name a person, a role and a shift of theirs from this week" {
  var week = short_day()
  week.shifts.push(works(ann, -4, 8))
  work = lengthen(ann, 0, hours(8, 9))
  expect with_extra_work(week, ExtraWork { ..work, person: 3 }) fails :unknown_person
  expect with_extra_work(week, ExtraWork { ..work, role: 3 }) fails :unknown_role
  expect with_extra_work(week, ExtraWork { ..work, lengthens: 1 }) fails :not_this_week(1)
  expect with_extra_work(week, ExtraWork { ..work, lengthens: 2 }) fails :not_this_week(2)
  expect with_extra_work(week, ExtraWork { ..work, person: bo }) fails :wrong_holder(0)
}

test "the added span has to meet the shift without overlapping it" {
  miss = each(-1, 1)
  span = each(Span { start: 480, end: 600 + miss }, Span { start: 960 + miss, end: 1200 })
  expect with_extra_work(short_day(), lengthen(ann, 0, span)) fails :does_not_meet(0)
}

test "the shift has to start this week, and end within the table of needs" {
  work =
    each(lengthen(ann, 0, hours(-1, 10)), call_in(bo, hours(-1, 10)), call_in(bo, hours(168, 170)))
  expect with_extra_work(short_day(), work) fails :starts_outside_week
  expect with_extra_work(short_day(), lengthen(ann, 0, hours(16, 193))) fails :ends_after_needs
  expect with_extra_work(short_day(), lengthen(ann, 0, hours(16, 192))).shifts[0].span
    == hours(10, 192)
}

test "nobody is called in during their own break" {
  expect with_extra_work(short_day(), call_in(ann, hours(12, 13))) fails :double_booked(1, 0)
}

test "the whole shift has to keep all five of its holder's rules" {
  var week = short_day()
  week.shifts.push(works(ann, 30, 31))
  work = lengthen(ann, 0, hours(16, 20))
  week.staff[ann].rest = RestRules { between_shifts: 0, longest_stretch: 6 * 60 }
  expect with_extra_work(week, work) fails :breach(Breach { shift: 0, reason: :needs_break })
  week.staff[ann].weekly_limit = 9 * 60
  expect with_extra_work(week, work) fails :breach(Breach { reason: :over_weekly_limit(60), .. })
  week.staff[ann].rest.between_shifts = 11 * 60
  expect with_extra_work(week, work) fails :breach(Breach { reason: :short_rest(1), .. })
  week.staff[ann].time_off = [hours(10, 11)]
  expect with_extra_work(week, work) fails :breach(Breach { reason: :time_off, .. })
  week.staff[ann].available = [hours(11, 40)]
  expect with_extra_work(week, work) fails :breach(Breach { reason: :unavailable, .. })
}
