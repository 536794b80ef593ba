// A manager keeps a suggestion while someone thinks it over, and the week changes meanwhile.

import /rota { Rota }
import /src/changes { Change, ChangeRefusal }
import /src/samples { ann, bo, clock, hours, lengthen, tuesday, wednesday, works }
import /src/week { ShiftId, Week }
import ./kitchen { friday_off, kitchen }

fn expect_refused(take week: Week, change: Change, id: ShiftId) {
  var rota = Rota(week)
  expect rota.apply(change) fails ChangeRefusal.wrong_hours(id)
  expect rota.to_week() == week
}

fn three_days() -> Week {
  kitchen(2, [
    works(ann, 9, 15),
    works(ann, 9, 15, day: tuesday),
    works(ann, 9, 15, day: wednesday),
  ])
}

test "Tuesday's substitute isn't given Wednesday once Monday's shift is removed" {
  var week = three_days()
  kept = Rota(week).suggestions(1)[0].change
  _ = week.shifts.remove(0)
  expect_refused(week, kept, id: 1)
}

test "a break that's been added since doesn't spoil a suggestion" {
  var rota = Rota(three_days())
  kept = rota.suggestions(1)[0].change
  lunch = clock(1200, 1230, tuesday)
  rota.add_break(1, lunch)
  rota.apply(kept)
  shift = rota.to_week().shifts[1]
  expect (shift.person, shift.span, shift.breaks) == (bo, hours(9, 15, tuesday), [lunch])
}

test "a substitute for three hours isn't given six" {
  var rota = Rota(kitchen(2, [works(ann, 9, 12)], [hours(9, 15)]))
  kept = rota.suggestions(0)[0].change
  rota.add_extra_work(lengthen(ann, 0, hours(12, 15)))
  expect_refused(rota.to_week(), kept, id: 0)
}

test "a swap is refused if the shift that comes back has been edited" {
  var week = friday_off()
  kept = Rota(week).suggestions(0)[0].change
  expect kept.in_return is not none
  week.shifts[1].span = each(hours(9, 14), hours(10, 15))
  expect_refused(week, kept, id: 1)
}
