// The week says what time it is, and some of it has been worked.

import /rota { Rota }
import /src/extra_work { ExtraWork }
import /src/samples {
  ann, bo, call_in, clock, cook, friday, hours, lengthen, minute_at, short, thursday, works,
}
import /src/week { Week }
import ./kitchen { about, expect_breaks, friday_off, gets, kitchen, offer_of, rota_at }

test "a swap is suggested until the minute that its earlier shift starts" {
  untimed = Rota(friday_off()).suggestions(0)
  expect untimed.map(each => (each.change.in_return is none, each.added_cents))
    == [(false, 0), (true, 600)]
  expect rota_at(minute_at(900), friday_off()).suggestions(0) == untimed
}

test "there's no swap for a shift that has started, though there's still a substitute" {
  [swap, substitute] = Rota(friday_off()).suggestions(0) else panic("there are two")
  now = each(minute_at(901), minute_at(1200, thursday), minute_at(1700, friday))
  var rota = rota_at(now, friday_off())
  expect rota.suggestions(0) == [substitute]
  expect rota.apply(swap.change) fails :in_the_past(1)
  rota.apply(substitute.change)
}

test "a shift that has started has no suggestions" {
  [_, substitute] = Rota(friday_off()).suggestions(0) else panic("there are two")
  var rota = rota_at(minute_at(1701, friday), friday_off())
  expect rota.suggestions(0) == []
  expect rota.apply(substitute.change) fails :in_the_past(0)
}

fn long_day() -> Week { kitchen(1, [works(ann, 9, 17)]) }

test "a shift that's under way gets the best of the break times that are left" {
  (time, from, to) = each((1305, 1315, 1345), (1500, 1500, 1530))
  var rota = rota_at(minute_at(time), long_day())
  expect rota.break_times(0, 30)[0].span == clock(from, to)
  expect_breaks(edit rota, [gets(0, from, to)])
}

test "a break can start at this very minute, but no sooner" {
  var rota = rota_at(minute_at(1305), long_day())
  expect rota.add_break(0, clock(1304, 1334)) fails :in_the_past
  rota.add_break(0, clock(1305, 1335))
}

test "once it's too late for a break, the shift is listed and keeps its pay" {
  var rota = rota_at(each(minute_at(1501), minute_at(1200, thursday)), long_day())
  expect_breaks(edit rota, [], still_too_long: [0])
  expect rota.timesheets()[ann].cents == 12000
}

fn empty_afternoon() -> Week { kitchen(2, [works(ann, 9, 12)], [hours(9, 15)]) }

const ann_stays = offer_of(lengthen(ann, 0, hours(12, 15)), 180, 4500)

test "extra work can start at this very minute" {
  var rota = rota_at(minute_at(1200), empty_afternoon())
  expect rota.offers(about(hours(9, 15)))
    == [ann_stays, offer_of(call_in(bo, hours(12, 15)), 180, 4800)]
  rota.add_extra_work(ann_stays.work)
}

test "someone who has gone home can't stay on, and a call-in waits for the next quarter hour" {
  var rota = rota_at(minute_at(1205), empty_afternoon())
  expect rota.offers(about(hours(9, 15))) == [offer_of(call_in(bo, clock(1215, 1515)), 165, 4800)]
  expect rota.add_extra_work(ann_stays.work) fails :in_the_past
  expect rota.shortages() == [short(cook, hours(12, 15))]
}

test "an early start is for the time that's left" {
  var rota = rota_at(minute_at(1005), kitchen(1, [works(ann, 12, 15)], [hours(9, 15)]))
  expect rota.offers(about(hours(9, 15)))
    == [offer_of(lengthen(ann, 0, clock(1015, 1200)), 105, 2625)]

  work = lengthen(ann, 0, clock(1004, 1200))
  expect rota.add_extra_work(work) fails :in_the_past
  rota.add_extra_work(ExtraWork { ..work, span: clock(1005, 1200) })
}

test "before the week begins none of it is past, and long after it all of it is" {
  week = empty_afternoon()
  request = about(hours(9, 15))
  year = 366 * 24 * 60
  early = rota_at(each(-year, -7, 0), week)
  expect early.offers(request) == Rota(week).offers(request)

  late = rota_at(each(week.end, year), week)
  expect late.offers(request) == [] and late.suggestions(0) == [] and late.break_times(0, 30) == []
}
