// The owner's worked examples, in which several rules meet. They also fix which of several reasons
// a refusal gives, and its wording, which no claim does.

import /rota { Rota }
import /src/changes { Change }
import /src/rules { Breach }
import /src/samples {
  add_need, ann, bo, call_in, clock, cook, cy, friday, hand_to, hours, lengthen, minute_at, named,
  saturday, server, short, sunday, works,
}
import /src/span { Span }
import /src/suggestions { Suggestion }
import /src/week { Week }
import ./kitchen { about, expect_breaks, gets, kitchen, minutes_and_cents, offer_of, rota_at }

test "two spells of time off and a break make one shortage, until a colleague moves over" {
  var week = kitchen(2, [works(ann, 9, 17, [clock(1205, 1235)])], [hours(9, 17)])
  week.staff[ann].time_off = [clock(1000, 1110), clock(1100, 1205)]
  week.staff[bo].skills = [cook, server]
  week.staff[bo].rest.longest_stretch = none
  rota = Rota(week)
  expect rota.shortages() == [short(cook, clock(1000, 1235))]
  expect rota.breaches() == [Breach { shift: 0, reason: :time_off }]
  expect minutes_and_cents(rota, ann) == (450, 11250)
  expect rota.offers(about(hours(9, 17))) == [offer_of(call_in(bo, clock(945, 1245)), 155, 4800)]

  week.shifts.push(works(bo, 9, 17, role: server))
  add_need(edit week, server, hours(12, 17))
  expect Rota(week).shortages() == [short(cook, clock(1200, 1235))]
}

test "two cooks take their breaks before a third goes home" {
  day = hours(9, 17)
  var week = kitchen(3, [works(ann, 9, 17), works(bo, 9, 17), works(cy, 9, 17)], [day, day])
  week.staff[cy].time_off = [hours(13, 24)]
  var rota = rota_at(minute_at(1150), week)
  expect_breaks(edit rota, [gets(0, 1230, 1300), gets(1, 1200, 1230), gets(2, 1300, 1330)])
  expect rota.shortages() == []
  expect rota.breaches() == [Breach { shift: 2, reason: :time_off }]
}

test "a night shift that's under way can be lengthened once it has its break" {
  gap = hours(4, 6, saturday)
  var rota = rota_at(minute_at(10, saturday), kitchen(2, [works(ann, 20, 28, day: friday)], [gap]))
  bo_comes_in = offer_of(call_in(bo, hours(3, 6, saturday)), 120, 4800)
  expect rota.suggestions(0) == []
  expect rota.offers(about(gap)) == [bo_comes_in]

  expect_breaks(edit rota, [gets(0, 15, 45, saturday)])
  expect rota.offers(about(gap)) == [offer_of(lengthen(ann, 0, gap), 120, 3000), bo_comes_in]
}

fn lunch_rush() -> Week {
  shifts = [works(bo, 9, 11), works(bo, 13, 15), works(ann, 10, 14)]
  kitchen(2, shifts, [hours(11, 13), hours(11, 13)])
}

fn wording_of<E: Shown>(call: fn() fails E) -> Text {
  call() catch refusal { return "{refusal}" }
  "accepted"
}

test "a double booking names the shift that's new to its holder first, except in a new week" {
  var week = lunch_rush(), rota = Rota(week)
  expect wording_of(() => rota.apply(Change { shift: named(2, hours(10, 14)), from: ann, to: bo }))
    == "one person has shifts 2 and 0 at the same time"
  expect wording_of(() => rota.add_extra_work(call_in(bo, hours(10, 14))))
    == "one person has shifts 3 and 0 at the same time"
  expect wording_of(() => rota.add_extra_work(lengthen(bo, 0, hours(11, 14))))
    == "one person has shifts 0 and 1 at the same time"

  week.shifts[2].person = bo
  expect wording_of(() => { _ = Rota(week) }) == "one person has shifts 0 and 2 at the same time"
}

test "a change, a break and extra work use the same words for a shift that isn't there" {
  var rota = Rota(lunch_rush())
  (span, wording) = (hours(11, 12), "this week has no shift 3")
  expect wording_of(() => rota.apply(Change { shift: named(3, span), from: ann, to: bo }))
    == wording
  expect wording_of(() => rota.add_break(3, span)) == wording
  expect wording_of(() => rota.add_extra_work(lengthen(bo, 3, span))) == wording
}

fn an_hour_to_go() -> Rota {
  rota_at(minute_at(1400), kitchen(2, [works(ann, 9, 15, [clock(1200, 1230)])], [hours(9, 15)]))
}

test "a break is refused for its shift's ends, its other breaks, the past and then a shortage" {
  var rota = an_hour_to_go()
  expect rota.add_break(0, clock(900, 930)) fails :outside_shift
  expect rota.add_break(0, clock(1215, 1245)) fails :overlaps_break
  expect rota.add_break(0, clock(1300, 1330)) fails :in_the_past
  expect wording_of(() => rota.add_break(0, clock(1400, 1430)))
    == "role 0 is 1 short from minute 840 to 855"
}

test "a change is refused for its holder, its hours and then the past" {
  var rota = an_hour_to_go()
  too_short = hand_to(bo, hours(9, 14))
  expect rota.apply(Change { ..too_short, from: bo, to: ann }) fails :wrong_holder(0)
  expect rota.apply(too_short) fails :wrong_hours(0)
  expect rota.apply(hand_to(bo, hours(9, 15))) fails :in_the_past(0)
}

test "extra work is refused for the past before a double booking" {
  var rota = an_hour_to_go()
  expect rota.add_extra_work(call_in(ann, hours(13, 16))) fails :in_the_past
  expect rota.add_extra_work(call_in(ann, hours(14, 17))) fails :double_booked(1, 0)
}

test "only time off rules out a swap for the very same hours" {
  night = hours(17, 23, friday)
  shifts = [works(ann, 17, 23, day: friday), works(bo, 17, 23, day: friday)]
  var week = kitchen(3, shifts, [night, night])
  swap = Suggestion { change: hand_to(bo, night, in_return: named(1, night)), added_cents: 0 }
  substitute = Suggestion { change: hand_to(cy, night), added_cents: 1200 }
  expect Rota(week).suggestions(0) == [swap, substitute]

  week.staff[ann].time_off = [night]
  expect Rota(week).suggestions(0) == [substitute]
}

test "a gap next Monday morning brings a call-in from Sunday night" {
  gap = hours(7, 11, day: 7)
  var week = kitchen(2, [], [gap])
  week.staff[ann].rest.longest_stretch = none
  rota = Rota(week)
  expect rota.shortages() == [short(cook, gap)]
  overnight = Span { start: minute_at(2345, sunday), end: gap.end }
  expect rota.offers(about(gap)) == [offer_of(call_in(ann, overnight), 240, 16875)]
}
