// A manager asks who could fill a gap, and takes the offers.

import /rota { Rota }
import /src/extra_work { ExtraWork }
import /src/offers { Offer }
import /src/openings { OfferRequest }
import /src/samples {
  able, add_need, ann, bo, call_in, clock, cook, cy, hand_to, hours, lengthen, server, sunday,
  week_of, works,
}
import /src/span { Span }
import /src/week { Overtime, Week }
import ./kitchen { about, kitchen, minutes_and_cents, offer_of, tireless }

const afternoon = about(hours(15, 17))
const ann_stays = offer_of(lengthen(ann, 0, hours(15, 17)), 120, 3000)
const bo_comes_early = offer_of(lengthen(bo, 1, hours(15, 17)), 120, 3200)
const cy_comes_in = offer_of(call_in(cy, hours(14, 17)), 120, 6000)

fn afternoon_gap() -> Week {
  var week = kitchen(3, [works(ann, 9, 15), works(bo, 17, 23)], [hours(9, 23)], rest: tireless)
  week.staff[cy].wage.hourly_cents = 2000
  week
}

test "a gap can be filled by staying on, coming early or a call-in, and overtime counts" {
  var week = afternoon_gap()
  expect Rota(week).offers(afternoon) == [ann_stays, bo_comes_early, cy_comes_in]

  week.staff[ann].wage.overtime = Overtime { after_minutes: 420, hourly_cents: 2250 }
  expect Rota(week).offers(afternoon)
    == [bo_comes_early, Offer { ..ann_stays, added_cents: 3750 }, cy_comes_in]
}

test "each person is offered as much of the gap as their rules allow" {
  var week = afternoon_gap()
  week.staff[ann].rest.longest_stretch = 420
  week.staff[bo].weekly_limit = 450
  week.staff[cy].time_off = [clock(0, 1630)]
  expect Rota(week).offers(afternoon) == [
    offer_of(lengthen(bo, 1, clock(1530, 1700)), 90, 2400),
    offer_of(lengthen(ann, 0, hours(15, 16)), 60, 1500),
    offer_of(call_in(cy, clock(1630, 1930)), 30, 6000),
  ]
}

test "the longest shift limits the whole of a lengthened one" {
  expect Rota(afternoon_gap()).offers(OfferRequest { ..afternoon, longest_shift: 390 }) == [
    cy_comes_in,
    offer_of(lengthen(ann, 0, clock(1500, 1530)), 30, 750),
    offer_of(lengthen(bo, 1, clock(1630, 1700)), 30, 800),
  ]
}

test "once an offer has filled the gap, the old offers are refused" {
  var rota = Rota(afternoon_gap())
  rota.add_extra_work(ann_stays.work)
  expect rota.to_week().shifts[0] == works(ann, 9, 17, role: cook)
  expect minutes_and_cents(rota, ann) == (480, 12000)
  expect rota.shortages() == [] and rota.offers(afternoon) == []

  expect rota.add_extra_work(bo_comes_early.work) fails :mends_nothing
  expect rota.add_extra_work(cy_comes_in.work) fails :mends_nothing
  expect rota.add_extra_work(ann_stays.work) fails :does_not_meet(0)
}

test "an offer is refused if its shift has changed hands" {
  var rota = Rota(afternoon_gap())
  rota.apply(hand_to(cy, hours(9, 15)))
  expect rota.add_extra_work(ann_stays.work) fails :wrong_holder(0)
}

test "someone who has stayed a few minutes is offered the rest of the gap" {
  var rota = Rota(afternoon_gap())
  rota.add_extra_work(ExtraWork { ..ann_stays.work, span: clock(1500, 1510) })
  expect rota.offers(afternoon)[0] == offer_of(lengthen(ann, 0, clock(1510, 1700)), 110, 2750)
}

test "nobody is called in while we're shut, if they can come while we're open" {
  week = kitchen(2, [works(ann, 10, 17)], [hours(9, 17)], rest: tireless)
  expect Rota(week).offers(about(hours(9, 10))) == [
    offer_of(lengthen(ann, 0, hours(9, 10)), 60, 1500),
    offer_of(call_in(bo, hours(9, 12)), 60, 4800),
  ]
}

test "a server is called in so that a colleague can cook" {
  var week = kitchen(2, [], [hours(18, 21)], rest: tireless)
  add_need(edit week, server, hours(17, 23))
  week.shifts.push(works(ann, 17, 23, role: server))
  week.staff[ann].skills = [cook, server]
  week.staff[bo].skills = [server]
  var rota = Rota(week)
  (request, offer) = (about(hours(18, 21)), offer_of(call_in(bo, hours(18, 21)), 180, 4800))
  expect rota.offers(request) == [offer]
  expect rota.offers(OfferRequest { ..request, role: server }) == []
  expect rota.offers(OfferRequest { ..request, role: 2 }) fails :unknown_role

  rota.add_extra_work(offer.work)
  expect rota.to_week().shifts == week.shifts + [works(bo, 18, 21, role: none)]
  expect rota.shortages() == []
}

test "work on Sunday night leaves rest before next week's shift, and has to start this week" {
  shifts = [works(ann, 17, 23, day: sunday), works(ann, 36, 42, day: sunday)]
  var rota = Rota(kitchen(2, shifts, [hours(17, 26, sunday)], rest: tireless))
  night = hours(23, 26, sunday)
  until_one = offer_of(lengthen(ann, 0, hours(23, 25, sunday)), 120, 3000)
  expect rota.offers(about(night)) == [offer_of(call_in(bo, night), 180, 4800), until_one]
  rota.add_extra_work(until_one.work)
  expect minutes_and_cents(rota, ann) == (480, 12000)

  last_hour = OfferRequest { ..about(hours(25, 26, sunday)), shortest_call_in: 60 }
  expect rota.offers(last_hour)
    == [offer_of(call_in(bo, Span { ..night, start: night.start + 45 }), 60, 3600)]
}

test "last week's shift isn't lengthened, and no work starts before the week does" {
  var week = kitchen(3, [works(ann, -6, 0), works(bo, 2, 8)], [hours(0, 8)], rest: tireless)
  week.staff[cy].wage.hourly_cents = 2000
  expect Rota(week).offers(about(hours(-1, 2))) == [
    offer_of(lengthen(bo, 1, hours(0, 2)), 120, 3200),
    offer_of(call_in(cy, hours(0, 3)), 120, 6000),
  ]
}

test "two call-ins cover a sick call that nobody can take whole" {
  evening = hours(15, 23)
  var week = kitchen(3, [works(ann, 15, 23)], [evening], rest: tireless)
  week.staff[cy].wage.hourly_cents = 2000
  week.staff[ann].time_off = [hours(0, 24)]
  for person in [bo, cy] { week.staff[person].rest.longest_stretch = 360 }
  expect Rota(week).suggestions(0) == []

  week.shifts.clear()
  var rota = Rota(week)
  first = offer_of(call_in(bo, hours(15, 21)), 360, 9600)
  second = offer_of(call_in(cy, hours(20, 23)), 120, 6000)
  expect rota.offers(about(evening)) == [first, offer_of(call_in(cy, hours(15, 21)), 360, 12000)]
  rota.add_extra_work(first.work)
  expect rota.offers(about(evening)) == [second]
  rota.add_extra_work(second.work)
  expect rota.shortages() == [] and rota.breaches() == []
}

test "ties go by shift, with coming early first, and then to call-ins in staff order" {
  week = week_of(
    List.filled(4, able([cook])),
    [works(3, 10, 12), works(1, 10, 12)],
    [(cook, hours(9, 13))],
  )

  offers = Rota(week)
    .offers(OfferRequest { ..about(hours(9, 13)), shortest_call_in: 60, longest_shift: 180 })
  expect offers.all(offer => offer.mended_minutes == 60 and offer.added_cents == 1200)
  expect offers.map(offer => (Int(offer.work.person), offer.work.span.start / 60))
    == [(3, 9), (3, 12), (1, 9), (1, 12), (0, 9), (1, 9), (2, 9), (3, 9)]
}

test "the shortest call-in can equal the longest shift, but can't be above it" {
  rota = Rota(afternoon_gap())
  expect rota.offers(OfferRequest { ..afternoon, longest_shift: 180 }) == [cy_comes_in]
  expect rota.offers(OfferRequest { ..afternoon, longest_shift: 179 }) fails :shortest_above_longest
}

test "any span may be asked about, and nothing is mended outside the table of needs" {
  rota = Rota(afternoon_gap())
  year = 366 * 24
  expect rota.offers(about(each(hours(-year, 0), hours(8 * 24, year)))) == []
  everything = OfferRequest { ..about(hours(-year, year)), longest_shift: u32.max_value() }
  expect rota.offers(everything) == [ann_stays, bo_comes_early, cy_comes_in]
  expect rota.offers(OfferRequest { ..everything, shortest_call_in: u32.max_value() })
    == [ann_stays, bo_comes_early]
}
