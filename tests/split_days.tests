// A split day is one shift with a long break, during which its holder needn't be free.

import /rota { Rota }
import /src/changes { Change }
import /src/rules { Breach }
import /src/samples { ann, bo, hand_to, hours, named, tuesday, wednesday, works }
import /src/span { Span }
import /src/suggestions { Suggestion }
import /src/week { Shift, Week }
import ./kitchen { kitchen, tireless }

const lunch = hours(11, 14)
const afternoon = hours(14, 18)
const dinner = hours(18, 22)
const midweek = hours(11, 18, wednesday)

const substitute = hand_to(bo, hours(11, 22))
const trade = Change { ..substitute, in_return: named(1, midweek) }

// Ann works lunch and dinner, and Bo may have shifts too. One cook is needed whenever either works.
fn split_day(bo_works: [Span] = []) -> Week {
  var shifts = bo_works.map(span => Shift { person: bo, span })
  shifts.insert(0, works(ann, 11, 22, [afternoon]))
  kitchen(2, shifts, bo_works + [lunch, dinner], rest: tireless)
}

test "someone has to be available for each minute of lunch and dinner, and not in between" {
  var week = split_day()
  week.staff[ann].available = [lunch, dinner]
  expect Rota(week).breaches() == []

  week.staff[ann].available = [Span { ..lunch, end: lunch.end - 1 }, dinner]
  expect Rota(week).breaches() == [Breach { shift: 0, reason: :unavailable }]
}

test "time off is no breach if all of it is in a break" {
  var week = split_day()
  week.staff[ann].time_off = [afternoon]
  expect Rota(week).breaches() == []

  week.staff[ann].time_off = [Span { ..afternoon, end: afternoon.end + 1 }]
  expect Rota(week).breaches() == [Breach { shift: 0, reason: :time_off }]
}

test "a split day is suggested for someone who isn't free in between" {
  var week = split_day(bo_works: [midweek])
  week.staff[bo].available = [lunch, dinner, midweek]
  var rota = Rota(week)
  expect rota.suggestions(0) == [
    Suggestion { change: trade, added_cents: 0 },
    Suggestion { change: substitute, added_cents: 700 },
  ]

  rota.apply(each(trade, substitute))
  expect rota.breaches() == []
}

test "a refusal doesn't blame someone for being away during the break" {
  var week = split_day()
  week.staff[bo].available = [lunch, dinner]
  week.staff[bo].time_off = [afternoon]
  week.staff[bo].weekly_limit = 6 * 60
  var rota = Rota(week)
  expect rota.apply(substitute) fails :breach(Breach { shift: 0, reason: :over_weekly_limit(60) })
}

test "breaks can make room for time off, even if they're too short to end a stretch" {
  var week = kitchen(1, [works(ann, 9, 17)], rest: tireless)
  week.staff[ann].rest.shortest_break = 30
  week.staff[ann].time_off = [Span { start: 720, end: 722 }]
  var rota = Rota(week)
  rota.add_break(0, Span { start: 721, end: 722 })
  expect rota.breaches() == [Breach { shift: 0, reason: :time_off }]
  rota.add_break(0, Span { start: 720, end: 721 })
  expect rota.breaches() == []
}

test "a shift inside a split day's break is still a double booking" {
  var week = split_day(bo_works: [hours(15, 17)])
  week.staff[bo].rest.between_shifts = 0
  var rota = Rota(week)
  swap = Change { ..substitute, in_return: named(1, hours(15, 17)) }
  expect rota.suggestions(0) == [Suggestion { change: swap, added_cents: 500 }]
  expect rota.apply(substitute) fails :double_booked(0, 1)
}

test "rest runs from the end of a shift, even one that ends in a break" {
  var week = split_day(bo_works: [hours(8, 12, tuesday)])
  week.shifts[0].breaks.push(hours(21, 22))
  var rota = Rota(week)
  expect rota.apply(substitute) fails :breach(Breach { shift: 0, reason: :short_rest(1) })
}
