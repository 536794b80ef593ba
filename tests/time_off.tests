// Someone is off sick, and their shift is still in the week.

import /rota { Rota }
import /src/breaks { BreakRefusal }
import /src/posts { Post }
import /src/rules { Breach }
import /src/samples {
  ann, bo, call_in, clock, cook, cy, hours, minute_at, server, short, tuesday, works,
}
import /src/span { Span }
import /src/week { Week }
import ./kitchen { about, expect_breaks, gets, kitchen, minutes_and_cents, offer_of }

const all_monday = hours(0, 24)

// One cook is needed, and Bo never needs a break.
fn side_by_side(take bos_time_off: List<Span>) -> Week {
  var week = kitchen(2, [works(ann, 9, 17), works(bo, 9, 17)], [hours(9, 17)])
  week.staff[bo].rest.longest_stretch = none
  week.staff[bo].time_off = bos_time_off
  week
}

test "a cook who is off doesn't cover a break, but is still paid and in breach" {
  var rota = Rota(side_by_side([all_monday]))
  for cover in rota.coverage() {
    expect cover.posts
      == if hours(9, 17).contains(cover.span) { [Post { person: ann, role: cook }] } else { [] }
  }

  expect rota.shortages() == [] and rota.break_times(0, 30) == []
  expect_breaks(edit rota, [], still_too_long: [0])
  expect rota.breaches()
    == [Breach { shift: 0, reason: :needs_break }, Breach { shift: 1, reason: :time_off }]
  expect minutes_and_cents(rota, bo) == (480, 12800)
}

test "a cook counts again from the minute that their time off ends" {
  var rota = Rota(side_by_side([clock(0, 1310)]))
  expect_breaks(edit rota, [gets(0, 1315, 1345)])
  expect rota.add_break(0, clock(1309, 1315)) fails :new_shortage(_)
  rota.add_break(0, clock(1310, 1315))
}

test "a cook who is only outside their availability still counts" {
  var week = side_by_side([])
  week.staff[bo].available = []
  var rota = Rota(week)
  expect_breaks(edit rota, [gets(0, 1245, 1315)])
}

// Ann is the only cook on shift, and is off from 12:10. Cy can only serve.
fn gone_home_sick() -> Week {
  var week = kitchen(3, [works(ann, 9, 15)], [hours(9, 15)])
  week.staff[ann].time_off = [clock(1210, 2400)]
  week.staff[cy].skills = [server]
  week
}

test "a cook who goes home leaves a shortage, which extra work can mend" {
  rota = Rota(gone_home_sick())
  expect rota.shortages() == [short(cook, clock(1210, 1500))]
  expect rota.offers(about(hours(9, 15))) == [offer_of(call_in(bo, hours(12, 15)), 170, 4800)]
}

test "a sick cook's own shift counts as worked in judging its breaks and its substitutes" {
  var week = gone_home_sick()
  week.staff[ann].time_off = [each(clock(1210, 2400), all_monday)]
  rota = Rota(week)
  expect rota.break_times(0, 30) == []
  expect rota.suggestions(0).map(each => (each.change.to, each.added_cents)) == [(bo, 600)]
}

test "the shortage in a refusal still ends where the sick cook's time off starts" {
  var rota = Rota(gone_home_sick())
  expected = short(cook, clock(1200, 1210))
  expect rota.add_break(0, clock(1200, 1230)) fails BreakRefusal.new_shortage(expected)
}

test "a second sick cook doesn't cover for the first" {
  var week = gone_home_sick()
  week.shifts.push(works(bo, 9, 15, role: cook))
  week.staff[bo].time_off = [all_monday]
  rota = Rota(week)
  expect rota.shortages() == [short(cook, clock(1210, 1500))]
  expect rota.suggestions(0) == []
}

test "both shifts of a swap count as worked, so neither can go to someone who can't cook" {
  var week =
    kitchen(2, [works(ann, 9, 15), works(bo, 9, 15, day: tuesday)], [hours(9, 15, tuesday)])
  week.staff[ann].skills = [server]
  week.staff[bo].time_off = [hours(0, 24, tuesday)]
  expect Rota(week).suggestions(0).map(each => each.change.in_return is none) == [true]
}

test "last week's shift is no cover while its holder is off" {
  var week = kitchen(2, [works(ann, -2, 6)], [hours(0, 6)])
  week.staff[ann].time_off = [all_monday]
  rota = Rota(week)
  expect rota.shortages() == [short(cook, hours(0, 6))] and rota.breaches() == []
  expect rota.offers(about(hours(0, 6))) == [offer_of(call_in(bo, hours(0, 6)), 360, 9600)]
}

test "next week's shift is no cover while its holder is off" {
  var week = kitchen(2, [works(bo, 166, 174), works(ann, 168, 174)], [hours(166, 174)])
  week.staff[ann].time_off = [hours(168, 192)]
  var rota = Rota(week)
  expect_breaks(edit rota, [], still_too_long: [0])
}

test "time off only splits a quarter hour if it starts or ends during that person's work" {
  var week = gone_home_sick()
  week.staff[bo].time_off = [clock(1005, 1105)]
  starts = Rota(week).coverage().map(cover => cover.span.start)
  expect starts.filter(start => start % 15 != 0) == [minute_at(1210)]
}
