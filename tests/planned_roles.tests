// How planned roles decide who does what on a Friday night, and so who can stand in.

import /rota { Rota }
import /src/samples { able, bar, cook, friday, hand_to, host, hours, named, server, short, week_of }
import /src/span { Span }
import /src/suggestions { Suggestion }
import /src/week { Person, PersonId, RoleId, Shift, Week }

const night = hours(17, 23, friday)

// Someone who earns a dollar an hour more than their colleagues.
fn senior(take skills: List<RoleId>) -> Person { able(skills, 1600) }

fn colleague(take skills: List<RoleId>) -> Person { able(skills, 1500) }

// The first of the staff each have a shift, with the role in `plan`. Each need is for one person.
fn friday_night(take staff: List<Person>, plan: [RoleId?], needs: [RoleId]) -> Week {
  shifts = List.filled_by(plan.size, person => Shift { person, span: night, role: plan[person] })
  week_of(staff, shifts, needs.map(role => (role, night)), role_count: 4)
}

fn expect_roles(rota: Rota, roles: [RoleId?]) {
  covers = rota.coverage().filter(cover => night.contains(cover.span))
  expect covers.size == 24
  for cover in covers { expect cover.posts.map(post => post.role) == roles }
}

test "nobody leaves their planned role just to fill an earlier one" {
  staff = [senior([cook, server]), colleague([server])]
  rota = Rota(friday_night(staff, plan: [server, none], needs: [cook, server, server]))
  expect_roles(rota, [server, server])
  expect rota.shortages() == [short(cook, night)]
}

test "a substitute who could fill an earlier role is suggested, and keeps to the shift's plan" {
  staff = [colleague([server]), colleague([server, bar]), senior([cook, server])]
  var rota = Rota(friday_night(staff, plan: [server, bar], needs: [cook, server, server]))
  expect rota.suggestions(0) == [
    Suggestion { change: hand_to(1, night, in_return: named(1, night)), added_cents: 0 },
    Suggestion { change: hand_to(2, night), added_cents: 600 },
  ]

  rota.apply(hand_to(2, night))
  expect rota.shortages() == [short(cook, night)]
}

test "someone leaves their planned role if that fills another place" {
  staff = [senior([cook, server]), colleague([server])]
  rota = Rota(friday_night(staff, plan: [server, none], needs: [cook, server]))
  expect_roles(rota, [cook, server])
  expect rota.shortages() == []
}

test "with no plan, the earlier role is filled first" {
  staff = [senior([cook, server]), colleague([server])]
  rota = Rota(friday_night(staff, plan: [none, none], needs: [cook, server, server]))
  expect_roles(rota, [cook, server])
  expect rota.shortages() == [short(server, night)]
}

test "two people aren't moved when moving one fills as many places" {
  staff = [senior([cook, server]), colleague([server, bar, host]), colleague([host])]
  rota = Rota(friday_night(staff, plan: [server, host, none], needs: [cook, server, bar, host]))
  expect_roles(rota, [server, bar, host])
  expect rota.shortages() == [short(cook, night)]
}

test "those with no planned role move before anyone who has one" {
  staff = [senior([server, bar]), colleague([cook, server]), colleague([cook]), colleague([bar])]
  rota = Rota(friday_night(staff, plan: [bar, none, none, none], needs: [cook, server, bar]))
  expect_roles(rota, [bar, server, cook, none])
  expect rota.shortages() == []
}

test "a substitute is refused if a shift has no plan, and they'd be drawn to an earlier role" {
  staff = [colleague([server]), senior([cook, server])]
  expect Rota(friday_night(staff, plan: [none], needs: [cook, server])).suggestions(0) == []
  expect Rota(friday_night(staff, plan: [server], needs: [cook, server])).suggestions(0)
    == [Suggestion { change: hand_to(1, night), added_cents: 600 }]
}

fn expect_moved_shortage(week: Week, substitute: PersonId, role: RoleId, from: Int) {
  var rota = Rota(week)
  expect not rota.suggestions(0).any(each => each.change == hand_to(substitute, night))
  rota.apply(hand_to(substitute, night)) catch refusal {
    expect refusal == :new_shortage(short(role, Span { start: from, end: from + 15 }))
  }

  expect rota.to_week() == week
}

test "a substitute can move a shortage while the planned role isn't needed" {
  staff = [colleague([server, bar]), senior([cook, server, bar])]
  var week = friday_night(staff, plan: [bar], needs: [cook, server, bar])
  expect Rota(week).suggestions(0) == [Suggestion { change: hand_to(1, night), added_cents: 600 }]

  bar_closes = night.end - 60
  for quarter in bar_closes / 15..night.end / 15 { week.needed[quarter][bar] = 0 }
  expect_moved_shortage(week, substitute: 1, role: server, from: bar_closes)
}

test "a substitute can move a shortage while a colleague can fill the planned role" {
  staff = [colleague([server, bar]), colleague([bar]), senior([cook, server, bar])]
  week = friday_night(staff, plan: [bar, bar], needs: [cook, server, bar])
  expect_moved_shortage(week, substitute: 2, role: server, from: night.start)
}

test "a colleague doesn't leave their planned role just to keep a shortage where it was" {
  staff = [colleague([cook]), senior([cook, server]), colleague([server])]
  week = friday_night(staff, plan: [cook, server], needs: [cook, server, server])
  expect_moved_shortage(week, substitute: 2, role: cook, from: night.start)
}
