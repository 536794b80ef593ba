// Short ways to write a week in a test, and what might be done to it.

import ./changes { Change, NamedShift }
import ./extra_work { ExtraWork }
import ./shortages { Shortage }
import ./span { Day, Minute, Span }
import ./week { Person, PersonId, RestRules, RoleId, Shift, ShiftId, Wage, Week }

pub const cook = 0
pub const server = 1
pub const bar = 2
pub const host = 3

pub const ann = 0
pub const bo = 1
pub const cy = 2

pub const monday = 0
pub const tuesday = 1
pub const wednesday = 2
pub const thursday = 3
pub const friday = 4
pub const saturday = 5
pub const sunday = 6

// A time is written as on a 24-hour clock, so 1530 is half past three. It may run outside its day,
// so 2600 is two o'clock on the next morning.
pub fn minute_at(time: Int, day: Day = monday) -> Minute {
  (day * 24 + time / 100) * 60 + time % 100
}

pub fn clock(from: Int, to: Int, day: Day = monday) -> Span {
  Span { start: minute_at(from, day), end: minute_at(to, day) }
}

// The same as `clock`, in whole hours.
pub fn hours(from: Int, to: Int, day: Day = monday) -> Span { clock(from * 100, to * 100, day) }

// Someone who is always available, and whose rules allow anything.
pub fn able(take skills: List<RoleId>, hourly_cents: u32 = 1200) -> Person {
  Person {
    skills,
    wage: Wage { hourly_cents },
    rest: RestRules { between_shifts: 0 },
    weekly_limit: u32.max_value(),
    available: [hours(0, 192)],
  }
}

pub fn works(
  person: PersonId,
  from: Int,
  to: Int,
  take breaks: List<Span> = [],
  role: RoleId? = none,
  day: Day = monday,
) -> Shift {
  Shift { person, span: hours(from, to, day), breaks, role }
}

// Each need is for one more person. The table runs a day past the week's end.
pub fn week_of(
  take staff: List<Person>,
  take shifts: List<Shift>,
  needs: [(RoleId, Span)] = [],
  role_count: Size = 3,
) -> Week {
  needed = List.filled(8 * 96, List.filled(role_count, Size(0)))
  var week = Week { role_count, needed, staff, shifts }
  for (role, span) in needs { add_need(edit week, role, span) }
  week
}

pub fn add_need(edit week: Week, role: RoleId, span: Span) {
  for quarter in span.start / 15..span.end / 15 { week.needed[quarter][role] += 1 }
}

// Ann cooks overnight. Bo can take over from her, but only while Cy is there to serve.
pub fn night_cover() -> Week {
  week_of(
    [able([cook]), able([cook, server]), able([server])],
    [works(ann, 20, 28), works(bo, 20, 28), works(cy, 23, 25), works(ann, -4, 4)],
    [(cook, hours(20, 28)), (server, hours(20, 28))],
  )
}

pub fn short(role: RoleId, span: Span, missing: Int = 1) -> Shortage {
  Shortage { role, span, missing }
}

pub fn named(id: ShiftId, span: Span) -> NamedShift { NamedShift { id, span } }

// Ann gives up shift 0, which has that span.
pub fn hand_to(to: PersonId, span: Span, in_return: NamedShift? = none) -> Change {
  Change { shift: named(0, span), from: ann, to, in_return }
}

// Both kinds of extra work are for a cook.
pub fn call_in(person: PersonId, span: Span) -> ExtraWork { ExtraWork { person, role: cook, span } }

pub fn lengthen(person: PersonId, id: ShiftId, span: Span) -> ExtraWork {
  ExtraWork { person, role: cook, span, lengthens: id }
}
