// Short ways to write a week in a test.

import ./changes { NamedShift }
import ./span { Span }
import ./week { Person, PersonId, RestRules, RoleId, Shift, ShiftId, Wage, Week }

pub const cook = 0
pub const server = 1
pub const bar = 2
pub const host = 3

pub const ann = 0
pub const bo = 1
pub const cy = 2

// Hours count from the week's start, so 26 is two o'clock on the second morning.
pub fn hours(from: Int, to: Int) -> Span { Span { start: from * 60, end: to * 60 } }

// Someone who is always available, and whose rules allow anything.
pub fn able(take skills: List<RoleId>, hourly_cents: u32 = 1200) -> Person {
  Person {
    skills,
    wage: Wage { hourly_cents },
    rest: RestRules { between_shifts: 0 },
    weekly_limit: u32.max_value(),
    available: [hours(0, 192)],
  }
}

pub fn works(
  person: PersonId,
  from: Int,
  to: Int,
  take breaks: List<Span> = [],
  role: RoleId? = none,
) -> Shift {
  Shift { person, span: hours(from, to), breaks, role }
}

pub fn named(id: ShiftId, span: Span) -> NamedShift { NamedShift { id, span } }

// Each need is for one more person. The table runs a day past the week's end.
pub fn week_of(
  take staff: List<Person>,
  take shifts: List<Shift>,
  needs: [(RoleId, Span)] = [],
  role_count: Size = 3,
) -> Week {
  var needed = List.filled(8 * 96, List.filled(role_count, Size(0)))
  for (role, span) in needs {
    for quarter in span.start / 15..span.end / 15 { needed[quarter][role] += 1 }
  }

  Week { role_count, needed, staff, shifts }
}
