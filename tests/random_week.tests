// Makes small, crowded weeks.

import random
import /src/changes { NamedShift }
import /src/extra_work { ExtraWork }
import /src/openings { OfferRequest }
import /src/samples { able }
import /src/span { Span }
import /src/week { Overtime, Person, RestRules, RoleId, Shift, Wage, Week }

// It lasts five hours, so that many shifts cross one of its ends.
pub fn random_week(seed: u64) -> Week {
  var rng = random.new(seed)
  var week = Week { role_count: 3, needed: [], staff: [], shifts: [], end: 300 }
  var row: List<Size> = [1, 1, 0]
  for _ in 0..28 {
    if rng.below(3) == 0 { row[rng.below(3)] = rng.below(5) / 2 }
    week.needed.push(row)
  }

  for _ in 0..2 + rng.below(4) { week.staff.push(random_person(edit rng)) }
  for _ in 0..rng.below(20) {
    shift = random_shift(edit rng, week.staff.size)
    if not week.shifts.any(other => other.clashes_with(shift)) { week.shifts.push(shift) }
  }

  // Someone is often off sick for a shift that they still hold, or for a part of it.
  if rng.below(2) == 0 and rng.choice(week.shifts) is some(shift) {
    off = random_span(edit rng, shift.span.start - 30, shift.span.end, 120)
    week.staff[shift.person].time_off.push(off)
  }

  if rng.below(3) == 0 { week.now = random_minutes(edit rng, 240) - 30 }
  week
}

// Many shifts go too long, some run on into another, and some are worked side by side, so that
// their breaks compete for the same cover.
pub fn random_tiring_week(seed: u64) -> Week {
  var rng = random.new(~seed), week = random_week(seed)
  for edit person in week.staff {
    person.rest.longest_stretch = u32(45 + random_minutes(edit rng, 45))
    person.rest.shortest_break = u32(random_minutes(edit rng, 45))
  }

  for _ in 0..10 {
    other = rng.choice(week.shifts) else break
    shift = if rng.below(3) == 0 {
      start = other.span.end
      Shift { person: other.person, span: Span { start, end: start + 30 + rng.below(60) } }
    } else {
      Shift { ..other, person: rng.below(week.staff.size) }
    }

    if shift.span.end > week.needed.size * 15 { continue }
    if week.shifts.any(each => each.clashes_with(shift)) { continue }
    week.shifts.insert(rng.below(week.shifts.size + 1), shift)
  }

  week
}

// One quarter hour that everyone works, with about as many places as people, so that there are many
// ways to share out the roles. A planned role may be one that isn't needed, or that they can't do.
pub fn random_rush(edit rng: random.Rng, most_roles: Size = 6, most_people: Size = 10) -> Week {
  role_count = 2 + rng.below(most_roles - 1)
  crew_size = 1 + rng.below(most_people)
  var needed = List.filled(role_count, Size(0))
  for _ in 0..crew_size - 2 + rng.below(5) { needed[rng.below(role_count)] += 1 }

  var week = Week { role_count, needed: [needed], staff: [], shifts: [], end: 15 }
  for person in 0..crew_size {
    var skills = List<RoleId>()
    for _ in 0..1 + rng.below(3) { skills.push(rng.below(role_count)) }
    role: RoleId? = match rng.below(6) {
      0 => none
      1 => rng.below(role_count)
      else => skills[0]
    }

    week.staff.push(able(skills))
    shift = Shift { person, span: Span { start: 0, end: 15 }, role }
    week.shifts.insert(rng.below(person + 1), shift)
  }

  week
}

// Mostly whole quarter hours, so that times often tie, and sometimes a minute more.
fn random_minutes(edit rng: random.Rng, below: Int) -> Int {
  rng.below(below / 15) * 15 + Int(rng.below(5) == 0)
}

fn random_span(edit rng: random.Rng, from: Int, to: Int, longest: Int) -> Span {
  start = from + random_minutes(edit rng, to - from)
  Span { start, end: start + 15 + random_minutes(edit rng, longest) }
}

fn random_person(edit rng: random.Rng) -> Person {
  var skills = List<RoleId>()
  for _ in 0..1 + rng.below(3) { skills.push(rng.below(3)) }
  var wage = Wage { hourly_cents: u32(1000 + 123 * rng.below(4)) }
  if rng.below(2) == 0 {
    wage.overtime = Overtime { after_minutes: u32(rng.below(150)), hourly_cents: 1999 }
  }

  var rest = RestRules { between_shifts: u32(random_minutes(edit rng, 45)) }
  if rng.below(3) == 0 {
    rest.longest_stretch = u32(45 + random_minutes(edit rng, 60))
    rest.shortest_break = u32(random_minutes(edit rng, 45))
  }

  var available: List<Span> = [Span { start: 0, end: 420 }], time_off = List<Span>()
  if rng.below(3) == 0 {
    available.clear()
    for _ in 0..6 { available.push(random_span(edit rng, -60, 360, 240)) }
  }

  if rng.below(4) == 0 { time_off.push(random_span(edit rng, 0, 360, 60)) }
  weekly_limit = u32(90 + random_minutes(edit rng, 240))
  Person { skills, wage, rest, weekly_limit, available, time_off }
}

fn random_shift(edit rng: random.Rng, staff_size: Size) -> Shift {
  span = random_span(edit rng, -60, 360, 120)
  var shift = Shift { person: rng.below(staff_size), span }
  if rng.below(2) == 0 { shift.role = rng.below(3) }
  for _ in 0..rng.below(4) {
    pause = random_span(edit rng, span.start, span.end, 30)
    if span.contains(pause) and not shift.breaks.any(other => other.overlaps(pause)) {
      shift.breaks.push(pause)
    }
  }

  shift
}

// It mostly names a shift that exists, with its true start and end, but not always.
pub fn random_named_shift(edit rng: random.Rng, week: Week) -> NamedShift {
  id = rng.below(week.shifts.size + 1)
  var span = week.shifts.get(id)?.span else random_span(edit rng, 0, 300, 120)
  match rng.below(10) {
    0 => span.start += 2 * rng.below(2) - 1
    1 => span.end += 2 * rng.below(2) - 1
    else => {}
  }

  NamedShift { id, span }
}

// It mostly names things that exist and meets its shift, but not always.
pub fn random_extra_work(edit rng: random.Rng, week: Week) -> ExtraWork {
  span = random_span(edit rng, -30, 360, 120)
  var work = ExtraWork { person: rng.below(week.staff.size + 1), role: rng.below(4), span }
  if rng.below(3) == 0 { return work }

  id = rng.below(week.shifts.size + 1)
  work.lengthens = id
  shift = week.shifts.get(id) else return work
  if rng.below(8) > 0 { work.person = shift.person }
  minutes = 1 + rng.below(90)
  work.span = match rng.below(7) {
    0 => span
    1..=3 => Span { start: shift.span.start - minutes, end: shift.span.start }
    else => Span { start: shift.span.end, end: shift.span.end + minutes }
  }

  work
}

// Its span may run past either end of the table of needs.
pub fn random_request(edit rng: random.Rng) -> OfferRequest {
  shortest = random_minutes(edit rng, 90)
  OfferRequest {
    role: rng.below(3),
    span: random_span(edit rng, -45, 390, 240),
    shortest_call_in: u32(shortest),
    longest_shift: u32(shortest + random_minutes(edit rng, 210)),
  }
}
