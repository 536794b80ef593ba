// What the caller says about a week, and the test that it makes sense.

import ./span {
  Minute, Span, are_steady, day_minutes, is_in_any, next_change_in, quarter_hour, year_minutes,
}
import ./wording

// A column of `Week.needed`. Where the plan doesn't settle someone's role, the earlier gets them.
pub type RoleId = Size

// A position in `Week.staff`.
pub type PersonId = Size

// A position in `Week.shifts`.
pub type ShiftId = Size

// The rate for each minute of the week's work beyond `after_minutes`.
pub data Overtime { after_minutes: u32, hourly_cents: u32 }

pub data Wage { hourly_cents: u32, overtime: Overtime? = none }

// All of these are in minutes.
pub data RestRules {
  // The least time from the end of one shift to the start of the next.
  between_shifts: u32,
  // The longest time that may be worked without a break, even if it takes in several shifts.
  longest_stretch: u32? = none,
  // Less time off than this, in a shift or between two, doesn't end a stretch and is part of it.
  shortest_break: u32 = 0,
}

pub data Person {
  // The roles that they can fill.
  skills: List<RoleId>,
  wage: Wage,
  rest: RestRules,
  // The most minutes that they may work in the week.
  weekly_limit: u32,
  // When they can work. The spans may meet or overlap.
  available: List<Span>,
  // When they can't work, whatever `available` says. They're no cover then, even if on shift.
  time_off: List<Span> = [],
}

pub data Shift {
  person: PersonId,
  span: Span,
  // The role that the shift is planned for. Only filling more places outranks keeping to the plan.
  role: RoleId? = none,
  // Unpaid breaks, in any order.
  breaks: List<Span> = [],
}

pub type Needs = List<List<Size>>
  where it.size <= year_minutes / quarter_hour, "the table of needs runs for over a year"

pub data Week {
  role_count: Size,
  // The people needed, with a row for each quarter hour from the week's start and a column for each
  // role. It has to reach the week's end, and its last shift's, even if that's in the next week.
  needed: Needs,
  staff: List<Person>,
  // Include the nearest shifts of the weeks before and after, which count for rest and coverage.
  shifts: List<Shift>,
  // When the next week begins, which differs if the clocks change.
  end: Minute = 7 * day_minutes,
  // Which minute it is. Nobody's work before then alters. If there's none, nothing counts as past.
  now: Minute? = none,
} where end > 0, "a week has to end after it starts"

// Why a week makes no sense.
pub type Problem =
  | wrong_row_size(quarter: Size)
  | unknown_skill(person: PersonId)
  | unknown_person(shift: ShiftId)
  | unknown_role(shift: ShiftId)
  | needs_end_early(shift: ShiftId)
  | misplaced_break(shift: ShiftId)
  | double_booked(first: ShiftId, second: ShiftId)
  | needs_end_before_week

Problem is Shown {
  fn text(self) -> Text {
    match self {
      :wrong_row_size(quarter) => "quarter hour {quarter} doesn't have one need for each role"
      :unknown_skill(person) => "person {person} has a skill that isn't a role"
      :unknown_person(shift) => "shift {shift} belongs to nobody on the staff"
      :unknown_role(shift) => "shift {shift} is planned for a role that doesn't exist"
      :needs_end_early(shift) => "the table of needs ends before shift {shift} does"
      :misplaced_break(shift) => "a break is outside shift {shift}, or overlaps another"
      :double_booked(first, second) => wording.double_booked(first, second)
      :needs_end_before_week => "the table of needs ends before the week does"
    }
  }
}

// Whether the shift is this week's. All of a shift belongs to the week in which it starts.
pub fn Week.owns(self, shift: Shift) -> Bool { 0 <= shift.span.start < @end }

pub fn Week.has_own_shift(self, id: ShiftId) -> Bool {
  claim result == (@shifts.get(id) is some(shift) and 0 <= shift.span.start < @end)

  id < @shifts.size and @owns(@shifts[id])
}

// The minute that it is now isn't past, so something can still start then.
pub fn Week.is_past(self, minute: Int) -> Bool { @now is some(now) and minute < now }

// The first minute that the table of needs says nothing about.
pub fn Week.horizon(self) -> Int { @needed.size * quarter_hour }

pub fn Shift.is_worked_at(self, minute: Int) -> Bool {
  @span.has(minute) and not @breaks.any(pause => pause.has(minute))
}

// Returns the parts of the shift that are outside its breaks.
pub fn Shift.worked_parts(self) -> List<Span> {
  proved require @has_sound_breaks()
  claim every minute: Minute { is_in_any(result, minute) == @is_worked_at(minute) }

  in_order = @breaks.sorted_by(pause => pause.start)

  var parts = List<Span>(), since = @span.start
  for done, pause in in_order {
    invariant @span.start <= since <= @span.end
    invariant every i, each in in_order {
      if i < done { each.end <= since } else { since <= each.start }
    }

    invariant every minute: Minute {
      is_in_any(parts, minute) == (minute < since and @is_worked_at(minute))
    }

    if since < pause.start { parts.push(Span { start: since, end: pause.start }) }
    since = pause.end
  }

  if since < @span.end { parts.push(Span { start: since, end: @span.end }) }
  parts
}

// Its holder neither starts nor stops work strictly between the two minutes.
pub spec fn Shift.is_steady(self, from: Int, to: Int) -> Bool {
  @span.is_steady(from, to) and are_steady(@breaks, from, to)
}

// Returns when its holder next starts or stops work after `minute`, or `limit` if that's sooner.
pub fn Shift.next_change(self, minute: Int, limit: Int) -> Int {
  require minute < limit
  claim minute < result <= limit and @is_steady(minute, result)

  next_change_in(@breaks, minute, @span.next_change(minute, limit))
}

pub fn Shift.has_sound_breaks(self) -> Bool {
  every i, pause in @breaks {
    @span.contains(pause) and every j in 0..i { not @breaks[j].overlaps(pause) }
  }
}

// Rule: no minute is in two breaks, or in a break and outside its shift. `is_valid` shares the test
// above with the code, so this says what it means.
pub proof fn sound_breaks_fit_their_shift(shift: Shift) {
  claim shift.has_sound_breaks() == every minute: Minute {
    shift.breaks.count(pause => pause.start <= minute < pause.end)
      <= Int(shift.span.start <= minute < shift.span.end)
  }
}

pub fn Shift.clashes_with(self, other: Shift) -> Bool {
  @person == other.person and @span.overlaps(other.span)
}

pub spec fn clashes_with_none(shifts: [Shift], id: ShiftId) -> Bool {
  id < shifts.size
    and every other, shift in shifts { other == id or not shift.clashes_with(shifts[id]) }
}

// Returns the first other shift that this one's holder has at the same time.
pub fn first_clash(shifts: [Shift], id: ShiftId) -> ShiftId? {
  require id < shifts.size
  claim (result is none) == clashes_with_none(shifts, id)
  claim if result is some(other) {
    other != id and shifts.get(other) is some(shift) and shift.clashes_with(shifts[id])
  }

  for other, shift in shifts {
    if other != id and shift.clashes_with(shifts[id]) { return other }
  }

  none
}

// Someone on time off is no cover, with one exception. A break or a change is judged as if the
// people whose shifts it alters had no time off. Otherwise a sick cook's shift would cover nothing,
// and could go to someone who can't cook.
pub spec fn Week.waiving_time_off(self, people: [PersonId]) -> Week {
  Week { ..self, staff: staff_waiving_time_off(@staff, people) }
}

spec fn staff_waiving_time_off(staff: List<Person>, people: [PersonId]) -> List<Person> {
  opaque

  claim result.size == staff.size and every id, person in staff {
    result[id] == if people.has(id) { Person { ..person, time_off: [] } } else { person }
  }

  claim if people.is_empty() { result == staff }

  range_list(0, staff.size).map(id => {
    if people.has(id) { Person { ..staff[id], time_off: [] } } else { staff[id] }
  })
}

// The weeks are the same, except that one shift may end sooner in this one.
pub spec fn Week.ends_sooner(self, other: Week, id: ShiftId) -> Bool {
  short = @shifts.get(id) else return false
  long = other.shifts.get(id) else return false
  short == Shift { ..long, span: short.span }
    and short.span.start == long.span.start
    and short.span.end <= long.span.end
    and @shifts == other.shifts.with_item_at(id, short)
    and self == Week { ..other, shifts: @shifts }
}

pub spec fn Week.is_valid(self) -> Bool {
  (every row in @needed { row.size == @role_count })
    and @end <= @needed.size * 15
    and (every person in @staff {
      every skill in person.skills { skill < @role_count }
    })
    and every id in 0..@shifts.size { @is_valid_shift(id) }
}

pub spec fn Week.is_valid_shift(self, id: Int) -> Bool {
  shift = @shifts.get(id) else return false
  shift.person < @staff.size
    and (if shift.role is some(role) { role < @role_count } else { true })
    and (not @owns(shift) or shift.span.end <= @horizon())
    and shift.has_sound_breaks()
    and every earlier in 0..id { not @shifts[earlier].clashes_with(shift) }
}

pub spec fn Problem.is_true_of(self, week: Week) -> Bool {
  match self {
    :wrong_row_size(quarter) =>
      week.needed.get(quarter) is some(row) and row.size != week.role_count
    :unknown_skill(id) => week.staff.get(id) is some(person)
      and any skill in person.skills { skill >= week.role_count }
    :unknown_person(id) => week.shifts.get(id) is some(shift) and shift.person >= week.staff.size
    :unknown_role(id) => week.shifts.get(id)?.role is some(role) and role >= week.role_count
    :needs_end_early(id) =>
      week.has_own_shift(id) and week.shifts[id].span.end > week.needed.size * 15
    :misplaced_break(id) => week.shifts.get(id) is some(shift) and not shift.has_sound_breaks()
    :double_booked(first, second) => first < second < week.shifts.size
      and week.shifts[first].person == week.shifts[second].person
      and week.shifts[first].span.overlaps(week.shifts[second].span)
    :needs_end_before_week => week.needed.size * 15 < week.end
  }
}

pub fn Week.validate(self) fails Problem {
  claim succeeds == @is_valid()
  claim if fails problem { problem.is_true_of(self) }

  for quarter, row in @needed {
    if row.size != @role_count { fail :wrong_row_size(quarter) }
  }

  for id, person in @staff {
    if person.skills.any(skill => skill >= @role_count) { fail :unknown_skill(id) }
  }

  for id in 0..@shifts.size { @validate_shift(id) }

  // No shortage is shown past the table's end, so the rest of the week would look covered.
  if @horizon() < @end { fail :needs_end_before_week }
}

fn Week.validate_shift(self, id: ShiftId) fails Problem {
  require id < @shifts.size
  claim succeeds == @is_valid_shift(id)
  claim if fails problem { problem.is_true_of(self) }

  shift = @shifts[id]
  if shift.person >= @staff.size { fail :unknown_person(id) }
  if shift.role is some(role) and role >= @role_count { fail :unknown_role(id) }

  // If unknown needs were taken as none, any swap or break late on Sunday night would look safe.
  if @owns(shift) and shift.span.end > @horizon() { fail :needs_end_early(id) }
  if not shift.has_sound_breaks() { fail :misplaced_break(id) }
  for earlier in 0..id {
    if @shifts[earlier].clashes_with(shift) { fail :double_booked(earlier, id) }
  }
}
