// Has someone come early, stay on or be called in, if that suits them and mends a shortage.

import ./gaps { gaps_in }
import ./posts { Post }
import ./rules { Breach, breach_of }
import ./span { Span }
import ./week { PersonId, RoleId, Shift, ShiftId, Week }

// It names the person even if it names a shift, so that it's refused if the shift has since moved.
pub data ExtraWork {
  person: PersonId,
  // The role that it's for. The person needn't have that skill, if a colleague moves over.
  role: RoleId,
  // The time that's added.
  span: Span,
  // The shift that starts sooner or ends later. A call-in has none.
  lengthens: ShiftId? = none,
}

// Why extra work can't be taken. A double booking or a breach describes the week as it would be, in
// which a call-in is the last shift.
pub type ExtraWorkRefusal =
  | unknown_person
  | unknown_role
  | not_this_week(shift: ShiftId)
  | wrong_holder(shift: ShiftId)
  | does_not_meet(shift: ShiftId)
  | starts_outside_week
  | ends_after_needs
  | double_booked(first: ShiftId, second: ShiftId)
  | breach(Breach)
  | mends_nothing

ExtraWorkRefusal is Shown {
  fn text(self) -> Text {
    match self {
      :unknown_person => "the work is for nobody on the staff"
      :unknown_role => "the work is for a role that doesn't exist"
      :not_this_week(shift) => "this week has no shift {shift}"
      :wrong_holder(shift) => "shift {shift} belongs to someone else"
      :does_not_meet(shift) => "the work has to end as shift {shift} starts, or start as it ends"
      :starts_outside_week => "the shift has to start this week"
      :ends_after_needs => "the table of needs ends before the shift would"
      :double_booked(first, second) => "one person has shifts {first} and {second} at the same time"
      :breach(breach) => "{breach}"
      :mends_nothing => "the work mends no shortage in its role"
    }
  }
}

// Returns the week as it is with the extra work, if that can be taken. It can't leave a role
// shorter, as newcomer_proof.stet shows.
pub fn with_extra_work(week: Week, work: ExtraWork) -> Week fails ExtraWorkRefusal {
  proved require week.is_valid()

  check_fit(week, work)
  var after = copy week
  id = put_work(edit after, work)
  check_rules(after, id)

  newcomer = newcomer_for(week, work.person, work.role, work.lengthens)
  if not gaps_in(week, work.role, work.span).any(gap => gap.is_mended_by(week, newcomer)) {
    fail :mends_nothing
  }

  after
}

fn check_fit(week: Week, work: ExtraWork) fails ExtraWorkRefusal {
  if work.person >= week.staff.size { fail :unknown_person }
  if work.role >= week.role_count { fail :unknown_role }
  if work.lengthens is some(id) {
    if not week.has_own_shift(id) { fail :not_this_week(id) }
    if week.shifts[id].person != work.person { fail :wrong_holder(id) }
    if week.shifts[id].span.gap_to(work.span) != 0 { fail :does_not_meet(id) }
  }

  shift = shift_with(week, work)
  if not week.owns(shift) { fail :starts_outside_week }
  if shift.span.end > week.horizon() { fail :ends_after_needs }
}

// Who joins the crew during extra work for a role, and the role that they're planned for.
pub fn newcomer_for(week: Week, person: PersonId, role: RoleId, lengthens: ShiftId?) -> Post {
  if lengthens is some(id) { return Post { person, role: week.shifts[id].role } }
  Post { person, role: if week.staff[person].skills.has(role) { role } else { none } }
}

fn shift_with(week: Week, work: ExtraWork) -> Shift {
  ExtraWork { person, role, span, lengthens } = work
  id = lengthens
    else return Shift { person, span, role: newcomer_for(week, person, role, none).role }
  was = week.shifts[id]
  Shift {
    ..was,
    span: Span { start: min(was.span.start, span.start), end: max(was.span.end, span.end) },
  }
}

// Returns the shift that was lengthened or added.
pub fn put_work(edit week: Week, work: ExtraWork) -> ShiftId {
  shift = shift_with(week, work)
  if work.lengthens is some(id) {
    week.shifts[id] = shift
    return id
  }

  week.shifts.push(shift)
  week.shifts.size - 1
}

fn check_rules(after: Week, id: ShiftId) fails ExtraWorkRefusal {
  for other, shift in after.shifts {
    if other != id and shift.clashes_with(after.shifts[id]) { fail :double_booked(id, other) }
  }

  if breach_of(after, id) is some(breach) { fail :breach(breach) }
}

// Tries the work out and takes it back, since a copy of the week would cost far more than the test.
pub fn keeps_rules(edit week: Week, work: ExtraWork) -> Bool {
  old_span = work.lengthens.map(id => week.shifts[id].span)
  id = put_work(edit week, work)
  var is_kept = true
  check_rules(week, id) catch _ { is_kept = false }
  if old_span is some(span) { week.shifts[id].span = span } else { week.shifts.truncate(id) }
  is_kept
}
