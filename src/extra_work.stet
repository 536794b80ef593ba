// Has someone come early, stay on or be called in, if that suits them and mends a shortage.

part extra_work_proof

import ./compare { is_no_shorter, one_more_is_no_shorter }
import ./coverage {
  Cover, crew_at, gained_post_joins_crew, is_at_work, is_away, is_true_cover, same_posts_same_crew,
}
import ./gaps { fills_more, gaps_in, would_mend }
import ./hours { paid_minutes }
import ./posts { Post, best_headcounts_agree, has_joined, is_best_headcount, joins_as_if_last }
import ./rules { Breach, breach_of, is_free, is_true_breach, shorter_shift_suits, suits_holder }
import ./span { Minute, Span }
import ./stretches { new_stretches_touch_the_change }
import ./week { PersonId, RoleId, Shift, ShiftId, Week, clashes_with_none, first_clash }
import ./wording

// It names the person even if it names a shift, so that it's refused if the shift has since moved.
pub data ExtraWork {
  person: PersonId,
  // The role that it's for. The person needn't have that skill, if a colleague moves over.
  role: RoleId,
  // The time that's added.
  span: Span,
  // The shift that starts sooner or ends later. A call-in has none.
  lengthens: ShiftId? = none,
}

// Why extra work can't be taken. A double booking or a breach describes the week as it would be, in
// which a call-in is the last shift.
pub type ExtraWorkRefusal =
  | unknown_person
  | unknown_role
  | not_this_week(shift: ShiftId)
  | wrong_holder(shift: ShiftId)
  | does_not_meet(shift: ShiftId)
  | starts_outside_week
  | ends_after_needs
  | in_the_past
  | double_booked(first: ShiftId, second: ShiftId)
  | breach(Breach)
  | mends_nothing

ExtraWorkRefusal is Shown {
  fn text(self) -> Text {
    match self {
      :unknown_person => "the work is for nobody on the staff"
      :unknown_role => "the work is for a role that doesn't exist"
      :not_this_week(shift) => wording.not_this_week(shift)
      :wrong_holder(shift) => wording.wrong_holder(shift)
      :does_not_meet(shift) => "the work has to end as shift {shift} starts, or start as it ends"
      :starts_outside_week => "the shift has to start this week"
      :ends_after_needs => "the table of needs ends before the shift would"
      :in_the_past => "the work can't start in the past"
      :double_booked(first, second) => wording.double_booked(first, second)
      :breach(breach) => "{breach}"
      :mends_nothing => "the work mends no shortage in its role"
    }
  }
}

// The position of the shift that the work lengthens or adds.
spec fn ExtraWork.shift_id(self, week: Week) -> ShiftId { @lengthens else week.shifts.size }

// The shift that the work lengthens or adds, as it would then be.
pub spec fn ExtraWork.shift_in(self, week: Week) -> Shift {
  if @lengthens is some(id) and week.shifts.get(id) is some(was) {
    span = Span { start: min(@span.start, was.span.start), end: max(@span.end, was.span.end) }
    return Shift { ..was, span }
  }

  has_skill = week.staff.get(@person) is some(person) and person.skills.has(@role)
  Shift { person: @person, span: @span, role: if has_skill { @role } else { none }, breaks: [] }
}

spec fn ExtraWork.shifts_after(self, week: Week) -> [Shift] {
  id = @shift_id(week)
  shift = @shift_in(week)
  if id < week.shifts.size { week.shifts.with_item_at(id, shift) } else { week.shifts + [shift] }
}

// The work has been added, and nothing else is different.
pub spec fn is_taken(work: ExtraWork, before: Week, after: Week) -> Bool {
  after == Week { ..before, shifts: after.shifts } and after.shifts == work.shifts_after(before)
}

// The work has been added, its whole shift suits its holder, and no role is shorter.
pub spec fn is_safely_taken(work: ExtraWork, before: Week, after: Week) -> Bool {
  is_taken(work, before, after)
    and after.is_valid()
    and suits_holder(after, work.shift_id(before))
    and is_no_shorter(before, after)
}

spec fn ExtraWork.meets(self, shift: Shift) -> Bool {
  @span.end == shift.span.start or @span.start == shift.span.end
}

// It names a person and a role, and meets any shift that it lengthens, which is theirs and this
// week's. The resulting shift starts this week, and ends within the table of needs. None of the
// time that's added is past.
pub spec fn ExtraWork.fits(self, week: Week) -> Bool {
  if @lengthens is some(id) {
    shift = week.shifts.get(id) else return false
    if shift.person != @person or not 0 <= shift.span.start < week.end or not @meets(shift) {
      return false
    }
  }

  span = @shift_in(week).span
  @person < week.staff.size
    and @role < week.role_count
    and 0 <= span.start < week.end
    and span.end <= week.needed.size * 15
    and not week.is_past(@span.start)
}

// With the work, its role has fewer people missing at that minute.
pub spec fn ExtraWork.mends(self, week: Week, minute: Int) -> Bool {
  opaque
  any after: Week {
    is_taken(self, week, after) and fills_more(week, crew_at(after, minute), @role, minute)
  }
}

pub spec fn ExtraWork.is_safe(self, week: Week) -> Bool {
  opaque
  any after: Week { is_safely_taken(self, week, after) }
}

pub spec fn ExtraWork.is_acceptable(self, week: Week) -> Bool {
  @fits(week) and @is_safe(week) and any minute: Minute { @mends(week, minute) }
}

pub spec fn ExtraWorkRefusal.is_true_of(self, week: Week, work: ExtraWork) -> Bool {
  match self {
    :unknown_person => work.person >= week.staff.size
    :unknown_role => work.role >= week.role_count
    :not_this_week(id) => work.lengthens == id and not week.has_own_shift(id)
    :wrong_holder(id) =>
      work.lengthens == id and week.shifts.get(id) is some(shift) and shift.person != work.person
    :does_not_meet(id) =>
      work.lengthens == id and week.shifts.get(id) is some(shift) and not work.meets(shift)
    :starts_outside_week => not 0 <= work.shift_in(week).span.start < week.end
    :ends_after_needs => work.shift_in(week).span.end > week.needed.size * 15
    :in_the_past => week.is_past(work.span.start)
    :double_booked(first, second) => first == work.shift_id(week)
      and first != second
      and week.shifts.get(second) is some(other)
      and other.clashes_with(work.shift_in(week))
    :breach(breach) => breach.shift == work.shift_id(week) and any after: Week {
      is_taken(work, week, after) and is_true_breach(after, breach)
    }
    :mends_nothing => every minute: Minute { not work.mends(week, minute) }
  }
}

// Rule: nobody is paid for work that mends nothing. A minute counts as mended just when the
// coverage that the manager is shown has fewer people missing than it had.
pub proof fn mending_shows_in_coverage(
  work: ExtraWork,
  before: Week,
  after: Week,
  old_cover: Cover,
  new_cover: Cover,
  minute: Minute,
) {
  require before.is_valid(), work.fits(before), is_taken(work, before, after), minute >= 0
  require is_true_cover(before, old_cover), old_cover.span.has(minute)
  require is_true_cover(after, new_cover), new_cover.span.has(minute)
  claim work.mends(before, minute) == (new_cover.missing[work.role] < old_cover.missing[work.role])

  cover_has_best_headcount(before, old_cover, work.role, minute)
  cover_has_best_headcount(after, new_cover, work.role, minute)
}

// Rule: extra work changes nobody else's hours, and gives its person no minute for which they
// aren't free.
pub proof fn extra_work_is_in_free_time(work: ExtraWork, before: Week, after: Week) {
  require before.is_valid(), work.fits(before), is_safely_taken(work, before, after)
  claim every id, person in before.staff {
    every minute: Minute {
      if is_at_work(after.shifts, id, minute) != is_at_work(before.shifts, id, minute) {
        id == work.person and work.span.has(minute) and is_free(person, minute)
      }
    }
  }
}

// Rule: extra work puts no shift in breach, though only one shift is judged.
pub proof fn extra_work_breaches_no_shift(work: ExtraWork, before: Week, after: Week, id: ShiftId) {
  require before.is_valid(), work.fits(before), is_safely_taken(work, before, after)
  require suits_holder(before, id)
  claim suits_holder(after, id)

  spec holder = before.shifts[id].person
  prove holder == work.person
    or paid_minutes(after, holder, after.horizon())
      == paid_minutes(before, holder, before.horizon())
  if id != work.shift_id(before) and before.staff[holder].rest.longest_stretch is some(limit) {
    new_stretches_touch_the_change(before, after, work.shift_id(before), id, limit)
  }
}

// Returns the week as it is with the extra work, if that can be taken. It can't leave a role
// shorter, as newcomer_proof.stet shows.
pub fn with_extra_work(week: Week, work: ExtraWork) -> Week fails ExtraWorkRefusal {
  proved require week.is_valid()
  claim succeeds == work.is_acceptable(week)
  claim if succeeds { is_safely_taken(work, week, result) }
  claim if fails refusal { refusal.is_true_of(week, work) }

  check_fit(week, work)
  var after = copy week
  id = put_work(edit after, work)
  proof rules_decide_safety(work, week, after)
  check_rules(after, id)

  proof mends_by_joining(work, week)
  newcomer = newcomer_for(week, work.person, work.role, work.lengthens)
  if not gaps_in(week, work.role, work.span).any(gap => gap.is_mended_by(week, newcomer)) {
    fail :mends_nothing
  }

  after
}

fn check_fit(week: Week, work: ExtraWork) fails ExtraWorkRefusal {
  claim succeeds == work.fits(week)
  claim if fails refusal { refusal.is_true_of(week, work) }

  if work.person >= week.staff.size { fail :unknown_person }
  if work.role >= week.role_count { fail :unknown_role }
  if work.lengthens is some(id) {
    if not week.has_own_shift(id) { fail :not_this_week(id) }
    if week.shifts[id].person != work.person { fail :wrong_holder(id) }
    if week.shifts[id].span.gap_to(work.span) != 0 { fail :does_not_meet(id) }
  }

  shift = shift_with(week, work)
  if not week.owns(shift) { fail :starts_outside_week }
  if shift.span.end > week.horizon() { fail :ends_after_needs }
  if week.is_past(work.span.start) { fail :in_the_past }
}

// Who joins the crew during extra work for a role, and the role that they're planned for.
pub fn newcomer_for(week: Week, person: PersonId, role: RoleId, lengthens: ShiftId?) -> Post {
  if lengthens is some(id) { return Post { person, role: week.shifts[id].role } }
  Post { person, role: if week.staff[person].skills.has(role) { role } else { none } }
}

fn shift_with(week: Week, work: ExtraWork) -> Shift {
  ExtraWork { person, role, span, lengthens } = work
  id = lengthens
    else return Shift { person, span, role: newcomer_for(week, person, role, none).role }
  was = week.shifts[id]
  Shift {
    ..was,
    span: Span { start: min(was.span.start, span.start), end: max(was.span.end, span.end) },
  }
}

// Returns the shift that was lengthened or added.
pub fn put_work(edit week: Week, work: ExtraWork) -> ShiftId {
  proved require work.fits(week)
  claim is_taken(work, old week, week) and result == work.shift_id(old week)

  shift = shift_with(week, work)
  if work.lengthens is some(id) {
    week.shifts[id] = shift
    return id
  }

  week.shifts.push(shift)
  week.shifts.size - 1
}

fn check_rules(after: Week, id: ShiftId) fails ExtraWorkRefusal {
  proved require id < after.shifts.size and after.is_valid() == clashes_with_none(after.shifts, id)
  claim succeeds == (after.is_valid() and suits_holder(after, id))

  if first_clash(after.shifts, id) is some(other) { fail :double_booked(id, other) }
  if breach_of(after, id) is some(breach) { fail :breach(breach) }
}

// Tries the work out and takes it back, since a copy of the week would cost far more than the test.
pub fn keeps_rules(edit week: Week, work: ExtraWork) -> Bool {
  proved require week.is_valid() and work.fits(week)
  claim week == old week and result == work.is_safe(old week)

  spec before = week
  old_span = work.lengthens.map(id => week.shifts[id].span)
  id = put_work(edit week, work)
  proof rules_decide_safety(work, before, week)
  var is_kept = true
  check_rules(week, id) catch _ { is_kept = false }
  if old_span is some(span) { week.shifts[id].span = span } else { week.shifts.truncate(id) }
  is_kept
}
