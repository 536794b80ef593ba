// Hands a shift to someone else, if that works for both people and for the restaurant.

part changes_proof

import ./compare { first_new_shortage, is_new_shortage, is_no_shorter, waiver_hides_no_shortage }
import ./coverage { is_at_work }
import ./shortages { Shortage }
import ./rules { Breach, breach_of, is_free, is_true_breach, suits_holder }
import ./span { Minute, Span }
import ./week { PersonId, Shift, ShiftId, Week, clashes_with_none, first_clash }
import ./wording

// A shift, with the start and end that were agreed. Its position alone may come to mean other
// hours.
pub data NamedShift { id: ShiftId, span: Span }

// A substitution or a swap. It names both people and the hours, so that it's refused if a shift has
// since changed hands, or starts or ends at another time.
pub data Change {
  shift: NamedShift,
  from: PersonId,
  to: PersonId,
  // In a swap, the shift that goes the other way.
  in_return: NamedShift? = none,
}

// Why a change doesn't work. The last three describe the week as it would be after the change.
pub type ChangeRefusal =
  | not_this_week(shift: ShiftId)
  | wrong_holder(shift: ShiftId)
  | wrong_hours(shift: ShiftId)
  | in_the_past(shift: ShiftId)
  | not_a_colleague
  | double_booked(first: ShiftId, second: ShiftId)
  | breach(Breach)
  | new_shortage(Shortage)

ChangeRefusal is Shown {
  fn text(self) -> Text {
    match self {
      :not_this_week(shift) => wording.not_this_week(shift)
      :wrong_holder(shift) => wording.wrong_holder(shift)
      :wrong_hours(shift) => "shift {shift} starts or ends at another time than the change says"
      :in_the_past(shift) => "shift {shift} has already started"
      :not_a_colleague => "the shift has to go to another member of staff"
      :double_booked(first, second) => wording.double_booked(first, second)
      :breach(breach) => "{breach}"
      :new_shortage(shortage) => "{shortage}"
    }
  }
}

spec fn Change.holder_after(self, id: Int, shift: Shift) -> PersonId {
  if id == @shift.id {
    @to
  } else if @in_return is some(other) and id == other.id {
    @from
  } else {
    shift.person
  }
}

// The shifts have changed hands, and nothing else is different.
pub spec fn is_made(change: Change, before: Week, after: Week) -> Bool {
  after == Week { ..before, shifts: after.shifts }
    and after.shifts.size == before.shifts.size
    and every id, shift in before.shifts {
      after.shifts[id] == Shift { ..shift, person: change.holder_after(id, shift) }
    }
}

// A change is judged with both people's time off waived.
spec fn Change.judged_in(self, week: Week) -> Week { week.waiving_time_off([@from, @to]) }

// The change has been made, each shift that moved suits its new holder, and no role is shorter than
// if those shifts had been worked, even in their old holders' time off.
pub spec fn is_safely_made(change: Change, before: Week, after: Week) -> Bool {
  is_made(change, before, after)
    and suits_holder(after, change.shift.id)
    and (if change.in_return is some(other) { suits_holder(after, other.id) } else { true })
    and is_no_shorter(change.judged_in(before), change.judged_in(after))
}

// Rule: no change gives anyone a minute of work for which they aren't free.
pub proof fn new_work_is_in_free_time(change: Change, before: Week, after: Week) {
  require before.is_valid(), is_safely_made(change, before, after)
  claim every id, person in before.staff {
    every minute: Minute {
      if is_at_work(after.shifts, id, minute) and not is_at_work(before.shifts, id, minute) {
        is_free(person, minute)
      }
    }
  }
}

spec fn can_give_up(week: Week, person: PersonId, named: NamedShift) -> Bool {
  shift = week.shifts.get(named.id) else return false
  shift.person == person
    and shift.span == named.span
    and 0 <= shift.span.start < week.end
    and not week.is_past(shift.span.start)
}

// The change is between two people, and each gives up only a shift of their own, from this week,
// that has the hours named and hasn't started.
pub spec fn is_between_holders(week: Week, change: Change) -> Bool {
  change.from != change.to
    and can_give_up(week, change.from, change.shift)
    and if change.in_return is some(other) { can_give_up(week, change.to, other) } else { true }
}

pub spec fn is_workable(week: Week, change: Change) -> Bool {
  opaque
  is_between_holders(week, change) and any after: Week { is_safely_made(change, week, after) }
}

pub spec fn ChangeRefusal.is_true_of(self, week: Week, change: Change) -> Bool {
  match self {
    :not_this_week(id) => change.moves(id) and not week.has_own_shift(id)
    :wrong_holder(id) => week.shifts.get(id) is some(shift)
      and ((id == change.shift.id and shift.person != change.from)
        or (change.in_return?.id == id and shift.person != change.to))
    :wrong_hours(id) => week.shifts.get(id) is some(shift)
      and ((id == change.shift.id and shift.span != change.shift.span)
        or (change.in_return is some(other) and id == other.id and shift.span != other.span))
    :in_the_past(id) =>
      change.moves(id) and week.shifts.get(id) is some(shift) and week.is_past(shift.span.start)
    :not_a_colleague => change.to == change.from or change.to >= week.staff.size
    :double_booked(first, second) => change.moves(first) and first != second and any after: Week {
      is_made(change, week, after)
        and after.shifts.get(first) is some(a)
        and after.shifts.get(second) is some(b)
        and a.clashes_with(b)
    }
    :breach(breach) => change.moves(breach.shift) and any after: Week {
      is_made(change, week, after) and is_true_breach(after, breach)
    }
    :new_shortage(shortage) => any after: Week {
      is_made(change, week, after)
        and is_new_shortage(change.judged_in(week), change.judged_in(after), shortage)
    }
  }
}

spec fn Change.moves(self, id: ShiftId) -> Bool { @shift.id == id or @in_return?.id == id }

fn check_can_give_up(week: Week, named: NamedShift, person: PersonId) fails ChangeRefusal {
  claim succeeds == can_give_up(week, person, named)

  id = named.id
  if not week.has_own_shift(id) { fail :not_this_week(id) }
  if week.shifts[id].person != person { fail :wrong_holder(id) }
  if week.shifts[id].span != named.span { fail :wrong_hours(id) }
  if week.is_past(week.shifts[id].span.start) { fail :in_the_past(id) }
}

// Returns the week as it is after the change, if that works.
pub fn with_change(week: Week, change: Change) -> Week fails ChangeRefusal {
  proved require week.is_valid()
  claim if succeeds { result.is_valid() and is_safely_made(change, week, result) }
  claim if succeeds { is_no_shorter(week, result) }
  claim succeeds == is_workable(week, change)
  claim if fails refusal { refusal.is_true_of(week, change) }

  if change.to == change.from or change.to >= week.staff.size { fail :not_a_colleague }
  check_can_give_up(week, change.shift, change.from)
  var after = copy week, moved: List<ShiftId> = [change.shift.id]
  after.shifts[change.shift.id].person = change.to
  if change.in_return is some(other) {
    check_can_give_up(week, other, change.to)
    after.shifts[other.id].person = change.from
    moved.push(other.id)
  }

  prove is_made(change, week, after)
  prove every other: Week {
    if is_made(change, week, other) { other == after }
  }

  for id in moved {
    if first_clash(after.shifts, id) is some(other) { fail :double_booked(id, other) }
  }

  // The checks below need a week that makes sense.
  proof stays_valid(change, week, after)

  for id in moved {
    if breach_of(after, id) is some(breach) { fail :breach(breach) }
  }

  // Neither person is double booked, so at these times the waiver only affects these shifts.
  changed = moved.map(id => week.shifts[id].span)
  if first_new_shortage(week, after, changed, waived: [change.from, change.to]) is some(shortage) {
    fail :new_shortage(shortage)
  }

  proof waiver_hides_no_shortage(week, after, [change.from, change.to], moved)
  after
}
