// Adds one break to a shift, if that leaves the restaurant no shorter than it was.

import ./compare {
  first_new_shortage, has_best_where_changed, is_new_shortage, is_no_shorter, waiver_hides_no_best,
  waiver_hides_no_shortage,
}
import ./shortages { Shortage }
import ./span { Span }
import ./week { Shift, ShiftId, Week }
import ./wording

// Why a break can't be taken.
pub type BreakRefusal =
  | not_this_week(shift: ShiftId)
  | outside_shift
  | overlaps_break
  | in_the_past
  | new_shortage(Shortage)

BreakRefusal is Shown {
  fn text(self) -> Text {
    match self {
      :not_this_week(shift) => wording.not_this_week(shift)
      :outside_shift => "a break has to start after its shift does, and end before it"
      :overlaps_break => "the shift already has a break then"
      :in_the_past => "a break can't start in the past"
      :new_shortage(shortage) => "{shortage}"
    }
  }
}

// The shift has the break, and nothing else is different.
pub spec fn is_added(id: ShiftId, pause: Span, before: Week, after: Week) -> Bool {
  old_shift = before.shifts.get(id) else return false
  new_shift = after.shifts.get(id) else return false
  new_shift.breaks == old_shift.breaks + [pause]
    and new_shift == Shift { ..old_shift, breaks: new_shift.breaks }
    and after.shifts == before.shifts.with_item_at(id, new_shift)
    and after == Week { ..before, shifts: after.shifts }
}

// The break is strictly inside one of this week's shifts, is clear of that shift's other breaks and
// of the past, and leaves no role shorter. That's judged with its holder's time off waived.
pub spec fn is_safe_break(week: Week, id: ShiftId, pause: Span) -> Bool {
  opaque
  shift = week.shifts.get(id) else return false
  0 <= shift.span.start < week.end and has_room(week, shift, pause) and any after: Week {
    is_added(id, pause, week, after)
      and is_no_shorter(
        week.waiving_time_off([shift.person]),
        after.waiving_time_off([shift.person]),
      )
  }
}

pub spec fn has_room(week: Week, shift: Shift, pause: Span) -> Bool {
  shift.span.start < pause.start < pause.end < shift.span.end
    and not week.is_past(pause.start)
    and every other in shift.breaks { other.end <= pause.start or pause.end <= other.start }
}

// The break has been added, the week still makes sense, and no role is shorter in its coverage. The
// last part lets a proof go on to another break.
pub spec fn is_safely_added(id: ShiftId, pause: Span, before: Week, after: Week) -> Bool {
  is_added(id, pause, before, after)
    and after.is_valid()
    and is_no_shorter(before, after)
    and has_best_where_changed(before, after)
}

pub spec fn BreakRefusal.is_true_of(self, week: Week, id: ShiftId, pause: Span) -> Bool {
  match self {
    :not_this_week(named) => named == id and not week.has_own_shift(id)
    :outside_shift => week.shifts.get(id) is some(shift)
      and not shift.span.start < pause.start < pause.end < shift.span.end
    :overlaps_break => week.shifts.get(id) is some(shift)
      and any other in shift.breaks { other.overlaps(pause) }
    :in_the_past => week.is_past(pause.start)
    :new_shortage(shortage) => week.shifts.get(id) is some(shift) and any after: Week {
      is_added(id, pause, week, after)
        and is_new_shortage(
          week.waiving_time_off([shift.person]),
          after.waiving_time_off([shift.person]),
          shortage,
        )
    }
  }
}

pub fn check_is_this_weeks(week: Week, id: ShiftId) fails BreakRefusal {
  if not week.has_own_shift(id) { fail :not_this_week(id) }
}

// Returns why the shift has no room for the break, if it hasn't.
pub fn misfit(week: Week, shift: Shift, pause: Span) -> BreakRefusal? {
  if pause.start <= shift.span.start or pause.end >= shift.span.end { return :outside_shift }
  if shift.breaks.any(other => other.overlaps(pause)) { return :overlaps_break }
  if week.is_past(pause.start) { return :in_the_past }
  none
}

// Returns the week with one more break, if that's safe.
pub fn with_break(week: Week, id: ShiftId, pause: Span) -> Week fails BreakRefusal {
  proved require week.is_valid()
  claim succeeds == is_safe_break(week, id, pause)
  claim if fails refusal { refusal.is_true_of(week, id, pause) }
  claim if succeeds { is_safely_added(id, pause, week, result) }

  check_is_this_weeks(week, id)
  if misfit(week, week.shifts[id], pause) is some(refusal) { fail refusal }

  var after = copy week
  if try_break(week, edit after, id, pause) is some(shortage) { fail :new_shortage(shortage) }
  after
}

// Adds the break to `trial`, or else returns the shortage that it would cause. A week is slow to
// copy, so the caller makes that one copy, and can try many breaks on it.
pub fn try_break(week: Week, edit trial: Week, id: ShiftId, pause: Span) -> Shortage? {
  proved require week.is_valid() and week.has_own_shift(id) and trial == week
  proved require has_room(week, week.shifts[id], pause)
  claim (result is none) == is_safe_break(week, id, pause)
  claim if result is some(shortage) {
    trial == week and BreakRefusal.new_shortage(shortage).is_true_of(week, id, pause)
  } else {
    is_safely_added(id, pause, week, trial)
  }

  holder = week.shifts[id].person
  trial.shifts[id].breaks.push(pause)
  if first_new_shortage(week, trial, [pause], waived: [holder]) is some(shortage) {
    _ = trial.shifts[id].breaks.pop()
    return shortage
  }

  proof waiver_hides_no_shortage(week, trial, [holder], [id])
  proof waiver_hides_no_best(week, trial, [holder])
  none
}
