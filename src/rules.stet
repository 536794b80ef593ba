// Whether a shift suits the person who has it.

import ./hours { counted_minutes, minutes_worked }
import ./span { Span }
import ./week { RestRules, Shift, ShiftId, Week }

// How a shift breaks its holder's rules.
pub type Reason =
  | unavailable
  | time_off
  | short_rest(other: ShiftId)
  | over_weekly_limit(by_minutes: Int)
  | needs_break

pub data Breach { shift: ShiftId, reason: Reason }

Breach is Shown {
  fn text(self) -> Text {
    match @reason {
      :unavailable => "shift {@shift} is outside its holder's availability"
      :time_off => "shift {@shift} is in its holder's time off"
      :short_rest(other) => "shifts {@shift} and {other} leave too little rest between them"
      :over_weekly_limit(minutes) =>
        "shift {@shift} has its holder {minutes} minutes over the limit"
      :needs_break => "shift {@shift} goes too long without a break"
    }
  }
}

// The shift's holder is free for every minute of it, is rested before and after it, and is within
// their weekly limit.
pub spec fn suits_holder(week: Week, id: ShiftId) -> Bool {
  shift = week.shifts.get(id) else return false
  person = week.staff.get(shift.person) else return false
  is_covered(shift.span, person.available)
    and (every off in person.time_off {
      off.end <= shift.span.start or shift.span.end <= off.start
    })
    and (every other_id, other in week.shifts {
      other_id == id
        or other.person != shift.person
        or other.span.end + person.rest.between_shifts <= shift.span.start
        or shift.span.end + person.rest.between_shifts <= other.span.start
    })
    and counted_minutes(week, shift.person, week.horizon()) <= person.weekly_limit
}

spec fn is_covered(span: Span, windows: [Span]) -> Bool {
  every minute in span.start..span.end {
    any window in windows { window.has(minute) }
  }
}

// Returns the first of its holder's rules that the shift breaks.
pub fn breach_of(week: Week, id: ShiftId) -> Breach? {
  require id < week.shifts.size
  proved require week.is_valid()
  claim suits_holder(week, id) == (result is none or result?.reason == :needs_break)

  shift = week.shifts[id]
  person = week.staff[shift.person]
  excess = minutes_worked(week, shift.person) - person.weekly_limit
  reason: Reason = if not is_within(shift.span, person.available) {
    :unavailable
  } else if person.time_off.any(off => off.overlaps(shift.span)) {
    :time_off
  } else if shift_too_near(week.shifts, id, person.rest) is some(other) {
    :short_rest(other)
  } else if excess > 0 {
    :over_weekly_limit(excess)
  } else if needs_break(shift, person.rest) {
    :needs_break
  } else {
    return none
  }

  Breach { shift: id, reason }
}

// Windows may meet or overlap, so an evening and the next morning together allow a night shift.
fn is_within(span: Span, windows: [Span]) -> Bool {
  claim result == is_covered(span, windows)

  var reached = span.start
  while reached < span.end {
    window = windows.first_where(each => each.has(reached)) else return false
    reached = window.end
  }

  true
}

fn shift_too_near(shifts: [Shift], id: ShiftId, rest: RestRules) -> ShiftId? {
  shift = shifts[id]
  for other_id, other in shifts {
    if other_id == id or other.person != shift.person { continue }
    if shift.span.gap_to(other.span) < rest.between_shifts { return other_id }
  }

  none
}

fn needs_break(shift: Shift, rest: RestRules) -> Bool {
  rest.longest_stretch is some(limit) and shift.longest_stretch(rest.shortest_break) > limit
}

pub fn breaches_in(week: Week) -> List<Breach> {
  proved require week.is_valid()

  var breaches = List<Breach>()
  for id, shift in week.shifts {
    if week.owns(shift) and breach_of(week, id) is some(breach) { breaches.push(breach) }
  }

  breaches
}
