// Whether a shift suits the person who has it.

part rules_proof

import ./coverage { is_at_work }
import ./hours { paid_minutes, minutes_worked }
import ./span { Minute, Span, is_in_any }
import ./stretches { has_no_stretch_over, longest_stretch, shorter_shift_stretches_no_more }
import ./week { Person, RestRules, Shift, ShiftId, Week }

// How a shift breaks its holder's rules.
pub type Reason =
  | unavailable
  | time_off
  | short_rest(other: ShiftId)
  | over_weekly_limit(by_minutes: Int)
  | needs_break

pub data Breach { shift: ShiftId, reason: Reason }

Breach is Shown {
  fn text(self) -> Text {
    match @reason {
      :unavailable => "shift {@shift} is outside its holder's availability"
      :time_off => "shift {@shift} is in its holder's time off"
      :short_rest(other) => "shifts {@shift} and {other} leave too little rest between them"
      :over_weekly_limit(minutes) =>
        "shift {@shift} has its holder {minutes} minutes over the limit"
      :needs_break => "shift {@shift} goes too long without a break"
    }
  }
}

// The shift's holder is free for every minute of it that they work, is rested before and after it,
// is within their weekly limit, and doesn't go too long without a break.
pub spec fn suits_holder(week: Week, id: ShiftId) -> Bool {
  shift = week.shifts.get(id) else return false
  person = week.staff.get(shift.person) else return false
  is_available_for(shift, person.available)
    and is_clear_of(shift, person.time_off)
    and is_rested(week.shifts, id, shift, person.rest)
    and paid_minutes(week, shift.person, week.horizon()) <= person.weekly_limit
    and has_enough_breaks(week, id, person.rest)
}

// The reason is the first rule that the shift breaks, and what it says of that rule is true.
pub spec fn is_true_breach(week: Week, breach: Breach) -> Bool {
  Breach { shift: id, reason } = breach
  shift = week.shifts.get(id) else return false
  person = week.staff.get(shift.person) else return false
  excess = paid_minutes(week, shift.person, week.horizon()) - person.weekly_limit
  if not is_available_for(shift, person.available) { return reason is :unavailable }
  if not is_clear_of(shift, person.time_off) { return reason is :time_off }
  if not is_rested(week.shifts, id, shift, person.rest) {
    return reason is :short_rest(other_id)
      and other_id != id
      and week.shifts.get(other_id) is some(other)
      and not leaves_rest(shift, other, person.rest)
  }

  if excess > 0 {
    return reason is :over_weekly_limit(minutes) and minutes == excess
  }

  reason is :needs_break and not has_enough_breaks(week, id, person.rest)
}

// Each of this week's shifts that doesn't suit its holder is listed once, in order.
pub spec fn lists_each_breach(week: Week, breaches: [Breach]) -> Bool {
  (every breach in breaches { is_true_breach(week, breach) })
    and (every i in 1..breaches.size { breaches[i - 1].shift < breaches[i].shift })
    and every id: ShiftId {
      (any breach in breaches { breach.shift == id })
        == (week.has_own_shift(id) and not suits_holder(week, id))
    }
}

// The person is available at that minute, and hasn't booked it off.
pub spec fn is_free(person: Person, minute: Int) -> Bool {
  is_in_any(person.available, minute) and not is_in_any(person.time_off, minute)
}

// Rule: nobody is blamed for being away during a break. If a breach or a refusal says that someone
// isn't free, there's a minute at which they're at work and aren't.
pub proof fn only_work_needs_free_time(week: Week, breach: Breach) {
  require week.is_valid(), is_true_breach(week, breach)
  require breach.reason is :unavailable | :time_off

  spec shift = week.shifts[breach.shift]
  claim any minute in shift.span.start..shift.span.end {
    is_at_work(week.shifts, shift.person, minute) and not is_free(week.staff[shift.person], minute)
  }
}

spec fn is_available_for(shift: Shift, available: [Span]) -> Bool {
  every minute: Minute {
    if shift.is_worked_at(minute) { is_in_any(available, minute) }
  }
}

spec fn is_clear_of(shift: Shift, time_off: [Span]) -> Bool {
  every minute: Minute {
    if shift.is_worked_at(minute) { not is_in_any(time_off, minute) }
  }
}

spec fn is_rested(shifts: [Shift], id: ShiftId, shift: Shift, rest: RestRules) -> Bool {
  every other_id, other in shifts { other_id == id or leaves_rest(shift, other, rest) }
}

spec fn leaves_rest(shift: Shift, other: Shift, rest: RestRules) -> Bool {
  other.person != shift.person
    or other.span.end + rest.between_shifts <= shift.span.start
    or shift.span.end + rest.between_shifts <= other.span.start
}

spec fn has_enough_breaks(week: Week, id: ShiftId, rest: RestRules) -> Bool {
  limit = rest.longest_stretch else return true
  has_no_stretch_over(week, id, limit)
}

// Returns the first of its holder's rules that the shift breaks.
pub fn breach_of(week: Week, id: ShiftId) -> Breach? {
  require id < week.shifts.size
  proved require week.is_valid()
  claim suits_holder(week, id) == (result is none)
  claim if result is some(breach) { breach.shift == id and is_true_breach(week, breach) }

  shift = week.shifts[id]
  person = week.staff[shift.person]
  excess = minutes_worked(week, shift.person) - person.weekly_limit
  work = shift.worked_parts()
  reason: Reason = if not work.all(span => is_within(span, person.available)) {
    :unavailable
  } else if person.time_off.any(off => work.any(span => span.overlaps(off))) {
    :time_off
  } else if shift_too_near(week.shifts, id, person.rest) is some(other) {
    :short_rest(other)
  } else if excess > 0 {
    :over_weekly_limit(excess)
  } else if person.rest.longest_stretch is some(limit) and longest_stretch(week, id) > limit {
    :needs_break
  } else {
    return none
  }

  Breach { shift: id, reason }
}

// Windows may meet or overlap, so an evening and the next morning together allow a night shift.
fn is_within(span: Span, windows: [Span]) -> Bool {
  claim result == every minute in span.start..span.end { is_in_any(windows, minute) }

  var reached = span.start
  while reached < span.end {
    window = windows.first_where(each => each.has(reached)) else return false
    reached = window.end
  }

  true
}

fn shift_too_near(shifts: [Shift], id: ShiftId, rest: RestRules) -> ShiftId? {
  shift = shifts[id]
  for other_id, other in shifts {
    if other_id == id or other.person != shift.person { continue }
    if shift.span.gap_to(other.span) < rest.between_shifts { return other_id }
  }

  none
}

pub fn breaches_in(week: Week) -> List<Breach> {
  proved require week.is_valid()
  claim lists_each_breach(week, result)

  var breaches = List<Breach>()
  for id, shift in week.shifts {
    invariant every breach in breaches {
      breach.shift < id
        and week.has_own_shift(breach.shift)
        and not suits_holder(week, breach.shift)
        and is_true_breach(week, breach)
    }

    invariant every done in 0..id {
      not week.has_own_shift(done)
        or suits_holder(week, done)
        or any breach in breaches { breach.shift == done }
    }

    if week.owns(shift) and breach_of(week, id) is some(breach) { breaches.push(breach) }
  }

  breaches
}
