// How long someone works without a proper break. That depends only on the minutes that they work,
// so shifts that meet run together, and so do breaks.

import ./coverage { is_at_work }
import ./span { Minute }
import ./week { PersonId, ShiftId, Week }

// The person works the first minute and the last, and is never off for `shortest_break` minutes in
// a row between them. A break lasts at least a minute.
spec fn is_stretch(week: Week, person: PersonId, shortest_break: Int, from: Int, to: Int) -> Bool {
  from < to
    and is_at_work(week.shifts, person, from)
    and is_at_work(week.shifts, person, to - 1)
    and every minute in from..to {
      any soon in minute..minute + max(1, shortest_break) { is_at_work(week.shifts, person, soon) }
    }
}

// No stretch of its holder's that takes in any of the shift is longer than the limit.
pub spec fn has_no_stretch_over(week: Week, id: ShiftId, limit: Int) -> Bool {
  shift = week.shifts.get(id) else return false
  person = week.staff.get(shift.person) else return false
  every from: Minute {
    every to: Minute {
      if from < shift.span.end
          and shift.span.start < to
          and is_stretch(week, shift.person, person.rest.shortest_break, from, to) {
        to - from <= limit
      }
    }
  }
}

pub spec fn has_longest_stretch(week: Week, id: ShiftId, minutes: Int) -> Bool {
  minutes >= 0
    and has_no_stretch_over(week, id, minutes)
    and (minutes == 0 or not has_no_stretch_over(week, id, minutes - 1))
}
