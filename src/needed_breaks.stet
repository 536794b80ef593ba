// Gives a break to each shift that goes too long without one.

import ./breaks { first_safe_break, with_break }
import ./compare { is_no_shorter, no_shorter_in_two_steps, same_week_is_no_shorter }
import ./span { Span }
import ./stretches { has_no_stretch_over, longest_stretch }
import ./week { Shift, ShiftId, Week }

pub data AddedBreak { shift: ShiftId, span: Span }

// Both lists are in shift order.
pub data BreakReport { added: List<AddedBreak>, still_too_long: List<ShiftId> }

// The shift is this week's, and is part of a stretch that's longer than its holder's longest.
spec fn is_too_long(week: Week, id: ShiftId) -> Bool {
  opaque
  shift = week.shifts.get(id) else return false
  limit = week.staff.get(shift.person)?.rest.longest_stretch else return false
  0 <= shift.span.start < week.end and not has_no_stretch_over(week, id, limit)
}

// The breaks are in shift order, with at most one for a shift. Each comes after those that its
// shift already had, and nothing else is different.
pub spec fn lists_each_added(before: Week, after: Week, added: [AddedBreak]) -> Bool {
  after == Week { ..before, shifts: after.shifts }
    and after.shifts.size == before.shifts.size
    and (every i, later in added {
      every j in 0..i { added[j].shift < later.shift }
    })
    and (every pause in added {
      pause.shift < before.shifts.size
        and has_gained(before.shifts[pause.shift], after.shifts[pause.shift], pause.span)
    })
    and every id, was in before.shifts {
      after.shifts[id] == was or any pause in added { pause.shift == id }
    }
}

spec fn has_gained(was: Shift, now: Shift, pause: Span) -> Bool {
  now.breaks == was.breaks + [pause] and now == Shift { ..was, breaks: now.breaks }
}

// Each shift that goes too long is listed once, in order, and no other is.
pub spec fn lists_each_too_long(week: Week, ids: [ShiftId]) -> Bool {
  (every i in 1..ids.size { ids[i - 1] < ids[i] })
    and every id: ShiftId { ids.has(id) == is_too_long(week, id) }
}

// A breach only shows the first rule that a shift breaks, so this can't go by the breaches.
fn goes_too_long(week: Week, id: ShiftId) -> Bool {
  proved require week.is_valid()
  claim result == is_too_long(week, id)

  if not week.has_own_shift(id) { return false }
  week.staff[week.shifts[id].person].rest.longest_stretch is some(limit)
    and longest_stretch(week, id) > limit
}

fn shifts_going_too_long(week: Week) -> List<ShiftId> {
  proved require week.is_valid()
  claim lists_each_too_long(week, result)

  List.filled_by(week.shifts.size, id => ShiftId(id)).filter(id => goes_too_long(week, id))
}

// Returns the week with the breaks, and what was done.
pub fn with_needed_breaks(before: Week, minutes: u32) -> (Week, BreakReport) {
  require minutes > 0
  proved require before.is_valid()
  claim result.0.is_valid() and is_no_shorter(before, result.0)
  claim lists_each_added(before, result.0, result.1.added)
  claim lists_each_too_long(result.0, result.1.still_too_long)

  var week = copy before, added = List<AddedBreak>()
  proof same_week_is_no_shorter(before)
  for id in 0..before.shifts.size {
    invariant week.is_valid() and is_no_shorter(before, week)
    invariant lists_each_added(before, week, added) and every each in added { each.shift < id }

    if not goes_too_long(week, id) { continue }
    pause = first_safe_break(before, id, minutes) else continue

    // The time was safe before the call, but an earlier shift's break may have used up its cover.
    after = with_break(week, id, pause) catch _ { continue }
    if goes_too_long(after, id) { continue }
    proof no_shorter_in_two_steps(before, week, after)
    week = after
    added.push(AddedBreak { shift: id, span: pause })
  }

  // A shift that got no break may have been put right by a later shift's.
  report = BreakReport { added, still_too_long: shifts_going_too_long(week) }
  (week, report)
}
