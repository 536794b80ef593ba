// Gives a break to each shift that goes too long without one.

import ./breaks { first_safe_break, with_break }
import ./span { Span }
import ./stretches { longest_stretch }
import ./week { ShiftId, Week }

pub data AddedBreak { shift: ShiftId, span: Span }

// Both lists are in shift order.
pub data BreakReport { added: List<AddedBreak>, still_too_long: List<ShiftId> }

// A breach only shows the first rule that a shift breaks, so this can't go by the breaches.
fn goes_too_long(week: Week, id: ShiftId) -> Bool {
  proved require week.is_valid()

  if not week.has_own_shift(id) { return false }
  week.staff[week.shifts[id].person].rest.longest_stretch is some(limit)
    and longest_stretch(week, id) > limit
}

fn shifts_going_too_long(week: Week) -> List<ShiftId> {
  proved require week.is_valid()

  List.filled_by(week.shifts.size, id => ShiftId(id)).filter(id => goes_too_long(week, id))
}

// Returns the week with the breaks, and what was done.
pub fn with_needed_breaks(before: Week, minutes: u32) -> (Week, BreakReport) {
  require minutes > 0
  proved require before.is_valid()
  claim result.0.is_valid()

  var week = copy before, added = List<AddedBreak>()
  for id in 0..before.shifts.size {
    if not goes_too_long(week, id) { continue }
    pause = first_safe_break(before, id, minutes) else continue

    // The time was safe before the call, but an earlier shift's break may have used up its cover.
    after = with_break(week, id, pause) catch _ { continue }
    if goes_too_long(after, id) { continue }
    week = after
    added.push(AddedBreak { shift: id, span: pause })
  }

  // A shift that got no break may have been put right by a later shift's.
  report = BreakReport { added, still_too_long: shifts_going_too_long(week) }
  (week, report)
}
