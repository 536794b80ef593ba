// Gives a break to each shift that goes too long without one.

part needed_breaks_proof

import ./break_times { is_first_break_time, only_one_is_first, ranked_times }
import ./breaks { is_added, is_safe_break, is_safely_added, try_break }
import ./compare { is_no_shorter, no_shorter_in_two_steps, same_week_is_no_shorter }
import ./span { Span }
import ./stretches { has_no_stretch_over, longest_stretch }
import ./week { Shift, ShiftId, Week }

pub data AddedBreak { shift: ShiftId, span: Span }

// Both lists are in shift order.
pub data BreakReport { added: List<AddedBreak>, still_too_long: List<ShiftId> }

// The shift is this week's, and is part of a stretch that's longer than its holder's longest.
spec fn is_too_long(week: Week, id: ShiftId) -> Bool {
  opaque
  shift = week.shifts.get(id) else return false
  limit = week.staff.get(shift.person)?.rest.longest_stretch else return false
  0 <= shift.span.start < week.end and not has_no_stretch_over(week, id, limit)
}

// The breaks are in shift order, with at most one for a shift. Each comes after those that its
// shift already had, and nothing else is different.
pub spec fn lists_each_added(before: Week, after: Week, added: [AddedBreak]) -> Bool {
  after == Week { ..before, shifts: after.shifts }
    and after.shifts.size == before.shifts.size
    and (every i, later in added {
      every j in 0..i { added[j].shift < later.shift }
    })
    and (every pause in added {
      pause.shift < before.shifts.size
        and has_gained(before.shifts[pause.shift], after.shifts[pause.shift], pause.span)
    })
    and every id, was in before.shifts {
      after.shifts[id] == was or any pause in added { pause.shift == id }
    }
}

spec fn has_gained(old_shift: Shift, new_shift: Shift, pause: Span) -> Bool {
  new_shift.breaks == old_shift.breaks + [pause]
    and new_shift == Shift { ..old_shift, breaks: new_shift.breaks }
}

// Each shift that goes too long is listed once, in order, and no other is.
pub spec fn lists_each_too_long(week: Week, ids: [ShiftId]) -> Bool {
  (every i in 1..ids.size { ids[i - 1] < ids[i] })
    and every id: ShiftId { ids.has(id) == is_too_long(week, id) }
}

// Each shift that got a break went too long before, and doesn't now.
pub spec fn puts_each_right(before: Week, after: Week, added: [AddedBreak]) -> Bool {
  every pause in added {
    is_too_long(before, pause.shift) and not is_too_long(after, pause.shift)
  }
}

// The shifts take their turns in order, and each gets a break just if it's then due.
pub spec fn gives_each_its_due(
  before: Week,
  after: Week,
  minutes: Int,
  added: [AddedBreak],
) -> Bool {
  every id in 0..before.shifts.size { has_had_turn(before, after, minutes, added, id) }
}

// At a shift's turn, the earlier shifts are as they end up, and the rest are as they were.
spec fn has_had_turn(
  before: Week,
  after: Week,
  minutes: Int,
  added: [AddedBreak],
  id: ShiftId,
) -> Bool {
  opaque
  id <= before.shifts.size == after.shifts.size and any turn: Week {
    turn == Week { ..before, shifts: turn.shifts }
      and turn.shifts == after.shifts[..id] + before.shifts[id..]
      and every span: Span {
        added.has(AddedBreak { shift: id, span }) == is_due(turn, id, minutes, span)
      }
  }
}

// At its turn the shift goes too long, and the break is the first time that it then has, and puts
// it right.
spec fn is_due(turn: Week, id: ShiftId, minutes: Int, pause: Span) -> Bool {
  opaque
  is_first_break_time(turn, id, minutes, pause) and is_too_long(turn, id) and any next: Week {
    is_added(id, pause, turn, next) and not is_too_long(next, id)
  }
}

// With the break, the shift would be part of no stretch that's longer than the limit.
spec fn leaves_none_over(week: Week, id: ShiftId, pause: Span, limit: Int) -> Bool {
  opaque
  any after: Week {
    is_added(id, pause, week, after) and has_no_stretch_over(after, id, limit)
  }
}

// A breach only shows the first rule that a shift breaks, so this can't go by the breaches.
fn goes_too_long(week: Week, id: ShiftId) -> Bool {
  proved require week.is_valid()
  claim result == is_too_long(week, id)

  if not week.has_own_shift(id) { return false }
  week.staff[week.shifts[id].person].rest.longest_stretch is some(limit)
    and longest_stretch(week, id) > limit
}

fn shifts_going_too_long(week: Week) -> List<ShiftId> {
  proved require week.is_valid()
  claim lists_each_too_long(week, result)

  List.filled_by(week.shifts.size, id => ShiftId(id)).filter(id => goes_too_long(week, id))
}

// Returns the shift's first break time and the week with that break in it, unless it leaves a
// stretch over the limit. Testing a time for cover is slow, so this tests none that come after that
// one, or that leave too long a stretch.
pub fn first_break_within_limit(
  week: Week,
  id: ShiftId,
  minutes: u32,
  limit: u32,
) -> (Span, Week)? {
  require minutes > 0
  proved require week.is_valid() and week.has_own_shift(id)
  claim every pause: Span {
    (is_first_break_time(week, id, minutes, pause) and leaves_none_over(week, id, pause, limit))
      == (result?.0 == pause)
  }

  claim if result is some((pause, after)) { is_safely_added(id, pause, week, after) }

  var trial = copy week
  times = ranked_times(edit trial, id, minutes)
  prove every time in times {
    leaves_none_over(week, id, time.span, limit) == (time.longest_stretch <= limit)
  }

  for done, time in times {
    invariant every i in 0..done { not is_safe_break(week, id, times[i].span) }

    if time.longest_stretch > limit { return none }
    if try_break(week, edit trial, id, time.span) is none {
      proof only_one_is_first(week, id, minutes, time.span)
      return (time.span, trial)
    }
  }

  none
}

// Returns the break that the shift gets at its turn, if any, and the week with that break in it.
fn due_break(week: Week, id: ShiftId, minutes: u32) -> (Span, Week)? {
  require minutes > 0
  proved require week.is_valid()
  claim every pause: Span { is_due(week, id, minutes, pause) == (result?.0 == pause) }

  claim if result is some((pause, after)) {
    is_safely_added(id, pause, week, after) and is_too_long(week, id) and not is_too_long(after, id)
  }

  if not goes_too_long(week, id) { return none }
  limit = try week.staff[week.shifts[id].person].rest.longest_stretch
  first_break_within_limit(week, id, minutes, limit)
}

// Returns the week with the breaks, and what was done.
pub fn with_needed_breaks(before: Week, minutes: u32) -> (Week, BreakReport) {
  require minutes > 0
  proved require before.is_valid()
  claim result.0.is_valid() and is_no_shorter(before, result.0)
  claim lists_each_added(before, result.0, result.1.added)
  claim lists_each_too_long(result.0, result.1.still_too_long)
  claim puts_each_right(before, result.0, result.1.added)
  claim gives_each_its_due(before, result.0, minutes, result.1.added)

  var week = copy before, added = List<AddedBreak>()
  proof same_week_is_no_shorter(before)
  for id in 0..before.shifts.size {
    // The earlier shifts have had their turns, and the rest haven't been touched.
    invariant every done in 0..id { has_had_turn(before, week, minutes, added, done) }
    invariant lists_each_added(before, week, added) and every each in added { each.shift < id }
    invariant every each: ShiftId {
      if is_too_long(week, each) { is_too_long(before, each) }
    }

    (pause, after) = due_break(week, id, minutes) else continue

    proof no_shorter_in_two_steps(before, week, after)
    proof break_makes_none_too_long(week, after, id, pause)
    proof turn_with_break(before, week, after, minutes, added, id, pause)
    week = after
    added.push(AddedBreak { shift: id, span: pause })
  }

  // A shift that got no break may have been put right by a later shift's.
  report = BreakReport { added, still_too_long: shifts_going_too_long(week) }
  (week, report)
}
