// When someone can take a break without leaving the restaurant shorter than it was.

import ./compare { first_new_shortage, is_no_shorter }
import ./shortages { Shortage }
import ./span { Span, quarter_hour }
import ./week { Shift, ShiftId, Week }

pub data BreakTime {
  span: Span,
  // The most minutes that the person would then work without a break that's long enough.
  longest_stretch: Int,
}

// Why a break can't be taken.
pub type BreakRefusal =
  | not_this_week(shift: ShiftId)
  | outside_shift
  | overlaps_break
  | new_shortage(Shortage)

BreakRefusal is Shown {
  fn text(self) -> Text {
    match self {
      :not_this_week(shift) => "this week has no shift {shift}"
      :outside_shift => "a break has to start after its shift does, and end before it"
      :overlaps_break => "the shift already has a break then"
      :new_shortage(shortage) => "{shortage}"
    }
  }
}

fn shift_of(week: Week, id: ShiftId) -> Shift fails BreakRefusal {
  if not week.has_own_shift(id) { fail :not_this_week(id) }
  week.shifts[id]
}

// The shift has the break, nothing else is different, and no role is shorter.
pub spec fn is_safely_added(id: ShiftId, pause: Span, before: Week, after: Week) -> Bool {
  was = before.shifts.get(id) else return false
  now = after.shifts.get(id) else return false
  now.breaks == was.breaks + [pause]
    and now == Shift { ..was, breaks: now.breaks }
    and after.shifts == before.shifts.with_item_at(id, now)
    and after == Week { ..before, shifts: after.shifts }
    and is_no_shorter(before, after)
}

pub spec fn is_safe_break(week: Week, id: ShiftId, pause: Span) -> Bool {
  opaque
  any after: Week { is_safely_added(id, pause, week, after) }
}

// Returns the week with one more break, if that's safe.
pub fn with_break(week: Week, id: ShiftId, pause: Span) -> Week fails BreakRefusal {
  proved require week.is_valid()
  claim if succeeds {
    result.is_valid() and is_safely_added(id, pause, week, result)
  }

  claim if succeeds { is_safe_break(week, id, pause) }

  shift = shift_of(week, id)
  if pause.start <= shift.span.start or pause.end >= shift.span.end { fail :outside_shift }
  if shift.breaks.any(other => other.overlaps(pause)) { fail :overlaps_break }

  var after = copy week
  after.shifts[id].breaks.push(pause)
  if first_new_shortage(week, after, [pause]) is some(shortage) { fail :new_shortage(shortage) }
  after
}

pub fn safe_breaks(week: Week, id: ShiftId, minutes: u32) -> List<BreakTime> fails BreakRefusal {
  require minutes > 0
  proved require week.is_valid()
  claim if succeeds {
    every time in result { is_safe_break(week, id, time.span) }
  }

  Shift { person, span, .. } = shift_of(week, id)
  shortest_break = week.staff[person].rest.shortest_break
  var times = List<BreakTime>()
  for start in span.start.round_up(quarter_hour)..span.end - minutes by quarter_hour {
    pause = Span { start, end: start + minutes }
    after = with_break(week, id, pause) catch _ { continue }
    longest_stretch = after.shifts[id].longest_stretch(shortest_break)
    times.push(BreakTime { span: pause, longest_stretch })
  }

  times.sort_by_int(time => time.longest_stretch)
  times
}
