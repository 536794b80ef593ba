// How long someone works without a proper break. That depends only on the minutes that they work,
// so shifts that meet run together, and so do breaks.

part stretches_proof

import ./coverage { is_at_work }
import ./span { Minute, Span, is_in_any }
import ./week { PersonId, Shift, ShiftId, Week }

// The person works the first minute and the last, and is never off for `shortest_break` minutes in
// a row between them. A break lasts at least a minute.
spec fn is_stretch(week: Week, person: PersonId, shortest_break: Int, from: Int, to: Int) -> Bool {
  from < to
    and is_at_work(week.shifts, person, from)
    and is_at_work(week.shifts, person, to - 1)
    and every minute in from..to {
      any soon in minute..minute + max(1, shortest_break) { is_at_work(week.shifts, person, soon) }
    }
}

// No stretch of its holder's that takes in any of the shift is longer than the limit.
pub spec fn has_no_stretch_over(week: Week, id: ShiftId, limit: Int) -> Bool {
  shift = week.shifts.get(id) else return false
  person = week.staff.get(shift.person) else return false
  every from: Minute {
    every to: Minute {
      if from < shift.span.end
          and shift.span.start < to
          and is_stretch(week, shift.person, person.rest.shortest_break, from, to) {
        to - from <= limit
      }
    }
  }
}

pub spec fn has_longest_stretch(week: Week, id: ShiftId, minutes: Int) -> Bool {
  minutes >= 0
    and has_no_stretch_over(week, id, minutes)
    and (minutes == 0 or not has_no_stretch_over(week, id, minutes - 1))
}

// The span is a stretch, with a proper break on each side of it.
spec fn is_whole(week: Week, person: PersonId, shortest_break: Int, span: Span) -> Bool {
  off = max(1, shortest_break)
  is_stretch(week, person, shortest_break, span.start, span.end)
    and (every minute in span.start - off..span.start {
      not is_at_work(week.shifts, person, minute)
    })
    and every minute in span.end..span.end + off { not is_at_work(week.shifts, person, minute) }
}

// These are its holder's whole stretches that take in any of the shift, once each, longest first.
spec fn lists_each_stretch(week: Week, id: ShiftId, stretches: [Span]) -> Bool {
  shift = week.shifts.get(id) else return false
  person = week.staff.get(shift.person) else return false
  (every span: Span {
    stretches.has(span)
      == (span.overlaps(shift.span)
        and is_whole(week, shift.person, person.rest.shortest_break, span))
  })
    and every i, later in stretches {
      every j in 0..i {
        stretches[j] != later and stretches[j].length() >= later.length()
      }
    }
}

pub spec fn has_stretch_lengths(week: Week, id: ShiftId, lengths: [Int]) -> Bool {
  opaque
  any stretches: List<Span> {
    lists_each_stretch(week, id, stretches)
      and lengths == stretches.map(span => span.end - span.start)
  }
}

// Returns the times at which the person is at work, earliest first.
fn work_of(week: Week, person: PersonId) -> List<Span> {
  proved require week.is_valid()
  claim every minute: Minute {
    is_in_any(result, minute) == is_at_work(week.shifts, person, minute)
  }

  claim every i, later in result {
    every j in 0..i { result[j].start <= later.start }
  }

  var work = List<Span>()
  for shift in week.shifts {
    if shift.person == person { work.append(shift.worked_parts()) }
  }

  work.sorted_by(span => span.start)
}

// Joins the person's work into stretches, across each gap that's too short to be a break.
fn stretches_of(week: Week, person: PersonId, shortest_break: u32) -> List<Span> {
  proved require week.is_valid()
  claim every stretch in result { is_whole(week, person, shortest_break, stretch) }
  claim every minute: Minute {
    if is_at_work(week.shifts, person, minute) { is_in_any(result, minute) }
  }

  claim every i, later in result {
    every j in 0..i { result[j].start < later.start }
  }

  work = work_of(week, person)
  var stretches = List<Span>(), current = work.first() else return []
  for done, next in work {
    invariant is_stretch(week, person, shortest_break, current.start, current.end)
    invariant every minute in current.start - max(1, shortest_break)..current.start {
      not is_at_work(week.shifts, person, minute)
    }

    invariant every i, each in work {
      if i < done { each.end <= current.end } else { current.start <= each.start }
    }

    invariant every minute: Minute {
      if is_in_any(work[..done], minute) { current.has(minute) or is_in_any(stretches, minute) }
    }

    if next.start - current.end >= max(1, shortest_break) {
      stretches.push(current)
      current = next
    } else {
      current = Span { start: current.start, end: max(current.end, next.end) }
    }
  }

  stretches.push(current)
  stretches
}

// Returns the longest of its holder's stretches that takes in any of the shift.
pub fn longest_stretch(week: Week, id: ShiftId) -> Int {
  require id < week.shifts.size
  proved require week.is_valid()
  claim has_longest_stretch(week, id, result)

  stretch_lengths(week, id).first() else 0
}

// Returns the lengths of its holder's stretches that take in any of the shift, longest first.
pub fn stretch_lengths(week: Week, id: ShiftId) -> List<Int> {
  require id < week.shifts.size
  proved require week.is_valid()
  claim has_stretch_lengths(week, id, result)
  claim has_longest_stretch(week, id, result.first() else 0)
  claim every length in result { length > 0 }

  stretches_in(week, id).map(span => span.end - span.start)
}

fn stretches_in(week: Week, id: ShiftId) -> List<Span> {
  require id < week.shifts.size
  proved require week.is_valid()
  claim lists_each_stretch(week, id, result)
  claim has_longest_stretch(week, id, result.first()?.length() else 0)

  Shift { person, span, .. } = week.shifts[id]
  shortest_break = week.staff[person].rest.shortest_break
  stretches = stretches_of(week, person, shortest_break)
  proof no_stretch_is_missed(week, person, shortest_break, stretches)
  stretches.filter(each => each.overlaps(span)).sorted_by(each => -each.length())
}
