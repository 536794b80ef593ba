// Whether a change to the week leaves any role shorter than it was.

import ./coverage { Shortage, cover_from, has_same_crew, missing_at, same_crew_same_gaps }
import ./span { Minute, Span }
import ./week { Week }

spec fn is_no_shorter_at(before: Week, after: Week, minute: Minute) -> Bool {
  was = missing_at(before, minute)
  now = missing_at(after, minute)
  now == was or (was is some(limits) and now is some(counts) and are_within(counts, limits))
}

spec fn are_within(counts: [Int], limits: [Int]) -> Bool {
  counts.size == limits.size and every role, count in counts { count <= limits[role] }
}

// At no minute does any role lack more people than it did before.
pub spec fn is_no_shorter(before: Week, after: Week) -> Bool {
  every minute in 0..before.horizon() { is_no_shorter_at(before, after, minute) }
}

// Finds a role that's shorter after a change, which only affects the times in `changed`.
pub fn first_new_shortage(before: Week, after: Week, changed: [Span]) -> Shortage? {
  proved require before.is_valid() and after.is_valid()
  proved require before.staff == after.staff and before.needed == after.needed
  proved require every span in changed { 0 <= span.start and span.end <= before.horizon() }
  proved require every minute in 0..before.horizon() {
    changed.any(span => span.has(minute))
      or has_same_crew(before.shifts, minute, after.shifts, minute)
  }

  claim (result is none) == is_no_shorter(before, after)

  for span in changed {
    if new_shortage_in(before, after, span) is some(shortage) { return shortage }
  }

  prove every minute in 0..before.horizon() { is_no_shorter_at(before, after, minute) } by {
    if has_same_crew(before.shifts, minute, after.shifts, minute) {
      same_crew_same_gaps(before, minute, after, minute)
    }
  }

  none
}

spec fn is_no_shorter_in(before: Week, after: Week, span: Span) -> Bool {
  every minute in span.start..span.end { is_no_shorter_at(before, after, minute) }
}

fn new_shortage_in(before: Week, after: Week, span: Span) -> Shortage? {
  proved require before.is_valid() and after.is_valid() and before.needed == after.needed
  proved require 0 <= span.start and span.end <= before.horizon()
  claim (result is none) == is_no_shorter_in(before, after, span)

  var minute = span.start
  while minute < span.end {
    was = cover_from(before, minute)
    now = cover_from(after, minute)
    both = Span { start: minute, end: min(was.span.end, now.span.end) }
    for role, missing in now.missing {
      if missing > was.missing[role] { return Shortage { role, span: both, missing } }
    }

    minute = both.end
  }

  none
}
