// Whether a change to the week leaves any role shorter than it was.

part compare_proof

import ./coverage {
  Cover, cover_from, crew_at, has_same_crew, is_best_at, is_true_cover, same_crew_same_plan,
}
import ./posts { Post, best_ways_agree, has_joined, headcount, joining_empties_no_place }
import ./shortages { Shortage }
import ./span { Minute, Span }
import ./week { Week }

// The best way to share out the crew has as many people in each role as the best way had before.
spec fn is_no_shorter_at(before: Week, after: Week, minute: Minute) -> Bool {
  opaque
  every was: List<Post> {
    every now: List<Post> {
      if is_best_at(before, minute, was) and is_best_at(after, minute, now) {
        every role in 0..before.role_count { headcount(now, role) >= headcount(was, role) }
      }
    }
  }
}

// At no minute does any role lack more people than it did before.
pub spec fn is_no_shorter(before: Week, after: Week) -> Bool {
  every minute in 0..before.horizon() { is_no_shorter_at(before, after, minute) }
}

// Wherever the crews differ, there's a best way to share out the one before. `is_no_shorter` says
// nothing of a minute with none, so a proof needs this to go from one comparison to the next.
pub spec fn has_best_where_changed(before: Week, after: Week) -> Bool {
  opaque
  every minute in 0..before.horizon() {
    has_same_crew(before.shifts, minute, after.shifts, minute) or has_best_at(before, minute)
  }
}

spec fn has_best_at(week: Week, minute: Minute) -> Bool {
  opaque
  any posts: List<Post> { is_best_at(week, minute, posts) }
}

// All through the shortage, its role lacks that many people afterward, and lacked fewer before.
pub spec fn is_new_shortage(before: Week, after: Week, shortage: Shortage) -> Bool {
  opaque
  (any now: Cover { gap_in(after, now, shortage) == shortage.missing }) and any was: Cover {
    gap_in(before, was, shortage) is some(gap) and gap < shortage.missing
  }
}

// What the shortage's role lacks in the cover, if that's a true one of all of the shortage's time.
spec fn gap_in(week: Week, cover: Cover, shortage: Shortage) -> Int? {
  if not is_true_cover(week, cover) or not cover.span.contains(shortage.span) { return none }
  cover.missing.get(shortage.role)
}

// Finds a role that's shorter after a change, which only affects the times in `changed`.
pub fn first_new_shortage(before: Week, after: Week, changed: [Span]) -> Shortage? {
  proved require before.is_valid() and after.is_valid()
  proved require after == Week { ..before, shifts: after.shifts }
  proved require every span in changed { 0 <= span.start and span.end <= before.horizon() }
  proved require every minute in 0..before.horizon() {
    changed.any(span => span.has(minute))
      or has_same_crew(before.shifts, minute, after.shifts, minute)
  }

  claim (result is none) == is_no_shorter(before, after)
  claim if result is none { has_best_where_changed(before, after) }
  claim if result is some(shortage) { is_new_shortage(before, after, shortage) }

  for span in changed {
    if new_shortage_in(before, after, span) is some(shortage) { return shortage }
  }

  prove every minute in 0..before.horizon() { is_no_shorter_at(before, after, minute) } by {
    if has_same_crew(before.shifts, minute, after.shifts, minute) {
      same_crew_is_no_shorter(before, after, minute)
    }
  }

  none
}

spec fn is_no_shorter_in(before: Week, after: Week, span: Span) -> Bool {
  every minute in span.start..span.end { is_no_shorter_at(before, after, minute) }
}

fn new_shortage_in(before: Week, after: Week, span: Span) -> Shortage? {
  proved require before.is_valid() and after.is_valid()
  proved require after == Week { ..before, shifts: after.shifts }
  proved require 0 <= span.start and span.end <= before.horizon()
  claim (result is none) == is_no_shorter_in(before, after, span)
  claim if result is none {
    every minute in span.start..span.end { has_best_at(before, minute) }
  }

  claim if result is some(shortage) { is_new_shortage(before, after, shortage) }

  var minute = span.start
  while minute < span.end {
    was = cover_from(before, minute)
    now = cover_from(after, minute)
    both = Span { start: minute, end: min(was.span.end, now.span.end) }
    prove every each in minute..both.end {
      is_no_shorter_at(before, after, each) == are_within(now.missing, was.missing)
    } by {
      covers_decide(before, after, was, now, each)
    }

    for role, missing in now.missing {
      if missing > was.missing[role] { return Shortage { role, span: both, missing } }
    }

    minute = both.end
  }

  none
}
