// Whether a change to the week leaves any role shorter than it was. The people in `counted`
// count in both weeks in spite of their time off, as coverage.stet explains.

part compare_proof

import ./coverage {
  Cover, cover_from, crew_at, crew_of, is_away, is_best_at, is_true_cover, post_at,
  same_crew_same_plan,
}
import ./posts { Post, best_ways_agree, has_joined, headcount, joining_empties_no_place }
import ./shortages { Shortage }
import ./span { Minute, Span }
import ./week { PersonId, ShiftId, Week }

// The best way to share out the crew has as many people in each role as the best way had before.
spec fn is_no_shorter_at(before: Week, after: Week, minute: Minute, counted: [PersonId]) -> Bool {
  opaque
  every old_way: List<Post> {
    every new_way: List<Post> {
      if is_best_at(before, minute, old_way, counted)
          and is_best_at(after, minute, new_way, counted) {
        every role in 0..before.role_count { headcount(new_way, role) >= headcount(old_way, role) }
      }
    }
  }
}

// At no minute does any role lack more people than it did before.
pub spec fn is_no_shorter(before: Week, after: Week) -> Bool {
  is_no_shorter_counting(before, after, [])
}

pub spec fn is_no_shorter_counting(before: Week, after: Week, counted: [PersonId]) -> Bool {
  every minute in 0..before.horizon() { is_no_shorter_at(before, after, minute, counted) }
}

// Each shift gives both weeks' crews the same post at that minute, or gives neither one.
pub spec fn has_same_crew(before: Week, after: Week, minute: Minute, counted: [PersonId]) -> Bool {
  before.shifts.size == after.shifts.size and every id, shift in before.shifts {
    post_at(before.staff, shift, minute, counted)
      == post_at(before.staff, after.shifts[id], minute, counted)
  }
}

// Wherever the crews differ, there's a best way to share out the one before. `is_no_shorter` says
// nothing of a minute with none, so a proof needs this to go from one comparison to the next.
pub spec fn has_best_where_changed(before: Week, after: Week, counted: [PersonId]) -> Bool {
  opaque
  every minute in 0..before.horizon() {
    has_same_crew(before, after, minute, counted) or has_best_at(before, minute, counted)
  }
}

spec fn has_best_at(week: Week, minute: Minute, counted: [PersonId]) -> Bool {
  opaque
  any posts: List<Post> { is_best_at(week, minute, posts, counted) }
}

// All through the shortage, its role lacks that many people afterward, and lacked fewer before.
pub spec fn is_new_shortage(
  before: Week,
  after: Week,
  shortage: Shortage,
  counted: [PersonId],
) -> Bool {
  opaque
  (any new_cover: Cover {
    gap_in(after, new_cover, shortage, counted) == shortage.missing
  })
    and any old_cover: Cover {
      gap_in(before, old_cover, shortage, counted) is some(gap) and gap < shortage.missing
    }
}

// What the shortage's role lacks in the cover, if that's a true one of all of the shortage's time.
spec fn gap_in(week: Week, cover: Cover, shortage: Shortage, counted: [PersonId]) -> Int? {
  if not is_true_cover(week, cover, counted) or not cover.span.contains(shortage.span) {
    return none
  }

  cover.missing.get(shortage.role)
}

// Finds a role that's shorter after a change, which only affects the times in `changed`.
pub fn first_new_shortage(
  before: Week,
  after: Week,
  changed: [Span],
  counted: [PersonId],
) -> Shortage? {
  proved require before.is_valid() and after.is_valid()
  proved require after == Week { ..before, shifts: after.shifts }
  proved require every span in changed { 0 <= span.start and span.end <= before.horizon() }
  proved require every minute in 0..before.horizon() {
    changed.any(span => span.has(minute)) or has_same_crew(before, after, minute, counted)
  }

  claim (result is none) == is_no_shorter_counting(before, after, counted)
  claim if result is none { has_best_where_changed(before, after, counted) }
  claim if result is some(shortage) { is_new_shortage(before, after, shortage, counted) }

  for span in changed {
    if new_shortage_in(before, after, span, counted) is some(shortage) { return shortage }
  }

  prove every minute in 0..before.horizon() {
    is_no_shorter_at(before, after, minute, counted)
  } by {
    if has_same_crew(before, after, minute, counted) {
      same_crew_is_no_shorter(before, after, minute, counted)
    }
  }

  none
}

spec fn is_no_shorter_in(before: Week, after: Week, span: Span, counted: [PersonId]) -> Bool {
  every minute in span.start..span.end { is_no_shorter_at(before, after, minute, counted) }
}

fn new_shortage_in(before: Week, after: Week, span: Span, counted: [PersonId]) -> Shortage? {
  proved require before.is_valid() and after.is_valid()
  proved require after == Week { ..before, shifts: after.shifts }
  proved require 0 <= span.start and span.end <= before.horizon()
  claim (result is none) == is_no_shorter_in(before, after, span, counted)
  claim if result is none {
    every minute in span.start..span.end { has_best_at(before, minute, counted) }
  }

  claim if result is some(shortage) { is_new_shortage(before, after, shortage, counted) }

  var minute = span.start
  while minute < span.end {
    old_cover = cover_from(before, minute, counted)
    new_cover = cover_from(after, minute, counted)
    both = Span { start: minute, end: min(old_cover.span.end, new_cover.span.end) }
    prove every each in minute..both.end {
      is_no_shorter_at(before, after, each, counted)
        == are_within(new_cover.missing, old_cover.missing)
    } by {
      covers_decide(before, after, old_cover, new_cover, each, counted)
    }

    for role, missing in new_cover.missing {
      if missing > old_cover.missing[role] { return Shortage { role, span: both, missing } }
    }

    minute = both.end
  }

  none
}
