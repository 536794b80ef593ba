// Whether a change to the week leaves any role shorter than it was.

part compare_proof, waiver_proof

import ./coverage {
  Cover, cover_from, crew_at, gained_post_joins_crew, gains_one, is_away, is_best_at, is_true_cover,
  post_at, same_posts_same_crew,
}
import ./posts {
  Post, best_ways_agree, has_joined, headcount, joining_empties_no_place, only_skills_matter,
}
import ./shortages { Shortage }
import ./span { Minute, Span }
import ./week { PersonId, ShiftId, Week }

// The best way to share out the crew has as many people in each role as the best way had before.
spec fn is_no_shorter_at(before: Week, after: Week, minute: Minute) -> Bool {
  opaque
  every old_way: List<Post> {
    every new_way: List<Post> {
      if is_best_at(before, minute, old_way) and is_best_at(after, minute, new_way) {
        every role in 0..before.role_count { headcount(new_way, role) >= headcount(old_way, role) }
      }
    }
  }
}

// At no minute does any role lack more people than it did before.
pub spec fn is_no_shorter(before: Week, after: Week) -> Bool {
  every minute in 0..before.horizon() { is_no_shorter_at(before, after, minute) }
}

// Each shift gives both weeks' crews the same post at that minute, or gives neither one.
spec fn has_same_crew(before: Week, after: Week, minute: Minute) -> Bool {
  before.shifts.size == after.shifts.size and every id, shift in before.shifts {
    post_at(before, shift, minute) == post_at(after, after.shifts[id], minute)
  }
}

// Wherever the crews differ, there's a best way to share out the one before. `is_no_shorter` says
// nothing of a minute with none, so a proof needs this to go from one comparison to the next.
pub spec fn has_best_where_changed(before: Week, after: Week) -> Bool {
  opaque
  every minute in 0..before.horizon() {
    has_same_crew(before, after, minute) or has_best_at(before, minute)
  }
}

spec fn has_best_at(week: Week, minute: Minute) -> Bool {
  opaque
  any posts: List<Post> { is_best_at(week, minute, posts) }
}

// All through the shortage, its role lacks that many people afterward, and lacked fewer before.
pub spec fn is_new_shortage(before: Week, after: Week, shortage: Shortage) -> Bool {
  opaque
  (any new_cover: Cover { gap_in(after, new_cover, shortage) == shortage.missing })
    and any old_cover: Cover {
      gap_in(before, old_cover, shortage) is some(gap) and gap < shortage.missing
    }
}

// What the shortage's role lacks in the cover, if that's a true one of all of the shortage's time.
spec fn gap_in(week: Week, cover: Cover, shortage: Shortage) -> Int? {
  if not is_true_cover(week, cover) or not cover.span.contains(shortage.span) { return none }

  cover.missing.get(shortage.role)
}

// Finds a role that's shorter after a change, which only affects the times in `changed`. The people
// in `waived` have their time off waived in both weeks, as `Week.waiving_time_off` explains.
pub fn first_new_shortage(
  before: Week,
  after: Week,
  changed: [Span],
  waived: [PersonId],
) -> Shortage? {
  spec judged_before = before.waiving_time_off(waived)
  spec judged_after = after.waiving_time_off(waived)

  proved require before.is_valid() and after.is_valid()
  proved require after == Week { ..before, shifts: after.shifts }
  proved require every span in changed { 0 <= span.start and span.end <= before.horizon() }
  proved require every minute in 0..before.horizon() {
    changed.any(span => span.has(minute)) or has_same_crew(judged_before, judged_after, minute)
  }

  claim (result is none) == is_no_shorter(judged_before, judged_after)
  claim if result is none { has_best_where_changed(judged_before, judged_after) }
  claim if result is some(shortage) { is_new_shortage(judged_before, judged_after, shortage) }

  for span in changed {
    if new_shortage_in(before, after, span, waived) is some(shortage) { return shortage }
  }

  prove every minute in 0..before.horizon() {
    is_no_shorter_at(judged_before, judged_after, minute)
  } by {
    if has_same_crew(judged_before, judged_after, minute) {
      same_crew_is_no_shorter(judged_before, judged_after, minute)
    }
  }

  none
}

spec fn is_no_shorter_in(before: Week, after: Week, span: Span) -> Bool {
  every minute in span.start..span.end { is_no_shorter_at(before, after, minute) }
}

fn new_shortage_in(before: Week, after: Week, span: Span, waived: [PersonId]) -> Shortage? {
  spec judged_before = before.waiving_time_off(waived)
  spec judged_after = after.waiving_time_off(waived)

  proved require before.is_valid() and after.is_valid()
  proved require after == Week { ..before, shifts: after.shifts }
  proved require 0 <= span.start and span.end <= before.horizon()
  claim (result is none) == is_no_shorter_in(judged_before, judged_after, span)
  claim if result is none {
    every minute in span.start..span.end { has_best_at(judged_before, minute) }
  }

  claim if result is some(shortage) { is_new_shortage(judged_before, judged_after, shortage) }

  var minute = span.start
  while minute < span.end {
    old_cover = cover_from(before, minute, waived)
    new_cover = cover_from(after, minute, waived)
    both = Span { start: minute, end: min(old_cover.span.end, new_cover.span.end) }
    prove every each in minute..both.end {
      is_no_shorter_at(judged_before, judged_after, each)
        == are_within(new_cover.missing, old_cover.missing)
    } by {
      covers_decide(judged_before, judged_after, old_cover, new_cover, each)
    }

    for role, missing in new_cover.missing {
      if missing > old_cover.missing[role] { return Shortage { role, span: both, missing } }
    }

    minute = both.end
  }

  none
}
