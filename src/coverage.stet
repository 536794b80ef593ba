// Who counts toward which role at each minute, and where that leaves the restaurant short.

part coverage_proof

import ./posts {
  Post, assign, filled, has_joined, headcount, is_best, is_qualified, is_sharing,
  only_skills_matter,
}
import ./span { Minute, Span, are_steady, is_in_any, next_change_in, quarter_hour }
import ./week { PersonId, Shift, ShiftId, Week }

// A quarter hour, or a part of one, during which nobody starts or stops work.
pub data Cover {
  span: Span,
  // One post for each person who is on shift, and not on a break or on time off.
  posts: List<Post>,
  // How many more people each role needs.
  missing: List<Int>,
}

// The person is in one of their shifts, and in none of their breaks.
pub spec fn is_at_work(shifts: [Shift], person: PersonId, minute: Int) -> Bool {
  (any shift in shifts {
    shift.person == person and shift.span.start <= minute < shift.span.end
  })
    and every shift in shifts {
      shift.person != person
        or every pause in shift.breaks { minute < pause.start or pause.end <= minute }
    }
}

// The person has that minute off, and so is left out of the coverage.
pub spec fn is_away(week: Week, id: PersonId, minute: Int) -> Bool {
  week.staff.get(id) is some(person) and is_in_any(person.time_off, minute)
}

spec fn is_on_duty(week: Week, person: PersonId, minute: Int) -> Bool {
  is_at_work(week.shifts, person, minute) and not is_away(week, person, minute)
}

// Nobody has two posts, a role that they can't do, or any post while they aren't on duty.
spec fn are_sound(week: Week, posts: [Post], minute: Int) -> Bool {
  (every i, post in posts {
    every j in 0..i { posts[j].person != post.person }
  })
    and every post in posts {
      is_qualified(week.staff, post) and is_on_duty(week, post.person, minute)
    }
}

// The table says who is needed at that minute, and the people on duty can fill every place.
pub spec fn is_fully_staffed(week: Week, minute: Int) -> Bool {
  needed = week.needed.get(minute / 15) else return false
  any posts: List<Post> {
    are_sound(week, posts, minute)
      and every role, places in needed { headcount(posts, role) == places }
  }
}

spec fn leaves_nobody_out(week: Week, posts: [Post], minute: Int) -> Bool {
  every person: PersonId {
    if is_on_duty(week, person, minute) {
      any post in posts { post.person == person }
    }
  }
}

// Who is on duty, each with their shift's planned role. The code works this out separately.
pub spec fn crew_at(week: Week, minute: Int) -> [Post] {
  week.shifts.filter_map(shift => post_at(week, shift, minute))
}

// What the shift adds to the crew at that minute.
pub spec fn post_at(week: Week, shift: Shift, minute: Int) -> Post? {
  is_worked = shift.span.start <= minute < shift.span.end
    and every pause in shift.breaks { minute < pause.start or pause.end <= minute }
  if not is_worked or is_away(week, shift.person, minute) { return none }
  Post { person: shift.person, role: shift.role }
}

pub spec fn is_best_at(week: Week, minute: Int, posts: [Post]) -> Bool {
  week.needed.get(minute / 15) is some(needed)
    and is_best(week.staff, crew_at(week, minute), needed, posts)
}

// At each of its minutes the cover has a sound post for everyone on duty, and no way to share them
// out is better. No role has more people than it needs, and what's left unfilled is missing.
pub spec fn is_true_cover(week: Week, cover: Cover) -> Bool {
  every minute in cover.span.start..cover.span.end {
    are_sound(week, cover.posts, minute)
      and leaves_nobody_out(week, cover.posts, minute)
      and is_best_at(week, minute, cover.posts)
      and week.needed.get(minute / 15) is some(needed)
      and is_unfilled(cover.missing, needed, cover.posts)
  }
}

spec fn is_unfilled(missing: [Int], needed: [Size], posts: [Post]) -> Bool {
  missing.size == needed.size and every role, places in needed {
    missing[role] >= 0 and missing[role] == places - headcount(posts, role)
  }
}

fn planned_post(week: Week, shift: Shift, minute: Int, waived: [PersonId]) -> Post? {
  claim result == post_at(week.waiving_time_off(waived), shift, minute)

  if not shift.is_worked_at(minute) { return none }
  is_off = week.staff[shift.person].time_off.any(off => off.has(minute))
  if is_off and not waived.has(shift.person) { return none }
  Post { person: shift.person, role: shift.role }
}

pub fn planned_posts(week: Week, minute: Int, waived: [PersonId] = []) -> List<Post> {
  proved require week.is_valid()
  claim result == crew_at(week.waiving_time_off(waived), minute)

  week.shifts.filter_map(shift => planned_post(week, shift, minute, waived))
}

fn unfilled(needed: [Size], posts: [Post]) -> List<Int> {
  claim result.size == needed.size
  claim every role, places in needed { result[role] == places - headcount(posts, role) }

  List.filled_by(needed.size, role => needed[role] - filled(posts, role))
}

// Returns the next minute at which a quarter hour begins, someone starts or stops work, or
// someone who is at work starts or ends their time off.
fn next_change(week: Week, minute: Minute) -> Int {
  require minute >= 0
  proved require week.is_valid()
  claim minute < result <= (minute / 15 + 1) * 15
  claim every shift in week.shifts { shift.is_steady(minute, result) }
  claim every shift in week.shifts {
    if shift.is_worked_at(minute) {
      are_steady(week.staff[shift.person].time_off, minute, result)
    }
  }

  var next = (minute / quarter_hour + 1) * quarter_hour
  for shift in week.shifts {
    next = shift.next_change(minute, next)
    if shift.is_worked_at(minute) {
      next = next_change_in(week.staff[shift.person].time_off, minute, next)
    }
  }

  next
}

// Returns the cover from this minute until the next change. A week is slow to copy, so this takes
// the people whose time off is waived, and not a week without it.
pub fn cover_from(week: Week, minute: Minute, waived: [PersonId] = []) -> Cover {
  spec judged = week.waiving_time_off(waived)

  require 0 <= minute < week.horizon()
  proved require week.is_valid()
  claim result.span.start == minute and result.span.end <= week.horizon()
  claim is_true_cover(judged, result)
  claim every later in minute..result.span.end {
    later / 15 == minute / 15 and crew_at(judged, later) == crew_at(judged, minute)
  }

  needed = week.needed[minute / quarter_hour]
  posts = assign(week.staff, planned_posts(week, minute, waived), needed)
  span = Span { start: minute, end: next_change(week, minute) }
  proof only_skills_matter(week.staff, judged.staff, crew_at(judged, minute), needed, posts)

  // The same people are on duty all through the span, so the same posts are right for all of it.
  prove every later in minute..span.end {
    crew_at(judged, later) == crew_at(judged, minute)
      and is_best_at(judged, later, posts)
      and are_sound(judged, posts, later)
      and leaves_nobody_out(judged, posts, later)
  } by {
    same_posts_same_crew(judged, later, judged, minute)
    crew_is_everyone_on_duty(judged, later, needed, posts)
  }

  Cover { span, missing: unfilled(needed, posts), posts }
}

// The covers follow one another from minute 0 to `end`, so each minute is in exactly one.
pub spec fn run_until(covers: [Cover], end: Int) -> Bool {
  (every i, cover in covers {
    cover.span.start == if i == 0 { 0 } else { covers[i - 1].span.end }
  }) and end == end_of(covers)
}

pub spec fn end_of(covers: [Cover]) -> Int {
  if covers.last() is some(last) { last.span.end } else { 0 }
}

pub spec fn is_true_coverage(week: Week, covers: [Cover]) -> Bool {
  run_until(covers, week.needed.size * 15) and every cover in covers { is_true_cover(week, cover) }
}

pub fn covers_of(week: Week) -> List<Cover> {
  proved require week.is_valid()
  claim is_true_coverage(week, result)

  var covers = List<Cover>(), minute: Minute = 0
  while minute < week.horizon() {
    cover = cover_from(week, minute)
    minute = cover.span.end
    covers.push(cover)
  }

  covers
}
