// Who counts toward which role at each minute, and where that leaves the restaurant short.

import ./posts { Post, assign, filled, headcount, is_best, is_qualified, is_sharing }
import ./span { Minute, Span, quarter_hour }
import ./week { PersonId, Shift, Week }

// A quarter hour, or a part of one, during which nobody starts or stops work.
pub data Cover {
  span: Span,
  // One post for each person who is on shift and not on a break.
  posts: List<Post>,
  // How many more people each role needs.
  missing: List<Int>,
}

// The person is in one of their shifts, and in none of their breaks.
pub spec fn is_at_work(shifts: [Shift], person: PersonId, minute: Int) -> Bool {
  (any shift in shifts {
    shift.person == person and shift.span.start <= minute < shift.span.end
  })
    and every shift in shifts {
      shift.person != person
        or every pause in shift.breaks { minute < pause.start or pause.end <= minute }
    }
}

// Nobody has two posts, a role that they can't do, or any post while they aren't at work.
pub spec fn are_sound(week: Week, posts: [Post], minute: Int) -> Bool {
  (every i, post in posts {
    every j in 0..i { posts[j].person != post.person }
  })
    and every post in posts {
      is_qualified(week.staff, post) and is_at_work(week.shifts, post.person, minute)
    }
}

// The table says who is needed at that minute, and the people at work can fill every place.
pub spec fn is_fully_staffed(week: Week, minute: Int) -> Bool {
  needed = week.needed.get(minute / 15) else return false
  any posts: List<Post> {
    are_sound(week, posts, minute)
      and every role, places in needed { headcount(posts, role) == places }
  }
}

spec fn leaves_nobody_out(week: Week, posts: [Post], minute: Int) -> Bool {
  every person: PersonId {
    if is_at_work(week.shifts, person, minute) {
      any post in posts { post.person == person }
    }
  }
}

// Who is at work, each with their shift's planned role. The code works this out separately.
pub spec fn crew_at(shifts: [Shift], minute: Int) -> [Post] {
  shifts
    .filter(shift => {
      shift.span.start <= minute < shift.span.end
        and every pause in shift.breaks { minute < pause.start or pause.end <= minute }
    })
    .map(shift => Post { person: shift.person, role: shift.role })
}

pub spec fn is_best_at(week: Week, minute: Int, posts: [Post]) -> Bool {
  week.needed.get(minute / 15) is some(needed)
    and is_best(week.staff, crew_at(week.shifts, minute), needed, posts)
}

// At each of its minutes the cover has a sound post for everyone at work, and no way to share them
// out is better. No role has more people than it needs, and what's left unfilled is missing.
pub spec fn is_true_cover(week: Week, cover: Cover) -> Bool {
  every minute in cover.span.start..cover.span.end {
    are_sound(week, cover.posts, minute)
      and leaves_nobody_out(week, cover.posts, minute)
      and is_best_at(week, minute, cover.posts)
      and week.needed.get(minute / 15) is some(needed)
      and is_unfilled(cover.missing, needed, cover.posts)
  }
}

spec fn is_unfilled(missing: [Int], needed: [Size], posts: [Post]) -> Bool {
  missing.size == needed.size and every role, places in needed {
    missing[role] >= 0 and missing[role] == places - headcount(posts, role)
  }
}

fn planned_post(shift: Shift) -> Post { Post { person: shift.person, role: shift.role } }

pub fn planned_posts(shifts: [Shift], minute: Int) -> List<Post> {
  claim result == crew_at(shifts, minute)

  shifts.filter(shift => shift.is_worked_at(minute)).map(planned_post)
}

fn unfilled(needed: [Size], posts: [Post]) -> List<Int> {
  claim result.size == needed.size
  claim every role, places in needed { result[role] == places - headcount(posts, role) }

  List.filled_by(needed.size, role => needed[role] - filled(posts, role))
}

// Returns the next minute at which a quarter hour begins, or someone starts or stops work.
fn next_change(shifts: [Shift], minute: Minute) -> Int {
  require minute >= 0
  claim minute < result <= (minute / 15 + 1) * 15
  claim every shift in shifts { shift.is_steady(minute, result) }

  var next = (minute / quarter_hour + 1) * quarter_hour
  for shift in shifts { next = shift.next_change(minute, next) }
  next
}

// Returns the cover from this minute until the next change.
pub fn cover_from(week: Week, minute: Minute) -> Cover {
  require 0 <= minute < week.horizon()
  proved require week.is_valid()
  claim result.span.start == minute and result.span.end <= week.horizon()
  claim is_true_cover(week, result)
  claim every later in minute..result.span.end {
    later / 15 == minute / 15 and has_same_crew(week.shifts, later, week.shifts, minute)
  }

  needed = week.needed[minute / quarter_hour]
  posts = assign(week.staff, planned_posts(week.shifts, minute), needed)
  span = Span { start: minute, end: next_change(week.shifts, minute) }

  // The same people are at work all through the span, so the same posts are right for all of it.
  prove every later in minute..span.end {
    is_best_at(week, later, posts)
      and are_sound(week, posts, later)
      and leaves_nobody_out(week, posts, later)
  } by {
    same_crew_same_plan(week.shifts, later, week.shifts, minute)
    crew_is_everyone_at_work(week, later, needed, posts)
  }

  Cover { span, missing: unfilled(needed, posts), posts }
}

// The covers follow one another from minute 0 to `end`, so each minute is in exactly one.
pub spec fn run_until(covers: [Cover], end: Int) -> Bool {
  (every i, cover in covers {
    cover.span.start == if i == 0 { 0 } else { covers[i - 1].span.end }
  }) and end == end_of(covers)
}

pub spec fn end_of(covers: [Cover]) -> Int {
  if covers.last() is some(last) { last.span.end } else { 0 }
}

pub spec fn is_true_coverage(week: Week, covers: [Cover]) -> Bool {
  run_until(covers, week.needed.size * 15) and every cover in covers { is_true_cover(week, cover) }
}

pub fn covers_of(week: Week) -> List<Cover> {
  proved require week.is_valid()
  claim is_true_coverage(week, result)

  var covers = List<Cover>(), minute: Minute = 0
  while minute < week.horizon() {
    cover = cover_from(week, minute)
    minute = cover.span.end
    covers.push(cover)
  }

  covers
}

// The same people are at work, with the same planned roles, at a minute of each list of shifts.
pub spec fn has_same_crew(a: [Shift], in_a: Minute, b: [Shift], in_b: Minute) -> Bool {
  a.size == b.size and every id, shift in a {
    shift.is_worked_at(in_a) == b[id].is_worked_at(in_b)
      and (not shift.is_worked_at(in_a) or planned_post(shift) == planned_post(b[id]))
  }
}

pub proof fn same_crew_same_plan(a: [Shift], in_a: Minute, b: [Shift], in_b: Minute) {
  require has_same_crew(a, in_a, b, in_b)
  claim crew_at(a, in_a) == crew_at(b, in_b)

  if a.size > 0 {
    same_crew_same_plan(a[..a.size - 1], in_a, b[..b.size - 1], in_b)
  }
}

proof fn crew_is_everyone_at_work(week: Week, minute: Minute, needed: [Size], posts: [Post]) {
  require week.is_valid(), is_sharing(week.staff, crew_at(week.shifts, minute), needed, posts)
  claim are_sound(week, posts, minute)
  claim leaves_nobody_out(week, posts, minute)
}
