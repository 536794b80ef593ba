// Who counts toward which role at each minute, and where that leaves the restaurant short.

import ./posts { Post, assign, filled, is_qualified }
import ./span { Minute, Span, quarter_hour }
import ./week { PersonId, RoleId, Shift, Week }

// A quarter hour, or a part of one, during which nobody starts or stops work.
pub data Cover {
  span: Span,
  // One post for each person who is on shift and not on a break.
  posts: List<Post>,
  // How many more people each role needs.
  missing: List<Int>,
}

pub data Shortage { role: RoleId, span: Span, missing: Int }

// The person is in one of their shifts, and in none of their breaks.
spec fn is_at_work(shifts: [Shift], person: PersonId, minute: Int) -> Bool {
  (any shift in shifts {
    shift.person == person and shift.span.start <= minute < shift.span.end
  })
    and every shift in shifts {
      shift.person != person
        or every pause in shift.breaks { minute < pause.start or pause.end <= minute }
    }
}

// Nobody has two posts, a role that they can't do, or any post while they aren't at work.
pub spec fn are_sound(week: Week, posts: [Post], minute: Int) -> Bool {
  (every i, post in posts {
    every j in 0..i { posts[j].person != post.person }
  })
    and every post in posts {
      is_qualified(week.staff, post) and is_at_work(week.shifts, post.person, minute)
    }
}

// At each of its minutes the cover's posts are sound, and what they leave unfilled is missing.
pub spec fn is_true_cover(week: Week, cover: Cover) -> Bool {
  every minute in cover.span.start..cover.span.end {
    are_sound(week, cover.posts, minute)
      and week.needed.get(minute / 15) is some(needed)
      and is_unfilled(cover.missing, needed, cover.posts)
  }
}

spec fn is_unfilled(missing: [Int], needed: [Size], posts: [Post]) -> Bool {
  missing.size == needed.size and every role, places in needed {
    missing[role] == places - posts.count(post => post.role == role)
  }
}

fn planned_posts(shifts: [Shift], minute: Int) -> List<Post> {
  shifts
    .filter(shift => shift.is_worked_at(minute))
    .map(shift => Post { person: shift.person, role: shift.role })
}

fn unfilled(needed: [Size], posts: [Post]) -> List<Int> {
  claim is_unfilled(result, needed, posts)

  List.filled_by(needed.size, role => needed[role] - filled(posts, role))
}

// Returns the next minute at which a quarter hour begins, or someone starts or stops work.
fn next_change(shifts: [Shift], minute: Minute) -> Int {
  require minute >= 0
  claim minute < result <= (minute / 15 + 1) * 15
  claim every shift in shifts { shift.is_steady(minute, result) }

  var next = (minute / quarter_hour + 1) * quarter_hour
  for shift in shifts { next = shift.next_change(minute, next) }
  next
}

// Returns the cover from this minute until the next change.
fn cover_from(week: Week, minute: Minute) -> Cover {
  require 0 <= minute < week.horizon()
  proved require week.is_valid()
  claim result.span.start == minute and result.span.end <= week.horizon()
  claim is_true_cover(week, result)

  needed = week.needed[minute / quarter_hour]
  posts = assign(week.staff, planned_posts(week.shifts, minute), needed)
  Cover {
    span: Span { start: minute, end: next_change(week.shifts, minute) },
    missing: unfilled(needed, posts),
    posts,
  }
}

// The covers follow one another from minute 0 to `end`, so each minute is in exactly one.
pub spec fn run_until(covers: [Cover], end: Int) -> Bool {
  (every i, cover in covers {
    cover.span.start == if i == 0 { 0 } else { covers[i - 1].span.end }
  }) and end == if covers.last() is some(last) { last.span.end } else { 0 }
}

pub fn covers_of(week: Week) -> List<Cover> {
  proved require week.is_valid()
  claim run_until(result, week.horizon())
  claim every cover in result { is_true_cover(week, cover) }

  var covers = List<Cover>(), minute: Minute = 0
  while minute < week.horizon() {
    invariant 0 <= minute <= week.horizon() and run_until(covers, minute)
    invariant every done in covers { is_true_cover(week, done) }

    cover = cover_from(week, minute)
    minute = cover.span.end
    covers.push(cover)
  }

  covers
}

// Joins each run of covers in which a role lacks the same number of people.
pub fn shortages_in(covers: [Cover]) -> List<Shortage> {
  var shortages = List<Shortage>(), latest = Map<RoleId, Size>()
  for cover in covers {
    for role, missing in cover.missing {
      if missing == 0 { continue }
      if latest.get(role) is some(at)
          and shortages[at].span.end == cover.span.start
          and shortages[at].missing == missing {
        shortages[at].span = Span { start: shortages[at].span.start, end: cover.span.end }
      } else {
        latest[role] = shortages.size
        shortages.push(Shortage { role, span: cover.span, missing })
      }
    }
  }

  shortages
}
