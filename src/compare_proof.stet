// Why comparing one cover from each week settles whether any role is shorter.

part of compare

spec fn are_within(counts: [Int], limits: [Int]) -> Bool {
  counts.size == limits.size and every role, count in counts { count <= limits[role] }
}

proof fn same_crew_is_no_shorter(before: Week, after: Week, minute: Minute) {
  require before.is_valid(), after == Week { ..before, shifts: after.shifts }
  require has_same_crew(before, after, minute)
  claim is_no_shorter_at(before, after, minute)

  prove every old_way: List<Post> {
    if is_best_at(before, minute, old_way) { has_headcounts(after, minute, old_way) }
  } by {
    same_posts_same_crew(before, minute, after, minute)
    one_best_way_decides(after, minute, old_way)
  }
}

proof fn covers_decide(
  before: Week,
  after: Week,
  old_cover: Cover,
  new_cover: Cover,
  minute: Minute,
) {
  require before.is_valid(), after.is_valid(), after == Week { ..before, shifts: after.shifts }
  require is_true_cover(before, old_cover), old_cover.span.has(minute)
  require is_true_cover(after, new_cover), new_cover.span.has(minute)
  claim is_no_shorter_at(before, after, minute) == are_within(new_cover.missing, old_cover.missing)

  one_best_way_decides(before, minute, old_cover.posts)
  one_best_way_decides(after, minute, new_cover.posts)
}

// Every best way to share out the crew has as many people in each role as these posts do.
spec fn has_headcounts(week: Week, minute: Minute, posts: [Post]) -> Bool {
  every best: List<Post> {
    if is_best_at(week, minute, best) {
      every role in 0..week.role_count { headcount(best, role) == headcount(posts, role) }
    }
  }
}

proof fn one_best_way_decides(week: Week, minute: Minute, posts: [Post]) {
  require every row in week.needed { row.size == week.role_count }
  require is_best_at(week, minute, posts), posts.size <= Size.max_items()
  claim has_headcounts(week, minute, posts)

  prove every best: List<Post> {
    if is_best_at(week, minute, best) {
      every role in 0..week.role_count { headcount(best, role) == headcount(posts, role) }
    }
  } by {
    best_ways_agree(week.staff, crew_at(week, minute), week.needed[minute / 15], best, posts)
  }
}

pub proof fn one_more_is_no_shorter(before: Week, after: Week, newcomer: Post) {
  require before.is_valid(), after == Week { ..before, shifts: after.shifts }
  require every minute in 0..before.horizon() {
    crew_at(after, minute) == crew_at(before, minute)
      or has_joined(newcomer, crew_at(before, minute), crew_at(after, minute))
  }

  claim is_no_shorter(before, after)

  prove every minute in 0..before.horizon() { is_no_shorter_at(before, after, minute) } by {
    one_more_is_no_shorter_at(before, after, newcomer, minute)
  }
}

proof fn one_more_is_no_shorter_at(before: Week, after: Week, newcomer: Post, minute: Minute) {
  spec crew = crew_at(before, minute)
  spec new_crew = crew_at(after, minute)

  require before.is_valid(), after == Week { ..before, shifts: after.shifts }
  require 0 <= minute < before.horizon(), new_crew == crew or has_joined(newcomer, crew, new_crew)

  claim is_no_shorter_at(before, after, minute)

  spec needed = before.needed[minute / 15]
  prove every old_way: List<Post> {
    every new_way: List<Post> {
      if is_best_at(before, minute, old_way) and is_best_at(after, minute, new_way) {
        every role in 0..before.role_count { headcount(new_way, role) >= headcount(old_way, role) }
      }
    }
  } by {
    if new_crew == crew {
      best_ways_agree(before.staff, crew, needed, old_way, new_way)
    } else {
      prove every role in 0..before.role_count {
        headcount(new_way, role) >= headcount(old_way, role)
      } by {
        joining_empties_no_place(
          before.staff, newcomer, crew, new_crew, needed, old_way, new_way, role,
        )
      }
    }
  }
}

pub proof fn same_week_is_no_shorter(week: Week) {
  require week.is_valid()
  claim is_no_shorter(week, week)

  prove every minute in 0..week.horizon() { is_no_shorter_at(week, week, minute) } by {
    same_crew_is_no_shorter(week, week, minute)
  }
}

pub proof fn no_shorter_in_two_steps(first: Week, middle: Week, last: Week) {
  require middle == Week { ..first, shifts: middle.shifts }
  require last == Week { ..first, shifts: last.shifts }
  require is_no_shorter(first, middle), is_no_shorter(middle, last)
  require has_best_where_changed(middle, last)
  claim is_no_shorter(first, last)

  prove every minute in 0..first.horizon() { is_no_shorter_at(first, last, minute) } by {
    if has_same_crew(middle, last, minute) {
      same_posts_same_crew(middle, minute, last, minute)
    } else {
      prove has_best_at(middle, minute)
    }
  }
}
