// Why the crew follows from each shift's post, and a sharing of it takes in everyone on duty.

part of coverage

pub proof fn same_posts_same_crew(a: Week, in_a: Minute, b: Week, in_b: Minute) {
  require a.shifts.size == b.shifts.size
    and every id, shift in a.shifts { post_at(a, shift, in_a) == post_at(b, b.shifts[id], in_b) }

  decreases a.shifts.size
  claim crew_at(a, in_a) == crew_at(b, in_b)

  if a.shifts.size > 0 {
    spec last = a.shifts.size - 1
    same_posts_same_crew(with_only(a, 0, last), in_a, with_only(b, 0, last), in_b)
  }
}

// The week with just the shifts between two positions.
spec fn with_only(week: Week, from: Int, to: Int) -> Week {
  require 0 <= from <= to <= week.shifts.size

  Week { ..week, shifts: week.shifts[from..to] }
}

// The one shift adds someone to the crew at that minute, and the others give it what they did.
pub spec fn gains_one(before: Week, after: Week, id: ShiftId, minute: Minute) -> Bool {
  id < before.shifts.size == after.shifts.size and every other, shift in before.shifts {
    old_post = post_at(before, shift, minute)
    new_post = post_at(after, after.shifts[other], minute)
    if other == id { old_post is none and new_post is not none } else { old_post == new_post }
  }
}

pub proof fn gained_post_joins_crew(before: Week, after: Week, id: ShiftId, minute: Minute) {
  require gains_one(before, after, id, minute)

  spec newcomer = Post { person: after.shifts[id].person, role: after.shifts[id].role }
  claim has_joined(newcomer, crew_at(before, minute), crew_at(after, minute))

  spec end = before.shifts.size
  spec front = crew_at(with_only(before, 0, id), minute)
  same_posts_same_crew(with_only(before, 0, id), minute, with_only(after, 0, id), minute)
  same_posts_same_crew(
    with_only(before, id + 1, end),
    minute,
    with_only(after, id + 1, end),
    minute,
  )
  spec crew = crew_at(before, minute)
  prove crew_at(after, minute) == crew[..front.size] + [newcomer] + crew[front.size..]
}

proof fn crew_is_everyone_on_duty(week: Week, minute: Minute, needed: [Size], posts: [Post]) {
  require week.is_valid(), is_sharing(week.staff, crew_at(week, minute), needed, posts)
  claim are_sound(week, posts, minute)
  claim leaves_nobody_out(week, posts, minute)

  nobody_is_in_crew_twice(week, minute)
}

proof fn nobody_is_in_crew_twice(week: Week, minute: Minute) {
  require every id, shift in week.shifts {
    every earlier in 0..id { not week.shifts[earlier].clashes_with(shift) }
  }

  decreases week.shifts.size

  spec crew = crew_at(week, minute)
  claim every i, post in crew {
    every j in 0..i { crew[j].person != post.person }
  }

  if week.shifts.size > 0 {
    nobody_is_in_crew_twice(with_only(week, 0, week.shifts.size - 1), minute)
  }
}
