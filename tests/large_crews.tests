// The proofs only cover calls that return, and the model is too slow for more than ten people.
// These check that coverage answers for large crews too, and judge the answer by another method.

import random
import /rota { Rota }
import /src/posts { Post }
import /src/samples { able }
import /src/span { Span }
import /src/week { RoleId, Shift, Week }
import ./random_week { random_rush }

// A way to share out the roles is the best just if no circle of moves improves it. This looks for
// one by Floyd-Warshall. Its nodes are the roles and `outside`, which stands for being spare.
fn can_be_improved(week: Week, posts: [Post]) -> Bool {
  (per_place, per_planned_role, no_move) = (1 << 30, 1 << 15, -(1 << 50))
  outside = week.role_count
  var gains = List.filled(outside + 1, List.filled(outside + 1, no_move))
  for shift in week.shifts {
    post = posts.first_where(each => each.person == shift.person) else panic("someone is left out")
    from = post.role else outside
    plan = shift.role else outside + 1
    for to in week.staff[shift.person].skills + [outside] {
      gains[from][to] =
        max(gains[from][to], per_planned_role * (Int(plan == to) - Int(plan == from)))
    }
  }

  for role, places in week.needed[0] {
    count = posts.count(post => post.role == role)
    if count < places { gains[role][outside] = per_place - role }
    if count > 0 {
      gains[outside][role] = max(gains[outside][role], role - per_place)
    }
  }

  for via in 0..=outside {
    for from in 0..=outside {
      for to in 0..=outside {
        gains[from][to] = max(gains[from][to], gains[from][via] + gains[via][to])
      }

      if gains[from][from] > 0 { return true }
    }
  }

  false
}

// Everyone works the one quarter hour. Each of the crew is their skills and their planned role.
fn rush(crew: [(List<RoleId>, RoleId?)], needed: [Size]) -> Week {
  shifts = List.filled_by(crew.size, person => {
    Shift { person, span: Span { start: 0, end: 15 }, role: crew[person].1 }
  })

  staff = crew.map(each => able(each.0))
  Week { role_count: needed.size, needed: [needed], staff, shifts, end: 15 }
}

test "no circle of moves improves the coverage of up to 300 people" (seed: u64) {
  var rng = random.new(seed)
  week = random_rush(edit rng, most_roles: 24, most_people: 300)
  expect not can_be_improved(week, Rota(week).coverage()[0].posts)
}

test "the search for a circle notices an empty place, a lost plan and a later role" {
  (plan, best): (RoleId?, RoleId?) = each((none, 0), (1, 1))
  role: RoleId? = each(none, 0, 1)
  expect can_be_improved(rush([([0, 1], plan)], [1, 1]), [Post { person: 0, role }])
    == (role != best)
}

test "a hundred people move over to fill one place, but not if one can do it" {
  var crew = List<(List<RoleId>, RoleId?)>()
  for role in reverse 0..100 { crew.push(([role, role + 1], role)) }
  crew.push(([0], none))
  has_shortcut = each(false, true)
  if has_shortcut { crew[99].0.push(100) }

  cover = Rota(rush(crew, List.filled(101, Size(1)))).coverage()[0]
  expect cover.missing.sum() == 0
  moved = cover.posts.count(post => crew[post.person].1 is some(plan) and post.role != plan)
  expect moved == if has_shortcut { 1 } else { 100 }
}
