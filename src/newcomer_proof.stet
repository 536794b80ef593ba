// Why one more person on duty never leaves a role with fewer people.
//
// Suppose that a role lost someone. Trade that person's posts between the best way before and the
// best way after, and go on trading while that overfills a role. That ends with a rival for each of
// the two, and whatever one rival loses the other gains, so the two can't both have been the best.

part of posts

pub proof fn joining_empties_no_place(
  staff: [Person],
  newcomer: Post,
  before: [Post],
  after: [Post],
  needed: [Size],
  old_way: List<Post>,
  new_way: List<Post>,
  role: RoleId,
) {
  require has_joined(newcomer, before, after), role < needed.size
  require old_way.size <= Size.max_items(), new_way.size <= Size.max_items()
  require is_best(staff, before, needed, old_way), is_best(staff, after, needed, new_way)
  claim headcount(new_way, role) >= headcount(old_way, role)

  prove is_best_headcount(staff, after, needed, role, headcount(new_way, role))

  joins_as_if_last(staff, newcomer, before, after, needed, role)
  prove every posts: List<Post> {
    if is_best(staff, before + [newcomer], needed, posts) {
      headcount(posts, role) >= headcount(old_way, role)
    }
  } by {
    newcomer_empties_no_place(staff, before, newcomer, needed, old_way, posts, role)
  }
}

proof fn newcomer_empties_no_place(
  staff: [Person],
  planned: [Post],
  newcomer: Post,
  needed: [Size],
  old_way: [Post],
  new_way: [Post],
  role: RoleId,
) {
  require planned.size < Size.max_items(), role < needed.size
  require is_best(staff, planned, needed, old_way),
    is_best(staff, planned + [newcomer], needed, new_way)
  claim headcount(new_way, role) >= headcount(old_way, role)

  if headcount(new_way, role) < headcount(old_way, role) {
    trading_finds_better(
      staff, planned, newcomer, needed, old_way, new_way, role, old_way, new_way, role,
    )
  }
}

// Between them, `a` and `b` fill the same places as the old way and the new, and keep as well to
// the plan.
spec fn add_up_alike(
  planned: [Post],
  newcomer: Post,
  old_way: [Post],
  new_way: [Post],
  a: [Post],
  b: [Post],
) -> Bool {
  places_filled(a) + places_filled(b) == places_filled(old_way) + places_filled(new_way)
    and in_planned_role(planned, a) + in_planned_role(planned + [newcomer], b)
      == in_planned_role(planned, old_way) + in_planned_role(planned + [newcomer], new_way)
    and every role: RoleId {
      headcount(a, role) + headcount(b, role) == headcount(old_way, role) + headcount(new_way, role)
    }
}

// This is `is_sharing`, except that a role may have too many people.
spec fn are_posts_for(staff: [Person], planned: [Post], role_count: Int, posts: [Post]) -> Bool {
  posts.size == planned.size and every at, post in posts {
    post.person == planned[at].person
      and is_qualified(staff, post)
      and if post.role is some(role) { role < role_count } else { true }
  }
}

spec fn differences(a: [Post], b: [Post]) -> Int {
  range_list(0, a.size).count(at => a.get(at) != b.get(at))
}

// The role `lost` lost someone, and the trades so far have turned the old way and the new into `a`
// and `b`. The next takes someone out of `over` in `a`.
proof fn trading_finds_better(
  staff: [Person],
  planned: [Post],
  newcomer: Post,
  needed: [Size],
  old_way: [Post],
  new_way: [Post],
  lost: RoleId,
  a: [Post],
  b: [Post],
  over: RoleId,
) {
  require planned.size < Size.max_items(), lost < needed.size, over < needed.size
  require every role, places in needed {
    headcount(old_way, role) <= places and headcount(new_way, role) <= places
  }

  require headcount(new_way, lost) < headcount(old_way, lost)
  require are_posts_for(staff, planned, needed.size, a)
  require are_posts_for(staff, planned + [newcomer], needed.size, b)
  require add_up_alike(planned, newcomer, old_way, new_way, a, b)
  require every role, places in needed {
    headcount(a, role) - Int(role == over) <= places and headcount(b, role) <= places
  }

  require new_way.size == b.size,
    every at in 0..a.size { a[at] == new_way[at] or b[at] == new_way[at] }
  require headcount(a, lost) == headcount(old_way, lost) - Int(over != lost)
  require over == lost or headcount(a, over) > needed[over]
  decreases differences(a, new_way)
  claim not (is_best(staff, planned, needed, old_way)
    and is_best(staff, planned + [newcomer], needed, new_way))

  spec at = who_left(a, new_way, over)
  spec next_a = a.with_item_at(at, b[at])
  spec next_b = b.with_item_at(at, a[at])
  trade_keeps_totals(staff, planned, newcomer, needed.size, old_way, new_way, a, b, at)
  if b[at].role is some(next) and (next == lost or headcount(next_a, next) > needed[next]) {
    trading_finds_better(
      staff, planned, newcomer, needed, old_way, new_way, lost, next_a, next_b, next,
    )
  } else {
    one_rival_is_better(staff, planned, newcomer, needed, old_way, new_way, lost, next_a, next_b)
  }
}

// The position of someone who has the role in `a`, and not in `b`.
spec fn who_left(a: [Post], b: [Post], role: RoleId) -> Int {
  require a.size <= b.size, headcount(a, role) > headcount(b[..a.size], role)
  claim 0 <= result < a.size and a[result].role == role and b[result].role != role

  last = a.size - 1
  if a[last].role == role and b[last].role != role { last } else { who_left(a[..last], b, role) }
}

proof fn trade_keeps_totals(
  staff: [Person],
  planned: [Post],
  newcomer: Post,
  role_count: Int,
  old_way: [Post],
  new_way: [Post],
  a: [Post],
  b: [Post],
  at: Int,
) {
  require are_posts_for(staff, planned, role_count, a)
  require are_posts_for(staff, planned + [newcomer], role_count, b)
  require add_up_alike(planned, newcomer, old_way, new_way, a, b), 0 <= at < a.size
  require a[at] != b[at], new_way.get(at) == b[at]

  spec next_a = a.with_item_at(at, b[at])
  spec next_b = b.with_item_at(at, a[at])
  claim are_posts_for(staff, planned, role_count, next_a)
  claim are_posts_for(staff, planned + [newcomer], role_count, next_b)
  claim add_up_alike(planned, newcomer, old_way, new_way, next_a, next_b)
  claim 0 <= differences(next_a, new_way) < differences(a, new_way)

  one_post_changes(planned, a, at, planned[at], b[at])
  one_post_changes(planned + [newcomer], b, at, planned[at], a[at])
  count_differs_at(
    range_list(0, a.size),
    at,
    i => a.get(i) != new_way.get(i),
    i => next_a.get(i) != new_way.get(i),
  )
}

proof fn one_post_changes(planned: [Post], posts: [Post], at: Int, plan: Post, post: Post) {
  require 0 <= at < planned.size, posts.size == planned.size
  claim in_planned_role(planned.with_item_at(at, plan), posts.with_item_at(at, post))
    == in_planned_role(planned, posts)
      - on_plan(planned[at].role, posts[at].role)
      + on_plan(plan.role, post.role)
}

proof fn one_rival_is_better(
  staff: [Person],
  planned: [Post],
  newcomer: Post,
  needed: [Size],
  old_way: [Post],
  new_way: [Post],
  lost: RoleId,
  a: [Post],
  b: [Post],
) {
  require planned.size < Size.max_items(), lost < needed.size
  require is_sharing(staff, planned, needed, a), is_sharing(staff, planned + [newcomer], needed, b)
  require add_up_alike(planned, newcomer, old_way, new_way, a, b),
    headcount(a, lost) < headcount(old_way, lost)
  claim not (is_best(staff, planned, needed, old_way)
    and is_best(staff, planned + [newcomer], needed, new_way))

  if is_best(staff, planned, needed, old_way)
      and is_best(staff, planned + [newcomer], needed, new_way) {
    best_is_as_good(staff, planned, needed, old_way, a)
    best_is_as_good(staff, planned + [newcomer], needed, new_way, b)
    prove places_filled(a) == places_filled(old_way)
    prove in_planned_role(planned, a) == in_planned_role(planned, old_way)
    prove every role in 0..needed.size { headcount(a, role) == headcount(old_way, role) }
  }
}
