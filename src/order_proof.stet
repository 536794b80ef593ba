// Why it makes no difference where in the crew someone is listed.

part of posts

pub proof fn joins_as_if_last(
  staff: [Person],
  newcomer: Post,
  before: [Post],
  after: [Post],
  needed: [Size],
  role: RoleId,
) {
  require has_joined(newcomer, before, after)
  claim every count: Int {
    is_best_headcount(staff, after, needed, role, count)
      == is_best_headcount(staff, before + [newcomer], needed, role, count)
  } by {
    prove every at in 0..before.size + 1 {
      is_best_headcount(staff, before[..at] + [newcomer] + before[at..], needed, role, count)
        == is_best_headcount(staff, before + [newcomer], needed, role, count)
    } by {
      newcomer_can_go_last(staff, before[..at], newcomer, before[at..], needed, role, count)
    }
  }
}

proof fn newcomer_can_go_last(
  staff: [Person],
  front: [Post],
  newcomer: Post,
  back: [Post],
  needed: [Size],
  role: RoleId,
  count: Int,
) {
  require front.size + back.size < Size.max_items()
  decreases back.size
  claim is_best_headcount(staff, front + [newcomer] + back, needed, role, count)
    == is_best_headcount(staff, front + back + [newcomer], needed, role, count)

  if back.size > 0 {
    spec crew = front + [newcomer] + back
    spec moved = front + [back[0]] + [newcomer] + back[1..]
    prove swapped(crew, front.size) == moved and swapped(moved, front.size) == crew
    swap_keeps_headcount(staff, crew, needed, front.size, role, count)
    swap_keeps_headcount(staff, moved, needed, front.size, role, count)
    newcomer_can_go_last(staff, front + [back[0]], newcomer, back[1..], needed, role, count)
  }
}

// One post has changed places with the next.
spec fn swapped(posts: [Post], at: Int) -> [Post] {
  if not 0 <= at < posts.size - 1 { return posts }
  posts.with_item_at(at, posts[at + 1]).with_item_at(at + 1, posts[at])
}

proof fn swap_keeps_headcount(
  staff: [Person],
  planned: [Post],
  needed: [Size],
  at: Int,
  role: RoleId,
  count: Int,
) {
  require 0 <= at < planned.size - 1, planned.size <= Size.max_items()
  claim if is_best_headcount(staff, planned, needed, role, count) {
    is_best_headcount(staff, swapped(planned, at), needed, role, count)
  }

  prove every posts: List<Post> {
    if role < needed.size and is_best(staff, planned, needed, posts) {
      is_best_headcount(staff, swapped(planned, at), needed, role, headcount(posts, role))
    }
  } by {
    swap_keeps_best(staff, planned, needed, posts, at)
  }
}

proof fn swap_keeps_best(staff: [Person], planned: [Post], needed: [Size], posts: [Post], at: Int) {
  require 0 <= at < planned.size - 1, planned.size <= Size.max_items()
  require is_best(staff, planned, needed, posts)
  claim is_best(staff, swapped(planned, at), needed, swapped(posts, at))

  swap_keeps_totals(staff, planned, needed, posts, at)
  prove swapped(swapped(planned, at), at) == planned
  prove every rival: List<Post> {
    if is_sharing(staff, swapped(planned, at), needed, rival) {
      is_as_good(swapped(planned, at), needed.size, swapped(posts, at), rival)
    }
  } by {
    swap_keeps_totals(staff, swapped(planned, at), needed, rival, at)
    best_is_as_good(staff, planned, needed, posts, swapped(rival, at))
  }
}

proof fn swap_keeps_totals(
  staff: [Person],
  planned: [Post],
  needed: [Size],
  posts: [Post],
  at: Int,
) {
  require 0 <= at < planned.size - 1, is_sharing(staff, planned, needed, posts)
  claim every role: Int {
    headcount(swapped(posts, at), role) == headcount(posts, role)
  }

  claim is_sharing(staff, swapped(planned, at), needed, swapped(posts, at))
  claim places_filled(swapped(posts, at)) == places_filled(posts)
  claim in_planned_role(swapped(planned, at), swapped(posts, at)) == in_planned_role(planned, posts)

  // A swap is two changes of one post each.
  one_post_changes(planned, posts, at, planned[at + 1], posts[at + 1])
  one_post_changes(
    planned.with_item_at(at, planned[at + 1]),
    posts.with_item_at(at, posts[at + 1]),
    at + 1,
    planned[at],
    posts[at],
  )
}
