// Why no more places can be filled once no chain of moves reaches a role that's short.

part of posts

spec fn plan_at(planned: [Post], at: Int) -> RoleId? { planned.get(at)?.role }

// 1 for someone who is in their planned role, and otherwise 0.
spec fn on_plan(plan: RoleId?, role: RoleId?) -> Int { Int(role is not none and role == plan) }

// Every chain starts with someone who is spare, so having no role has a cost of 0.
spec fn has_cost(costs: [Cost?], role: RoleId?) -> Bool {
  held = role else return true
  held < costs.size and costs[held] is not none
}

spec fn cost_at(costs: [Cost?], role: RoleId?) -> Int {
  if role is some(held) and held < costs.size and costs[held] is some(cost) { cost } else { 0 }
}

// The move doesn't fill a place for less than `costs` says.
spec fn is_no_shortcut(costs: [Cost?], plan: RoleId?, from: RoleId?, to: RoleId) -> Bool {
  not has_cost(costs, from)
    or (has_cost(costs, to)
      and cost_at(costs, to) + on_plan(plan, to) <= cost_at(costs, from) + on_plan(plan, from))
}

spec fn has_no_shortcut(staff: [Person], plan: RoleId?, post: Post, costs: [Cost?]) -> Bool {
  every role: RoleId {
    if has_skill(staff, post.person, role) { is_no_shortcut(costs, plan, post.role, role) }
  }
}

spec fn are_lowest(staff: [Person], planned: [Post], posts: [Post], costs: [Cost?]) -> Bool {
  every at, post in posts { has_no_shortcut(staff, plan_at(planned, at), post, costs) }
}

// The marked roles are full, and anyone who could do an unmarked role is already doing one.
proof fn no_rival_fills_more(
  staff: [Person],
  planned: [Post],
  needed: [Size],
  posts: [Post],
  is_marked: [Bool],
) {
  require is_sharing(staff, planned, needed, posts), is_marked.size == needed.size
  require every role, places in needed {
    if is_marked[role] { headcount(posts, role) == places }
  }

  require every post in posts {
    every role: RoleId {
      if role < needed.size and not is_marked[role] and has_skill(staff, post.person, role) {
        post.role is not none and not is_among(post.role, is_marked)
      }
    }
  }

  claim every rival: List<Post> {
    if is_sharing(staff, planned, needed, rival) { places_filled(rival) <= places_filled(posts) }
  } by {
    fees = is_marked.map(marked => Int(marked))
    full_roles_pay_most(needed, posts, rival, fees)
    fills_no_more_unpaid(posts, rival, fees)
  }
}

spec fn fee_for(post: Post, fees: [Int]) -> Int {
  if post.role is some(role) and role < fees.size { fees[role] } else { 0 }
}

spec fn fees_paid(posts: [Post], fees: [Int]) -> Int { posts.sum(post => fee_for(post, fees)) }

proof fn fills_no_more_unpaid(posts: [Post], rival: [Post], fees: [Int]) {
  require posts.size == rival.size
  require every at, post in posts {
    Int(rival[at].role is not none) - fee_for(rival[at], fees)
      <= Int(post.role is not none) - fee_for(post, fees)
  }

  claim places_filled(rival) - fees_paid(rival, fees)
    <= places_filled(posts) - fees_paid(posts, fees)

  if posts.size > 0 {
    fills_no_more_unpaid(posts[..posts.size - 1], rival[..rival.size - 1], fees)
  }
}

// Suppose that each place has a fee, but only in roles that `posts` fills. No rival pays more.
proof fn full_roles_pay_most(needed: [Size], posts: [Post], rival: [Post], fees: [Int]) {
  require fees.size <= needed.size
  require every role, fee in fees {
    fee == 0 or (fee > 0 and headcount(rival, role) <= needed[role] <= headcount(posts, role))
  }

  claim fees_paid(rival, fees) <= fees_paid(posts, fees)

  if fees.size > 0 {
    full_roles_pay_most(needed, posts, rival, fees[..fees.size - 1])
    last_fee_is_per_head(posts, fees)
  }
}

proof fn last_fee_is_per_head(posts: [Post], fees: [Int]) {
  require fees.size > 0

  spec last = fees.size - 1
  claim fees_paid(posts, fees)
    == fees_paid(posts, fees[..last]) + fees[last] * headcount(posts, last)

  if posts.size > 0 { last_fee_is_per_head(posts[..posts.size - 1], fees) }
}
