// Why the posts keep the most people in their planned roles, and then favor earlier roles.
//
// This is the duality argument for a minimum-cost flow. Give each role a price, and let a post be
// worth its role's price, plus a bonus if it's the planned one. If everyone has the post that's
// worth most to them, and the roles that are short have the highest prices allowed, no other way to
// share out the crew does better. Only the proof has prices, which it raises as `assign` goes.

part of posts

// More than any role's number, so that keeping to the plan outweighs filling an earlier role.
const bonus = 1 << 57

// `round` is the cost of the chains being made, and `turn` is the role that's being filled.
spec data Prices { by_role: List<Int>, round: Int, turn: Int }

spec fn price_of(prices: Prices, role: RoleId?) -> Int {
  if role is some(held) and held < prices.by_role.size { prices.by_role[held] } else { 0 }
}

spec fn ceiling(prices: Prices, role: Int) -> Int { bonus * prices.round + prices.turn - role }

spec fn worth(prices: Prices, plan: RoleId?, role: RoleId?) -> Int {
  price_of(prices, role) + bonus * on_plan(plan, role)
}

// Nobody would gain by being spare, or by taking another role that they can do.
spec fn are_content(staff: [Person], planned: [Post], posts: [Post], prices: Prices) -> Bool {
  every at, post in posts {
    worth(prices, plan_at(planned, at), post.role) >= 0 and every role: RoleId {
      if role < prices.by_role.size and has_skill(staff, post.person, role) {
        worth(prices, plan_at(planned, at), role) <= worth(prices, plan_at(planned, at), post.role)
      }
    }
  }
}

// Everyone is content, and only a role that's full is priced below its ceiling.
spec fn is_priced(
  staff: [Person],
  planned: [Post],
  needed: [Size],
  posts: [Post],
  prices: Prices,
) -> Bool {
  prices.by_role.size == needed.size <= 1 << 56
    and are_content(staff, planned, posts, prices)
    and every role, price in prices.by_role {
      price == ceiling(prices, role)
        or (price < ceiling(prices, role) and headcount(posts, role) >= needed[role])
    }
}

// How far a role's price is above the cost of bringing someone to it.
spec fn margin(prices: Prices, costs: [Cost?], role: RoleId?) -> Int {
  price_of(prices, role) - bonus * cost_at(costs, role)
}

// Each cost is that of some real moves, so nobody would be content if a price were above it.
spec fn are_real(staff: [Person], planned: [Post], posts: [Post], costs: [Cost?]) -> Bool {
  every prices: Prices {
    if prices.by_role.size == costs.size and are_content(staff, planned, posts, prices) {
      has_margins_within(prices, costs, 0)
    }
  }
}

spec fn has_margins_within(prices: Prices, costs: [Cost?], limit: Int) -> Bool {
  every role: RoleId {
    if has_cost(costs, role) { margin(prices, costs, role) <= limit }
  }
}

spec fn is_in_round(
  staff: [Person],
  planned: [Post],
  needed: [Size],
  posts: [Post],
  costs: [Cost?],
  prices: Prices,
) -> Bool {
  is_priced(staff, planned, needed, posts, prices)
    and costs.size == needed.size
    and are_lowest(staff, planned, posts, costs)
    and has_margins_within(prices, costs, prices.turn)
}

spec fn is_on_plan_if_possible(
  staff: [Person],
  needed: [Size],
  posts: [Post],
  plan: Post,
  post: Post,
) -> Bool {
  post.role == plan.role
    or (post.role is none
      and plan.role is some(role)
      and (not has_skill(staff, post.person, role)
        or (role < needed.size and headcount(posts, role) >= needed[role])))
}

// Giving people their planned roles is a whole round, whose chains are one move with a cost of -1.
spec fn first_prices(needed: [Size], posts: [Post]) -> Prices {
  by_role = range_list(0, needed.size).map(role => {
    if headcount(posts, role) < (needed.get(role) else 0) {
      needed.size - role - bonus
    } else {
      -bonus
    }
  })

  Prices { by_role, round: -1, turn: needed.size }
}

// Each price rises as much as its ceiling does, but not past the role's cost.
spec fn for_round(prices: Prices, costs: [Cost?], round: Int) -> Prices {
  rise = bonus * round - ceiling(prices, 0)
  by_role = range_list(0, prices.by_role.size).map(at => {
    role = RoleId.of(at)
    price_of(prices, role)
      + if has_cost(costs, role) { min(rise, -margin(prices, costs, role)) } else { rise }
  })

  Prices { by_role, round, turn: 0 }
}

// Each price rises by 1, unless that would tempt someone who is spare to start a chain to the role.
spec fn for_next_turn(
  staff: [Person],
  planned: [Post],
  posts: [Post],
  costs: [Cost?],
  prices: Prices,
) -> Prices {
  by_role = range_list(0, prices.by_role.size).map(at => {
    role = RoleId.of(at)
    price_of(prices, role) + Int(not is_pinned(staff, planned, posts, costs, prices, role))
  })

  Prices { by_role, round: prices.round, turn: prices.turn + 1 }
}

spec fn is_pinned(
  staff: [Person],
  planned: [Post],
  posts: [Post],
  costs: [Cost?],
  prices: Prices,
  role: RoleId?,
) -> Bool {
  held = role else return true
  has_cost(costs, role)
    and margin(prices, costs, role) == 0
    and not is_cut_off(staff, planned, posts, costs, held)
}

proof fn round_begins(
  staff: [Person],
  planned: [Post],
  needed: [Size],
  posts: [Post],
  costs: [Cost?],
  prices: Prices,
  lowest: Int,
) {
  require is_sharing(staff, planned, needed, posts)
  require is_priced(staff, planned, needed, posts, prices), prices.turn == needed.size == costs.size
  require are_lowest(staff, planned, posts, costs), has_margins_within(prices, costs, 0)
  require any role, cost in costs {
    headcount(posts, role) < needed[role] and cost is some(known) and known == lowest
  }

  require every role, cost in costs {
    if headcount(posts, role) < needed[role] and cost is some(known) { known >= lowest }
  }

  spec raised = for_round(prices, costs, lowest)
  claim is_in_round(staff, planned, needed, posts, costs, raised)

  // Each round costs more than the last, so no price falls.
  prove lowest > prices.round
  prove are_content(staff, planned, posts, raised)
}

proof fn turn_passes(
  staff: [Person],
  planned: [Post],
  needed: [Size],
  posts: [Post],
  costs: [Cost?],
  prices: Prices,
) {
  require is_sharing(staff, planned, needed, posts)
  require is_in_round(staff, planned, needed, posts, costs, prices), 0 <= prices.turn < needed.size
  require headcount(posts, prices.turn) >= needed[prices.turn]
    or not is_pinned(staff, planned, posts, costs, prices, RoleId.of(prices.turn))

  spec raised = for_next_turn(staff, planned, posts, costs, prices)
  claim is_in_round(staff, planned, needed, posts, costs, raised)

  prove are_content(staff, planned, posts, raised)
}

proof fn chain_keeps_prices(
  staff: [Person],
  planned: [Post],
  needed: [Size],
  posts: [Post],
  costs: [Cost?],
  prices: Prices,
  wanted: RoleId,
  moves: [Move],
) {
  require is_in_round(staff, planned, needed, posts, costs, prices),
    margin(prices, costs, wanted) == 0
  require is_chain(staff, planned, posts, costs, wanted, moves, none)
  claim is_in_round(staff, planned, needed, after_moves(posts, moves), costs, prices)

  chain_fills_one_place(staff, planned, posts, costs, wanted, moves, none)
  nobody_loses_by_moving(staff, planned, posts, costs, prices, wanted, moves, none)
}

// The margin never falls along a chain. So if it's 0 at both ends, it's 0 all the way.
proof fn nobody_loses_by_moving(
  staff: [Person],
  planned: [Post],
  posts: [Post],
  costs: [Cost?],
  prices: Prices,
  wanted: RoleId,
  moves: [Move],
  vacated: RoleId?,
) {
  require are_content(staff, planned, posts, prices), prices.by_role.size == costs.size
  require is_chain(staff, planned, posts, costs, wanted, moves, vacated),
    margin(prices, costs, wanted) == 0
  claim margin(prices, costs, vacated) >= 0
  claim every at, post in after_moves(posts, moves) {
    post == posts[at]
      or (is_cheapest(costs, plan_at(planned, at), posts[at].role, post.role)
        and 0
          <= margin(prices, costs, post.role)
          <= margin(prices, costs, posts[at].role)
          <= margin(prices, costs, vacated))
  }

  if moves.last() is some(last) {
    earlier = moves[..moves.size - 1]
    nobody_loses_by_moving(staff, planned, posts, costs, prices, wanted, earlier, last.to)
  }
}

proof fn priced_posts_are_best(
  staff: [Person],
  planned: [Post],
  needed: [Size],
  posts: [Post],
  prices: Prices,
) {
  require is_sharing(staff, planned, needed, posts),
    is_priced(staff, planned, needed, posts, prices)
  require prices.turn == needed.size
  require every rival: List<Post> {
    if is_sharing(staff, planned, needed, rival) { places_filled(rival) <= places_filled(posts) }
  }

  claim is_best(staff, planned, needed, posts)

  prove every rival: List<Post> {
    if is_sharing(staff, planned, needed, rival) { is_as_good(planned, needed.size, posts, rival) }
  } by {
    if places_filled(rival) == places_filled(posts) {
      wins_ties(staff, planned, needed, posts, prices, rival)
    }
  }
}

spec fn places_before(posts: [Post], end: Int) -> Int {
  posts.count(post => post.role is some(role) and role < end)
}

proof fn wins_ties(
  staff: [Person],
  planned: [Post],
  needed: [Size],
  posts: [Post],
  prices: Prices,
  rival: [Post],
) {
  require is_sharing(staff, planned, needed, posts), is_sharing(staff, planned, needed, rival)
  require is_priced(staff, planned, needed, posts, prices), prices.turn == needed.size
  require places_filled(rival) == places_filled(posts)
  claim is_as_good(planned, needed.size, posts, rival)

  prove every end in 0..needed.size + 1 {
    in_planned_role(planned, rival) + places_before(rival, end)
      <= in_planned_role(planned, posts) + places_before(posts, end)
  } by {
    leads_up_to(staff, planned, needed, posts, prices, rival, end)
  }

  prove places_before(rival, 0) == 0 and places_before(posts, 0) == 0

  if in_planned_role(planned, rival) == in_planned_role(planned, posts) {
    prove every role in 0..needed.size {
      headcount(posts, role) >= headcount(rival, role)
        or any earlier in 0..role { headcount(posts, earlier) > headcount(rival, earlier) }
    } by {
      one_more_role(posts, role)
      lead_is_in_some_role(posts, rival, role)
    }
  }
}

proof fn one_more_role(posts: [Post], role: Int) {
  claim places_before(posts, role + 1) == places_before(posts, role) + headcount(posts, role)
}

proof fn lead_is_in_some_role(posts: [Post], rival: [Post], end: Int) {
  claim places_before(posts, end) <= places_before(rival, end)
    or any role in 0..end { headcount(posts, role) > headcount(rival, role) }

  if end > 0 {
    lead_is_in_some_role(posts, rival, end - 1)
    one_more_role(posts, end - 1)
  }
}

// A price in whole bonuses, rounded so that the ceiling of each role before `end` is one more than
// the others'. Rounding keeps the order of any two amounts, so it leaves everyone content.
spec fn rounded(price: Int, role_count: Int, end: Int) -> Int {
  (price - (role_count - end) + bonus - 1).floor_div(bonus)
}

// With as many places filled, no rival has more people on plan and in the roles before `end`, if
// the two counts are added together.
proof fn leads_up_to(
  staff: [Person],
  planned: [Post],
  needed: [Size],
  posts: [Post],
  prices: Prices,
  rival: [Post],
  end: Int,
) {
  require is_sharing(staff, planned, needed, posts), is_sharing(staff, planned, needed, rival)
  require is_priced(staff, planned, needed, posts, prices), 0 <= end <= prices.turn == needed.size
  require places_filled(rival) == places_filled(posts)
  claim in_planned_role(planned, rival) + places_before(rival, end)
    <= in_planned_role(planned, posts) + places_before(posts, end)

  fees = range_list(0, needed.size).map(role => {
    prices.round + Int(role < end) - rounded(prices.by_role.get(role) else 0, needed.size, end)
  })

  full_roles_pay_most(needed, posts, rival, fees)
  gains_add_up(planned, posts, rival, fees, prices.round, end)
}

spec fn gain(plan: RoleId?, post: Post, fees: [Int], per_place: Int, end: Int) -> Int {
  role = post.role else return 0
  per_place + on_plan(plan, role) + Int(role < end) - fee_for(post, fees)
}

spec fn total_gain(planned: [Post], posts: [Post], fees: [Int], per_place: Int, end: Int) -> Int {
  per_place * places_filled(posts)
    + in_planned_role(planned, posts)
    + places_before(posts, end)
    - fees_paid(posts, fees)
}

proof fn gains_add_up(
  planned: [Post],
  posts: [Post],
  rival: [Post],
  fees: [Int],
  per_place: Int,
  end: Int,
) {
  require posts.size == planned.size == rival.size
  require every at, plan in planned {
    gain(plan.role, rival[at], fees, per_place, end)
      <= gain(plan.role, posts[at], fees, per_place, end)
  }

  claim total_gain(planned, rival, fees, per_place, end)
    <= total_gain(planned, posts, fees, per_place, end)

  if planned.size > 0 {
    last = planned.size - 1
    gains_add_up(planned[..last], posts[..last], rival[..last], fees, per_place, end)
    one_more_gain(planned, posts, fees, per_place, end)
  }
}

proof fn one_more_gain(planned: [Post], posts: [Post], fees: [Int], per_place: Int, end: Int) {
  require posts.size == planned.size > 0

  spec last = planned.size - 1
  claim total_gain(planned, posts, fees, per_place, end)
    == total_gain(planned[..last], posts[..last], fees, per_place, end)
      + gain(planned[last].role, posts[last], fees, per_place, end)

  prove in_planned_role(planned, posts)
    == in_planned_role(planned[..last], posts[..last])
      + on_plan(planned[last].role, posts[last].role)
}
