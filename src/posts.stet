// Shares the people who are on duty at one moment among the roles.

part chains_proof, newcomer_proof, order_proof, places_proof, prices_proof, ties_proof

import ./week { Person, PersonId, RoleId }

// What one person on duty counts toward. Someone with no role is spare.
pub data Post { person: PersonId, role: RoleId? }

spec fn has_skill(staff: [Person], id: PersonId, role: RoleId) -> Bool {
  staff.get(id) is some(person) and person.skills.has(role)
}

pub spec fn is_qualified(staff: [Person], post: Post) -> Bool {
  role = post.role else return true
  has_skill(staff, post.person, role)
}

pub spec fn headcount(posts: [Post], role: Int) -> Int {
  posts.count(post => post.role is some(held) and held == role)
}

// Each of the crew has one post, which they can do, and no role has more people than it needs.
pub spec fn is_sharing(staff: [Person], planned: [Post], needed: [Size], posts: [Post]) -> Bool {
  posts.size == planned.size
    and (every at, post in posts {
      post.person == planned[at].person
        and is_qualified(staff, post)
        and if post.role is some(role) { role < needed.size } else { true }
    })
    and every role, places in needed { headcount(posts, role) <= places }
}

spec fn places_filled(posts: [Post]) -> Int { posts.count(post => post.role is not none) }

spec fn in_planned_role(planned: [Post], posts: [Post]) -> Int {
  range_list(0, planned.size).count(at => {
    posts.get(at)?.role is some(role) and planned.get(at)?.role == role
  })
}

// More places come first, and then more people in their planned roles. If those tie, the rival can
// only have more people in a role by having fewer in an earlier one.
spec fn is_as_good(planned: [Post], role_count: Int, posts: [Post], rival: [Post]) -> Bool {
  more_places = places_filled(posts) - places_filled(rival)
  more_on_plan = in_planned_role(planned, posts) - in_planned_role(planned, rival)
  if more_places != 0 { return more_places > 0 }
  if more_on_plan != 0 { return more_on_plan > 0 }
  every role in 0..role_count {
    headcount(posts, role) >= headcount(rival, role)
      or any earlier in 0..role { headcount(posts, earlier) > headcount(rival, earlier) }
  }
}

// The posts are one way to share out the crew, and no other way is better.
pub spec fn is_best(staff: [Person], planned: [Post], needed: [Size], posts: [Post]) -> Bool {
  opaque
  is_sharing(staff, planned, needed, posts) and every rival: List<Post> {
    if is_sharing(staff, planned, needed, rival) { is_as_good(planned, needed.size, posts, rival) }
  }
}

// The best way to share out the crew has this many people in the role.
pub spec fn is_best_headcount(
  staff: [Person],
  planned: [Post],
  needed: [Size],
  role: RoleId,
  count: Int,
) -> Bool {
  opaque
  role < needed.size and any posts: List<Post> {
    is_best(staff, planned, needed, posts) and headcount(posts, role) == count
  }
}

// The second crew is the first with the newcomer somewhere in it.
pub spec fn has_joined(newcomer: Post, before: [Post], after: [Post]) -> Bool {
  opaque
  before.size < Size.max_items()
    and any at in 0..before.size + 1 { after == before[..at] + [newcomer] + before[at..] }
}

// Returns posts that fill as many places as possible. Of the ways to do that, they keep the most
// people in their planned roles, and of those, they favor earlier roles.
pub fn assign(staff: [Person], planned: [Post], needed: [Size]) -> List<Post> {
  claim is_sharing(staff, planned, needed, result)
  claim is_best(staff, planned, needed, result)

  // The chains below rely on starting with as many people as possible in their planned roles.
  var posts = keep_to_plan(staff, planned, needed)

  // Only the proof has prices, and prices_proof.stet explains them.
  spec var prices = first_prices(needed, posts)

  // Each place is filled by the cheapest chain of moves to any role that's short, with ties going
  // to the earlier role. That keeps the posts the best for their number, as in a minimum-cost flow.
  // Filling a place never makes another cheaper, so one round fills all that have the lowest cost.
  var short_roles = List.filled_by(needed.size, role => RoleId(role))
  loop {
    invariant is_priced(staff, planned, needed, posts, prices) and prices.turn == needed.size
    invariant is_sharing(staff, planned, needed, posts)
    invariant every role in 0..needed.size {
      short_roles.has(role) or headcount(posts, role) == needed[role]
    }

    short_roles.retain(role => filled(posts, role) < needed[role])
    if short_roles.is_empty() {
      proof no_rival_fills_more(staff, planned, needed, posts, needed.map(_ => true))
      break
    }

    costs = lowest_costs(staff, planned, posts, needed.size)
    lowest = short_roles.filter_map(role => costs[role]).min() else {
      proof no_rival_fills_more(staff, planned, needed, posts, costs.map(cost => cost is not none))
      break
    }

    proof round_begins(staff, planned, needed, posts, costs, prices, lowest)
    spec prices = for_round(prices, costs, lowest)
    for role in 0..needed.size {
      invariant is_in_round(staff, planned, needed, posts, costs, prices)
      invariant prices.round == lowest and prices.turn == role
      invariant is_sharing(staff, planned, needed, posts)
      invariant every each in 0..needed.size {
        short_roles.has(each) or headcount(posts, each) == needed[each]
      }

      if costs[role] == lowest {
        fill_role(staff, planned, needed, edit posts, costs, role, proof_only(prices))
      }

      proof turn_passes(staff, planned, needed, posts, costs, prices)
      spec prices = for_next_turn(staff, planned, posts, costs, prices)
    }
  }

  proof priced_posts_are_best(staff, planned, needed, posts, prices)
  posts
}

// Gives people their planned roles while there are places, and leaves the rest spare.
fn keep_to_plan(staff: [Person], planned: [Post], needed: [Size]) -> List<Post> {
  claim is_sharing(staff, planned, needed, result)
  claim is_priced(staff, planned, needed, result, first_prices(needed, result))

  var posts = planned.map(post => Post { ..post, role: none })
  for at, post in planned {
    invariant every later in at..posts.size { posts[later].role is none }
    invariant every done in 0..at {
      is_on_plan_if_possible(staff, needed, posts, planned[done], posts[done])
    }

    role = post.role else continue
    if staff[post.person].skills.has(role) and filled(posts, role) < needed[role] {
      posts[at].role = role
    }
  }

  posts
}

// Brings people to a role until it's full, or no chain has the cost in `costs`.
fn fill_role(
  staff: [Person],
  planned: [Post],
  needed: [Size],
  edit posts: List<Post>,
  costs: [Cost?],
  role: RoleId,
  prices: ProofOnly<Prices>,
) {
  proved require is_sharing(staff, planned, needed, posts)
  proved require is_in_round(staff, planned, needed, posts, costs, prices)
  proved require prices.turn == role
    and has_cost(costs, role)
    and cost_at(costs, role) == prices.round
  claim is_in_round(staff, planned, needed, posts, costs, prices)
  claim headcount(posts, role) == needed[role] or is_cut_off(staff, planned, posts, costs, role)
  claim is_sharing(staff, planned, needed, posts)
  claim every other in 0..needed.size { headcount(posts, other) >= headcount(old posts, other) }

  for count in filled(posts, role)..needed[role] {
    invariant is_sharing(staff, planned, needed, posts) and headcount(posts, role) == count

    chain = find_chain(staff, planned, posts, costs, role) else break
    proof chain_fills_one_place(staff, planned, posts, costs, role, chain, none)
    proof chain_keeps_prices(staff, planned, needed, posts, costs, prices, role, chain)
    make_moves(edit posts, chain)
  }
}

pub fn filled(posts: [Post], role: RoleId) -> Size {
  claim result == headcount(posts, role)

  posts.count(post => post.role == role)
}

// The holder of a post, given by its position, changes to another role.
type Move { post: Size, to: RoleId }

fn make_moves(edit posts: List<Post>, moves: [Move]) {
  claim posts == after_moves(old posts, moves)

  for move in moves { posts[move.post].role = move.to }
}

// The people whom a chain of moves takes off their planned roles, less those it returns to theirs.
type Cost = Int

// The cost of moving someone to a role, and of filling the place that they leave, if it can be.
fn cost_of_move(plan: RoleId?, from: RoleId?, to: RoleId, costs: [Cost?]) -> Cost? {
  leaving = if from is some(held) { Int(plan == held) + try costs[held] } else { 0 }
  leaving - Int(plan == to)
}

// Returns the lowest cost of bringing one more person to each role, or none if no chain can. This
// is Bellman-Ford, which ends because no circle of moves can improve on the best posts.
fn lowest_costs(staff: [Person], planned: [Post], posts: [Post], role_count: Size) -> List<Cost?> {
  claim result.size == role_count and are_lowest(staff, planned, posts, result)
  claim are_real(staff, planned, posts, result)

  var costs = List<Cost?>.filled(role_count, none), is_settled = false
  while not is_settled {
    is_settled = true
    for at, post in posts {
      for tried, role in staff[post.person].skills {
        invariant if is_settled {
          every done in 0..tried {
            is_no_shortcut(costs, plan_at(planned, at), post.role, staff[post.person].skills[done])
          }
        }

        cost = cost_of_move(planned[at].role, post.role, role, costs) else continue
        if costs[role] is some(known) and known <= cost { continue }
        costs[role] = cost
        is_settled = false
      }
    }
  }

  costs
}

// Finds a chain of moves that fills one more place in a role, at just the cost in `costs`. Each
// person takes over from the one before, and the last was spare. This is an augmenting path, found
// breadth first.
fn find_chain(
  staff: [Person],
  planned: [Post],
  posts: [Post],
  costs: [Cost?],
  wanted: RoleId,
) -> List<Move>? {
  proved require has_cost(costs, wanted)
  claim if result is none { is_cut_off(staff, planned, posts, costs, wanted) }
  claim if result is some(chain) { is_chain(staff, planned, posts, costs, wanted, chain, none) }

  // Each entry is a role with a place to fill, and the moves that would leave that place empty.
  var queue = Deque<(RoleId, List<Move>)>(), is_reached = List.filled(costs.size, false)
  queue.push_back((wanted, []))
  is_reached[wanted] = true
  while queue.pop_front() is some((role, moves)) {
    invariant is_reached.size == costs.size and is_reached[wanted]
    invariant every each in 0..costs.size {
      if is_reached[each] {
        (any entry in queue { entry.0 == each })
          or draws_only_on(staff, planned, posts, costs, each, is_reached)
      }
    }

    invariant every entry in queue {
      is_chain(staff, planned, posts, costs, wanted, entry.1, entry.0)
        and leave_only(posts, entry.1, is_reached)
    }

    for at, post in posts {
      invariant leave_only(posts, moves, is_reached)
      invariant draws_only_on(staff, planned, posts[..at], costs, role, is_reached)
      invariant every each in 0..costs.size {
        if is_reached[each] and each != role {
          (any entry in queue { entry.0 == each })
            or draws_only_on(staff, planned, posts, costs, each, is_reached)
        }
      }

      if post.role is some(held) and is_reached[held] { continue }
      if not staff[post.person].skills.has(role) { continue }
      if cost_of_move(planned[at].role, post.role, role, costs) != costs[role] { continue }
      chain = moves + [Move { post: at, to: role }]
      prove is_chain(staff, planned, posts, costs, wanted, chain, post.role)
      vacated = post.role else return chain
      is_reached[vacated] = true
      queue.push_back((vacated, chain))
    }
  }

  none
}
