// Shares the people who are on duty at one moment among the roles.

import ./week { Person, PersonId, RoleId }

// What one person on duty counts toward. Someone with no role is spare.
pub data Post { person: PersonId, role: RoleId? }

spec fn has_skill(staff: [Person], id: PersonId, role: RoleId) -> Bool {
  staff.get(id) is some(person) and person.skills.has(role)
}

pub spec fn is_qualified(staff: [Person], post: Post) -> Bool {
  role = post.role else return true
  has_skill(staff, post.person, role)
}

// Returns posts that fill as many places as possible. Of the ways to do that, they keep the most
// people in their planned roles, and of those, they favor earlier roles.
pub fn assign(staff: [Person], planned: [Post], needed: [Size]) -> List<Post> {
  claim result.size == planned.size
  claim every i, post in result {
    post.person == planned[i].person and is_qualified(staff, post)
  }

  // The chains below rely on starting with as many people as possible in their planned roles.
  var posts = planned.map(post => Post { ..post, role: none })
  for at, post in planned {
    role = post.role else continue
    if staff[post.person].skills.has(role) and filled(posts, role) < needed[role] {
      posts[at].role = role
    }
  }

  // Each place is filled by the cheapest chain of moves to any role that's short, with ties going
  // to the earlier role. That keeps the posts the best for their number, as in a minimum-cost flow.
  // Filling a place never makes another cheaper, so one round fills all that have the lowest cost.
  var short_roles = List.filled_by(needed.size, role => RoleId(role))
  loop {
    short_roles.retain(role => filled(posts, role) < needed[role])
    if short_roles.is_empty() { break }
    costs = lowest_costs(staff, planned, posts, needed.size)
    lowest = short_roles.filter_map(role => costs[role]).min() else break
    for role in short_roles {
      if costs[role] != lowest { continue }
      for _ in filled(posts, role)..needed[role] {
        chain = find_chain(staff, planned, posts, costs, role) else break
        for move in chain { posts[move.post].role = move.to }
      }
    }
  }

  posts
}

pub fn filled(posts: [Post], role: RoleId) -> Size { posts.count(post => post.role == role) }

// The holder of a post, given by its position, changes to another role.
type Move { post: Size, to: RoleId }

spec fn is_possible(staff: [Person], posts: [Post], moves: [Move]) -> Bool {
  every move in moves {
    posts.get(move.post) is some(post) and has_skill(staff, post.person, move.to)
  }
}

// The people whom a chain of moves takes off their planned roles, less those it returns to theirs.
type Cost = Int

// The cost of moving someone to a role, and of filling the place that they leave, if it can be.
fn cost_of_move(plan: RoleId?, from: RoleId?, to: RoleId, costs: [Cost?]) -> Cost? {
  leaving = if from is some(held) { Int(plan == held) + try costs[held] } else { 0 }
  leaving - Int(plan == to)
}

// Returns the lowest cost of bringing one more person to each role, or none if no chain can. This
// is Bellman-Ford, which ends because no circle of moves can improve on the best posts.
fn lowest_costs(staff: [Person], planned: [Post], posts: [Post], role_count: Size) -> List<Cost?> {
  var costs = List<Cost?>.filled(role_count, none), is_settled = false
  while not is_settled {
    is_settled = true
    for at, post in posts {
      for role in staff[post.person].skills {
        cost = cost_of_move(planned[at].role, post.role, role, costs) else continue
        if costs[role] is some(known) and known <= cost { continue }
        costs[role] = cost
        is_settled = false
      }
    }
  }

  costs
}

// Finds a chain of moves that fills one more place in a role, at just the cost in `costs`. Each
// person takes over from the one before, and the last was spare. This is an augmenting path, found
// breadth first.
fn find_chain(
  staff: [Person],
  planned: [Post],
  posts: [Post],
  costs: [Cost?],
  wanted: RoleId,
) -> List<Move>? {
  claim if result is some(chain) { is_possible(staff, posts, chain) }

  // Each entry is a role with a place to fill, and the moves that would leave that place empty.
  var queue = Deque<(RoleId, List<Move>)>(), is_reached = List.filled(costs.size, false)
  queue.push_back((wanted, []))
  is_reached[wanted] = true
  while queue.pop_front() is some((role, moves)) {
    invariant every entry in queue { is_possible(staff, posts, entry.1) }

    for at, post in posts {
      if post.role is some(held) and is_reached[held] { continue }
      if not staff[post.person].skills.has(role) { continue }
      if cost_of_move(planned[at].role, post.role, role, costs) != costs[role] { continue }
      chain = moves + [Move { post: at, to: role }]
      vacated = post.role else return chain
      is_reached[vacated] = true
      queue.push_back((vacated, chain))
    }
  }

  none
}
