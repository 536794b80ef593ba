// Why a chain of moves fills one more place in its role, and leaves the others no emptier.

part of posts

spec fn after_moves(posts: [Post], moves: [Move]) -> [Post] {
  claim result.size == posts.size

  last = moves.last() else return posts
  earlier = after_moves(posts, moves[..moves.size - 1])
  post = posts.get(last.post) else return earlier
  earlier.with_item_at(last.post, Post { person: post.person, role: last.to })
}

// The move fills a place for just what `costs` says.
spec fn is_cheapest(costs: [Cost?], plan: RoleId?, from: RoleId?, to: RoleId?) -> Bool {
  has_cost(costs, from)
    and has_cost(costs, to)
    and cost_at(costs, to) + on_plan(plan, to) == cost_at(costs, from) + on_plan(plan, from)
}

// The first move is to `wanted`, each later one is to the role that was just left, and the last
// leaves `vacated`. Nobody moves twice, and each move has just the cost in `costs`.
spec fn is_chain(
  staff: [Person],
  planned: [Post],
  posts: [Post],
  costs: [Cost?],
  wanted: RoleId,
  moves: [Move],
  vacated: RoleId?,
) -> Bool {
  last = moves.last() else return vacated == wanted and has_cost(costs, wanted)
  earlier = moves[..moves.size - 1]
  post = posts.get(last.post) else return false
  post.role == vacated
    and is_cheapest(costs, plan_at(planned, last.post), post.role, last.to)
    and has_skill(staff, post.person, last.to)
    and (every move in earlier { move.post != last.post })
    and is_chain(staff, planned, posts, costs, wanted, earlier, last.to)
}

// Everyone who moves leaves one of the marked roles.
spec fn leave_only(posts: [Post], moves: [Move], is_marked: [Bool]) -> Bool {
  every move in moves {
    posts.get(move.post) is some(post) and is_among(post.role, is_marked)
  }
}

spec fn is_among(role: RoleId?, is_marked: [Bool]) -> Bool {
  role is some(held) and held < is_marked.size and is_marked[held]
}

// Whoever has a cheapest move to the role is in one of the marked roles, and so isn't spare.
spec fn draws_only_on(
  staff: [Person],
  planned: [Post],
  posts: [Post],
  costs: [Cost?],
  role: RoleId,
  is_marked: [Bool],
) -> Bool {
  every at, post in posts {
    if has_skill(staff, post.person, role)
        and is_cheapest(costs, plan_at(planned, at), post.role, role) {
      is_among(post.role, is_marked)
    }
  }
}

spec fn is_closed(
  staff: [Person],
  planned: [Post],
  posts: [Post],
  costs: [Cost?],
  is_marked: [Bool],
) -> Bool {
  every role: RoleId {
    if is_among(role, is_marked) { draws_only_on(staff, planned, posts, costs, role, is_marked) }
  }
}

// No chain brings anyone to the role at the cost in `costs`.
spec fn is_cut_off(
  staff: [Person],
  planned: [Post],
  posts: [Post],
  costs: [Cost?],
  role: RoleId,
) -> Bool {
  any is_marked: List<Bool> {
    is_among(role, is_marked) and is_closed(staff, planned, posts, costs, is_marked)
  }
}

proof fn chain_fills_one_place(
  staff: [Person],
  planned: [Post],
  posts: [Post],
  costs: [Cost?],
  wanted: RoleId,
  moves: [Move],
  vacated: RoleId?,
) {
  require is_chain(staff, planned, posts, costs, wanted, moves, vacated)

  spec after = after_moves(posts, moves)
  claim every at, post in after {
    post == posts[at]
      or (post.person == posts[at].person
        and is_qualified(staff, post)
        and post.role is some(role)
        and role < costs.size
        and any move in moves { move.post == at })
  }

  claim every role in 0..costs.size {
    headcount(after, role)
      == headcount(posts, role) + Int(role == wanted) - Int(vacated is some(left) and left == role)
  }

  if moves.last() is some(last) {
    earlier = moves[..moves.size - 1]
    chain_fills_one_place(staff, planned, posts, costs, wanted, earlier, last.to)
  }
}
