// Shares the people who are on duty at one moment among the roles.

import ./week { Person, PersonId, RoleId }

// What one person on duty counts toward. Someone with no role is spare.
pub data Post { person: PersonId, role: RoleId? }

spec fn has_skill(staff: [Person], id: PersonId, role: RoleId) -> Bool {
  staff.get(id) is some(person) and person.skills.has(role)
}

pub spec fn is_qualified(staff: [Person], post: Post) -> Bool {
  role = post.role else return true
  has_skill(staff, post.person, role)
}

// Returns posts that fill as many places as possible, starting from the planned ones.
pub fn assign(staff: [Person], planned: [Post], needed: [Size]) -> List<Post> {
  claim result.size == planned.size
  claim every i, post in result {
    post.person == planned[i].person and is_qualified(staff, post)
  }

  var posts = planned.map(post => Post { ..post, role: none })
  for at, post in planned {
    role = post.role else continue
    if staff[post.person].skills.has(role) and filled(posts, role) < needed[role] {
      posts[at].role = role
    }
  }

  // Filling a place never empties another, and a role that can't be filled now can't be later.
  for role, places in needed {
    for _ in filled(posts, role)..places {
      chain = find_chain(staff, posts, role, needed.size) else break
      for move in chain { posts[move.post].role = move.to }
    }
  }

  posts
}

pub fn filled(posts: [Post], role: RoleId) -> Size { posts.count(post => post.role == role) }

// The holder of a post, given by its position, changes to another role.
type Move { post: Size, to: RoleId }

spec fn is_possible(staff: [Person], posts: [Post], moves: [Move]) -> Bool {
  every move in moves {
    posts.get(move.post) is some(post) and has_skill(staff, post.person, move.to)
  }
}

// Finds the shortest chain of moves that fills one more place in a role. Each person takes over
// from the one before, and the last was spare. This is an augmenting path, found breadth first.
fn find_chain(staff: [Person], posts: [Post], wanted: RoleId, role_count: Size) -> List<Move>? {
  claim if result is some(chain) { is_possible(staff, posts, chain) }

  // Each entry is a role with a place to fill, and the moves that would leave that place empty.
  var queue = Deque<(RoleId, List<Move>)>(), is_reached = List.filled(role_count, false)
  queue.push_back((wanted, []))
  is_reached[wanted] = true
  while queue.pop_front() is some((role, moves)) {
    invariant every entry in queue { is_possible(staff, posts, entry.1) }

    for at, post in posts {
      if post.role is some(held) and is_reached[held] { continue }
      if not staff[post.person].skills.has(role) { continue }
      chain = moves + [Move { post: at, to: role }]
      vacated = post.role else return chain
      is_reached[vacated] = true
      queue.push_back((vacated, chain))
    }
  }

  none
}
