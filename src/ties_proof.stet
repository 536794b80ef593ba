// Why no role's headcount depends on how a tie is broken, or on anything but people's skills.

part of posts

// However the last ties are broken, each role gets the same number of people.
pub proof fn best_ways_agree(
  staff: [Person],
  planned: [Post],
  needed: [Size],
  a: List<Post>,
  b: List<Post>,
) {
  require is_best(staff, planned, needed, a), is_best(staff, planned, needed, b)
  require a.size <= Size.max_items(), b.size <= Size.max_items()
  claim every role in 0..needed.size { headcount(a, role) == headcount(b, role) }

  // Each is one of the other's rivals.
  best_is_as_good(staff, planned, needed, a, b)
  best_is_as_good(staff, planned, needed, b, a)
}

pub proof fn best_headcounts_agree(staff: [Person], planned: [Post], needed: [Size], role: RoleId) {
  require role < needed.size
  claim every a: Int {
    every b: Int {
      if is_best_headcount(staff, planned, needed, role, a)
          and is_best_headcount(staff, planned, needed, role, b) {
        a == b <= needed[role]
      }
    }
  }

  prove every first: List<Post> {
    every second: List<Post> {
      if is_best(staff, planned, needed, first) and is_best(staff, planned, needed, second) {
        headcount(first, role) == headcount(second, role) <= needed[role]
      }
    }
  } by {
    best_ways_agree(staff, planned, needed, first, second)
  }
}

proof fn best_is_as_good(
  staff: [Person],
  planned: [Post],
  needed: [Size],
  best: [Post],
  rival: List<Post>,
) {
  require is_best(staff, planned, needed, best), is_sharing(staff, planned, needed, rival)
  require rival.size <= Size.max_items()
  claim is_as_good(planned, needed.size, best, rival)
}

pub proof fn only_skills_matter(
  a: [Person],
  b: [Person],
  planned: [Post],
  needed: [Size],
  posts: [Post],
) {
  require a.size == b.size and every id, person in a { person.skills == b[id].skills }
  claim is_best(a, planned, needed, posts) == is_best(b, planned, needed, posts)
  claim is_sharing(a, planned, needed, posts) == is_sharing(b, planned, needed, posts)
}
