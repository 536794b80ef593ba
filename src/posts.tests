import ./samples { able, bar, cook, server }

fn roles_given(crew: [(List<RoleId>, RoleId?)], needed: [Size]) -> List<RoleId?> {
  staff = crew.map(((skills, _)) => able(skills))
  planned = List.filled_by(crew.size, person => Post { person, role: crew[person].1 })
  assign(staff, planned, needed).map(post => post.role)
}

test "someone with two skills fills one place, in the earlier role" {
  expect roles_given([([server, cook], none)], [1, 1]) == [cook]
}

test "people keep their planned role unless moving fills more places" {
  expect roles_given([([cook, server], server)], [1, 1]) == [server]
  expect roles_given([([cook, server], server), ([server], server)], [1, 1]) == [cook, server]
}

test "a plan doesn't give anyone a skill" {
  expect roles_given([([server], cook)], [1, 0]) == [none]
}

test "a chain of moves fills a place that the spare person can't" {
  expect roles_given([([cook, server], cook), ([server, bar], server), ([cook], none)], [1, 1, 1])
    == [server, bar, cook]
}

type Few = Int where 0 <= it < 4
data Worker { skills: [Bool; 4], planned: Few? }
type Crew = List<Worker> where it.size <= 7

// Tries every way to give each worker one role or none.
fn most_places(crew: [Worker], open: [Size]) -> Int {
  worker = crew.first() else return 0
  var best = most_places(crew[1..], open)
  for role, can in worker.skills {
    if not can or open[role] == 0 { continue }
    var left = copy open
    left[role] -= 1
    best = max(best, 1 + most_places(crew[1..], left))
  }

  best
}

test "no way of sharing out the crew fills more places" (crew: Crew, places: [Few; 4]) {
  needed = places.map(count => Size(count))
  all_roles: List<RoleId> = [0, 1, 2, 3]
  given = roles_given(
    crew.map(
      worker => (
        all_roles.filter(role => worker.skills[role]),
        worker.planned.map(role => Size(role)),
      )
    ),
    needed,
  )
  expect given.count(role => role is not none) == most_places(crew, needed)
  for role in all_roles { expect given.count(each => each == role) <= needed[role] }
}
