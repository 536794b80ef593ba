// Why sharing out the crew once gives a true cover until the next change.

part of coverage

// What the shift adds to the crew at that minute.
pub spec fn post_at(staff: [Person], shift: Shift, minute: Int) -> Post? {
  if not is_in_crew(staff, shift, minute) { return none }
  Post { person: shift.person, role: shift.role }
}

pub proof fn same_crew_same_plan(
  staff: [Person],
  a: [Shift],
  in_a: Minute,
  b: [Shift],
  in_b: Minute,
) {
  require a.size == b.size
    and every id, shift in a { post_at(staff, shift, in_a) == post_at(staff, b[id], in_b) }

  claim crew_of(staff, a, in_a) == crew_of(staff, b, in_b)

  if a.size > 0 {
    same_crew_same_plan(staff, a[..a.size - 1], in_a, b[..b.size - 1], in_b)
  }
}

proof fn crew_is_everyone_on_duty(week: Week, minute: Minute, needed: [Size], posts: [Post]) {
  require week.is_valid(),
    is_sharing(week.staff, crew_of(week.staff, week.shifts, minute), needed, posts)
  claim are_sound(week, posts, minute)
  claim leaves_nobody_out(week, posts, minute)
}
