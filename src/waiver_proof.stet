// Why a break or a change that's safe with some time off waived is safe in the real week too.

part of compare

spec fn are_none_away(week: Week, people: [PersonId], minute: Minute) -> Bool {
  every person in people { not is_away(week, person, minute) }
}

// The real crew loses nobody while any of those people is away, so no shortage can hide then.
pub proof fn waiver_hides_no_shortage(
  before: Week,
  after: Week,
  waived: [PersonId],
  altered: [ShiftId],
) {
  spec judged_before = before.waiving_time_off(waived)
  spec judged_after = after.waiving_time_off(waived)

  require before.is_valid(), after == Week { ..before, shifts: after.shifts }
  require is_no_shorter(judged_before, judged_after)
  require every minute in 0..before.horizon() {
    are_none_away(before, waived, minute)
      or has_same_crew(before, after, minute)
      or any id in altered { gains_one(before, after, id, minute) }
  }

  claim is_no_shorter(before, after)

  prove every minute in 0..before.horizon() { is_no_shorter_at(before, after, minute) } by {
    if are_none_away(before, waived, minute) {
      waiver_changes_nothing(before, waived, minute)
      waiver_changes_nothing(after, waived, minute)
    } else if has_same_crew(before, after, minute) {
      same_crew_is_no_shorter(before, after, minute)
    } else {
      prove every id in altered {
        if gains_one(before, after, id, minute) { is_no_shorter_at(before, after, minute) }
      } by {
        spec shift = after.shifts[id]
        gained_post_joins_crew(before, after, id, minute)
        one_more_is_no_shorter_at(
          before,
          after,
          Post { person: shift.person, role: shift.role },
          minute,
        )
      }
    }
  }
}

pub proof fn waiver_hides_no_best(before: Week, after: Week, waived: [PersonId]) {
  require after == Week { ..before, shifts: after.shifts }
  require has_best_where_changed(before.waiving_time_off(waived), after.waiving_time_off(waived))
  require every minute in 0..before.horizon() {
    are_none_away(before, waived, minute) or has_same_crew(before, after, minute)
  }

  claim has_best_where_changed(before, after)

  prove every minute in 0..before.horizon() {
    has_same_crew(before, after, minute) or has_best_at(before, minute)
  } by {
    if are_none_away(before, waived, minute) { waiver_changes_nothing(before, waived, minute) }
  }
}

proof fn waiver_changes_nothing(week: Week, waived: [PersonId], minute: Minute) {
  spec judged = week.waiving_time_off(waived)

  require are_none_away(week, waived, minute)

  claim every posts: List<Post> {
    is_best_at(judged, minute, posts) == is_best_at(week, minute, posts)
  } by {
    same_posts_same_crew(judged, minute, week, minute)
    if week.needed.get(minute / 15) is some(needed) {
      only_skills_matter(week.staff, judged.staff, crew_at(week, minute), needed, posts)
    }
  }
}
