// Why extra work only has to be checked against its person's rules, and the gaps that it joins.

part of extra_work

pub spec fn ExtraWork.newcomer(self, week: Week) -> Post {
  Post { person: @person, role: @shift_in(week).role }
}

// Only the one shift could have come to clash with another, and no role can be shorter.
proof fn rules_decide_safety(work: ExtraWork, before: Week, after: Week) {
  require before.is_valid(), work.fits(before), is_taken(work, before, after)

  spec id = work.shift_id(before)
  claim id < after.shifts.size and after.is_valid() == clashes_with_none(after.shifts, id)
  claim work.is_safe(before) == (after.is_valid() and suits_holder(after, id))
  claim is_no_shorter(before, after)

  prove every minute in 0..before.horizon() {
    crew_at(after, minute) == crew_at(before, minute)
      or has_joined(work.newcomer(before), crew_at(before, minute), crew_at(after, minute))
  } by {
    work_adds_one_person(work, before, after, minute)
  }

  one_more_is_no_shorter(before, after, work.newcomer(before))
}

proof fn work_adds_one_person(work: ExtraWork, before: Week, after: Week, minute: Minute) {
  require before.is_valid(), work.fits(before), is_taken(work, before, after)

  spec crew = crew_at(before, minute)
  spec new_crew = crew_at(after, minute)
  spec joins = work.span.has(minute) and not is_away(before, work.person, minute)
  claim if joins { has_joined(work.newcomer(before), crew, new_crew) } else { new_crew == crew }

  if work.lengthens is some(id) {
    if joins {
      gained_post_joins_crew(before, after, id, minute)
    } else {
      same_posts_same_crew(before, minute, after, minute)
    }
  } else if joins {
    prove new_crew == crew[..crew.size] + [work.newcomer(before)] + crew[crew.size..]
  }
}

pub proof fn mends_by_joining(work: ExtraWork, week: Week) {
  require week.is_valid(), work.fits(week), work.is_safe(week)
  claim every minute: Minute {
    work.mends(week, minute)
      == (work.span.has(minute) and would_mend(week, work.newcomer(week), work.role, minute))
  } by {
    prove every after: Week {
      if is_taken(work, week, after) {
        fills_more(week, crew_at(after, minute), work.role, minute)
          == (work.span.has(minute) and would_mend(week, work.newcomer(week), work.role, minute))
      }
    } by {
      mends_a_minute_by_joining(work, week, after, minute)
    }
  }
}

proof fn mends_a_minute_by_joining(work: ExtraWork, week: Week, after: Week, minute: Minute) {
  require week.is_valid(), work.fits(week), work.is_safe(week), is_taken(work, week, after)
  claim fills_more(week, crew_at(after, minute), work.role, minute)
    == (work.span.has(minute) and would_mend(week, work.newcomer(week), work.role, minute))

  spec crew = crew_at(week, minute)
  spec new_crew = crew_at(after, minute)
  safe_work_brings_someone_on_duty(work, week, minute)
  work_adds_one_person(work, week, after, minute)
  if week.needed.get(minute / 15) is some(needed) {
    if work.span.has(minute) {
      joins_as_if_last(week.staff, work.newcomer(week), crew, new_crew, needed, work.role)
    } else {
      best_headcounts_agree(week.staff, crew, needed, work.role)
    }
  }
}

proof fn safe_work_brings_someone_on_duty(work: ExtraWork, week: Week, minute: Minute) {
  require week.is_valid(), work.fits(week), work.is_safe(week)
  claim if work.span.has(minute) {
    not is_away(week, work.person, minute)
      and every post in crew_at(week, minute) { post.person != work.person }
  }
}

proof fn cover_has_best_headcount(week: Week, cover: Cover, role: RoleId, minute: Minute) {
  require is_true_cover(week, cover), cover.span.has(minute)
  require week.needed.get(minute / 15) is some(row) and role < row.size

  spec needed = week.needed[minute / 15]
  spec crew = crew_at(week, minute)
  claim is_best_headcount(week.staff, crew, needed, role, needed[role] - cover.missing[role])
  claim every count: Int {
    if is_best_headcount(week.staff, crew, needed, role, count) {
      count == needed[role] - cover.missing[role]
    }
  }

  best_headcounts_agree(week.staff, crew, needed, role)
}

pub proof fn shorter_work_is_safe(short: ExtraWork, long: ExtraWork, week: Week) {
  require week.is_valid(), short.fits(week), long.fits(week), short.ends_sooner(long)
  claim if long.is_safe(week) { short.is_safe(week) }

  prove every after: Week {
    if is_safely_taken(long, week, after) { short.is_safe(week) }
  } by {
    spec id = long.shift_id(week)
    spec sooner = Week { ..after, shifts: after.shifts.with_item_at(id, short.shift_in(week)) }
    shorter_shift_suits(sooner, after, id)
    rules_decide_safety(short, week, sooner)
  }
}

spec fn ExtraWork.ends_sooner(self, other: ExtraWork) -> Bool {
  self == ExtraWork { ..other, span: @span }
    and @span.start == other.span.start
    and @span.end <= other.span.end
}
