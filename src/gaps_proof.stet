// Why sharing out the roles once settles every minute of a gap.

part of gaps

proof fn cover_settles_gap(week: Week, cover: Cover, role: RoleId) {
  spec start = cover.span.start

  require is_true_cover(week, cover), start >= 0
  require week.needed.get(start / 15) is some(needed) and role < needed.size
  require every later in start..cover.span.end {
    later / 15 == start / 15 and crew_at(week, later) == crew_at(week, start)
  }

  spec crew = crew_at(week, start)
  claim is_best_headcount(
    week.staff,
    crew,
    week.needed[start / 15],
    role,
    headcount(cover.posts, role),
  )
  claim every minute in start..cover.span.end {
    cover.missing[role] > 0 or has_nothing_to_mend(week, role, minute)
  }

  if cover.missing[role] <= 0 {
    prove every minute in start..cover.span.end { has_nothing_to_mend(week, role, minute) } by {
      full_role_gains_nobody(week, role, minute, week.needed[start / 15])
    }
  }
}

proof fn full_role_gains_nobody(week: Week, role: RoleId, minute: Int, needed: [Size]) {
  require 0 <= minute / 15 < week.needed.size,
    needed == week.needed[minute / 15],
    role < needed.size

  spec crew = crew_at(week, minute)

  require is_best_headcount(week.staff, crew, needed, role, needed[role])

  claim has_nothing_to_mend(week, role, minute)

  best_headcounts_agree(week.staff, crew, needed, role)
}

proof fn one_headcount_decides(week: Week, gap: Gap, newcomer: Post, count: Size) {
  require gap.is_true_of(week)

  spec needed = week.needed[gap.span.start / 15]

  require is_best_headcount(week.staff, gap.crew + [newcomer], needed, gap.role, count)

  claim every minute in gap.span.start..gap.span.end {
    fills_more(week, gap.crew + [newcomer], gap.role, minute) == (count > gap.filled)
  }

  best_headcounts_agree(week.staff, gap.crew, needed, gap.role)
  best_headcounts_agree(week.staff, gap.crew + [newcomer], needed, gap.role)
}
