// When a role is short, and whether one more person on duty would mend that.

part gaps_proof

import ./coverage { Cover, cover_from, crew_at, is_true_cover, planned_posts }
import ./posts { Post, assign, best_headcounts_agree, filled, headcount, is_best_headcount }
import ./span { Span, quarter_hour }
import ./tally { Tally }
import ./week { RoleId, Week }

// A quarter hour, or a part of one, during which a role is short and the same crew is on duty.
pub type Gap { pub readonly span: Span, role: RoleId, crew: List<Post>, filled: Size }

// With this crew in place of the week's, the role has more people at that minute.
pub spec fn fills_more(week: Week, crew: [Post], role: RoleId, minute: Int) -> Bool {
  opaque
  needed = week.needed.get(minute / 15) else return false
  minute >= 0 and any old_count: Int {
    any new_count: Int {
      is_best_headcount(week.staff, crew_at(week, minute), needed, role, old_count)
        and is_best_headcount(week.staff, crew, needed, role, new_count)
        and new_count > old_count
    }
  }
}

// The newcomer isn't on duty at that minute, and the role would have more people if they were.
pub spec fn would_mend(week: Week, newcomer: Post, role: RoleId, minute: Int) -> Bool {
  opaque
  crew = crew_at(week, minute)
  (every post in crew { post.person != newcomer.person })
    and fills_more(week, crew + [newcomer], role, minute)
}

spec fn Gap.is_true_of(self, week: Week) -> Bool {
  opaque
  needed = week.needed.get(@span.start / 15) else return false
  @span.start >= 0
    and is_best_headcount(week.staff, @crew, needed, @role, @filled)
    and every minute in @span.start..@span.end {
      minute / 15 == @span.start / 15 and crew_at(week, minute) == @crew
    }
}

spec fn has_nothing_to_mend(week: Week, role: RoleId, minute: Int) -> Bool {
  every newcomer: Post { not would_mend(week, newcomer, role, minute) }
}

// The gaps are true ones inside the span, and take in each minute of it that anyone could mend.
pub spec fn are_all_gaps(week: Week, role: RoleId, span: Span, gaps: [Gap]) -> Bool {
  (every gap in gaps {
    gap.role == role
      and span.start <= gap.span.start
      and gap.span.end <= span.end
      and gap.is_true_of(week)
  })
    and every minute in span.start..span.end {
      has_nothing_to_mend(week, role, minute) or is_in_a_gap(gaps, minute)
    }
}

spec fn is_in_a_gap(gaps: [Gap], minute: Int) -> Bool {
  any gap in gaps { gap.span.start <= minute < gap.span.end }
}

// Returns the role's gaps inside the span. There are none outside the table of needs.
pub fn gaps_in(week: Week, role: RoleId, span: Span) -> List<Gap> {
  require role < week.role_count
  proved require week.is_valid()
  claim are_all_gaps(week, role, span, result)

  var gaps = List<Gap>(), minute = max(span.start, 0)
  while minute < min(span.end, week.horizon()) {
    cover = cover_from(week, minute)
    proof cover_settles_gap(week, cover, role)
    if cover.missing[role] > 0 {
      gaps.push(Gap {
        span: Span { start: minute, end: min(cover.span.end, span.end) },
        role,
        crew: planned_posts(week, minute),
        filled: filled(cover.posts, role),
      })
    }

    minute = cover.span.end
  }

  gaps
}

// Whether the role would have more people if the newcomer joined the crew, with that planned role.
pub fn Gap.is_mended_by(self, week: Week, newcomer: Post) -> Bool {
  proved require @is_true_of(week)
  claim every minute in @span.start..@span.end {
    would_mend(week, newcomer, @role, minute) == result
  }

  if @crew.any(post => post.person == newcomer.person) { return false }
  posts = assign(week.staff, @crew + [newcomer], week.needed[@span.start / quarter_hour])
  proof one_headcount_decides(week, self, newcomer, filled(posts, @role))
  filled(posts, @role) > @filled
}

pub spec fn is_mended_in(week: Week, gaps: [Gap], newcomer: Post, minute: Int) -> Bool {
  any gap in gaps {
    gap.span.start <= minute < gap.span.end and would_mend(week, newcomer, gap.role, minute)
  }
}

// Marks the minutes between two times that are in a gap which the newcomer would mend.
pub fn mendable_minutes(week: Week, gaps: [Gap], newcomer: Post, from: Int, to: Int) -> Tally {
  require from <= to
  proved require every gap in gaps { gap.is_true_of(week) }
  claim every minute in from..to {
    result.has(minute) == is_mended_in(week, gaps, newcomer, minute)
  }

  var marks = List.filled(to - from, false)
  for done, gap in gaps {
    invariant every minute in from..to {
      marks[minute - from] == is_mended_in(week, gaps[..done], newcomer, minute)
    }

    (start, end) = (max(gap.span.start, from), min(gap.span.end, to))
    if start < end and gap.is_mended_by(week, newcomer) {
      marks[start - from..end - from].fill(true)
    }
  }

  Tally(from, marks)
}
