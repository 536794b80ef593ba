// When a role is short, and whether one more person at work would mend that.

import ./coverage { cover_from, planned_posts }
import ./posts { Post, assign, filled }
import ./span { Span, quarter_hour }
import ./tally { Tally }
import ./week { RoleId, Week }

// A quarter hour, or a part of one, during which a role is short and the same crew is at work.
pub type Gap { pub readonly span: Span, role: RoleId, crew: List<Post>, filled: Size }

// Returns the role's gaps inside the span. There are none outside the table of needs.
pub fn gaps_in(week: Week, role: RoleId, span: Span) -> List<Gap> {
  require role < week.role_count
  proved require week.is_valid()

  var gaps = List<Gap>(), minute = max(span.start, 0)
  while minute < min(span.end, week.horizon()) {
    cover = cover_from(week, minute)
    if cover.missing[role] > 0 {
      gaps.push(Gap {
        span: Span { start: minute, end: min(cover.span.end, span.end) },
        role,
        crew: planned_posts(week.shifts, minute),
        filled: filled(cover.posts, role),
      })
    }

    minute = cover.span.end
  }

  gaps
}

// Whether the role would have more people if the newcomer joined the crew, with that planned role.
pub fn Gap.is_mended_by(self, week: Week, newcomer: Post) -> Bool {
  if @crew.any(post => post.person == newcomer.person) { return false }
  posts = assign(week.staff, @crew + [newcomer], week.needed[@span.start / quarter_hour])
  filled(posts, @role) > @filled
}

// Marks the minutes between two times that are in a gap which the newcomer would mend.
pub fn mendable_minutes(week: Week, gaps: [Gap], newcomer: Post, from: Int, to: Int) -> Tally {
  require from <= to

  var marks = List.filled(to - from, false)
  for gap in gaps {
    (start, end) = (max(gap.span.start, from), min(gap.span.end, to))
    if start < end and gap.is_mended_by(week, newcomer) {
      for minute in start..end { marks[minute - from] = true }
    }
  }

  Tally(from, marks)
}
