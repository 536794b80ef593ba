// Turns the gaps in the coverage into a list of shortages.

part shortages_proof

import ./coverage { Cover, end_of, is_fully_staffed, is_true_coverage, run_until }
import ./span { Span }
import ./week { RoleId, Week }

pub data Shortage { role: RoleId, span: Span, missing: Int }

Shortage is Shown {
  fn text(self) -> Text {
    "role {@role} is {@missing} short from minute {@span.start} to {@span.end}"
  }
}

// Each shortage is a gap in the covers at every one of its minutes, and every gap is listed once.
pub spec fn lists_each_gap(covers: [Cover], shortages: [Shortage]) -> Bool {
  are_gaps(covers, shortages) and are_joined_and_in_order(shortages) and every role: RoleId {
    every minute in 0..end_of(covers) { is_listed(covers, shortages, role, minute) }
  }
}

// How many people the covers show a role to lack at one minute.
spec fn gap_at(covers: [Cover], role: RoleId, minute: Int) -> Int {
  opaque
  at = covers.find_where(cover => cover.span.start <= minute < cover.span.end) else return 0
  covers[at].missing.get(role) else 0
}

spec fn are_gaps(covers: [Cover], shortages: [Shortage]) -> Bool {
  every each in shortages {
    each.missing > 0 and every minute in each.span.start..each.span.end {
      gap_at(covers, each.role, minute) == each.missing
    }
  }
}

spec fn is_listed(covers: [Cover], shortages: [Shortage], role: RoleId, minute: Int) -> Bool {
  gap_at(covers, role, minute) == 0 or any each in shortages {
    each.role == role and each.span.start <= minute < each.span.end
  }
}

spec fn are_joined_and_in_order(shortages: [Shortage]) -> Bool {
  every i, later in shortages {
    every j in 0..i { may_precede(shortages[j], later) }
  }
}

// They go by time and then by role. Two for one role never overlap, and they only meet if the
// number who are missing changes there.
spec fn may_precede(first: Shortage, later: Shortage) -> Bool {
  if first.role == later.role {
    first.span.end < later.span.start
      or (first.span.end == later.span.start and first.missing != later.missing)
  } else {
    first.span.start < later.span.start
      or (first.span.start == later.span.start and first.role < later.role)
  }
}

// Joins each run of covers in which a role lacks the same number of people.
pub fn shortages_in(covers: [Cover]) -> List<Shortage> {
  proved require run_until(covers, end_of(covers))
  proved require every cover in covers {
    every missing in cover.missing { missing >= 0 }
  }

  claim lists_each_gap(covers, result)

  var shortages = List<Shortage>(), latest = Map<RoleId, Size>()
  for done, cover in covers {
    invariant is_listed_up_to(covers, shortages, 0, end_of(covers[..done]), 0)

    proof only_cover_of_its_minutes(covers, done)
    for role, missing in cover.missing {
      invariant are_latest(latest, shortages)
      invariant is_listed_up_to(covers, shortages, role, cover.span.start, cover.span.end)

      if missing == 0 { continue }
      if latest.get(role) is some(at)
          and shortages[at].span.end == cover.span.start
          and shortages[at].missing == missing {
        shortages[at].span = Span { start: shortages[at].span.start, end: cover.span.end }
      } else {
        latest[role] = shortages.size
        shortages.push(Shortage { role, span: cover.span, missing })
      }
    }
  }

  shortages
}
