// Why going through the covers in order lists each gap once.

part of shortages

// The roles before `done` are listed up to the minute `to`, and the others up to `from`.
spec fn is_listed_up_to(
  covers: [Cover],
  shortages: [Shortage],
  done: Int,
  from: Int,
  to: Int,
) -> Bool {
  are_gaps(covers, shortages)
    and are_joined_and_in_order(shortages)
    and (every each in shortages {
      if each.role < done {
        each.span.start <= from and each.span.end <= to
      } else {
        each.span.end <= from
      }
    })
    and every role: RoleId {
      end = if role < done { to } else { from }
      every minute in 0..end { is_listed(covers, shortages, role, minute) }
    }
}

spec fn are_latest(latest: Map<RoleId, Size>, shortages: [Shortage]) -> Bool {
  (every role, at in latest { at < shortages.size and shortages[at].role == role })
    and every i, each in shortages { latest.get(each.role) is some(at) and i <= at }
}

pub proof fn no_gaps_is_fully_staffed(week: Week, covers: [Cover], shortages: [Shortage]) {
  require is_true_coverage(week, covers), lists_each_gap(covers, shortages)
  claim every minute in 0..week.horizon() {
    if shortages.is_empty() { is_fully_staffed(week, minute) }
  } by {
    prove covers.size > 0 and minute < covers[covers.size - 1].span.end
    if covers.find_where(cover => minute < cover.span.end) is some(at) {
      only_cover_of_its_minutes(covers, at)
      prove covers[at].span.has(minute)
      prove every role, missing in covers[at].missing {
        gap_at(covers, role, minute) == missing == 0
      }
    }
  }
}

proof fn only_cover_of_its_minutes(covers: [Cover], at: Int) {
  require run_until(covers, end_of(covers)), 0 <= at < covers.size

  spec cover = covers[at]
  claim cover.span.start == end_of(covers[..at]) >= 0
  claim every minute in cover.span.start..cover.span.end {
    every role: RoleId {
      gap_at(covers, role, minute) == (cover.missing.get(role) else 0)
    }
  }

  earlier_covers_have_ended(covers, at)
}

proof fn earlier_covers_have_ended(covers: [Cover], at: Int) {
  require run_until(covers, end_of(covers)), 0 <= at < covers.size
  claim covers[at].span.start >= 0
  claim every earlier in 0..at { covers[earlier].span.end <= covers[at].span.start }

  if at > 0 { earlier_covers_have_ended(covers, at - 1) }
}
