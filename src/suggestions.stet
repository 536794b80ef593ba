// Every way to take a shift off its holder, cheapest first.

part costs_proof

import ./changes {
  Change, ChangeRefusal, NamedShift, is_between_holders, is_made, is_workable, with_change,
}
import ./hours { pay_due, timesheet_of, wage_bill }
import ./week { ShiftId, Week }

pub data Suggestion {
  change: Change,
  // How much the week's wages rise. It's negative for a saving.
  added_cents: Int,
}

// These are exactly the workable changes for the shift, once each and with their true costs.
pub spec fn lists_each_workable_change(week: Week, id: ShiftId, suggestions: [Suggestion]) -> Bool {
  (every suggestion in suggestions {
    is_wanted(week, id, suggestion.change) and has_true_cost(week, suggestion)
  })
    and (every change: Change {
      if is_wanted(week, id, change) {
        any suggestion in suggestions { suggestion.change == change }
      }
    })
    and every i, later in suggestions {
      every j in 0..i {
        suggestions[j].change != later.change and comes_before(suggestions[j], later)
      }
    }
}

spec fn is_wanted(week: Week, id: ShiftId, change: Change) -> Bool {
  change.shift.id == id and is_workable(week, change)
}

// The cost is how much the change adds to the total of everyone's timesheets.
spec fn has_true_cost(week: Week, suggestion: Suggestion) -> Bool {
  opaque
  any after: Week {
    is_made(suggestion.change, week, after)
      and suggestion.added_cents == wage_bill(after) - wage_bill(week)
  }
}

// The cheaper comes first. Ties go to substitutes in staff order, and then to swaps in shift order.
spec fn comes_before(a: Suggestion, b: Suggestion) -> Bool {
  if a.added_cents != b.added_cents { return a.added_cents < b.added_cents }
  match (a.change.in_return, b.change.in_return) {
    (none, none) => a.change.to < b.change.to
    (none, some(_)) => true
    (some(_), none) => false
    (some(first), some(second)) => first.id < second.id
  }
}

pub fn suggestions_for(week: Week, id: ShiftId) -> List<Suggestion> fails ChangeRefusal {
  proved require week.is_valid()
  claim succeeds == week.has_own_shift(id)
  claim if succeeds { lists_each_workable_change(week, id, result) }

  if not week.has_own_shift(id) { fail :not_this_week(id) }

  var suggestions = List<Suggestion>()
  for tried, change in candidates(week, id) {
    invariant every suggestion in suggestions {
      position_of(week, suggestion.change) < tried
        and is_wanted(week, id, suggestion.change)
        and has_true_cost(week, suggestion)
    }

    invariant every i, later in suggestions {
      every j in 0..i {
        position_of(week, suggestions[j].change) < position_of(week, later.change)
      }
    }

    invariant every each: Change {
      if position_of(week, each) < tried and is_wanted(week, id, each) {
        any suggestion in suggestions { suggestion.change == each }
      }
    }

    after = with_change(week, change) catch _ { continue }
    proof only_two_wages_change(change, week, after)
    suggestions.push(Suggestion {
      change,
      added_cents: pay_of_both(after, change) - pay_of_both(week, change),
    })
  }

  suggestions.sort_by_int(suggestion => suggestion.added_cents)

  // The sort is stable. Saying so here keeps the search short.
  prove every i, later in suggestions {
    every j in 0..i {
      suggestions[j].added_cents != later.added_cents
        or position_of(week, suggestions[j].change) < position_of(week, later.change)
    }
  }

  suggestions
}

// Where a change is among the candidates.
spec fn position_of(week: Week, change: Change) -> Int {
  if change.in_return is some(other) { week.staff.size + other.id } else { change.to }
}

// Lists each person as a substitute and then each shift as a swap, which is the order for ties.
fn candidates(week: Week, id: ShiftId) -> List<Change> {
  claim every at, change in result { change.shift.id == id and position_of(week, change) == at }
  claim every change: Change {
    if is_wanted(week, id, change) { result.get(position_of(week, change)) == change }
  }

  from = week.shifts[id].person
  shift = NamedShift { id, span: week.shifts[id].span }
  var changes = List.filled_by(week.staff.size, to => Change { shift, from, to })
  for other_id, other in week.shifts {
    in_return = NamedShift { id: other_id, span: other.span }
    changes.push(Change { shift, from, to: other.person, in_return })
  }

  changes
}

fn pay_of_both(week: Week, change: Change) -> Int {
  proved require week.is_valid()
  claim result == pay_due(week, change.from) + pay_due(week, change.to)

  timesheet_of(week, change.from).cents + timesheet_of(week, change.to).cents
}
