// Every way to take a shift off its holder, cheapest first.

part costs_proof

import ./changes { Change, ChangeRefusal, is_between_holders, is_made, is_workable, with_change }
import ./hours { counted_minutes, pay_due, timesheet_of, wage_bill }
import ./span { Minute }
import ./week { PersonId, ShiftId, Week }

pub data Suggestion {
  change: Change,
  // How much the week's wages rise. It's negative for a saving.
  added_cents: Int,
}

pub fn suggestions_for(week: Week, id: ShiftId) -> List<Suggestion> fails ChangeRefusal {
  proved require week.is_valid()
  claim succeeds == week.has_own_shift(id)
  claim if succeeds {
    every offer in result { offer.change.shift == id and is_workable(week, offer.change) }
  }

  claim if succeeds { is_cheapest_first(result) }
  claim if succeeds {
    every offer in result { has_true_cost(week, offer) }
  }

  if not week.has_own_shift(id) { fail :not_this_week(id) }

  var offers = List<Suggestion>()
  for change in candidates(week, id) {
    invariant every offer in offers { has_true_cost(week, offer) }

    after = with_change(week, change) catch _ { continue }
    proof only_two_wages_change(change, week, after)
    offers.push(Suggestion {
      change,
      added_cents: pay_of_both(after, change) - pay_of_both(week, change),
    })
  }

  offers.sort_by_int(offer => offer.added_cents)
  offers
}

// The cost is how much the change adds to the total of everyone's timesheets.
pub spec fn has_true_cost(week: Week, offer: Suggestion) -> Bool {
  opaque
  any after: Week {
    is_made(offer.change, week, after) and offer.added_cents == wage_bill(after) - wage_bill(week)
  }
}

pub spec fn is_cheapest_first(offers: [Suggestion]) -> Bool {
  every i in 1..offers.size { offers[i - 1].added_cents <= offers[i].added_cents }
}

// Lists each person as a substitute and then each shift as a swap, which is the order for ties.
fn candidates(week: Week, id: ShiftId) -> List<Change> {
  claim every change in result { change.shift == id }

  from = week.shifts[id].person
  var changes = List.filled_by(week.staff.size, to => Change { shift: id, from, to })
  for other, shift in week.shifts {
    changes.push(Change { shift: id, from, to: shift.person, in_return: other })
  }

  changes
}

fn pay_of_both(week: Week, change: Change) -> Int {
  proved require week.is_valid()
  claim result == pay_due(week, change.from) + pay_due(week, change.to)

  timesheet_of(week, change.from).cents + timesheet_of(week, change.to).cents
}
