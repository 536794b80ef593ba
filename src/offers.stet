// Everyone who could help with a shortage, starting with those who would mend the most.

part offers_proof

import ./extra_work { ExtraWork, is_taken, put_work }
import ./hours { pay_due, timesheet_of, wage_bill }
import ./openings { OfferRequest, Opening, Search, opening_of }
import ./week { Week }

pub data Offer {
  work: ExtraWork,
  // Only those inside the span that was asked about.
  mended_minutes: Int,
  // How much the week's wages rise.
  added_cents: Int,
}

// Why a request for offers makes no sense.
pub type OfferRefusal = unknown_role | shortest_above_longest

OfferRefusal is Shown {
  fn text(self) -> Text {
    match self {
      :unknown_role => "the request is for a role that doesn't exist"
      :shortest_above_longest => "the shortest call-in is longer than the longest shift"
    }
  }
}

pub spec fn OfferRefusal.is_true_of(self, week: Week, request: OfferRequest) -> Bool {
  match self {
    :unknown_role => request.role >= week.role_count
    :shortest_above_longest => request.shortest_call_in > request.longest_shift
  }
}

// Each opening with any work to consider has one offer, which is its best. They're in order.
pub spec fn lists_each_offer(week: Week, request: OfferRequest, offers: [Offer]) -> Bool {
  (every offer in offers { offer.is_true_of(week, request) })
    and (every work: ExtraWork {
      if request.considers(week, work) { has_offer_for(week, offers, opening_of(week, work)) }
    })
    and are_in_order(week, offers)
}

spec fn has_offer_for(week: Week, offers: [Offer], opening: Opening) -> Bool {
  any offer in offers { opening_of(week, offer.work) == opening }
}

spec fn Offer.is_true_of(self, week: Week, request: OfferRequest) -> Bool {
  opaque
  request.is_best(week, @work)
    and @mended_minutes == request.minutes_mended(week, @work)
    and has_cost(week, @work, @added_cents)
}

// The cost is how much the work adds to the total of everyone's timesheets.
spec fn has_cost(week: Week, work: ExtraWork, cents: Int) -> Bool {
  opaque
  any after: Week {
    is_taken(work, week, after) and cents == wage_bill(after) - wage_bill(week)
  }
}

// No opening is there twice. Those that mend more come first, and then the cheaper.
spec fn are_in_order(week: Week, offers: [Offer]) -> Bool {
  opaque
  every i, later in offers {
    every j in 0..i {
      tie_order(week, offers[j]) != tie_order(week, later) and comes_before(week, offers[j], later)
    }
  }
}

spec fn comes_before(week: Week, a: Offer, b: Offer) -> Bool {
  if a.mended_minutes != b.mended_minutes { return a.mended_minutes > b.mended_minutes }
  if a.added_cents != b.added_cents { return a.added_cents < b.added_cents }
  tie_order(week, a) < tie_order(week, b)
}

spec fn tie_order(week: Week, offer: Offer) -> Int {
  opaque
  position_of(week, opening_of(week, offer.work))
}

// Lengthened shifts go in shift order, with coming early first, and then call-ins in staff order.
spec fn position_of(week: Week, opening: Opening) -> Int {
  match opening {
    :early_start(id) => 2 * id
    :late_finish(id) => 2 * id + 1
    :call_in(person) => 2 * week.shifts.size + person
  }
}

pub fn offers_for(week: Week, request: OfferRequest) -> List<Offer> fails OfferRefusal {
  proved require week.is_valid()
  claim succeeds
    == (request.role < week.role_count and request.shortest_call_in <= request.longest_shift)
  claim if fails refusal { refusal.is_true_of(week, request) }
  claim if succeeds { lists_each_offer(week, request, result) }

  if request.role >= week.role_count { fail :unknown_role }
  if request.shortest_call_in > request.longest_shift { fail :shortest_above_longest }

  search = Search(week, request)
  var offers = List<Offer>(), trial = copy week
  for tried, opening in openings_in(week) {
    invariant trial == week
    invariant every offer in offers {
      tie_order(week, offer) < tried and offer.is_true_of(week, request)
    }

    invariant every each: Opening {
      if position_of(week, each) < tried and each.is_in(week) and request.has_work_in(week, each) {
        has_offer_for(week, offers, each)
      }
    }

    if opening is :early_start(id) | :late_finish(id) and not week.has_own_shift(id) { continue }
    best = search.best_in(edit trial, opening) else continue
    offers.push(Offer {
      work: best.work,
      mended_minutes: best.mended_minutes,
      added_cents: cost_of(week, best.work),
    })
  }

  best_first(offers, proof_only(week))
}

// Lists them in the order for ties.
fn openings_in(week: Week) -> List<Opening> {
  claim every at, opening in result { position_of(week, opening) == at }
  claim every opening in result {
    if opening is :call_in(person) { person < week.staff.size }
  }

  claim every opening: Opening {
    if opening.is_in(week) { result.get(position_of(week, opening)) == opening }
  }

  lengthened = List.filled_by(2 * week.shifts.size, at => {
    if at % 2 == 0 { Opening.early_start(at / 2) } else { Opening.late_finish(at / 2) }
  })

  lengthened + List.filled_by(week.staff.size, person => Opening.call_in(person))
}

fn cost_of(week: Week, work: ExtraWork) -> Int {
  proved require week.is_valid() and work.fits(week) and work.is_safe(week)
  claim has_cost(week, work, result)

  var after = copy week
  _ = put_work(edit after, work)
  proof only_one_wage_changes(work, week, after)
  timesheet_of(after, work.person).cents - timesheet_of(week, work.person).cents
}

// The sort is stable, so ties stay in the order of their openings.
fn best_first(offers: [Offer], week: ProofOnly<Week>) -> List<Offer> {
  proved require every i, later in offers {
    every j in 0..i { tie_order(week, offers[j]) < tie_order(week, later) }
  }

  claim is_permutation(result, offers) and are_in_order(week, result)

  offers.sorted_by(offer => (-offer.mended_minutes, offer.added_cents))
}
