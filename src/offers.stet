// Everyone who could help with a shortage, starting with those who would mend the most.

import ./extra_work { ExtraWork, put_work }
import ./hours { timesheet_of }
import ./openings { OfferRequest, Opening, Search }
import ./week { Week }

pub data Offer {
  work: ExtraWork,
  // Only those inside the span that was asked about.
  mended_minutes: Int,
  // How much the week's wages rise.
  added_cents: Int,
}

// Why a request for offers makes no sense.
pub type OfferRefusal = unknown_role | shortest_above_longest

OfferRefusal is Shown {
  fn text(self) -> Text {
    match self {
      :unknown_role => "the request is for a role that doesn't exist"
      :shortest_above_longest => "the shortest call-in is longer than the longest shift"
    }
  }
}

pub fn offers_for(week: Week, request: OfferRequest) -> List<Offer> fails OfferRefusal {
  proved require week.is_valid()

  if request.role >= week.role_count { fail :unknown_role }
  if request.shortest_call_in > request.longest_shift { fail :shortest_above_longest }

  search = Search(week, request)
  var offers = List<Offer>(), trial = copy week
  for opening in openings_in(week) {
    best = search.best_in(edit trial, opening) else continue
    offers.push(Offer {
      work: best.work,
      mended_minutes: best.mended_minutes,
      added_cents: cost_of(week, best.work),
    })
  }

  offers.sorted_by(offer => (-offer.mended_minutes, offer.added_cents))
}

// Lists them in the order for ties, which the stable sort keeps.
fn openings_in(week: Week) -> List<Opening> {
  var openings = List<Opening>()
  for id, shift in week.shifts {
    if week.owns(shift) { openings.extend([:early_start(id), :late_finish(id)]) }
  }

  for person in 0..week.staff.size { openings.push(:call_in(person)) }
  openings
}

fn cost_of(week: Week, work: ExtraWork) -> Int {
  var after = copy week
  _ = put_work(edit after, work)
  timesheet_of(after, work.person).cents - timesheet_of(week, work.person).cents
}
