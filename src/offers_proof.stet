// Why the openings take in all of the work, and one person's pay is all that it costs.

part of offers

proof fn work_has_an_opening(week: Week, request: OfferRequest) {
  claim every work: ExtraWork {
    if request.considers(week, work) {
      opening_of(week, work).is_in(week) and request.has_work_in(week, opening_of(week, work))
    }
  }
}

proof fn only_one_wage_changes(work: ExtraWork, before: Week, after: Week) {
  require work.fits(before), is_taken(work, before, after)
  claim wage_bill(after) - wage_bill(before)
    == pay_due(after, work.person) - pay_due(before, work.person)

  prove every person in 0..before.staff.size {
    person == work.person or pay_due(after, person) == pay_due(before, person)
  }

  sum_differs_at(
    range_list(0, before.staff.size),
    work.person,
    person => pay_due(after, person),
    person => pay_due(before, person),
  )
}
