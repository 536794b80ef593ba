// Why one person's pay is all that extra work does to the wage bill.

part of offers

proof fn only_one_wage_changes(work: ExtraWork, before: Week, after: Week) {
  require work.fits(before), is_taken(work, before, after)
  claim wage_bill(after) - wage_bill(before)
    == pay_due(after, work.person) - pay_due(before, work.person)

  sum_differs_at(
    range_list(0, before.staff.size),
    work.person,
    person => pay_due(after, person),
    person => pay_due(before, person),
  )
}
