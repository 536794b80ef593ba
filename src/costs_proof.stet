// Why the pay of two people is all that a change does to the wage bill.

part of suggestions

spec fn pay_rise(before: Week, after: Week, person: Int) -> Int {
  pay_due(after, person) - pay_due(before, person)
}

proof fn only_two_wages_change(change: Change, before: Week, after: Week) {
  require is_between_holders(before, change), is_made(change, before, after)
  require change.from < before.staff.size, change.to < before.staff.size
  claim wage_bill(after) - wage_bill(before)
    == pay_rise(before, after, change.from) + pay_rise(before, after, change.to)

  rises_add_up(change, before, after, before.staff.size)
}

proof fn rises_add_up(change: Change, before: Week, after: Week, count: Int) {
  require change.from != change.to
  require every person in 0..count {
    person == change.from or person == change.to or pay_rise(before, after, person) == 0
  }

  claim range_list(0, count).sum(person => pay_due(after, person))
      - range_list(0, count).sum(person => pay_due(before, person))
    == (if change.from < count { pay_rise(before, after, change.from) } else { 0 })
      + (if change.to < count { pay_rise(before, after, change.to) } else { 0 })

  if count > 0 { rises_add_up(change, before, after, count - 1) }
}
