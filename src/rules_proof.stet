// Why ending a shift sooner breaks none of its holder's rules.

part of rules

pub proof fn shorter_shift_suits(short: Week, long: Week, id: ShiftId) {
  require short.ends_sooner(long, id), suits_holder(long, id)
  claim suits_holder(short, id)

  spec holder = long.shifts[id].person
  if long.staff[holder].rest.longest_stretch is some(limit) {
    shorter_shift_stretches_no_more(short, long, id, limit)
  }
}
