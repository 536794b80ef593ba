// Only the shifts that move are judged, and the model does the same. This looks at the whole week
// afterward, as a manager would.

import random
import /rota { Rota }
import /src/week { ShiftId }
import ./model
import ./random_week { random_request, random_tiring_week, random_week }

fn in_breach(rota: Rota) -> Set<ShiftId> { Set.of(rota.breaches().map(breach => breach.shift)) }

test "no suggestion or break puts any shift in breach, as one follows another" (seed: u64) {
  var rng = random.new(seed), week = random_week(seed)

  // Doubles are allowed, so that one shift often runs on into another.
  for edit person in week.staff {
    person.rest.between_shifts = 0
    person.rest.longest_stretch = u32(60 + rng.below(90))
  }

  var rota = Rota(week)
  for id in 0..week.shifts.size {
    if not model.is_this_week(week, id) { continue }
    before_change = in_breach(rota)
    if rng.choice(rota.suggestions(id)) is some(chosen) { rota.apply(chosen.change) }
    before_break = in_breach(rota)
    expect before_change.has_all(before_break)

    if rng.choice(rota.break_times(id, 15)) is some(time) { rota.add_break(id, time.span) }
    expect before_break.has_all(in_breach(rota))
  }
}

test "extra work puts no shift in breach, even one that it runs into" (seed: u64) {
  var rng = random.new(seed), week = random_week(seed)
  for edit person in week.staff {
    person.rest.between_shifts = 0
    person.rest.longest_stretch = u32(60 + rng.below(90))
  }

  var rota = Rota(week)
  for _ in 0..20 {
    before = in_breach(rota)
    offer = rng.choice(rota.offers(random_request(edit rng))) else continue
    rota.add_extra_work(offer.work)
    expect before.has_all(in_breach(rota))
  }
}

test "the week's breaks leave no role shorter, and put no shift in breach" (seed: u64) {
  before = Rota(random_tiring_week(seed))
  var after = copy before
  _ = after.add_needed_breaks(30)
  expect after.shortages() == before.shortages()
  expect in_breach(before).has_all(in_breach(after))
}

// With one shift each, no break can shorten the stretches of another shift.
test "the week's breaks skip nobody who could still have one that puts them right" (seed: u64) {
  var week = random_tiring_week(seed)
  week.staff = week.shifts.map(shift => week.staff[shift.person])
  for id in 0..week.shifts.size { week.shifts[id].person = id }

  var rota = Rota(week)
  for id in rota.add_needed_breaks(30).still_too_long {
    limit = week.staff[id].rest.longest_stretch else panic("the shift goes too long")
    expect rota.break_times(id, 30).all(time => time.longest_stretch > limit)
  }
}
