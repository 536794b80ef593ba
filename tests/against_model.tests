import random
import /rota { Rota }
import /src/changes { Change }
import /src/extra_work { ExtraWork }
import /src/offers { Offer }
import /src/span { Span }
import /src/suggestions { Suggestion }
import /src/week { Week }
import ./model
import ./random_week {
  random_extra_work, random_named_shift, random_request, random_rush, random_tiring_week,
  random_week,
}

fn expect_best_coverage(week: Week) {
  for cover in Rota(week).coverage() {
    minute = cover.span.start
    expect model.outcome_of(week, minute, cover.posts) == model.best_outcome(week, minute)
  }
}

test "coverage goes by places, then planned roles, then earlier roles, all week" (seed: u64) {
  expect_best_coverage(random_week(seed))
}

test "no way to share out the roles in a rush is better than coverage's" (seed: u64) {
  var rng = random.new(seed)
  for _ in 0..100 { expect_best_coverage(random_rush(edit rng)) }
}

test "each minute's shortages are the model's, and are listed once" (seed: u64) {
  week = random_week(seed)
  shortages = Rota(week).shortages()
  for minute in 0..week.needed.size * 15 {
    for role, missing in model.missing_at(week, minute) {
      listed =
        shortages.filter(each => each.role == role and each.span.start <= minute < each.span.end)
      expect listed.size == Int(missing > 0) and listed.sum(each => each.missing) == missing
    }
  }

  expect shortages.map(each => (each.span.start, each.role)).is_sorted()
}

test "minutes and pay are the model's" (seed: u64) {
  week = random_week(seed)
  for person, sheet in Rota(week).timesheets() {
    expect (sheet.minutes, sheet.cents) == model.timesheet(week, person)
  }
}

test "the safe break times are the model's" (seed: u64) {
  week = random_week(seed)
  rota = Rota(week)
  minutes = u32(10 + seed % 5 * 5)
  for id in 0..week.shifts.size {
    if model.is_this_week(week, id) {
      times = rota.break_times(id, minutes)
      expect times.map(time => (time.longest_stretch, Int(time.span.start)))
        == model.break_times(week, id, minutes)
      expect times.all(time => time.span.end - time.span.start == minutes)
    } else {
      expect rota.break_times(id, minutes) fails :not_this_week(_)
    }
  }
}

test "the shifts that break a rule are the model's" (seed: u64) {
  week = random_week(seed)
  listed = Rota(week).breaches().map(breach => breach.shift)
  for id in 0..week.shifts.size {
    expect listed.has(id) == (model.is_this_week(week, id) and not model.suits_holder(week, id))
  }
}

// Asks about each shift in turn and takes one of its suggestions. Returns them all.
fn rearrange(seed: u64) -> List<Suggestion> {
  var week = random_week(seed), rota = Rota(week), suggested = List<Suggestion>()
  for id in 0..week.shifts.size {
    if not model.is_this_week(week, id) { continue }
    suggestions = rota.suggestions(id)
    expect suggestions == model.suggestions(week, id)
    if suggestions.is_empty() { continue }

    change = suggestions[id % suggestions.size].change
    rota.apply(change)
    week = model.changed(week, change)
    expect rota.to_week() == week
    suggested.extend(suggestions)
  }

  suggested
}

test "the suggestions are the model's, as one change follows another" (seed: u64) {
  _ = rearrange(seed)
}

test "the random weeks have plenty of workable substitutes and swaps to compare" {
  var suggested = List<Suggestion>()
  for seed in 0..60 { suggested.extend(rearrange(u64(seed))) }
  expect suggested.count(each => each.change.in_return is none) >= 30
  expect suggested.count(each => each.change.in_return is not none) >= 30
}

fn accepts_change(edit rota: Rota, change: Change) -> Bool {
  rota.apply(change) catch _ { return false }
  true
}

test "any change is answered as the model says, even one that names nobody" (seed: u64) {
  var rng = random.new(seed), week = random_week(seed), rota = Rota(week)
  for _ in 0..200 {
    people = week.staff.size + 1
    shift = random_named_shift(edit rng, week)
    var change = Change { shift, from: rng.below(people), to: rng.below(people) }
    if rng.below(2) == 0 { change.in_return = random_named_shift(edit rng, week) }
    is_workable = model.is_workable(week, change)
    expect accepts_change(edit rota, change) == is_workable
    if is_workable { week = model.changed(week, change) }
    expect rota.to_week() == week
  }
}

fn accepts_break(edit rota: Rota, id: Size, pause: Span) -> Bool {
  rota.add_break(id, pause) catch _ { return false }
  true
}

test "a break at any minute is answered as the model says, as one follows another" (seed: u64) {
  var rng = random.new(seed), week = random_week(seed), rota = Rota(week)
  for _ in 0..200 {
    id = rng.below(week.shifts.size + 1)
    start = rng.below(540) - 60
    pause = Span { start, end: start + 1 + rng.below(30) }
    is_safe = model.is_safe_break(week, id, pause)
    expect accepts_break(edit rota, id, pause) == is_safe
    if is_safe { week.shifts[id].breaks.push(pause) }
    expect rota.to_week() == week
  }
}

test "the week's breaks are the model's, as one call follows another" (seed: u64) {
  var week = random_tiring_week(seed), rota = Rota(week)
  for minutes in [u32(10 + seed % 5 * 5), 30] {
    (after, report) = model.with_needed_breaks(week, minutes)
    expect rota.add_needed_breaks(minutes) == report
    expect rota.to_week() == after
    week = after
  }
}

test "the tiring weeks have plenty of breaks, clashes and shifts that another's break puts right" {
  var added = 0, clashes = 0, put_right = 0
  for seed in 0..200 {
    week = random_tiring_week(u64(seed))
    var rota = Rota(week)
    report = rota.add_needed_breaks(30)
    added += report.added.size
    for id in 0..week.shifts.size {
      if not model.goes_too_long(week, id) or report.added.any(each => each.shift == id) {
        continue
      }

      if not report.still_too_long.has(id) {
        put_right += 1
      } else if Rota(week).break_times(id, 30).first() is some(time) {
        clashes += Int(not model.is_safe_break(rota.to_week(), id, time.span))
      }
    }
  }

  expect added >= 100 and clashes >= 10 and put_right >= 10
}

fn accepts_extra_work(edit rota: Rota, work: ExtraWork) -> Bool {
  rota.add_extra_work(work) catch _ { return false }
  true
}

test "extra work at any minute is answered as the model says, as one follows another" (seed: u64) {
  var rng = random.new(seed), week = random_week(seed), rota = Rota(week)
  for _ in 0..100 {
    work = random_extra_work(edit rng, week)
    after = model.with_extra_work(week, work)
    expect accepts_extra_work(edit rota, work) == (after is not none)
    week = after else week
    expect rota.to_week() == week
  }
}

// Asks for offers a few times, and takes one each time. Returns all that were offered.
fn fill_gaps(seed: u64) -> List<Offer> {
  var rng = random.new(seed), rota = Rota(random_week(seed)), offered = List<Offer>()
  for _ in 0..3 {
    (week, request) = (rota.to_week(), random_request(edit rng))
    offers = rota.offers(request)
    expect offers == model.offers(week, request)

    offer = rng.choice(offers) else continue
    rota.add_extra_work(offer.work)
    expect rota.to_week() == model.with_extra_work(week, offer.work)
    offered.extend(offers)
  }

  offered
}

test "the offers of extra work are the model's, as one follows another" (seed: u64) {
  _ = fill_gaps(seed)
}

test "the random weeks have plenty of lengthened shifts and call-ins to compare" {
  var offered = List<Offer>()
  for seed in 0..60 { offered.extend(fill_gaps(u64(seed))) }
  expect offered.count(offer => offer.work.lengthens is none) >= 30
  expect offered.count(offer => offer.work.lengthens is not none) >= 30
}
