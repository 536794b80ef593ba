// A slow, plain version of the rules, which looks at every minute and tries every way to share out
// the roles. It uses the library's records and must never call its functions.

import /src/changes { Change, NamedShift }
import /src/extra_work { ExtraWork }
import /src/needed_breaks { AddedBreak, BreakReport }
import /src/offers { Offer }
import /src/openings { OfferRequest }
import /src/posts { Post }
import /src/span { Span }
import /src/suggestions { Suggestion }
import /src/week { Shift, Week }

fn is_in(spans: [Span], minute: Int) -> Bool { spans.any(span => span.start <= minute < span.end) }

fn is_working(shift: Shift, minute: Int) -> Bool {
  is_in([shift.span], minute) and not is_in(shift.breaks, minute)
}

// A shift is no cover during its holder's time off, unless it's one of those that are being
// altered.
fn is_cover(week: Week, id: Size, minute: Int, altered: [Size]) -> Bool {
  shift = week.shifts[id]
  is_working(shift, minute)
    and (altered.has(id) or not is_in(week.staff[shift.person].time_off, minute))
}

// What comes of one way to share out the roles. The greatest is the best, so the fields are in
// order of importance.
pub data Outcome { places: Int, in_planned_role: Int, places_by_role: List<Int> }

Outcome is Ordered

pub fn best_outcome(week: Week, minute: Int, altered: [Size] = []) -> Outcome {
  needed = week.needed[minute / 15]
  idle = Outcome { places: 0, in_planned_role: 0, places_by_role: List.filled(needed.size, 0) }
  var outcomes = Set.of([idle])
  for id, shift in week.shifts {
    if not is_cover(week, id, minute, altered) { continue }
    for outcome in outcomes.keys() {
      for role in week.staff[shift.person].skills {
        if outcome.places_by_role[role] == needed[role] { continue }
        var more = copy outcome
        more.places += 1
        more.in_planned_role += Int(shift.role == role)
        more.places_by_role[role] += 1
        outcomes.add(more)
      }
    }
  }

  outcomes.keys().max() else panic("leaving everyone spare is always a way")
}

pub fn missing_at(week: Week, minute: Int, altered: [Size] = []) -> List<Int> {
  needed = week.needed[minute / 15]
  best = best_outcome(week, minute, altered)
  List.filled_by(needed.size, role => needed[role] - best.places_by_role[role])
}

pub fn outcome_of(week: Week, minute: Int, posts: [Post]) -> Outcome {
  filled = posts.filter(post => post.role is not none)
  worked = week.shifts.filter(shift => is_working(shift, minute))
  Outcome {
    places: filled.size,
    in_planned_role: filled.count(post => {
      worked.any(shift => shift.person == post.person and shift.role == post.role)
    }),
    places_by_role: List.filled_by(week.role_count, role => posts.count(post => post.role == role)),
  }
}

// Returns the person's minutes of work, and their pay in cents.
pub fn timesheet(week: Week, person: Int) -> (Int, Int) {
  own = week.shifts.filter(shift => shift.person == person and 0 <= shift.span.start < week.end)
  wage = week.staff[person].wage
  var minutes = 0, sixtieths = 0
  for minute in 0..week.needed.size * 15 {
    if not own.any(shift => is_working(shift, minute)) { continue }
    minutes += 1
    sixtieths += match wage.overtime {
      some(overtime) if minutes > overtime.after_minutes => overtime.hourly_cents
      else => wage.hourly_cents
    }
  }

  (minutes, sixtieths / 60 + Int(sixtieths % 60 >= 30))
}

// Whether some role is shorter at some minute of these spans, outside which the weeks don't differ.
fn is_shorter(before: Week, after: Week, spans: [Span], altered: [Size] = []) -> Bool {
  for span in spans {
    for minute in span.start..span.end {
      was = missing_at(before, minute, altered)
      for role, missing in missing_at(after, minute, altered) {
        if missing > was[role] { return true }
      }
    }
  }

  false
}

pub fn is_this_week(week: Week, id: Int) -> Bool {
  id < week.shifts.size and 0 <= week.shifts[id].span.start < week.end
}

fn has_started(week: Week, span: Span) -> Bool { week.now is some(now) and now > span.start }

// Follows the holder through all of their shifts with a stopwatch, which a proper break resets.
// Returns the lengths of the stretches that the shift is part of, longest first.
fn stretches(week: Week, id: Int) -> List<Int> {
  shift = week.shifts[id]
  least = week.staff[shift.person].rest.shortest_break
  own = week.shifts.filter(other => other.person == shift.person)
  first = own.map(other => other.span.start).min() else panic("they have this shift")
  last = own.map(other => other.span.end).max() else panic("they have this shift")
  var lengths_by_start = Map<Int, Int>(), began: Int? = none, minutes_off = 0
  for minute in first..last {
    if not own.any(other => is_working(other, minute)) {
      minutes_off += 1
      if minutes_off >= least { began = none }
      continue
    }

    since = began else minute
    (began, minutes_off) = (since, 0)
    if since < shift.span.end and minute >= shift.span.start {
      lengths_by_start[since] = minute + 1 - since
    }
  }

  lengths_by_start.values().sorted().reversed()
}

pub fn is_safe_break(week: Week, id: Int, pause: Span) -> Bool {
  if not is_this_week(week, id) or has_started(week, pause) { return false }
  shift = week.shifts[id]
  if pause.start <= shift.span.start or pause.end >= shift.span.end { return false }
  if any minute in pause.start..pause.end { not is_working(shift, minute) } { return false }
  var after = copy week
  after.shifts[id].breaks.push(pause)
  not is_shorter(week, after, [pause], altered: [id])
}

// Returns the longest stretch and the start of each safe break, in order.
pub fn break_times(week: Week, id: Int, minutes: Int) -> List<(Int, Int)> {
  shift = week.shifts[id]
  var times = List<(List<Int>, Int)>()
  for start in shift.span.start + 1..shift.span.end {
    pause = Span { start, end: start + minutes }
    if start % 15 != 0 or not is_safe_break(week, id, pause) { continue }
    var after = copy week
    after.shifts[id].breaks.push(pause)

    // A stretch that isn't there counts as zero, and a shift has no more of them than minutes.
    var lengths = stretches(after, id)
    lengths.grow_to(shift.span.end - shift.span.start, 0)
    times.push((lengths, start))
  }

  times.sorted().map(((lengths, start)) => (lengths[0], start))
}

pub fn goes_too_long(week: Week, id: Int) -> Bool {
  limit = week.staff[week.shifts[id].person].rest.longest_stretch else return false
  is_this_week(week, id) and stretches(week, id).any(length => length > limit)
}

// Each shift's break times are looked up at its turn, with the earlier shifts' breaks in.
pub fn with_needed_breaks(before: Week, minutes: Int) -> (Week, BreakReport) {
  var week = copy before, report = BreakReport { added: [], still_too_long: [] }
  for shift in 0..before.shifts.size {
    if not goes_too_long(week, shift) { continue }
    (_, start) = break_times(week, shift, minutes).first() else continue
    span = Span { start, end: start + minutes }
    var after = copy week
    after.shifts[shift].breaks.push(span)
    if goes_too_long(after, shift) { continue }
    week = after
    report.added.push(AddedBreak { shift, span })
  }

  for id in 0..week.shifts.size {
    if goes_too_long(week, id) { report.still_too_long.push(id) }
  }

  (week, report)
}

pub fn suits_holder(week: Week, id: Int) -> Bool {
  shift = week.shifts[id]
  person = week.staff[shift.person]
  for minute in shift.span.start..shift.span.end {
    if not is_working(shift, minute) { continue }
    if not is_in(person.available, minute) or is_in(person.time_off, minute) { return false }
  }

  rest = person.rest.between_shifts
  for other_id, other in week.shifts {
    if other_id == id or other.person != shift.person { continue }
    for minute in shift.span.start - rest..shift.span.end + rest {
      if is_in([other.span], minute) { return false }
    }
  }

  if person.rest.longest_stretch is some(limit)
      and stretches(week, id).any(length => length > limit) {
    return false
  }

  timesheet(week, shift.person).0 <= person.weekly_limit
}

pub fn changed(week: Week, change: Change) -> Week {
  var after = copy week
  after.shifts[change.shift.id].person = change.to
  if change.in_return is some(other) { after.shifts[other.id].person = change.from }
  after
}

pub fn is_workable(week: Week, change: Change) -> Bool {
  moved: List<NamedShift> = if change.in_return is some(other) {
    [change.shift, other]
  } else {
    [change.shift]
  }

  if change.to == change.from or change.to >= week.staff.size { return false }
  for at, named in moved {
    id = named.id
    holder = if at == 0 { change.from } else { change.to }
    if not is_this_week(week, id) or week.shifts[id].person != holder { return false }
    if week.shifts[id].span != named.span or has_started(week, named.span) { return false }
  }

  after = changed(week, change)
  altered = moved.map(named => named.id)
  altered.all(id => suits_holder(after, id))
    and not is_shorter(week, after, moved.map(named => named.span), altered)
}

fn wage_bill(week: Week) -> Int {
  List.filled_by(week.staff.size, person => timesheet(week, person).1).sum()
}

pub fn suggestions(week: Week, id: Size) -> List<Suggestion> {
  from = week.shifts[id].person
  given = NamedShift { id, span: week.shifts[id].span }
  var changes = List<Change>(), workable = List<Suggestion>()
  for to in 0..week.staff.size {
    if to == from { continue }
    changes.push(Change { shift: given, from, to })
    for other, shift in week.shifts {
      if shift.person == to and is_this_week(week, other) {
        changes.push(Change {
          shift: given,
          from,
          to,
          in_return: NamedShift { id: other, span: shift.span },
        })
      }
    }
  }

  for change in changes {
    if not is_workable(week, change) { continue }
    after = changed(week, change)
    workable.push(Suggestion { change, added_cents: wage_bill(after) - wage_bill(week) })
  }

  workable.sorted_by(each => {
    (
      each.added_cents,
      each.change.in_return is not none,
      each.change.in_return?.id else each.change.to,
    )
  })
}

// The shift that the work lengthens or adds, if it names things that exist and meets its shift.
fn resulting_shift(week: Week, work: ExtraWork) -> Shift? {
  if work.person >= week.staff.size or work.role >= week.role_count { return none }
  id = work.lengthens else {
    role = week.staff[work.person].skills.first_where(skill => skill == work.role)
    return Shift { person: work.person, span: work.span, role }
  }

  if not is_this_week(week, id) or week.shifts[id].person != work.person { return none }
  var shift = copy week.shifts[id]
  if work.span.end == shift.span.start {
    shift.span.start = work.span.start
  } else if work.span.start == shift.span.end {
    shift.span.end = work.span.end
  } else {
    return none
  }

  shift
}

fn minutes_of(span: Span) -> List<Int> {
  List.filled_by(span.end - span.start, i => span.start + i)
}

fn mended_minutes(before: Week, after: Week, work: ExtraWork) -> List<Int> {
  minutes_of(work.span).filter(minute => {
    missing_at(after, minute)[work.role] < missing_at(before, minute)[work.role]
  })
}

// Returns the week with the extra work, if that's accepted.
pub fn with_extra_work(week: Week, work: ExtraWork) -> Week? {
  shift = try resulting_shift(week, work)
  if has_started(week, work.span) { return none }
  if not 0 <= shift.span.start < week.end or shift.span.end > week.needed.size * 15 { return none }
  var after = copy week
  if work.lengthens is some(id) { after.shifts[id] = shift } else { after.shifts.push(shift) }
  if not suits_holder(after, work.lengthens else week.shifts.size) { return none }
  if mended_minutes(week, after, work).is_empty() { return none }
  if is_shorter(week, after, [work.span]) { return none }
  after
}

// Tries every span between two times at which the work might start or end.
fn best_offer(
  week: Week,
  request: OfferRequest,
  person: Size,
  lengthens: Size?,
  starts: [Int],
  ends: [Int],
) -> Offer? {
  var offers = List<Offer>()
  for start in starts {
    for end in ends {
      if end <= start or (lengthens is none and end - start < request.shortest_call_in) { continue }
      work = ExtraWork { person, role: request.role, span: Span { start, end }, lengthens }
      shift = resulting_shift(week, work) else continue
      if shift.span.end - shift.span.start > request.longest_shift { continue }
      if end <= request.span.start or start >= request.span.end { continue }
      after = with_extra_work(week, work) else continue
      mended = mended_minutes(week, after, work).count(minute => is_in([request.span], minute))
      added_cents = wage_bill(after) - wage_bill(week)
      if mended > 0 {
        offers.push(Offer { work, mended_minutes: mended, added_cents })
      }
    }
  }

  offers.min_by(offer => {
    minutes = minutes_of(offer.work.span)
    shut = minutes.count(minute => week.needed[minute / 15].sum() == 0)
    (-offer.mended_minutes, minutes.size, shut, minutes[0])
  })
}

pub fn offers(week: Week, request: OfferRequest) -> List<Offer> {
  quarters = List.filled_by(week.needed.size + 3, i => (i - 1) * 15)
  var best = List<Offer?>()
  for id, shift in week.shifts {
    best.push(best_offer(week, request, shift.person, id, quarters, [shift.span.start]))
    best.push(best_offer(week, request, shift.person, id, [shift.span.end], quarters))
  }

  for person in 0..week.staff.size {
    best.push(best_offer(week, request, person, none, quarters, quarters))
  }

  best.filter_map(offer => offer).sorted_by(offer => (-offer.mended_minutes, offer.added_cents))
}
