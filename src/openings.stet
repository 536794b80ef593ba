// The best extra work that one shift or one person could give.

part openings_proof

import ./extra_work { ExtraWork, keeps_rules, mends_by_joining, newcomer_for, shorter_work_is_safe }
import ./gaps { Gap, are_all_gaps, gaps_in, is_mended_in, mendable_minutes }
import ./posts { Post }
import ./span { Span, quarter_hour }
import ./tally { Tally }
import ./week { PersonId, RoleId, Shift, ShiftId, Week }

pub data OfferRequest {
  role: RoleId,
  // Only the minutes inside this count as mended, though the work may run outside it.
  span: Span,
  // In minutes.
  shortest_call_in: u32,
  // The most minutes from the start of the resulting shift to its end.
  longest_shift: u32,
}

// Each of these gives one offer at most.
pub type Opening = early_start(ShiftId) | late_finish(ShiftId) | call_in(PersonId)

pub spec fn opening_of(week: Week, work: ExtraWork) -> Opening {
  id = work.lengthens else return :call_in(work.person)
  is_early = week.shifts.get(id) is some(shift) and work.span.start < shift.span.start
  if is_early { :early_start(id) } else { :late_finish(id) }
}

pub spec fn Opening.is_in(self, week: Week) -> Bool {
  match self {
    :early_start(id) | :late_finish(id) => week.has_own_shift(id)
    :call_in(person) => person < week.staff.size
  }
}

// The work is for the role, each new start or end is on a quarter hour, and it keeps to the
// lengths.
spec fn OfferRequest.allows(self, week: Week, work: ExtraWork) -> Bool {
  Span { start, end } = work.span
  whole = work.shift_in(week).span
  work.role == @role
    and whole.end - whole.start <= @longest_shift
    and match opening_of(week, work) {
      :early_start(_) => start % 15 == 0
      :late_finish(_) => end % 15 == 0
      :call_in(_) => start % 15 == 0 and end % 15 == 0 and end - start >= @shortest_call_in
    }
}

pub spec fn OfferRequest.minutes_mended(self, week: Week, work: ExtraWork) -> Int {
  opaque
  range_list(@span.start, @span.end).count(minute => work.mends(week, minute))
}

pub spec fn OfferRequest.considers(self, week: Week, work: ExtraWork) -> Bool {
  opaque
  @allows(week, work) and work.is_acceptable(week) and @minutes_mended(week, work) > 0
}

spec fn is_shut(week: Week, minute: Int) -> Bool {
  week.needed.get(minute / 15) is some(needed) and every places in needed { places == 0 }
}

spec fn minutes_shut(week: Week, span: Span) -> Int {
  opaque
  range_list(span.start, span.end).count(minute => is_shut(week, minute))
}

// The most minutes mended come first, then the fewest added, the fewest while shut, and the
// earliest.
spec fn OfferRequest.is_as_good(self, week: Week, work: ExtraWork, rival: ExtraWork) -> Bool {
  opaque
  more_mended = @minutes_mended(week, work) - @minutes_mended(week, rival)
  more_added = (work.span.end - work.span.start) - (rival.span.end - rival.span.start)
  more_shut = minutes_shut(week, work.span) - minutes_shut(week, rival.span)
  if more_mended != 0 { return more_mended > 0 }
  if more_added != 0 { return more_added < 0 }
  if more_shut != 0 { return more_shut < 0 }
  work.span.start <= rival.span.start
}

// The work is considered, and no other that's considered for its opening is better.
pub spec fn OfferRequest.is_best(self, week: Week, work: ExtraWork) -> Bool {
  opaque
  @considers(week, work) and every rival: ExtraWork {
    if @considers(week, rival) and opening_of(week, rival) == opening_of(week, work) {
      @is_as_good(week, work, rival)
    }
  }
}

pub spec fn OfferRequest.has_work_in(self, week: Week, opening: Opening) -> Bool {
  opaque
  any work: ExtraWork { @considers(week, work) and opening_of(week, work) == opening }
}

// The extra work that fits an opening. Its starts and its ends go in steps of a quarter hour.
data Choices {
  request: OfferRequest,
  person: PersonId,
  lengthens: ShiftId?,
  first_start: Int,
  last_start: Int,
  first_end: Int,
  last_end: Int,
  fewest_minutes: Int = 0,
}

fn Choices.work(self, span: Span) -> ExtraWork {
  ExtraWork { person: @person, role: @request.role, span, lengthens: @lengthens }
}

fn choices_for(week: Week, request: OfferRequest, opening: Opening) -> Choices {
  proved require week.is_valid() and opening.is_in(week) and request.role < week.role_count
  claim result.request == request and result.are_all_of(week, opening)

  // No work starts before this, so a shift that ended sooner has no late finish.
  earliest = max(0, week.now else 0)
  match opening {
    :early_start(id) => {
      Shift { person, span, .. } = week.shifts[id]
      Choices {
        request,
        person,
        lengthens: id,
        first_start: max(earliest, span.end - request.longest_shift).round_up(quarter_hour),
        last_start: span.start - 1,
        first_end: span.start,
        last_end: span.start,
      }
    }
    :late_finish(id) => {
      Shift { person, span, .. } = week.shifts[id]
      Choices {
        request,
        person,
        lengthens: id,
        first_start: max(earliest, span.end),
        last_start: span.end,
        first_end: (span.end + 1).round_up(quarter_hour),
        last_end: min(span.start + request.longest_shift, week.horizon()),
      }
    }
    :call_in(person) => Choices {
      request,
      person,
      lengthens: none,
      first_start: earliest.round_up(quarter_hour),
      last_start: week.end - 1,
      first_end: 0,
      last_end: min(week.end + request.longest_shift, week.horizon()),
      fewest_minutes: max(1, Int(request.shortest_call_in)).round_up(quarter_hour),
    }
  }
}

// What every opening's search has in common.
pub type Search { pub readonly request: OfferRequest, gaps: List<Gap>, shut: Tally }

pub spec fn Search.is_true_of(self, week: Week) -> Bool {
  opaque
  @request.role < week.role_count
    and are_all_gaps(week, @request.role, @request.span, @gaps)
    and every minute in 0..week.horizon() { @shut.has(minute) == is_shut(week, minute) }
}

pub fn Search.new(week: Week, request: OfferRequest) -> Search {
  require request.role < week.role_count
  proved require week.is_valid()
  claim result.request == request and result.is_true_of(week)

  shut = List.filled_by(week.horizon(), minute => {
    week.needed[minute / quarter_hour].all(places => places == 0)
  })

  Search { request, gaps: gaps_in(week, request.role, request.span), shut: Tally(0, shut) }
}

pub data Candidate { work: ExtraWork, mended_minutes: Int, shut_minutes: Int }

// The lowest is the best.
fn Candidate.rank(self) -> (Int, Int, Int, Int) {
  (-@mended_minutes, @work.span.length(), @shut_minutes, @work.span.start)
}

pub spec fn OfferRequest.is_answered_by(
  self,
  week: Week,
  opening: Opening,
  best: Candidate?,
) -> Bool {
  known = best else return not @has_work_in(week, opening)
  opening_of(week, known.work) == opening
    and @is_best(week, known.work)
    and known.mended_minutes == @minutes_mended(week, known.work)
}

// It tries work out on the week, and leaves that as it was.
pub fn Search.best_in(self, edit week: Week, opening: Opening) -> Candidate? {
  proved require week.is_valid() and @is_true_of(week) and opening.is_in(week)
  claim week == old week and @request.is_answered_by(old week, opening, result)

  choices = choices_for(week, @request, opening)
  if choices.last_end <= choices.first_start { return none }

  newcomer = newcomer_for(week, choices.person, @request.role, choices.lengthens)
  mendable = mendable_minutes(week, @gaps, newcomer, choices.first_start, choices.last_end)
  proof tallies_are_true(self, week, opening, choices, newcomer, mendable)
  best = choices.best(edit week, mendable, @shut)
  proof best_by_tallies_is_best(week, opening, choices, mendable, @shut, best)
  best
}

fn Choices.best(self, edit week: Week, mendable: Tally, shut: Tally) -> Candidate? {
  proved require week.is_valid() and @all_fit(week)
  claim week == old week and @is_best_before(week, mendable, shut, result, @last_start + 1)

  var best: Candidate? = none
  for start in @first_start..=@last_start by quarter_hour {
    @try_each_end(edit week, mendable, shut, start, edit best)
  }

  best
}

fn Choices.try_each_end(
  self,
  edit week: Week,
  mendable: Tally,
  shut: Tally,
  start: Int,
  edit best: Candidate?,
) {
  proved require week.is_valid() and @all_fit(week) and is_step(start, @first_start, @last_start)
  proved require @is_best_before(week, mendable, shut, best, start)
  claim week == old week and @is_best_before(week, mendable, shut, best, start + 15)

  first_end = max(@first_end, start + @fewest_minutes)
  last_end = min(@last_end, start + @request.longest_shift)
  for end in first_end..=last_end by quarter_hour {
    invariant week == old week and @is_best_before(week, mendable, shut, best, start)
    invariant every span: Span {
      if @has(span) and span.start == start and span.end < end {
        is_ruled_out(week, mendable, shut, best, @work(span))
      }
    }

    next = Candidate {
      work: @work(Span { start, end }),
      mended_minutes: mendable.between(start, end),
      shut_minutes: shut.between(start, end),
    }

    // The rules are slow to check, so that's left until the work would be the best so far.
    if next.mended_minutes > 0 and not (best is some(known) and known.rank() <= next.rank()) {
      // Work that breaks a rule would still break it if it went on longer.
      proof later_ends_are_no_safer(self, week, next.work.span)
      if not keeps_rules(edit week, next.work) { return }
      best = next
    }

    // With nothing left to mend, a later end would only add minutes.
    if mendable.between(end, last_end) == 0 { return }
  }
}
