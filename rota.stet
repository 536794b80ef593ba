// A restaurant's week: who covers which role, where it's short, and how it can safely change.

import ./src/break_times { BreakTime, lists_each_safe_break, safe_breaks }
import ./src/breaks { BreakRefusal, is_added, is_safe_break, with_break }
import ./src/changes { Change, ChangeRefusal, is_safely_made, is_workable, with_change }
import ./src/compare { is_no_shorter }
import ./src/coverage { Cover, covers_of, is_at_work, is_fully_staffed, is_true_coverage }
import ./src/extra_work { ExtraWork, ExtraWorkRefusal, is_safely_taken, with_extra_work }
import ./src/hours { Timesheet, paid_minutes, pay_due, timesheet_of }
import ./src/needed_breaks {
  BreakReport, gives_each_its_due, lists_each_added, lists_each_too_long, puts_each_right,
  with_needed_breaks,
}
import ./src/offers { Offer, OfferRefusal, lists_each_offer, offers_for }
import ./src/openings { OfferRequest }
import ./src/rules { Breach, breaches_in, lists_each_breach }
import ./src/shortages { Shortage, lists_each_gap, no_gaps_is_fully_staffed, shortages_in }
import ./src/span { Minute, Span }
import ./src/suggestions { Suggestion, lists_each_workable_change, suggestions_for }
import ./src/week { PersonId, Problem, ShiftId, Week }

// A week that's known to make sense.
pub type Rota { week: Week }
  claim @week.is_valid()
  claim every method { keeps_the_past((old self).week, @week) }

// It's still the same time, and everyone is at work for just the same minutes before then.
spec fn keeps_the_past(before: Week, after: Week) -> Bool {
  after.now == before.now and every person: PersonId {
    every minute: Minute {
      if before.now is some(now) and minute < now {
        is_at_work(after.shifts, person, minute) == is_at_work(before.shifts, person, minute)
      }
    }
  }
}

// Accepts any week that makes sense, even one that's short of people or breaks someone's rules.
export fn Rota.new(take week: Week) -> Rota fails Problem {
  claim succeeds == week.is_valid()
  claim if fails problem { problem.is_true_of(week) }
  claim if succeeds { result.week == week }

  week.validate()
  Rota { week }
}

// Returns the week as it now stands, to show or to save.
export fn Rota.to_week(self) -> Week {
  claim result == @week

  @week
}

// Returns who fills which role, in order of time, for all of the table of needs. A quarter hour is
// split wherever someone starts or stops work. Nobody is shown during their time off.
export fn Rota.coverage(self) -> List<Cover> {
  claim is_true_coverage(@week, result)

  // No place is ever shown as filled by someone who has that time off.
  claim every cover in result {
    every post in cover.posts {
      every off in @week.staff[post.person].time_off { not off.overlaps(cover.span) }
    }
  }

  covers_of(@week)
}

// Returns each unbroken time for which a role lacks the same number of people, earliest first.
export fn Rota.shortages(self) -> List<Shortage> {
  // Every true coverage has the same gaps, as `posts.best_ways_agree` shows.
  claim any covers: List<Cover> {
    is_true_coverage(@week, covers) and lists_each_gap(covers, result)
  }

  // If no shortage is shown, no minute of the week is short.
  claim if result.is_empty() {
    every minute in 0..@week.end { is_fully_staffed(@week, minute) }
  }

  covers = @coverage()
  shortages = shortages_in(covers)
  proof no_gaps_is_fully_staffed(@week, covers, shortages)
  shortages
}

// Returns each person's minutes and pay for the shifts that start this week, less their breaks.
export fn Rota.timesheets(self) -> List<Timesheet> {
  claim result.size == @week.staff.size
  claim every person, sheet in result {
    sheet.minutes == paid_minutes(@week, person, @week.horizon())
      and sheet.cents == pay_due(@week, person)
  }

  List.filled_by(@week.staff.size, person => timesheet_of(@week, person))
}

// Returns this week's shifts that break their holders' rules, as one does after a night off is
// booked.
export fn Rota.breaches(self) -> List<Breach> {
  claim lists_each_breach(@week, result)

  breaches_in(@week)
}

// Returns each break of this length that starts on a quarter hour and that `add_break` would
// accept. They go by the longest stretch of work that they leave, shortest first, then by the
// second longest, and so on. Ties are in order of time.
export fn Rota.break_times(self, shift: ShiftId, minutes: u32) -> List<BreakTime>
    fails BreakRefusal {
  require minutes > 0, "a break has to last at least a minute"
  claim succeeds == @week.has_own_shift(shift)
  claim if succeeds { lists_each_safe_break(@week, shift, minutes, result) }

  safe_breaks(@week, shift, minutes)
}

// Adds a break, unless it starts in the past or leaves a role shorter. Two breaks that were each
// listed may not be safe together, so this tests it again.
export fn Rota.add_break(edit self, shift: ShiftId, pause: Span) fails BreakRefusal {
  claim succeeds == is_safe_break(old @week, shift, pause)
  claim if fails refusal { refusal.is_true_of(old @week, shift, pause) }
  claim if succeeds { is_added(shift, pause, old @week, @week) } else { @week == old @week }
  claim if succeeds { is_no_shorter(old @week, @week) }

  @week = with_break(@week, shift, pause)
}

// The shifts take their turns in order, with the earlier shifts' breaks in. One that then goes too
// long gets the first of its break times, if that puts it right.
export fn Rota.add_needed_breaks(edit self, minutes: u32) -> BreakReport {
  require minutes > 0, "a break has to last at least a minute"
  claim gives_each_its_due(old @week, @week, minutes, result.added)
  claim puts_each_right(old @week, @week, result.added)
  claim lists_each_added(old @week, @week, result.added)
  claim lists_each_too_long(@week, result.still_too_long)
  claim is_no_shorter(old @week, @week)

  (week, report) = with_needed_breaks(@week, minutes)
  @week = week
  report
}

// Returns every substitute and swap for a shift that `apply` would accept, cheapest first. There
// are none for a shift that has started.
export fn Rota.suggestions(self, shift: ShiftId) -> List<Suggestion> fails ChangeRefusal {
  claim succeeds == @week.has_own_shift(shift)
  claim if succeeds { lists_each_workable_change(@week, shift, result) }

  suggestions_for(@week, shift)
}

// Makes a substitution or a swap, or says why it doesn't work. Two changes that were each suggested
// may not work together, so this tests it again.
export fn Rota.apply(edit self, change: Change) fails ChangeRefusal {
  claim succeeds == is_workable(old @week, change)
  claim if fails refusal { refusal.is_true_of(old @week, change) }
  claim if succeeds { is_safely_made(change, old @week, @week) } else { @week == old @week }
  claim if succeeds { is_no_shorter(old @week, @week) }

  // Nobody is handed a shift that starts or ends at another time than the change said.
  claim every id, shift in @week.shifts {
    shift.person == (old @week).shifts[id].person
      or (shift.person == change.to and shift.span == change.shift.span)
      or (shift.person == change.from and shift.span == change.in_return?.span)
  }

  @week = with_change(@week, change)
}

// Returns the best early start and late finish for each shift, and the best call-in for each
// person, of those that would mend some of the span. Those that mend more come first, and then the
// cheaper.
export fn Rota.offers(self, request: OfferRequest) -> List<Offer> fails OfferRefusal {
  claim succeeds
    == (request.role < @week.role_count and request.shortest_call_in <= request.longest_shift)
  claim if fails refusal { refusal.is_true_of(@week, request) }
  claim if succeeds { lists_each_offer(@week, request, result) }

  offers_for(@week, request)
}

// Has someone come early, stay on or be called in, or says why not. The work can start and end at
// any minute that isn't past. Taking one offer can leave another with nothing to mend, so this
// tests it again.
export fn Rota.add_extra_work(edit self, work: ExtraWork) fails ExtraWorkRefusal {
  claim succeeds == work.is_acceptable(old @week)
  claim if fails refusal { refusal.is_true_of(old @week, work) }
  claim if succeeds { is_safely_taken(work, old @week, @week) } else { @week == old @week }

  @week = with_extra_work(@week, work)
}
