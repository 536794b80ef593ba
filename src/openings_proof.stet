// Why the search of an opening misses nothing, though it checks little of the work against the
// rules.

part of openings

spec fn is_step(minute: Int, first: Int, last: Int) -> Bool {
  first <= minute <= last and (minute - first) % 15 == 0
}

spec fn Choices.has(self, span: Span) -> Bool {
  first_end = max(@first_end, span.start + @fewest_minutes)
  last_end = min(@last_end, span.start + @request.longest_shift)
  is_step(span.start, @first_start, @last_start) and is_step(span.end, first_end, last_end)
}

spec fn Choices.all_fit(self, week: Week) -> Bool {
  every span: Span {
    if @has(span) { @work(span).fits(week) }
  }
}

// By the tallies, the work mends nothing, breaks a rule, or is no better than the best so far.
spec fn is_ruled_out(
  week: Week,
  mendable: Tally,
  shut: Tally,
  best: Candidate?,
  work: ExtraWork,
) -> Bool {
  Span { start, end } = work.span
  mendable.count(start, end) == 0
    or not work.is_safe(week)
    or (best is some(known)
      and (
        -known.mended_minutes,
        known.work.span.length(),
        known.shut_minutes,
        Int(known.work.span.start),
      ) <= (-mendable.count(start, end), end - start, shut.count(start, end), Int(start)))
}

// The candidate is a true one, and rules out all of the work that starts before the minute.
spec fn Choices.is_best_before(
  self,
  week: Week,
  mendable: Tally,
  shut: Tally,
  best: Candidate?,
  minute: Int,
) -> Bool {
  (if best is some(known) { @has_candidate(week, mendable, shut, known) } else { true })
    and every span: Span {
      if @has(span) and span.start < minute {
        is_ruled_out(week, mendable, shut, best, @work(span))
      }
    }
}

spec fn Choices.has_candidate(
  self,
  week: Week,
  mendable: Tally,
  shut: Tally,
  known: Candidate,
) -> Bool {
  span = known.work.span
  @has(span)
    and known.work == @work(span)
    and known.work.is_safe(week)
    and known.mended_minutes == mendable.count(span.start, span.end) > 0
    and known.shut_minutes == shut.count(span.start, span.end)
}

proof fn later_ends_are_no_safer(choices: Choices, week: Week, span: Span) {
  require week.is_valid(), choices.all_fit(week), choices.has(span)
  claim every long: Span {
    if choices.has(long) and long.start == span.start and long.end >= span.end {
      choices.work(span).is_safe(week) or not choices.work(long).is_safe(week)
    }
  } by {
    shorter_work_is_safe(choices.work(span), choices.work(long), week)
  }
}

// The choices are just the opening's work that fits the week and that the request allows.
spec fn Choices.are_all_of(self, week: Week, opening: Opening) -> Bool {
  (every span: Span {
    if @has(span) {
      @work(span).fits(week)
        and @request.allows(week, @work(span))
        and opening_of(week, @work(span)) == opening
    }
  })
    and every work: ExtraWork {
      if work.fits(week) and @request.allows(week, work) and opening_of(week, work) == opening {
        @has(work.span) and work == @work(work.span)
      }
    }
}

spec fn is_tallied(
  week: Week,
  request: OfferRequest,
  mendable: Tally,
  shut: Tally,
  work: ExtraWork,
) -> Bool {
  Span { start, end } = work.span
  request.minutes_mended(week, work) == mendable.count(start, end)
    and minutes_shut(week, work.span) == shut.count(start, end)
    and request.considers(week, work) == (mendable.count(start, end) > 0)
}

spec fn Choices.are_tallied(self, week: Week, mendable: Tally, shut: Tally) -> Bool {
  every span: Span {
    if @has(span) and @work(span).is_safe(week) {
      is_tallied(week, @request, mendable, shut, @work(span))
    }
  }
}

proof fn tallies_are_true(
  search: Search,
  week: Week,
  opening: Opening,
  choices: Choices,
  newcomer: Post,
  mendable: Tally,
) {
  require week.is_valid(), search.is_true_of(week)
  require choices.request == search.request, choices.are_all_of(week, opening)
  require every span: Span {
    if choices.has(span) { choices.work(span).newcomer(week) == newcomer }
  }

  require every minute in choices.first_start..choices.last_end {
    mendable.has(minute) == is_mended_in(week, search.gaps, newcomer, minute)
  }

  claim choices.are_tallied(week, mendable, search.shut)

  prove every span: Span {
    if choices.has(span) and choices.work(span).is_safe(week) {
      is_tallied(week, search.request, mendable, search.shut, choices.work(span))
    }
  } by {
    work_is_tallied(search, week, mendable, choices.work(span))
  }
}

proof fn work_is_tallied(search: Search, week: Week, mendable: Tally, work: ExtraWork) {
  require week.is_valid(), search.is_true_of(week)
  require work.fits(week), work.is_safe(week), search.request.allows(week, work)
  require every minute in work.span.start..work.span.end {
    mendable.has(minute) == is_mended_in(week, search.gaps, work.newcomer(week), minute)
  }

  claim is_tallied(week, search.request, mendable, search.shut, work)

  spec asked = search.request.span
  mends_by_joining(work, week)
  same_minutes_same_count(
    asked.start,
    asked.end,
    minute => work.mends(week, minute),
    work.span.start,
    work.span.end,
    minute => mendable.has(minute),
  )
}

proof fn same_minutes_same_count(
  from: Int,
  to: Int,
  f: fn(Int) -> Bool,
  start: Int,
  end: Int,
  g: fn(Int) -> Bool,
) {
  require every minute in from..to {
    if f(minute) { start <= minute < end and g(minute) }
  }

  require every minute in start..end {
    if g(minute) { from <= minute < to and f(minute) }
  }

  decreases max(0, to - from) + max(0, end - start)
  claim range_list(from, to).count(f) == range_list(start, end).count(g)

  if from < to and start < end {
    same_minutes_same_count(from, to - Int(to >= end), f, start, end - Int(end >= to), g)
  }
}

proof fn best_by_tallies_is_best(
  week: Week,
  opening: Opening,
  choices: Choices,
  mendable: Tally,
  shut: Tally,
  best: Candidate?,
) {
  require choices.are_all_of(week, opening), choices.are_tallied(week, mendable, shut)
  require choices.is_best_before(week, mendable, shut, best, choices.last_start + 1)
  claim choices.request.is_answered_by(week, opening, best)

  prove every rival: ExtraWork {
    if choices.request.considers(week, rival) and opening_of(week, rival) == opening {
      best is some(known) and choices.request.is_as_good(week, known.work, rival)
    }
  }
}
