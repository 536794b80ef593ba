import ./samples { able, ann, bo, cook, hours, server, week_of, works }

const all_day = OfferRequest {
  role: cook,
  span: hours(0, 24),
  shortest_call_in: 0,
  longest_shift: 720,
}

fn best_span(week: Week, opening: Opening, request: OfferRequest = all_day) -> Span? {
  var trial = copy week
  best = Search(week, request).best_in(edit trial, opening)
  expect trial == week
  best?.work.span
}

fn two_cooks(needs: [(RoleId, Span)], take shifts: List<Shift> = []) -> Week {
  week_of([able([cook]), able([cook])], shifts, needs)
}

test "a shift at odd minutes is lengthened to a quarter hour, within the longest shift" {
  shift = Shift { person: ann, span: Span { start: 607, end: 727 } }
  week = two_cooks([(cook, hours(0, 24))], [shift])
  request = OfferRequest { ..all_day, longest_shift: 180 }
  expect best_span(week, :early_start(0), request) == Span { start: 555, end: 607 }
  expect best_span(week, :late_finish(0), request) == Span { start: 727, end: 780 }

  too_tight = OfferRequest { ..all_day, longest_shift: each(0, 120, 126) }
  expect best_span(week, each(:early_start(0), :late_finish(0)), too_tight) is none
}

test "someone stays through a lull to reach a second gap, and no longer" {
  week = two_cooks([(cook, hours(9, 13)), (cook, hours(15, 16))], [works(ann, 9, 12)])
  expect best_span(week, :late_finish(0)) == hours(12, 16)
  expect best_span(week, :early_start(0)) is none
}

test "a call-in takes the better side of someone's time off" {
  var week = two_cooks([(cook, hours(9, 17))])
  week.staff[bo].time_off = [Span { start: 700, end: 710 }]
  expect best_span(week, :call_in(bo)) == hours(12, 17)
}

test "a call-in's length is in whole quarter hours, between the shortest and the longest" {
  week = two_cooks([(cook, hours(0, 1))])
  request = OfferRequest { ..all_day, shortest_call_in: 100, longest_shift: 105 }
  expect best_span(week, :call_in(bo), request) == Span { start: 0, end: 105 }
  expect best_span(week, :call_in(bo), OfferRequest { ..request, longest_shift: 104 }) is none
}

test "a call-in's spare time goes where any role is needed, and otherwise comes first" {
  request = OfferRequest { ..all_day, shortest_call_in: 180 }
  expect best_span(two_cooks([(cook, hours(9, 10))]), :call_in(bo), request) == hours(7, 10)
  week = two_cooks([(cook, hours(9, 10)), (server, hours(10, 11))])
  expect best_span(week, :call_in(bo), request) == hours(8, 11)
}
