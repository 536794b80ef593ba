import ./coverage { covers_of }
import ./samples { able, ann, bo, cook, hours, server, short, week_of, works }
import ./week { Shift, Week }

fn shortages_of(week: Week) -> List<Shortage> {
  week.validate() catch problem { panic("{problem}") }
  shortages_in(covers_of(week))
}

test "someone who can cook and serve covers only one of them" {
  week = week_of(
    [able([cook, server])],
    [works(ann, 9, 17)],
    [(cook, hours(9, 13)), (server, hours(12, 17))],
  )
  expect shortages_of(week) == [short(server, hours(12, 13))]
}

test "a break over midnight is one shortage" {
  week = week_of([able([cook])], [works(ann, 20, 28, [hours(23, 25)])], [(cook, hours(20, 28))])
  expect shortages_of(week) == [short(cook, hours(23, 25))]
}

test "a colleague moves over to cover a break" {
  shifts = [works(ann, 9, 17, [hours(12, 13)]), works(bo, 9, 17, role: server)]
  expect shortages_of(week_of([able([cook]), able([cook, server])], shifts, [(cook, hours(9, 17))]))
    == []
}

test "last Sunday's night covers Monday morning, and this Sunday's runs into next week" {
  shifts = [works(ann, -3, 2), works(ann, 165, 170)]
  week = week_of([able([cook])], shifts, [(cook, hours(0, 3)), (cook, hours(165, 171))])
  expect shortages_of(week) == [short(cook, hours(2, 3)), short(cook, hours(170, 171))]
}

test "a handover inside a quarter hour is exact to the minute" {
  late = each(0, 1, 7)
  shifts = [
    Shift { person: ann, span: Span { start: 540, end: 730 } },
    Shift { person: bo, span: Span { start: 730 + late, end: 1020 } },
  ]
  found = shortages_of(week_of([able([cook]), able([cook])], shifts, [(cook, hours(9, 17))]))
  if late == 0 {
    expect found == []
  } else {
    expect found == [short(cook, Span { start: 730, end: 730 + late })]
  }
}

test "a shortage is split where its size changes" {
  week = week_of([], [], [(cook, hours(9, 12)), (cook, hours(10, 11))])
  expect shortages_of(week)
    == [short(cook, hours(9, 10)), short(cook, hours(10, 11), 2), short(cook, hours(11, 12))]
}
