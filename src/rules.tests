import ./samples { able, ann, hours, week_of, works }
import ./week { Person }

// Judges the first of the shifts.
fn reason_for(take person: Person, take shifts: List<Shift>) -> Reason? {
  breach_of(week_of([person], shifts), 0)?.reason
}

fn resting(rest: RestRules) -> Person { Person { ..able([]), rest } }

test "availability joins up over midnight, but not over a missing minute" {
  var person = Person { ..able([]), available: [hours(24, 26), hours(18, 24)] }
  expect reason_for(person, [works(ann, 18, 26)]) is none
  person.available[0] = Span { start: 24 * 60 + 1, end: 26 * 60 }
  expect reason_for(person, [works(ann, 18, 26)]) == :unavailable
}

test "someone who lists no availability has none" {
  expect reason_for(Person { ..able([]), available: [] }, [works(ann, 9, 10)]) == :unavailable
}

test "a day off rules out the night shift that runs into it" {
  person = Person { ..able([]), time_off: [hours(24, 48)] }
  expect reason_for(person, [works(ann, 18, 24)]) is none
  expect reason_for(person, [works(ann, 18, 25)]) == :time_off
}

test "rest runs from the end of a night shift, even one in another week" {
  person = resting(RestRules { between_shifts: 11 * 60 })
  expect reason_for(person, [works(ann, 13, 17), works(ann, -4, 2)]) is none
  expect reason_for(person, [works(ann, 12, 17), works(ann, -4, 2)]) == :short_rest(1)
  expect reason_for(person, [works(ann, 164, 170), works(ann, 181, 185)]) is none
  expect reason_for(person, [works(ann, 164, 170), works(ann, 180, 185)]) == :short_rest(1)
}

test "the weekly limit may be reached, and breaks don't count toward it" {
  person = Person { ..able([]), weekly_limit: 10 * 60 }
  expect reason_for(person, [works(ann, 9, 15, [hours(12, 13)]), works(ann, 165, 170)]) is none
  expect reason_for(person, [works(ann, 9, 15), works(ann, 165, 170)]) == :over_weekly_limit(60)
}

test "a long shift needs a break that's long enough" {
  person = resting(RestRules { between_shifts: 0, longest_stretch: 360, shortest_break: 20 })
  expect reason_for(person, [works(ann, 0, 6)]) is none
  expect reason_for(person, [works(ann, 0, 8, [Span { start: 200, end: 220 }])]) is none
  expect reason_for(person, [works(ann, 0, 8, [Span { start: 200, end: 219 }])]) == :needs_break
}
