// How long someone works without a break, however their time is divided into shifts and breaks.

import /rota { Rota }
import /src/changes { Change }
import /src/rules { Breach }
import /src/samples { able, ann, bo, clock, cy, hand_to, hours, minute_at, named, week_of, works }
import /src/span { Span }
import /src/week { Person, RestRules, Shift }

// Everyone may work doubles, but needs half an hour off after six hours.
fn rota_of(take shifts: List<Shift>) -> Rota {
  rest = RestRules { between_shifts: 0, longest_stretch: 6 * 60, shortest_break: 30 }
  Rota(week_of(List.filled(3, Person { ..able([]), rest }), shifts))
}

fn needs_break(shift: Size) -> Breach { Breach { shift, reason: :needs_break } }

fn suggested(rota: Rota) -> List<Change> { rota.suggestions(0).map(each => each.change) }

const evening = hours(17, 23)

test "nobody is suggested for a shift that would have them work twelve hours without a break" {
  bos = each(works(bo, 11, 17), works(bo, 23, 29))
  var rota = rota_of([works(ann, 17, 23), bos])
  expect suggested(rota)
    == [hand_to(cy, evening), hand_to(bo, evening, in_return: named(1, bos.span))]
  expect rota.apply(hand_to(bo, evening)) fails :breach(Breach { shift: 0, reason: :needs_break })
}

test "a swap can't give the one who asked for it twelve hours without a break" {
  var rota = rota_of([works(ann, 41, 47), works(bo, 17, 23), works(ann, 11, 17)])
  swap = hand_to(bo, hours(41, 47), in_return: named(1, evening))
  expect not suggested(rota).has(swap)
  expect rota.apply(swap) fails :breach(Breach { shift: 1, reason: :needs_break })
}

test "the time between two shifts is a break only if it's long enough" {
  gap = each(0, 29, 30)
  dinner = Shift { person: ann, span: clock(1700 + gap, 2300) }
  breaches = rota_of([works(ann, 11, 17), dinner]).breaches()
  expect breaches == if gap < 30 { [needs_break(0), needs_break(1)] } else { [] }
}

test "a stretch runs on from last week, and into the next" {
  expect rota_of([works(ann, 0, 4), works(ann, -4, 0)]).breaches() == [needs_break(0)]
  expect rota_of([works(ann, 164, 168), works(ann, 168, 172)]).breaches() == [needs_break(0)]
}

test "the best break in a double is in the middle of both shifts" {
  best = rota_of([works(ann, 15, 23), works(ann, 11, 15)]).break_times(0, 30)[0]
  expect (best.span.start, best.longest_stretch) == (minute_at(1645), 345)
}

const first_quarter = clock(1300, 1315)
const second_quarter = clock(1315, 1330)

test "two quarter hours off in a row are half an hour's break" {
  rota = rota_of([works(ann, 9, 17, [second_quarter, first_quarter])])
  expect rota.breaches() == []
  expect suggested(rota) == [hand_to(bo, hours(9, 17)), hand_to(cy, hours(9, 17))]
}

test "a break that's too short can be made long enough" {
  var rota = rota_of([works(ann, 9, 17, [first_quarter])])
  expect rota.breaches() == [needs_break(0)]
  best = rota.break_times(0, 15)[0]
  expect (best.span.end, best.longest_stretch) == (first_quarter.start, 225)
  rota.add_break(0, best.span)
  expect rota.breaches() == []
}

test "two short breaks with a minute's work between them aren't a long one" {
  later = Span { start: second_quarter.start + 1, end: second_quarter.end + 1 }
  expect rota_of([works(ann, 9, 17, [first_quarter, later])]).breaches() == [needs_break(0)]
}

test "a break at the end of one shift runs on into the time before the next" {
  lunch = Shift { person: ann, span: clock(900, 1315), breaks: [first_quarter] }
  dinner = Shift { person: ann, span: Span { start: second_quarter.end, end: 19 * 60 } }
  expect rota_of([lunch, dinner]).breaches() == []
}
