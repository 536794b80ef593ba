// Which break times come first, when several leave the same longest stretch.

import /rota { Rota }
import /src/breaks { BreakTime }
import /src/samples { able, ann, cook, week_of, works }
import /src/span { Span }
import /src/week { Person, RestRules, Shift }

fn at(hour: Int, minute: Int) -> Int { hour * 60 + minute }

fn half_hour_from(start: Int) -> Span { Span { start, end: start + 30 } }

// The times for a break in the first of Ann's shifts. It takes half an hour off to end her stretch.
fn times_in(take shifts: List<Shift>, minutes: u32 = 30) -> List<BreakTime> {
  rest = RestRules { between_shifts: 11 * 60, shortest_break: 30 }
  week = week_of([Person { ..able([cook], 1500), rest }], shifts, role_count: 1)
  Rota(week).break_times(0, minutes)
}

fn starts(times: [BreakTime]) -> List<Int> { times.map(time => Int(time.span.start)) }

test "the best second break is in the middle of either half of the day" {
  times = times_in([works(ann, 9, 21, [half_hour_from(at(14, 45))], role: cook)])
  expect times.size == 42 and times.all(time => time.longest_stretch == 345)
  expect starts(times[..6])
    == [at(11, 30), at(11, 45), at(17, 45), at(18, 0), at(11, 15), at(12, 0)]
}

test "the best third break goes by the third longest stretch" {
  breaks: List<Span> = [half_hour_from(at(13, 0)), half_hour_from(at(17, 30))]
  times = times_in([works(ann, 9, 21, breaks, role: cook)])
  expect times.size == 39 and times.all(time => time.longest_stretch == 240)
  expect starts(times[..6])
    == [at(10, 45), at(15, 15), at(10, 30), at(11, 0), at(15, 0), at(15, 30)]
}

test "a stretch that isn't there counts as zero" {
  // 10:30 leaves stretches of 90 and 15 minutes, 11:15 just one of 105, and 09:15 105 and 15.
  breaks: List<Span> = [half_hour_from(at(10, 45)), half_hour_from(at(11, 30))]
  times = times_in([works(ann, 9, 12, breaks)], minutes: 15)
  expect starts(times[..3]) == [at(10, 30), at(11, 15), at(9, 15)]
}

test "the shorter stretches run on into the next shift too" {
  times = times_in([works(ann, 9, 19, [half_hour_from(at(14, 45))]), works(ann, 19, 21)])
  expect starts(times[..4]) == [at(11, 30), at(11, 45), at(17, 45), at(18, 0)]
}

test "breaks that are too short to end a stretch are in order of time" {
  expect starts(times_in([works(ann, 9, 10)], minutes: 10)) == [at(9, 15), at(9, 30), at(9, 45)]
}
