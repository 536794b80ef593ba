// Which break times come first, when several leave the same longest stretch.

import random
import /rota { Rota }
import /src/break_times { BreakTime }
import /src/samples { ann, clock, minute_at, works }
import /src/span { Span }
import /src/week { RestRules, Shift }
import ./kitchen { kitchen, tireless }
import ./model

// Nobody is needed in these weeks, and it takes half an hour off to end one of Ann's stretches.
const half_hour_breaks = RestRules { ..tireless, shortest_break: 30 }

fn times_in(shifts: [Shift], minutes: u32 = 30) -> List<BreakTime> {
  Rota(kitchen(1, shifts, rest: half_hour_breaks)).break_times(0, minutes)
}

fn expect_starts(times: [BreakTime], starts: [Int]) {
  expect times.map(time => time.span.start) == starts.map(start => minute_at(start))
}

test "the best second break is in the middle of either half of the day" {
  times = times_in([works(ann, 9, 21, [clock(1445, 1515)])])
  expect times.size == 42 and times.all(time => time.longest_stretch == 345)
  expect_starts(times[..6], [1130, 1145, 1745, 1800, 1115, 1200])
}

test "the best third break goes by the third longest stretch" {
  breaks: List<Span> = [clock(1300, 1330), clock(1730, 1800)]
  times = times_in([works(ann, 9, 21, breaks)])
  expect times.size == 39 and times.all(time => time.longest_stretch == 240)
  expect_starts(times[..6], [1045, 1515, 1030, 1100, 1500, 1530])
}

test "a stretch that isn't there counts as zero" {
  // 10:30 leaves stretches of 90 and 15 minutes, 11:15 just one of 105, and 09:15 105 and 15.
  breaks: List<Span> = [clock(1045, 1115), clock(1130, 1200)]
  times = times_in([works(ann, 9, 12, breaks)], minutes: 15)
  expect_starts(times[..3], [1030, 1115, 915])
}

test "the shorter stretches run on into the next shift too" {
  times = times_in([works(ann, 9, 19, [clock(1445, 1515)]), works(ann, 19, 21)])
  expect_starts(times[..4], [1130, 1145, 1745, 1800])
}

test "breaks that are too short to end a stretch are in order of time" {
  expect_starts(times_in([works(ann, 9, 10)], minutes: 10), [915, 930, 945])
}

// The random weeks' shifts are too short to have many stretches.
test "the times in a long day with many breaks are in the model's order" (seed: u64) {
  var rng = random.new(seed)
  var shifts: List<Shift> = [works(ann, 3, 9), works(ann, 1, 3), works(ann, 9, 11)]
  for _ in 0..rng.below(12) {
    start = rng.below(44) * 15 + Int(rng.below(5) == 0)
    pause = Span { start, end: start + 15 + rng.below(3) * 15 }
    edit shift = shifts.first_where(each => each.span.contains(pause)) else continue
    if not shift.breaks.any(other => other.overlaps(pause)) { shift.breaks.push(pause) }
  }

  minutes = u32(15 + rng.below(3) * 15)
  expect times_in(shifts, minutes).map(time => (time.longest_stretch, Int(time.span.start)))
    == model.break_times(kitchen(1, shifts, rest: half_hour_breaks), 0, minutes)
}
