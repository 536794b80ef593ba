import ./break_times { safe_breaks }
import ./samples { able, ann, cook, hours, night_cover, server, week_of, works }

test "a break can't deepen a shortage" {
  week = week_of([able([cook])], [works(ann, 9, 17)], [(cook, hours(9, 17)), (cook, hours(9, 17))])
  expect with_break(week, 0, hours(12, 13)) fails :new_shortage(Shortage { missing: 2, .. })
}

test "a shortage that the person can't help with doesn't keep them from a break" {
  week = week_of([able([cook])], [works(ann, 9, 17)], [(server, hours(9, 17))])
  expect with_break(week, 0, hours(12, 13)).shifts[0].breaks == [hours(12, 13)]
}

test "one spare person can't cover two breaks at once" {
  week = with_break(night_cover(), 0, hours(23, 24))
  expect with_break(week, 1, hours(23, 24)) fails :new_shortage(_)
  expect with_break(week, 0, hours(23, 25)) fails :overlaps_break
  expect safe_breaks(week, 1, 60).map(time => time.span) == [hours(24, 25)]
}

test "arriving late or leaving early isn't a break" {
  pause = each(hours(23, 24), hours(24, 25), hours(1, 2))
  expect with_break(night_cover(), 2, pause) fails :outside_shift
}
