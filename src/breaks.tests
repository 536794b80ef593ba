import ./samples { able, ann, bo, cook, cy, hours, server, week_of, works }

// Ann cooks overnight. Bo can take over from her, but only while Cy is there to serve.
fn night() -> Week {
  week_of(
    [able([cook]), able([cook, server]), able([server])],
    [works(ann, 20, 28), works(bo, 20, 28), works(cy, 23, 25), works(ann, -4, 4)],
    [(cook, hours(20, 28)), (server, hours(20, 28))],
  )
}

test "a break is safe only while colleagues can cover it, and the most even comes first" {
  times = safe_breaks(night(), 0, 90)
  expect times.map(time => (time.span.start - 24 * 60, time.longest_stretch))
    == [(-45, 195), (-60, 210), (-30, 210)]
}

test "a break that's too long has no times" {
  expect safe_breaks(night(), 0, each(121, u32.max_value())) == []
}

test "a break can't deepen a shortage" {
  week = week_of([able([cook])], [works(ann, 9, 17)], [(cook, hours(9, 17)), (cook, hours(9, 17))])
  expect with_break(week, 0, hours(12, 13)) fails :new_shortage(Shortage { missing: 2, .. })
}

test "a shortage that the person can't help with doesn't keep them from a break" {
  week = week_of([able([cook])], [works(ann, 9, 17)], [(server, hours(9, 17))])
  expect with_break(week, 0, hours(12, 13)).shifts[0].breaks == [hours(12, 13)]
}

test "one spare person can't cover two breaks at once" {
  week = with_break(night(), 0, hours(23, 24))
  expect with_break(week, 1, hours(23, 24)) fails :new_shortage(_)
  expect with_break(week, 0, hours(23, 25)) fails :overlaps_break
  expect safe_breaks(week, 1, 60).map(time => time.span) == [hours(24, 25)]
}

test "arriving late or leaving early isn't a break" {
  expect with_break(
    night(),
    2,
    each(hours(23, 24), hours(24, 25), hours(1, 2)),
  ) fails :outside_shift
}

test "only this week's shifts get breaks" {
  expect safe_breaks(night(), each(3, 4), 30) fails :not_this_week(_)
}

test "the first safe break is the first of the list, unless that's empty or it leaves too long a stretch" {
  (id, minutes) = (each(0, 1, 2), u32(each(15, 90, 121)))
  limit = u32(each(194, 195, 480))
  first = safe_breaks(night(), id, minutes).first()
  expect first_safe_break(night(), id, minutes, limit)
    == if first is some(time) and time.longest_stretch <= limit { time.span } else { none }
}
