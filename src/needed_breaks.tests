import ./break_times { safe_breaks }
import ./samples { night_cover }

test "the search finds the first break time, unless there's none or it leaves too long a stretch" {
  (id, minutes) = (each(0, 1, 2), u32(each(15, 90, 121)))
  limit = u32(each(194, 195, 480))
  first = safe_breaks(night_cover(), id, minutes).first()
  expect first_break_within_limit(night_cover(), id, minutes, limit)?.0
    == if first is some(time) and time.longest_stretch <= limit { time.span } else { none }
}
