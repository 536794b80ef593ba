// Why the stretches that were found are all that there are.

part of stretches

// If whole stretches take in all of the person's work, any stretch at all is a part of one of them,
// and there's no other whole one.
proof fn no_stretch_is_missed(
  week: Week,
  person: PersonId,
  shortest_break: Int,
  stretches: [Span],
) {
  require every stretch in stretches { is_whole(week, person, shortest_break, stretch) }
  require every minute: Minute {
    if is_at_work(week.shifts, person, minute) { is_in_any(stretches, minute) }
  }

  claim every from: Minute {
    every to: Minute {
      if is_stretch(week, person, shortest_break, from, to) {
        any stretch in stretches { stretch.start <= from and to <= stretch.end }
      }
    }
  } by {
    if stretches.first_where(each => each.has(from)) is some(whole) {
      ends_by_the_break(week, person, shortest_break, whole, from, to)
    }
  }

  claim every whole: Span {
    if is_whole(week, person, shortest_break, whole) { stretches.has(whole) }
  } by {
    if stretches.first_where(each => each.has(whole.start)) is some(found) {
      whole_stretches_are_apart(week, person, shortest_break, found, whole)
    }
  }
}

// A whole stretch can't start inside another.
proof fn whole_stretches_are_apart(
  week: Week,
  person: PersonId,
  shortest_break: Int,
  a: Span,
  b: Span,
) {
  require is_whole(week, person, shortest_break, a), is_whole(week, person, shortest_break, b)
  require a.start <= b.start < a.end
  claim a == b

  off = max(1, shortest_break)
  prove if a.start <= b.start - off {
    any soon in b.start - off..b.start { is_at_work(week.shifts, person, soon) }
  } by {
    work_comes_soon(week, person, shortest_break, a, b.start - off)
  }
}

// A stretch that starts inside a whole one can't run on through the break that follows it.
proof fn ends_by_the_break(
  week: Week,
  person: PersonId,
  shortest_break: Int,
  whole: Span,
  from: Int,
  to: Int,
) {
  require is_whole(week, person, shortest_break, whole), whole.start <= from < whole.end
  require is_stretch(week, person, shortest_break, from, to)
  claim to <= whole.end
}

proof fn work_comes_soon(
  week: Week,
  person: PersonId,
  shortest_break: Int,
  stretch: Span,
  minute: Int,
) {
  require is_stretch(week, person, shortest_break, stretch.start, stretch.end)
  require stretch.start <= minute < stretch.end
  claim any soon in minute..minute + max(1, shortest_break) {
    is_at_work(week.shifts, person, soon)
  }
}

pub proof fn shorter_shift_stretches_no_more(short: Week, long: Week, id: ShiftId, limit: Int) {
  require short.ends_sooner(long, id), has_no_stretch_over(long, id, limit)
  claim has_no_stretch_over(short, id, limit)
}

// If someone's work only changes inside the shift `changed`, a stretch that's new takes in some of
// that shift.
pub proof fn new_stretches_touch_the_change(
  before: Week,
  after: Week,
  changed: ShiftId,
  id: ShiftId,
  limit: Int,
) {
  require after.staff == before.staff,
    changed < after.shifts.size,
    after.shifts.get(id) == before.shifts.get(id)
  require has_no_stretch_over(before, id, limit)

  spec shift = after.shifts[changed]
  spec person = before.shifts[id].person

  require person != shift.person or has_no_stretch_over(after, changed, limit)
  require every minute: Int {
    (person == shift.person and shift.span.has(minute))
      or is_at_work(after.shifts, person, minute) == is_at_work(before.shifts, person, minute)
  }

  claim has_no_stretch_over(after, id, limit)
}

// Stretches of the same length may be listed in either order, but the lengths come out the same.
pub proof fn stretch_lengths_agree(week: Week, id: ShiftId, a: [Int], b: [Int]) {
  require has_stretch_lengths(week, id, a), has_stretch_lengths(week, id, b)
  claim a == b

  prove every first: List<Span> {
    every second: List<Span> {
      if lists_each_stretch(week, id, first) and lists_each_stretch(week, id, second) {
        first.map(span => span.end - span.start) == second.map(span => span.end - span.start)
      }
    }
  } by {
    same_spans_same_lengths(first, second)
  }
}

spec fn are_longest_first(spans: [Span]) -> Bool {
  every i, later in spans {
    every j in 0..i { spans[j] != later and spans[j].length() >= later.length() }
  }
}

proof fn same_spans_same_lengths(a: [Span], b: [Span]) {
  require are_longest_first(a), are_longest_first(b)
  require every span: Span { a.has(span) == b.has(span) }
  claim a.map(span => span.end - span.start) == b.map(span => span.end - span.start)

  prove is_permutation(a, b)

  permutation_sorted(
    a.map(span => span.end - span.start),
    b.map(span => span.end - span.start),
    (x, y) => x > y,
  )
}
