// Why sorting by the lists of stretches puts the best break first.

part of break_times

proof fn sorted_is_best_first(week: Week, id: ShiftId, splits: [Split]) {
  require every split in splits { split.is_true_of(week, id) }
  require every i, later in splits {
    every j in 0..i {
      splits[j].sorts_before(later) and splits[j].time.span != later.time.span
    }
  }

  claim are_best_first(week, id, splits.map(split => split.time))

  prove every i, later in splits {
    every j in 0..i {
      splits[j].time.longest_stretch <= later.time.longest_stretch
        and is_better(week, id, splits[j].time.span, later.time.span)
    }
  } by {
    sorts_before_is_better(week, id, splits[j], later)
  }
}

// No stretch is empty, so a list that runs out first is less, just as if it went on with zeros.
proof fn sorts_before_is_better(week: Week, id: ShiftId, a: Split, b: Split) {
  require a.is_true_of(week, id), b.is_true_of(week, id), a.sorts_before(b)
  claim a.time.longest_stretch <= b.time.longest_stretch
  claim is_better(week, id, a.time.span, b.time.span)

  prove a.stretches == b.stretches or are_shorter(a.stretches, b.stretches)
}

pub proof fn only_one_is_first(week: Week, id: ShiftId, minutes: Int, first: Span) {
  require is_first_break_time(week, id, minutes, first)
  claim every other: Span {
    if is_first_break_time(week, id, minutes, other) { other == first }
  } by {
    better_goes_one_way(week, id, first, other)
  }
}

proof fn better_goes_one_way(week: Week, id: ShiftId, a: Span, b: Span) {
  claim not (is_better(week, id, a, b) and is_better(week, id, b, a))

  stretches_left_agree(week, id, a)
  stretches_left_agree(week, id, b)
}

proof fn stretches_left_agree(week: Week, id: ShiftId, pause: Span) {
  claim every a: List<Int> {
    every b: List<Int> {
      if leaves_stretches(week, id, pause, a) and leaves_stretches(week, id, pause, b) { a == b }
    }
  }

  prove every after: Week {
    every a: List<Int> {
      every b: List<Int> {
        if has_stretch_lengths(after, id, a) and has_stretch_lengths(after, id, b) { a == b }
      }
    }
  } by {
    stretch_lengths_agree(after, id, a, b)
  }
}
