// The times at which a shift could have a break, starting with those that split its work best.

part break_times_proof

import ./breaks {
  BreakRefusal, check_is_this_weeks, has_room, is_added, is_safe_break, misfit, try_break,
}
import ./span { Span, quarter_hour }
import ./stretches {
  has_longest_stretch, has_stretch_lengths, stretch_lengths, stretch_lengths_agree,
}
import ./week { ShiftId, Week }

pub data BreakTime {
  span: Span,
  // The most minutes that the person would then go without a break that's long enough. That takes
  // in any shift of theirs that runs on from this one, or into it.
  longest_stretch: Int,
}

// The times are exactly the safe breaks of this length that start on a quarter hour, once each.
// They go by the longest stretch that they leave, then by the other stretches, and then by time.
pub spec fn lists_each_safe_break(
  week: Week,
  id: ShiftId,
  minutes: Int,
  times: [BreakTime],
) -> Bool {
  (every time in times {
    is_wanted(week, id, minutes, time.span) and has_true_stretch(week, id, time)
  })
    and (every pause: Span {
      if is_wanted(week, id, minutes, pause) {
        any time in times { time.span == pause }
      }
    })
    and are_best_first(week, id, times)
}

// The break is safe, is of this length and on a quarter hour, and is better than any other that is.
pub spec fn is_first_break_time(week: Week, id: ShiftId, minutes: Int, pause: Span) -> Bool {
  opaque
  is_wanted(week, id, minutes, pause) and every other: Span {
    if other != pause and is_wanted(week, id, minutes, other) { is_better(week, id, pause, other) }
  }
}

// Rule: the first break time is the one that `Rota.break_times` shows first, if it shows any.
pub proof fn first_time_is_shown_first(week: Week, id: ShiftId, minutes: Int, times: [BreakTime]) {
  require lists_each_safe_break(week, id, minutes, times)
  claim every pause: Span {
    is_first_break_time(week, id, minutes, pause) == (times.first()?.span == pause)
  }

  if times.first() is some(first) { only_one_is_first(week, id, minutes, first.span) }
}

spec fn are_best_first(week: Week, id: ShiftId, times: [BreakTime]) -> Bool {
  opaque
  every i, later in times {
    every j in 0..i {
      times[j].span != later.span
        and times[j].longest_stretch <= later.longest_stretch
        and is_better(week, id, times[j].span, later.span)
    }
  }
}

spec fn is_wanted(week: Week, id: ShiftId, minutes: Int, pause: Span) -> Bool {
  pause.end - pause.start == minutes and pause.start % 15 == 0 and is_safe_break(week, id, pause)
}

spec fn has_true_stretch(week: Week, id: ShiftId, time: BreakTime) -> Bool {
  opaque
  any after: Week {
    is_added(id, time.span, week, after) and has_longest_stretch(after, id, time.longest_stretch)
  }
}

// The break `a` splits the work better than `b` does, or just as well and earlier.
spec fn is_better(week: Week, id: ShiftId, a: Span, b: Span) -> Bool {
  opaque
  any with_a: List<Int> {
    any with_b: List<Int> {
      leaves_stretches(week, id, a, with_a)
        and leaves_stretches(week, id, b, with_b)
        and (are_shorter(with_a, with_b) or (with_a == with_b and a.start < b.start))
    }
  }
}

// With the break, the shift would be part of stretches of just these lengths, longest first.
spec fn leaves_stretches(week: Week, id: ShiftId, pause: Span, lengths: [Int]) -> Bool {
  opaque
  any after: Week {
    is_added(id, pause, week, after) and has_stretch_lengths(after, id, lengths)
  }
}

// Where the two first differ, `a` has the shorter stretch. One that isn't there counts as zero.
spec fn are_shorter(a: [Int], b: [Int]) -> Bool {
  any at in 0..b.size {
    (a.get(at) else 0) < b[at] and every i in 0..at { (a.get(i) else 0) == b[i] }
  }
}

spec fn is_candidate(week: Week, id: ShiftId, minutes: Int, pause: Span) -> Bool {
  shift = week.shifts.get(id) else return false
  pause.end - pause.start == minutes and pause.start % 15 == 0 and has_room(week, shift, pause)
}

pub fn safe_breaks(week: Week, id: ShiftId, minutes: u32) -> List<BreakTime> fails BreakRefusal {
  require minutes > 0
  proved require week.is_valid()
  claim succeeds == week.has_own_shift(id)
  claim if succeeds { lists_each_safe_break(week, id, minutes, result) }

  check_is_this_weeks(week, id)
  var trial = copy week, safe = List<BreakTime>()
  times = ranked_times(edit trial, id, minutes)
  for done, time in times {
    invariant safe == times[..done].filter(each => is_safe_break(week, id, each.span))

    if try_break(week, edit trial, id, time.span) is none {
      safe.push(time)
      _ = trial.shifts[id].breaks.pop()
    }
  }

  safe
}

// Returns each break that starts on a quarter hour and fits in what's left of the shift, safe or
// not, best first. It tries them out on the week, and leaves that as it was.
pub fn ranked_times(edit trial: Week, id: ShiftId, minutes: u32) -> List<BreakTime> {
  require minutes > 0
  proved require trial.is_valid() and trial.has_own_shift(id)
  claim trial == old trial
  claim every time in result {
    is_candidate(trial, id, minutes, time.span) and has_true_stretch(trial, id, time)
  }

  claim every pause: Span {
    if is_candidate(trial, id, minutes, pause) {
      any time in result { time.span == pause }
    }
  }

  claim are_best_first(trial, id, result)

  spec week = trial
  span = trial.shifts[id].span
  var splits = List<Split>()
  for start in span.start.round_up(quarter_hour)..span.end - minutes by quarter_hour {
    invariant trial == week
    invariant every split in splits {
      split.time.span.start < start
        and is_candidate(week, id, minutes, split.time.span)
        and split.is_true_of(week, id)
    }

    invariant every each: Span {
      if each.start < start and is_candidate(week, id, minutes, each) {
        any split in splits { split.time.span == each }
      }
    }

    pause = Span { start, end: start + minutes }
    if misfit(trial, trial.shifts[id], pause) is none {
      splits.push(split_by(edit trial, id, pause))
    }
  }

  ranked = sorted_by_stretches(splits)
  proof sorted_is_best_first(trial, id, ranked)
  ranked.map(split => split.time)
}

// How a break would split the work: the lengths of the stretches that it leaves, longest first.
data Split { time: BreakTime, stretches: List<Int> }

spec fn Split.is_true_of(self, week: Week, id: ShiftId) -> Bool {
  has_true_stretch(week, id, @time)
    and leaves_stretches(week, id, @time.span, @stretches)
    and @time.longest_stretch == (@stretches.first() else 0)
    and every length in @stretches { length > 0 }
}

spec fn Split.sorts_before(self, other: Split) -> Bool {
  @stretches < other.stretches
    or (@stretches == other.stretches and @time.span.start < other.time.span.start)
}

fn split_by(edit trial: Week, id: ShiftId, pause: Span) -> Split {
  proved require trial.is_valid() and trial.has_own_shift(id)
  proved require has_room(trial, trial.shifts[id], pause)
  claim trial == old trial
  claim result.time.span == pause and result.is_true_of(trial, id)

  trial.shifts[id].breaks.push(pause)
  stretches = stretch_lengths(trial, id)
  _ = trial.shifts[id].breaks.pop()
  Split { time: BreakTime { span: pause, longest_stretch: stretches.first() else 0 }, stretches }
}

// Lists are compared item by item, and the sort is stable, so ties stay in order of time.
fn sorted_by_stretches(splits: [Split]) -> List<Split> {
  proved require every i, later in splits {
    every j in 0..i { splits[j].time.span.start < later.time.span.start }
  }

  claim is_permutation(result, splits)
  claim every i, later in result {
    every j in 0..i {
      result[j].sorts_before(later) and result[j].time.span != later.time.span
    }
  }

  splits.sorted_by(split => split.stretches[..])
}
