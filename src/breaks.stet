// When someone can take a break without leaving the restaurant shorter than it was.

part breaks_proof

import ./compare {
  counting_hides_no_best, counting_hides_no_shortage, first_new_shortage, has_best_where_changed,
  is_new_shortage, is_no_shorter, is_no_shorter_counting,
}
import ./shortages { Shortage }
import ./span { Span, quarter_hour }
import ./stretches {
  has_longest_stretch, has_no_stretch_over, has_stretch_lengths, stretch_lengths,
  stretch_lengths_agree,
}
import ./week { Shift, ShiftId, Week }
import ./wording

pub data BreakTime {
  span: Span,
  // The most minutes that the person would then go without a break that's long enough. That takes
  // in any shift of theirs that runs on from this one, or into it.
  longest_stretch: Int,
}

// Why a break can't be taken.
pub type BreakRefusal =
  | not_this_week(shift: ShiftId)
  | outside_shift
  | overlaps_break
  | in_the_past
  | new_shortage(Shortage)

BreakRefusal is Shown {
  fn text(self) -> Text {
    match self {
      :not_this_week(shift) => wording.not_this_week(shift)
      :outside_shift => "a break has to start after its shift does, and end before it"
      :overlaps_break => "the shift already has a break then"
      :in_the_past => "a break can't start in the past"
      :new_shortage(shortage) => "{shortage}"
    }
  }
}

fn shift_of(week: Week, id: ShiftId) -> Shift fails BreakRefusal {
  if not week.has_own_shift(id) { fail :not_this_week(id) }
  week.shifts[id]
}

// The shift has the break, and nothing else is different.
pub spec fn is_added(id: ShiftId, pause: Span, before: Week, after: Week) -> Bool {
  old_shift = before.shifts.get(id) else return false
  new_shift = after.shifts.get(id) else return false
  new_shift.breaks == old_shift.breaks + [pause]
    and new_shift == Shift { ..old_shift, breaks: new_shift.breaks }
    and after.shifts == before.shifts.with_item_at(id, new_shift)
    and after == Week { ..before, shifts: after.shifts }
}

// The break is strictly inside one of this week's shifts, is clear of that shift's other breaks and
// of the past, and leaves no role shorter. The shift counts as worked, even in its holder's time
// off.
pub spec fn is_safe_break(week: Week, id: ShiftId, pause: Span) -> Bool {
  opaque
  shift = week.shifts.get(id) else return false
  0 <= shift.span.start < week.end and has_room(week, shift, pause) and any after: Week {
    is_added(id, pause, week, after) and is_no_shorter_counting(week, after, [shift.person])
  }
}

spec fn has_room(week: Week, shift: Shift, pause: Span) -> Bool {
  shift.span.start < pause.start < pause.end < shift.span.end
    and not week.is_past(pause.start)
    and every other in shift.breaks { other.end <= pause.start or pause.end <= other.start }
}

// The times are exactly the safe breaks of this length that start on a quarter hour, once each.
// They go by the longest stretch that they leave, then by the other stretches, and then by time.
pub spec fn lists_each_safe_break(
  week: Week,
  id: ShiftId,
  minutes: Int,
  times: [BreakTime],
) -> Bool {
  (every time in times {
    is_wanted(week, id, minutes, time.span) and has_true_stretch(week, id, time)
  })
    and (every pause: Span {
      if is_wanted(week, id, minutes, pause) {
        any time in times { time.span == pause }
      }
    })
    and are_best_first(week, id, times)
}

// The break is safe, is of this length and on a quarter hour, and is better than any other that is.
pub spec fn is_first_break_time(week: Week, id: ShiftId, minutes: Int, pause: Span) -> Bool {
  opaque
  is_wanted(week, id, minutes, pause) and every other: Span {
    if other != pause and is_wanted(week, id, minutes, other) { is_better(week, id, pause, other) }
  }
}

// Rule: the first break time is the one that `Rota.break_times` shows first, if it shows any.
pub proof fn first_time_is_shown_first(week: Week, id: ShiftId, minutes: Int, times: [BreakTime]) {
  require lists_each_safe_break(week, id, minutes, times)
  claim every pause: Span {
    is_first_break_time(week, id, minutes, pause) == (times.first()?.span == pause)
  }

  if times.first() is some(first) { only_one_is_first(week, id, minutes, first.span) }
}

spec fn are_best_first(week: Week, id: ShiftId, times: [BreakTime]) -> Bool {
  opaque
  every i, later in times {
    every j in 0..i {
      times[j].span != later.span
        and times[j].longest_stretch <= later.longest_stretch
        and is_better(week, id, times[j].span, later.span)
    }
  }
}

spec fn is_wanted(week: Week, id: ShiftId, minutes: Int, pause: Span) -> Bool {
  pause.end - pause.start == minutes and pause.start % 15 == 0 and is_safe_break(week, id, pause)
}

spec fn has_true_stretch(week: Week, id: ShiftId, time: BreakTime) -> Bool {
  opaque
  any after: Week {
    is_added(id, time.span, week, after) and has_longest_stretch(after, id, time.longest_stretch)
  }
}

// The break `a` splits the work better than `b` does, or just as well and earlier.
spec fn is_better(week: Week, id: ShiftId, a: Span, b: Span) -> Bool {
  opaque
  any with_a: List<Int> {
    any with_b: List<Int> {
      leaves_stretches(week, id, a, with_a)
        and leaves_stretches(week, id, b, with_b)
        and (are_shorter(with_a, with_b) or (with_a == with_b and a.start < b.start))
    }
  }
}

// With the break, the shift would be part of stretches of just these lengths, longest first.
spec fn leaves_stretches(week: Week, id: ShiftId, pause: Span, lengths: [Int]) -> Bool {
  opaque
  any after: Week {
    is_added(id, pause, week, after) and has_stretch_lengths(after, id, lengths)
  }
}

// Where the two first differ, `a` has the shorter stretch. One that isn't there counts as zero.
spec fn are_shorter(a: [Int], b: [Int]) -> Bool {
  any at in 0..b.size {
    (a.get(at) else 0) < b[at] and every i in 0..at { (a.get(i) else 0) == b[i] }
  }
}

pub spec fn BreakRefusal.is_true_of(self, week: Week, id: ShiftId, pause: Span) -> Bool {
  match self {
    :not_this_week(named) => named == id and not week.has_own_shift(id)
    :outside_shift => week.shifts.get(id) is some(shift)
      and not shift.span.start < pause.start < pause.end < shift.span.end
    :overlaps_break => week.shifts.get(id) is some(shift)
      and any other in shift.breaks { other.overlaps(pause) }
    :in_the_past => week.is_past(pause.start)
    :new_shortage(shortage) => week.shifts.get(id) is some(shift) and any after: Week {
      is_added(id, pause, week, after) and is_new_shortage(week, after, shortage, [shift.person])
    }
  }
}

// Returns why the shift has no room for the break, if it hasn't.
fn misfit(week: Week, shift: Shift, pause: Span) -> BreakRefusal? {
  if pause.start <= shift.span.start or pause.end >= shift.span.end { return :outside_shift }
  if shift.breaks.any(other => other.overlaps(pause)) { return :overlaps_break }
  if week.is_past(pause.start) { return :in_the_past }
  none
}

// Returns the week with one more break, if that's safe.
pub fn with_break(week: Week, id: ShiftId, pause: Span) -> Week fails BreakRefusal {
  proved require week.is_valid()
  claim succeeds == is_safe_break(week, id, pause)
  claim if fails refusal { refusal.is_true_of(week, id, pause) }
  claim if succeeds {
    result.is_valid() and is_added(id, pause, week, result) and is_no_shorter(week, result)
  }

  claim if succeeds { has_best_where_changed(week, result, []) }

  if misfit(week, shift_of(week, id), pause) is some(refusal) { fail refusal }

  var after = copy week
  after.shifts[id].breaks.push(pause)

  holder = week.shifts[id].person
  if first_new_shortage(week, after, [pause], counted: [holder]) is some(shortage) {
    fail :new_shortage(shortage)
  }

  proof counting_hides_no_shortage(week, after, [holder], [id])
  proof counting_hides_no_best(week, after, [holder])
  after
}

// A break, and the lengths of the stretches that it would leave, longest first.
data Choice { time: BreakTime, stretches: List<Int> }

spec fn Choice.is_true_of(self, week: Week, id: ShiftId) -> Bool {
  has_true_stretch(week, id, @time)
    and leaves_stretches(week, id, @time.span, @stretches)
    and @time.longest_stretch == (@stretches.first() else 0)
    and every length in @stretches { length > 0 }
}

spec fn Choice.sorts_before(self, other: Choice) -> Bool {
  @stretches < other.stretches
    or (@stretches == other.stretches and @time.span.start < other.time.span.start)
}

spec fn is_candidate(week: Week, id: ShiftId, minutes: Int, pause: Span) -> Bool {
  shift = week.shifts.get(id) else return false
  pause.end - pause.start == minutes and pause.start % 15 == 0 and has_room(week, shift, pause)
}

pub fn safe_breaks(week: Week, id: ShiftId, minutes: u32) -> List<BreakTime> fails BreakRefusal {
  require minutes > 0
  proved require week.is_valid()
  claim succeeds == week.has_own_shift(id)
  claim if succeeds { lists_each_safe_break(week, id, minutes, result) }

  if not week.has_own_shift(id) { fail :not_this_week(id) }
  var trial = copy week, safe = List<BreakTime>()
  times = ranked_times(edit trial, id, minutes)
  for done, time in times {
    invariant safe == times[..done].filter(each => is_safe_break(week, id, each.span))

    if keeps_cover(week, edit trial, id, time.span) { safe.push(time) }
  }

  safe
}

// With the break, the shift would be part of no stretch that's longer than the limit.
spec fn leaves_none_over(week: Week, id: ShiftId, pause: Span, limit: Int) -> Bool {
  opaque
  any after: Week {
    is_added(id, pause, week, after) and has_no_stretch_over(after, id, limit)
  }
}

// Returns the first of `safe_breaks`, if it leaves no stretch over the limit. Testing a time for
// cover is slow, so this tests none that come after that one, or that leave too long a stretch.
pub fn first_safe_break(week: Week, id: ShiftId, minutes: u32, limit: u32) -> Span? {
  require minutes > 0
  proved require week.is_valid() and week.has_own_shift(id)
  claim every pause: Span {
    (is_first_break_time(week, id, minutes, pause) and leaves_none_over(week, id, pause, limit))
      == (result == pause)
  }

  var trial = copy week
  times = ranked_times(edit trial, id, minutes)
  prove every time in times {
    leaves_none_over(week, id, time.span, limit) == (time.longest_stretch <= limit)
  }

  for done, time in times {
    invariant every i in 0..done { not is_safe_break(week, id, times[i].span) }

    if time.longest_stretch > limit { return none }
    if keeps_cover(week, edit trial, id, time.span) {
      proof only_one_is_first(week, id, minutes, time.span)
      return time.span
    }
  }

  none
}

// A week is slow to copy, so each break is put into the one copy, `trial`, and taken out again.
fn keeps_cover(week: Week, edit trial: Week, id: ShiftId, pause: Span) -> Bool {
  proved require week.is_valid() and week.has_own_shift(id) and trial == week
  proved require has_room(week, week.shifts[id], pause)
  claim trial == week
  claim result == is_safe_break(week, id, pause)

  trial.shifts[id].breaks.push(pause)
  shortage = first_new_shortage(week, trial, [pause], counted: [week.shifts[id].person])
  _ = trial.shifts[id].breaks.pop()
  shortage is none
}

fn choice_of(edit trial: Week, id: ShiftId, pause: Span) -> Choice {
  proved require trial.is_valid() and trial.has_own_shift(id)
  proved require has_room(trial, trial.shifts[id], pause)
  claim trial == old trial
  claim result.time.span == pause and result.is_true_of(trial, id)

  trial.shifts[id].breaks.push(pause)
  stretches = stretch_lengths(trial, id)
  _ = trial.shifts[id].breaks.pop()
  Choice { time: BreakTime { span: pause, longest_stretch: stretches.first() else 0 }, stretches }
}

// Returns each break that starts on a quarter hour and fits in what's left of the shift, safe or
// not, best first.
fn ranked_times(edit trial: Week, id: ShiftId, minutes: u32) -> List<BreakTime> {
  require minutes > 0
  proved require trial.is_valid() and trial.has_own_shift(id)
  claim trial == old trial
  claim every time in result {
    is_candidate(trial, id, minutes, time.span) and has_true_stretch(trial, id, time)
  }

  claim every pause: Span {
    if is_candidate(trial, id, minutes, pause) {
      any time in result { time.span == pause }
    }
  }

  claim are_best_first(trial, id, result)

  spec week = trial
  span = trial.shifts[id].span
  var choices = List<Choice>()
  for start in span.start.round_up(quarter_hour)..span.end - minutes by quarter_hour {
    invariant trial == week
    invariant every choice in choices {
      choice.time.span.start < start
        and is_candidate(week, id, minutes, choice.time.span)
        and choice.is_true_of(week, id)
    }

    invariant every each: Span {
      if each.start < start and is_candidate(week, id, minutes, each) {
        any choice in choices { choice.time.span == each }
      }
    }

    pause = Span { start, end: start + minutes }
    if misfit(trial, trial.shifts[id], pause) is none {
      choices.push(choice_of(edit trial, id, pause))
    }
  }

  ranked = sorted_by_stretches(choices)
  proof sorted_is_best_first(trial, id, ranked)
  ranked.map(choice => choice.time)
}

// Lists are compared item by item, and the sort is stable, so ties stay in order of time.
fn sorted_by_stretches(choices: [Choice]) -> List<Choice> {
  proved require every i, later in choices {
    every j in 0..i { choices[j].time.span.start < later.time.span.start }
  }

  claim is_permutation(result, choices)
  claim every i, later in result {
    every j in 0..i {
      result[j].sorts_before(later) and result[j].time.span != later.time.span
    }
  }

  choices.sorted_by(choice => choice.stretches[..])
}
