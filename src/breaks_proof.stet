// Why sorting by the lists of stretches puts the best break first.

part of breaks

proof fn sorted_is_best_first(week: Week, id: ShiftId, choices: [Choice]) {
  require every choice in choices { choice.is_true_of(week, id) }
  require every i, later in choices {
    every j in 0..i {
      choices[j].sorts_before(later) and choices[j].time.span != later.time.span
    }
  }

  claim are_best_first(week, id, choices.map(choice => choice.time))

  prove every i, later in choices {
    every j in 0..i {
      choices[j].time.longest_stretch <= later.time.longest_stretch
        and is_better(week, id, choices[j].time.span, later.time.span)
    }
  } by {
    sorts_before_is_better(week, id, choices[j], later)
  }
}

// No stretch is empty, so a list that runs out first is less, just as if it went on with zeros.
proof fn sorts_before_is_better(week: Week, id: ShiftId, a: Choice, b: Choice) {
  require a.is_true_of(week, id), b.is_true_of(week, id), a.sorts_before(b)
  claim a.time.longest_stretch <= b.time.longest_stretch
  claim is_better(week, id, a.time.span, b.time.span)

  prove a.stretches == b.stretches or are_shorter(a.stretches, b.stretches)
}
