// Why a shift's turn doesn't undo what the earlier turns did.

part of needed_breaks

// A break only takes work away, so each stretch that's left was a stretch before.
proof fn break_makes_none_too_long(before: Week, after: Week, id: ShiftId, pause: Span) {
  require is_added(id, pause, before, after)
  claim every each: ShiftId {
    if is_too_long(after, each) { is_too_long(before, each) }
  }
}

proof fn turn_with_break(
  before: Week,
  week: Week,
  after: Week,
  minutes: Int,
  added: [AddedBreak],
  id: ShiftId,
  pause: Span,
) {
  require lists_each_added(before, week, added), is_added(id, pause, week, after)
  require every each in added { each.shift < id }
  require every span: Span { is_due(week, id, minutes, span) == (span == pause) }
  require every done in 0..id { has_had_turn(before, week, minutes, added, done) }

  spec all_added = added + [AddedBreak { shift: id, span: pause }]
  claim every done in 0..id + 1 { has_had_turn(before, after, minutes, all_added, done) }

  prove every done in 0..id { has_had_turn(before, after, minutes, all_added, done) } by {
    prove after.shifts[..done] == week.shifts[..done]
  }
}
