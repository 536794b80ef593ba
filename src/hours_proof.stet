// Why adding up the lengths of shifts and breaks is the same as counting and paying each minute.

part of hours

spec fn length_before(span: Span, end: Int) -> Int { max(0, min(span.end, end) - span.start) }

spec fn paid_before(week: Week, person: PersonId, shift: Shift, end: Int) -> Int {
  if shift.person != person or not week.owns(shift) { return 0 }
  length_before(shift.span, end) - shift.breaks.sum(pause => length_before(pause, end))
}

// A shift's breaks don't overlap, so no minute is taken off twice.
proof fn one_more_minute(week: Week, person: PersonId, shift: Shift, minute: Minute) {
  require shift.has_sound_breaks()
  claim paid_before(week, person, shift, minute + 1)
    == paid_before(week, person, shift, minute) + Int(is_paid(week, person, shift, minute))
}

// A person's shifts don't overlap, so no minute is added twice.
proof fn lengths_count_each_minute(week: Week, person: PersonId, end: Minute) {
  require week.is_valid(), end >= 0
  claim paid_minutes(week, person, end)
    == week.shifts.sum(shift => paid_before(week, person, shift, end))

  if end > 0 {
    minute = end - 1
    lengths_count_each_minute(week, person, minute)

    // Nobody is double booked, so at most one shift pays for the minute.
    prove week.shifts.count(shift => is_paid(week, person, shift, minute)) <= 1
    prove every shift in week.shifts {
      paid_before(week, person, shift, end)
        == paid_before(week, person, shift, minute) + Int(is_paid(week, person, shift, minute))
    } by {
      one_more_minute(week, person, shift, minute)
    }
  }
}

proof fn rates_add_up(wage: Wage, minutes: Int) {
  require minutes >= 0
  claim sixtieths_earned(wage, minutes) == match wage.overtime {
    some(Overtime { after_minutes, hourly_cents }) if minutes > after_minutes =>
      Int(after_minutes) * wage.hourly_cents + (minutes - after_minutes) * hourly_cents
    else => minutes * wage.hourly_cents
  }

  if minutes > 0 { rates_add_up(wage, minutes - 1) }
}
