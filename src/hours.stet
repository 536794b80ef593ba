// How long each person works this week, and what that costs.

part hours_proof

import ./span { Minute, Span }
import ./week { PersonId, Shift, Wage, Week }

pub data Timesheet { minutes: Int, cents: Int }

// The minute is in one of the person's shifts of this week, and outside that shift's breaks.
spec fn is_paid(week: Week, person: PersonId, shift: Shift, minute: Minute) -> Bool {
  shift.person == person and 0 <= shift.span.start < week.end and shift.is_worked_at(minute)
}

// Goes through the minutes before `end` one at a time, and counts those that the person works.
pub spec fn counted_minutes(week: Week, person: PersonId, end: Minute) -> Int {
  if end <= 0 { return 0 }
  counted_minutes(week, person, end - 1)
    + Int(any shift in week.shifts { is_paid(week, person, shift, end - 1) })
}

pub fn minutes_worked(week: Week, person: PersonId) -> Int {
  proved require week.is_valid()
  claim result == counted_minutes(week, person, week.horizon())

  proof lengths_count_each_minute(week, person, week.horizon())
  week.shifts.sum(shift => {
    if shift.person != person or not week.owns(shift) { return 0 }
    shift.span.length() - shift.breaks.sum(pause => pause.length())
  })
}

// Pay is rounded once for the week, to the nearest cent, with a half going to the worker.
fn cents_for(wage: Wage, minutes: Int) -> Int {
  var sixtieths = minutes * wage.hourly_cents
  if wage.overtime is some(overtime) and minutes > overtime.after_minutes {
    extra = minutes - overtime.after_minutes
    sixtieths = (minutes - extra) * wage.hourly_cents + extra * overtime.hourly_cents
  }

  (sixtieths + 30) / 60
}

pub fn timesheet_of(week: Week, person: PersonId) -> Timesheet {
  proved require week.is_valid()

  minutes = minutes_worked(week, person)
  Timesheet { minutes, cents: cents_for(week.staff[person].wage, minutes) }
}
