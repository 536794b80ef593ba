// How long each person works this week, and what that costs.

part hours_proof

import ./span { Minute, Span }
import ./week { Overtime, PersonId, Shift, Wage, Week }

pub data Timesheet { minutes: Int, cents: Int }

// The minute is in one of the person's shifts of this week, and outside that shift's breaks.
spec fn is_paid(week: Week, person: PersonId, shift: Shift, minute: Minute) -> Bool {
  shift.person == person and 0 <= shift.span.start < week.end and shift.is_worked_at(minute)
}

// Goes through the minutes before `end` one at a time, and counts those that the person works.
pub spec fn paid_minutes(week: Week, person: PersonId, end: Minute) -> Int {
  claim result >= 0

  if end <= 0 { return 0 }
  paid_minutes(week, person, end - 1)
    + Int(any shift in week.shifts { is_paid(week, person, shift, end - 1) })
}

pub fn minutes_worked(week: Week, person: PersonId) -> Int {
  proved require week.is_valid()
  claim result == paid_minutes(week, person, week.horizon())

  proof lengths_count_each_minute(week, person, week.horizon())
  week.shifts.sum(shift => {
    if shift.person != person or not week.owns(shift) { return 0 }
    shift.span.length() - shift.breaks.sum(pause => pause.length())
  })
}

// Goes through the minutes of work one at a time, and adds up each one's hourly rate.
spec fn sixtieths_earned(wage: Wage, minutes: Int) -> Int {
  if minutes <= 0 { return 0 }
  sixtieths_earned(wage, minutes - 1) + match wage.overtime {
    some(overtime) if minutes > overtime.after_minutes => overtime.hourly_cents
    else => wage.hourly_cents
  }
}

spec fn cents_earned(wage: Wage, minutes: Int) -> Int {
  sixtieths = sixtieths_earned(wage, minutes)
  sixtieths / 60 + Int(sixtieths % 60 >= 30)
}

pub spec fn pay_due(week: Week, person: Int) -> Int {
  opaque
  if not 0 <= person < week.staff.size { return 0 }
  cents_earned(week.staff[person].wage, paid_minutes(week, person, week.horizon()))
}

// What all of the timesheets come to.
pub spec fn wage_bill(week: Week) -> Int {
  range_list(0, week.staff.size).sum(person => pay_due(week, person))
}

// Pay is rounded once for the week, to the nearest cent, with a half going to the worker.
fn cents_for(wage: Wage, minutes: Int) -> Int {
  proved require minutes >= 0
  claim result == cents_earned(wage, minutes)

  proof rates_add_up(wage, minutes)
  var sixtieths = minutes * wage.hourly_cents
  if wage.overtime is some(overtime) and minutes > overtime.after_minutes {
    extra = minutes - overtime.after_minutes
    sixtieths = (minutes - extra) * wage.hourly_cents + extra * overtime.hourly_cents
  }

  (sixtieths + 30) / 60
}

pub fn timesheet_of(week: Week, person: PersonId) -> Timesheet {
  proved require week.is_valid()
  claim result.minutes == paid_minutes(week, person, week.horizon())
  claim result.cents == pay_due(week, person)

  minutes = minutes_worked(week, person)
  Timesheet { minutes, cents: cents_for(week.staff[person].wage, minutes) }
}
