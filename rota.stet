// A restaurant's week: who covers which role, where it's short, and how it can safely change.

import ./src/coverage { Cover, Shortage, covers_of, is_true_cover, run_until, shortages_in }
import ./src/hours { Timesheet, counted_minutes, timesheet_of }
import ./src/week { Problem, Week }

// A week that's known to make sense.
pub type Rota { week: Week }
  claim @week.is_valid()

// Accepts any week that makes sense, even one that's short of people or breaks someone's rules.
export fn Rota.new(take week: Week) -> Rota fails Problem {
  claim succeeds == week.is_valid()
  claim if succeeds { result.week == week }

  week.validate()
  Rota { week }
}

// Returns the week as it now stands, to show or to save.
export fn Rota.to_week(self) -> Week { @week }

// Returns who fills which role, in order of time, for all of the table of needs. A quarter hour is
// split wherever someone starts or stops work.
export fn Rota.coverage(self) -> List<Cover> {
  claim run_until(result, @week.needed.size * 15)
  claim every cover in result { is_true_cover(@week, cover) }

  covers_of(@week)
}

// Returns each unbroken time for which a role lacks the same number of people, earliest first.
export fn Rota.shortages(self) -> List<Shortage> { shortages_in(@coverage()) }

// Returns each person's minutes and pay for the shifts that start this week, less their breaks.
export fn Rota.timesheets(self) -> List<Timesheet> {
  claim result.size == @week.staff.size
  claim every person, sheet in result {
    sheet.minutes == counted_minutes(@week, person, @week.horizon())
  }

  List.filled_by(@week.staff.size, person => timesheet_of(@week, person))
}
