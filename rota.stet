// A restaurant's week: who covers which role, where it's short, and how it can safely change.

import ./src/week { Problem, Week }

// A week that's known to make sense.
pub type Rota { week: Week }
  claim @week.is_valid()

// Accepts any week that makes sense, even one that's short of people or breaks someone's rules.
export fn Rota.new(take week: Week) -> Rota fails Problem {
  claim succeeds == week.is_valid()
  claim if succeeds { result.week == week }

  week.validate()
  Rota { week }
}

// Returns the week as it now stands, to show or to save.
export fn Rota.to_week(self) -> Week { @week }
