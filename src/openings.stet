// The best extra work that one shift or one person could give.

import ./extra_work { ExtraWork, keeps_rules, newcomer_for }
import ./gaps { Gap, gaps_in, mendable_minutes }
import ./span { Span, quarter_hour }
import ./tally { Tally }
import ./week { PersonId, RoleId, Shift, ShiftId, Week }

pub data OfferRequest {
  role: RoleId,
  // Only the minutes inside this count as mended, though the work may run outside it.
  span: Span,
  // In minutes.
  shortest_call_in: u32,
  // The most minutes from the start of the resulting shift to its end.
  longest_shift: u32,
}

// Each of these gives one offer at most.
pub type Opening = early_start(ShiftId) | late_finish(ShiftId) | call_in(PersonId)

// The extra work that fits an opening. Its starts and its ends go in steps of a quarter hour.
data Choices {
  person: PersonId,
  lengthens: ShiftId?,
  first_start: Int,
  last_start: Int,
  first_end: Int,
  last_end: Int,
  fewest_minutes: Int = 0,
}

fn choices_for(week: Week, request: OfferRequest, opening: Opening) -> Choices {
  match opening {
    :early_start(id) => {
      Shift { person, span, .. } = week.shifts[id]
      Choices {
        person,
        lengthens: id,
        first_start: max(0, span.end - request.longest_shift).round_up(quarter_hour),
        last_start: span.start - 1,
        first_end: span.start,
        last_end: span.start,
      }
    }
    :late_finish(id) => {
      Shift { person, span, .. } = week.shifts[id]
      Choices {
        person,
        lengthens: id,
        first_start: span.end,
        last_start: span.end,
        first_end: (span.end + 1).round_up(quarter_hour),
        last_end: min(span.start + request.longest_shift, week.horizon()),
      }
    }
    :call_in(person) => Choices {
      person,
      lengthens: none,
      first_start: 0,
      last_start: week.end - 1,
      first_end: 0,
      last_end: min(week.end + request.longest_shift, week.horizon()),
      fewest_minutes: max(1, Int(request.shortest_call_in)).round_up(quarter_hour),
    }
  }
}

// What every opening's search has in common.
pub type Search { request: OfferRequest, gaps: List<Gap>, shut: Tally }

pub fn Search.new(week: Week, request: OfferRequest) -> Search {
  require request.role < week.role_count
  proved require week.is_valid()

  is_shut = List.filled_by(week.horizon(), minute => {
    week.needed[minute / quarter_hour].all(places => places == 0)
  })

  Search { request, gaps: gaps_in(week, request.role, request.span), shut: Tally(0, is_shut) }
}

pub data Candidate { work: ExtraWork, mended_minutes: Int, shut_minutes: Int }

// The lowest is the best.
fn Candidate.rank(self) -> (Int, Int, Int, Int) {
  (-@mended_minutes, @work.span.length(), @shut_minutes, @work.span.start)
}

// It tries work out on the week, and leaves that as it was.
pub fn Search.best_in(self, edit week: Week, opening: Opening) -> Candidate? {
  choices = choices_for(week, @request, opening)
  if choices.last_end <= choices.first_start { return none }

  newcomer = newcomer_for(week, choices.person, @request.role, choices.lengthens)
  mendable = mendable_minutes(week, @gaps, newcomer, choices.first_start, choices.last_end)
  var best: Candidate? = none
  for start in choices.first_start..=choices.last_start by quarter_hour {
    @try_each_end(edit week, choices, mendable, start, edit best)
  }

  best
}

fn Search.try_each_end(
  self,
  edit week: Week,
  choices: Choices,
  mendable: Tally,
  start: Int,
  edit best: Candidate?,
) {
  Choices { person, lengthens, .. } = choices
  first_end = max(choices.first_end, start + choices.fewest_minutes)
  last_end = min(choices.last_end, start + @request.longest_shift)
  for end in first_end..=last_end by quarter_hour {
    next = Candidate {
      work: ExtraWork { person, role: @request.role, span: Span { start, end }, lengthens },
      mended_minutes: mendable.between(start, end),
      shut_minutes: @shut.between(start, end),
    }

    // The rules are slow to check, so that's left until the work would be the best so far.
    if next.mended_minutes > 0 and not (best is some(known) and known.rank() <= next.rank()) {
      // Work that breaks a rule would still break it if it went on longer.
      if not keeps_rules(edit week, next.work) { return }
      best = next
    }

    if mendable.between(end, last_end) == 0 { return }
  }
}
