// Short ways to write a kitchen's week, and the breaks and offers that a test expects of it.

import /rota { Rota }
import /src/extra_work { ExtraWork }
import /src/needed_breaks { AddedBreak, BreakReport }
import /src/offers { Offer }
import /src/openings { OfferRequest }
import /src/samples { able, ann, bo, clock, cook, friday, monday, week_of, works }
import /src/span { Day, Minute, Span }
import /src/week { Person, PersonId, RestRules, Shift, ShiftId, Week }

// Both need eleven hours between shifts. The usual rules add twenty minutes off after six hours.
pub const tireless = RestRules { between_shifts: 11 * 60 }
const usual_rest = RestRules { ..tireless, longest_stretch: 360, shortest_break: 20 }

// Everyone cooks, and each shift is planned for that. Ann earns $15 an hour, Bo $16, and so on.
// Each need is for one more cook.
pub fn kitchen(
  staff_size: Size,
  shifts: [Shift],
  needs: [Span] = [],
  rest: RestRules = usual_rest,
) -> Week {
  week_of(
    List.filled_by(staff_size, id => {
      Person { ..able([cook], u32(1500 + 100 * id)), rest, weekly_limit: 48 * 60 }
    }),
    shifts.map(shift => Shift { ..shift, role: cook }),
    needs.map(span => (Size(cook), span)),
    role_count: 2,
  )
}

pub fn rota_at(now: Minute, week: Week) -> Rota { Rota(Week { ..week, now }) }

// Ann has booked off her Friday night, and Bo has Monday.
pub fn friday_off() -> Week {
  shifts = [works(ann, 17, 23, day: friday), works(bo, 9, 15)]
  var week = kitchen(2, shifts, shifts.map(shift => shift.span))
  week.staff[ann].time_off = [shifts[0].span]
  week
}

pub fn gets(shift: ShiftId, from: Int, to: Int, day: Day = monday) -> AddedBreak {
  AddedBreak { shift, span: clock(from, to, day) }
}

// Checks the answer, and that those breaks are all that's new in the week.
pub fn expect_breaks(
  edit rota: Rota,
  added: [AddedBreak],
  still_too_long: [ShiftId] = [],
  minutes: u32 = 30,
) {
  var week = rota.to_week()
  expect rota.add_needed_breaks(minutes) == BreakReport { added, still_too_long }
  for pause in added { week.shifts[pause.shift].breaks.push(pause.span) }
  expect rota.to_week() == week
}

pub fn about(span: Span) -> OfferRequest {
  OfferRequest { role: cook, span, shortest_call_in: 180, longest_shift: 720 }
}

pub fn offer_of(work: ExtraWork, minutes: Int, cents: Int) -> Offer {
  Offer { work, mended_minutes: minutes, added_cents: cents }
}

pub fn minutes_and_cents(rota: Rota, person: PersonId) -> (Int, Int) {
  sheet = rota.timesheets()[person]
  (sheet.minutes, sheet.cents)
}
