// The messages that more than one kind of refusal gives.

import ./week { ShiftId }

pub fn not_this_week(shift: ShiftId) -> Text { "this week has no shift {shift}" }

pub fn wrong_holder(shift: ShiftId) -> Text { "shift {shift} belongs to someone else" }

pub fn double_booked(first: ShiftId, second: ShiftId) -> Text {
  "one person has shifts {first} and {second} at the same time"
}
