// Why a week still makes sense after a change.

part of changes

// Only a shift that moved could have come to clash with another.
proof fn stays_valid(change: Change, before: Week, after: Week) {
  require before.is_valid(), is_made(change, before, after)
  require change.from < before.staff.size, change.to < before.staff.size
  require clashes_with_none(after.shifts, change.shift.id)
  require if change.in_return is some(other) { clashes_with_none(after.shifts, other.id) }
  claim after.is_valid()

  // Taking one shift at a time keeps the search short.
  prove every id in 0..after.shifts.size { after.is_valid_shift(id) }
}
