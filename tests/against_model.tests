import /rota { Rota }
import ./model
import ./random_week { random_week }

test "each minute's shortages are the model's, and are listed once" (seed: u64) {
  week = random_week(seed)
  shortages = Rota(week).shortages()
  for minute in 0..week.needed.size * 15 {
    for role, missing in model.missing_at(week, minute) {
      listed =
        shortages.filter(each => each.role == role and each.span.start <= minute < each.span.end)
      expect listed.size == Int(missing > 0) and listed.sum(each => each.missing) == missing
    }
  }

  expect shortages.map(each => (each.span.start, each.role)).is_sorted()
}

test "minutes and pay are the model's" (seed: u64) {
  week = random_week(seed)
  for person, sheet in Rota(week).timesheets() {
    expect (sheet.minutes, sheet.cents) == model.timesheet(week, person)
  }
}
