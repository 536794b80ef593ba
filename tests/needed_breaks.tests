// A manager puts in the week's breaks in one go.

import /rota { Rota }
import /src/needed_breaks { AddedBreak }
import /src/rules { Breach }
import /src/samples { ann, bo, clock, cy, hours, sunday, tuesday, wednesday, works }
import /src/span { Span }
import /src/week { Shift, Week }
import ./kitchen { expect_breaks, gets, kitchen, minutes_and_cents }

// Ann has all of the shifts, and needs no rest between them.
fn doubles(shifts: [Shift], needs: [Span] = []) -> Week {
  var week = kitchen(1, shifts, needs)
  week.staff[ann].rest.between_shifts = 0
  week
}

test "a shift that goes too long gets its first break time, and only once" {
  var rota = Rota(kitchen(1, [works(ann, 9, 17)], [hours(9, 11), hours(15, 17)]))
  expect_breaks(edit rota, [gets(0, 1245, 1315)])
  expect minutes_and_cents(rota, ann) == (450, 11250)
  expect rota.breaches() == []
  expect_breaks(edit rota, [])
}

test "a break waits until the cook isn't needed, and may leave exactly the longest stretch" {
  (until, end) = each((1430, 1500), (1500, 1530))
  var rota = Rota(kitchen(1, [works(ann, 9, 17)], [clock(900, until)]))
  expect_breaks(edit rota, [gets(0, until, end)])
}

test "a shift is listed if its first time is too late, or it has none" {
  var rota = Rota(kitchen(1, [works(ann, 9, 17)], [clock(900, each(1515, 1700))]))
  expect_breaks(edit rota, [], still_too_long: [0])
}

test "only the shifts that go too long get breaks, which are listed in shift order" {
  var week = kitchen(3, [
    works(bo, 16, 23, day: wednesday),
    works(ann, 9, 15),
    works(cy, 9, 21, day: tuesday),
    works(ann, 9, 17, day: tuesday),
  ])
  week.staff[cy].rest.longest_stretch = none
  var rota = Rota(week)
  expect_breaks(edit rota, [gets(0, 1915, 1945, wednesday), gets(3, 1245, 1315, tuesday)])
}

test "Sunday night's shift gets a break, and other weeks' shifts are left out" {
  shifts = [works(bo, -4, 4), works(bo, 177, 185), works(ann, 20, 28, day: sunday)]
  var rota = Rota(kitchen(2, shifts))
  expect_breaks(edit rota, [gets(2, 2345, 2415, sunday)])
  expect minutes_and_cents(rota, ann) == (450, 11250)
}

test "a shift gets its break even if its breach shows another rule" {
  var week = kitchen(1, [works(ann, 9, 17)])
  week.staff[ann].weekly_limit = 420
  var rota = Rota(week)
  expect rota.breaches() == [Breach { shift: 0, reason: :over_weekly_limit(60) }]
  expect_breaks(edit rota, [gets(0, 1245, 1315)])
  expect rota.breaches() == [Breach { shift: 0, reason: :over_weekly_limit(30) }]
}

test "a shift that needs two breaks gets none, unless it already has one" {
  var rota = Rota(kitchen(1, [works(ann, 8, 22)]))
  expect_breaks(edit rota, [], still_too_long: [0])

  rota = Rota(kitchen(1, [works(ann, 8, 22, [clock(1200, 1230)])]))
  expect_breaks(edit rota, [gets(0, 1700, 1730)])
}

test "a break that's too short to end a stretch isn't given" {
  var rota = Rota(kitchen(1, [works(ann, 9, 17)]))
  expect_breaks(edit rota, [], still_too_long: [0], minutes: 15)
  expect minutes_and_cents(rota, ann) == (480, 12000)
}

test "a break that's longer than the shift isn't given" {
  var rota = Rota(kitchen(1, [works(ann, 9, 17)]))
  expect_breaks(edit rota, [], still_too_long: [0], minutes: each(480, u32.max_value()))
}

test "a shift that an earlier shift's break has put right gets none" {
  var rota = Rota(doubles([works(ann, 9, 13), works(ann, 13, 17)]))
  expect_breaks(edit rota, [gets(0, 1215, 1245)])
}

test "a shift that a later shift's break has put right isn't listed" {
  var rota = Rota(doubles([works(ann, 9, 13), works(ann, 13, 21)]))
  expect_breaks(edit rota, [gets(1, 1445, 1515)])
}

// Ann is needed from a quarter to three, so her second shift's break has to be over by then.
test "a break that was needed at its turn stays, though a later one would have done for both" {
  shifts = [works(ann, 9, 13, [clock(1245, 1300)]), works(ann, 13, 20)]
  var rota = Rota(doubles(shifts, [clock(1445, 2000)]))
  expect_breaks(edit rota, [gets(0, 1215, 1245), gets(1, 1415, 1445)])
}

test "two cooks who cover for each other aren't sent on a break together" {
  shifts = [works(ann, 9, 17), works(bo, 9, 17), works(cy, 9, 17, day: tuesday)]
  var rota = Rota(kitchen(3, shifts, [hours(9, 17)]))
  expect rota.break_times(each(0, 1), 30)[0].span == clock(1245, 1315)
  expect_breaks(edit rota, [gets(0, 1245, 1315), gets(1, 1215, 1245), gets(2, 1245, 1315, tuesday)])
  expect rota.shortages() == []
}

test "cooks with the same hours all get their breaks in one call, for as long as any time will do" {
  count = each(3, 10)
  shifts = List.filled_by(count, person => works(person, 9, 17))
  var rota = Rota(kitchen(count, shifts, List.filled(count - 1, hours(9, 17))))
  turns: List<AddedBreak> = [
    gets(0, 1245, 1315),
    gets(1, 1215, 1245),
    gets(2, 1315, 1345),
    gets(3, 1145, 1215),
    gets(4, 1345, 1415),
    gets(5, 1115, 1145),
    gets(6, 1415, 1445),
    gets(7, 1045, 1115),
    gets(8, 1445, 1515),
  ]
  expect_breaks(
    edit rota,
    turns.first_items(count),
    still_too_long: if count == 10 { [9] } else { [] },
  )
  expect rota.shortages() == []
}

test "an earlier shift may take the only time that a later one had, though both could have had one" {
  var week = kitchen(2, [works(ann, 9, 17), works(bo, 9, 17)], [hours(9, 17)])
  week.staff[bo].rest.longest_stretch = 225
  var rota = Rota(week)
  expect_breaks(edit rota, [gets(0, 1245, 1315)], still_too_long: [1])

  rota = Rota(Week { ..week, shifts: week.shifts.reversed() })
  expect_breaks(edit rota, [gets(0, 1245, 1315), gets(1, 1215, 1245)])
}

test "a double's second break is timed with the first one in" {
  var rota = Rota(doubles([works(ann, 9, 13, [clock(1245, 1300)]), works(ann, 13, 20)]))
  expect_breaks(edit rota, [gets(0, 1215, 1245), gets(1, 1615, 1645)])
}

test "breaks share a time for as long as there are people to spare" {
  shifts = [works(ann, 9, 17), works(bo, 9, 17), works(cy, 9, 17)]
  var rota = Rota(kitchen(3, shifts, [hours(9, 17)]))
  expect_breaks(edit rota, [gets(0, 1245, 1315), gets(1, 1245, 1315), gets(2, 1215, 1245)])
}

test "a break that isn't given doesn't use up another's cover" {
  var rota = Rota(kitchen(2, [works(ann, 6, 20), works(bo, 9, 17)], [hours(9, 17)]))
  expect rota.break_times(0, 30)[0].span == clock(1245, 1315)
  expect_breaks(edit rota, [gets(1, 1245, 1315)], still_too_long: [0])
}
