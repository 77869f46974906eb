import ./helpers { day, pace_after }

test "at half a day lost each day, what's left takes twice as long" {
  pace = pace_after(28, 114)
  expect pace == Pace { days_moved: 14, days_passed: 28, outlook: :finishing(day(200)) }
  expect pace.tenths_per_week() == 35
}

test "a date that holds is the projected finish, and one that comes forward is beaten" {
  expect pace_after(28, 100).outlook == :finishing(day(100))
  expect pace_after(28, 93).outlook == :finishing(day(80))
  expect pace_after(28, 93).tenths_per_week() == -18
  expect pace_after(7, 50).outlook == :finishing(day(13))
}

test "a date that moves a day for each day is getting no closer, and one day less isn't" {
  expect pace_after(28, each(128, 129, 900)).outlook is :no_closer
  expect pace_after(28, 128).projected_finish() is none
  expect pace_after(28, 127).outlook == :finishing(day(2_800))
}

test "on the first day there's no pace, even if the date is put back" {
  expect pace_after(0, each(100, 90, 101)).outlook is :too_early
  expect pace_after(0, 101).tenths_per_week() is none
}

test "the slip per week is rounded to the nearest tenth, and a tie goes away from zero" {
  expect pace_after(30, 101).tenths_per_week() == 2  // 0.233
  expect pace_after(30, 102).tenths_per_week() == 5  // 0.467
  expect pace_after(28, 101).tenths_per_week() == 3  // 0.25
  expect pace_after(30, 99).tenths_per_week() == -2
  expect pace_after(30, 98).tenths_per_week() == -5
  expect pace_after(28, 99).tenths_per_week() == -3
}

test "rounding never hides a slip, or shows 7.0 for a project that's getting closer" {
  expect pace_after(700, 799).tenths_per_week() == 69
  expect pace_after(700, 800).tenths_per_week() == 70
  expect Pace { days_moved: 1, days_passed: 700, outlook: :too_early }.tenths_per_week() == 1
}

test "a finish after the last date in the calendar isn't taken for getting no closer" {
  first = Promise { made_on: day(0), finish: day(3_000) }
  latest = Promise { made_on: day(2_000), finish: day(4_999) }
  expect Pace.between(first, latest, day(2_000)).outlook is :beyond_calendar
}

test "the projection matches letting the days go by one at a time" (passed: u8, finish: u8) {
  (made_on, moved) = (Int(passed) + 1, Int(finish) - 100)
  if finish < made_on or moved >= made_on { return }

  // These count in parts of a day, so that the date moves by a whole number of them each day.
  var today = made_on, moving_date = Int(finish) * made_on
  while today * made_on < moving_date {
    today += 1
    moving_date += moved
  }

  expect pace_after(made_on, finish).outlook == :finishing(day(today))
}
