fn day(number: Int) -> Date { Date.from_day_number(21_000 + number) }

// Each is the day that it was made on, and the finish that it promised.
fn promised(days: [(Int, Int)]) -> List<Promise> {
  days.map(((made_on, finish)) => Promise { made_on: day(made_on), finish: day(finish) })
}

// The pace of a project that first promised day 100 on day 0.
fn pace_after(made_on: Int, finish: Int) -> Pace {
  Pace.between(
    Promise { made_on: day(0), finish: day(100) },
    Promise { made_on: day(made_on), finish: day(finish) },
    day(made_on),
  )
}

test "at half a day lost each day, what's left takes twice as long" {
  pace = pace_after(28, 114)
  expect pace == Pace { days_moved: 14, days_passed: 28, outlook: :finishing(day(200)) }
  expect pace.tenths_per_week() == 35
}

test "a date that holds is the projected finish, and one that comes forward is beaten" {
  expect pace_after(28, 100).outlook == :finishing(day(100))
  expect pace_after(28, 93).outlook == :finishing(day(80))
  expect pace_after(28, 93).tenths_per_week() == -18
  expect pace_after(7, 50).outlook == :finishing(day(13))
}

test "a date that moves a day for each day is getting no closer, and one day less isn't" {
  expect pace_after(28, each(128, 129, 900)).outlook is :no_closer
  expect pace_after(28, 128).projected_finish() is none
  expect pace_after(28, 127).outlook == :finishing(day(2_800))
}

test "on the first day there's no pace, even if the date is put back" {
  expect pace_after(0, each(100, 90, 101)).outlook is :too_early
  expect pace_after(0, 101).tenths_per_week() is none
}

test "the slip per week is rounded to the nearest tenth, and a tie goes away from zero" {
  expect pace_after(30, 101).tenths_per_week() == 2  // 0.233
  expect pace_after(30, 102).tenths_per_week() == 5  // 0.467
  expect pace_after(28, 101).tenths_per_week() == 3  // 0.25
  expect pace_after(30, 99).tenths_per_week() == -2
  expect pace_after(30, 98).tenths_per_week() == -5
  expect pace_after(28, 99).tenths_per_week() == -3
}

test "rounding never hides a slip, or shows 7.0 for a project that's getting closer" {
  expect pace_after(700, 799).tenths_per_week() == 69
  expect pace_after(700, 800).tenths_per_week() == 70
  expect Pace { days_moved: 1, days_passed: 700, outlook: :too_early }.tenths_per_week() == 1
}

test "a finish after the last date in the calendar isn't taken for getting no closer" {
  first = Promise { made_on: day(0), finish: day(3_000) }
  latest = Promise { made_on: day(2_000), finish: day(4_999) }
  expect Pace.between(first, latest, day(2_000)).outlook is :beyond_calendar
}

test "the projection matches letting the days go by one at a time" (passed: u8, finish: u8) {
  (made_on, moved) = (Int(passed) + 1, Int(finish) - 100)
  if finish < made_on or moved >= made_on { return }

  // These count in parts of a day, so that the date moves by a whole number of them each day.
  var today = made_on, moving_date = Int(finish) * made_on
  while today * made_on < moving_date {
    today += 1
    moving_date += moved
  }

  expect pace_after(made_on, finish).outlook == :finishing(day(today))
}

test "the recent pace starts four weeks back, once there's more history than that" {
  promises = promised([0, 7, 14, 35, 42].map(made_on => (made_on, 100)))
  expect recent_start(promises, [])?.made_on == day(14)
  expect recent_start(promises[..4], [])?.made_on == day(7)
  expect recent_start(promises[..each(0, 1, 3)], []) is none
}

test "27 days isn't four weeks, and of two forecasts on one day the recent pace takes the later" {
  promises = promised([(0, 100), (7, 101), (7, 102), (8, 103), (35, 104)])
  expect recent_start(promises, [])?.finish == day(102)
}

test "the first day's last promise starts the pace, and no recent pace starts on that day" {
  promises = promised([(0, 3_000), (0, 90), (0, 100), (1, 101), (28, 114)])
  expect starting(promises) == promises[2] and starting([]) is none
  expect Pace.over(promises[..3], [], day(0))
    == Pace { days_moved: 0, days_passed: 0, outlook: :too_early }
  expect Pace.over(promises, [], day(28)) == pace_after(28, 114)
  expect recent_start(promises, []) is none
  expect recent_start(promises + promised([(29, 114)]), []) == promises[3]
}

test "a project's pace runs from its first promise to its latest, and no other pace is taken for it" {
  promises = promised([(0, 100), (7, 130), (28, 114)])
  pace = Pace { days_moved: 14, days_passed: 28, outlook: :finishing(day(200)) }
  expect Pace.over(promises, [], day(28)) == pace
  expect is_pace_of(pace, promises, []) and is_pace_of(none, [], [])
  expect not is_pace_of(none, promises, []) and not is_pace_of(pace, [], [])
  expect not is_pace_of(pace, each(promises[1..], promises[..2]), [])
  expect not is_pace_of(Pace { ..pace, outlook: each(:no_closer, :too_early) }, promises, [])
}

// ## Agreed baselines

test "the baseline is the starting promise until another is agreed, and then that very one" {
  promises = promised([(0, 90), (0, 100), (40, 120), (40, 122), (47, 122)])
  expect baseline_number(promises, []) == 2 and baseline_number([], []) is none
  expect baseline_number(promises, [3]) == 3 and measured_from(promises, [3]) == promises[2]
  expect baseline_number(promises, [3, 4]) == 4 and measured_from(promises, [3, 4]) == promises[3]
  expect Pace.over(promises[..4], [3], day(40))
    == Pace { days_moved: 2, days_passed: 0, outlook: :too_early }
}

test "an agreed baseline isn't used until more days have passed than the date has moved in all" {
  for (latest, expected) in [
    (99, Basis.start_despite_agreement),
    (100, :start_despite_agreement),
    (101, :agreed),
  ] {
    promises = promised([(0, 60), (14, 160), (latest, 160)])
    expect basis(promises, [2]) == expected
    expect Pace.over(promises, [2], day(latest))
      == if expected is :agreed {
        Pace { days_moved: 0, days_passed: 87, outlook: :finishing(day(160)) }
      } else {
        Pace { days_moved: 100, days_passed: latest, outlook: :no_closer }
      }

    expect (recent_start(promises, [2]) is none) == (expected is :agreed)
  }
}

test "a recent pace begins on a later day than the baseline's" {
  promises = promised([(0, 100), (7, 101), (14, 102), (14, 103), (15, 104), (42, 105), (43, 105)])
  expect recent_start(promises[..6], [2]) == promises[3]
  expect recent_start(promises[..6], [each(3, 4, 5)]) is none
  expect recent_start(promises, [each(3, 4)]) == promises[4]
}

test "a project with a baseline is paced like one that began there, unless it's no closer since its start" (
  steps: List<(u8, u8)>,
  choice: u8,
) {
  var days: List<(Int, Int)> = [(0, 100), (1, 130)]
  for (waited, ahead) in steps {
    made_on = days[days.size - 1].0 + waited / 8 + 1
    days.push((made_on, made_on + ahead))
  }

  (promises, number) = (promised(days), 2 + Int(choice) % (days.size - 1))
  (made_on, finish) = days[days.size - 1]
  alike = if finish - 100 >= made_on { promises[..] } else { promises[number - 1..] }
  expect Pace.over(promises, [number], day(made_on)) == Pace.over(alike, [], day(made_on))
  expect recent_start(promises, [number]) == recent_start(alike, [])
}

// ## The finish at the recent pace

// The recent pace on day `today`, of a project with no agreed baseline.
fn recent_on(today: Int, days: [(Int, Int)]) -> RecentPace? {
  RecentPace.over(promised(days), [], day(today))
}

test "a recent slip is projected from the latest date, even if the project has gained in all" {
  for first in [121, 183] {
    expect recent_on(91, [(0, first), (63, 121), (91, 135)])
      == RecentPace { since: day(63), tenths_per_week: 35, outlook: :finishing(day(179)) }
  }

  expect recent_on(91, [(0, 121), (64, 121), (91, 135)]) is none and recent_on(0, []) is none
}

test "a date that has held or come forward lately is believed, up to that very day" {
  for (before, tenths) in [(142, 0), (149, -18), (900, -1_895)] {
    days = [(0, 121), (63, before), (91, 142)]
    expect recent_on(each(91, 142), days)
      == RecentPace { since: day(63), tenths_per_week: tenths, outlook: :finishing(day(142)) }
    expect recent_on(143, days)?.outlook == :lapsed
  }
}

test "seven days a week is no closer lately, however long the lead is quiet, and a day less isn't" {
  expect recent_on(each(91, 9_000), [(0, 95), (63, 95), (91, each(123, 124, 400))])?.outlook
    == :no_closer_lately
  expect recent_on(91, [(0, 95), (63, 95), (91, 122)])?.outlook == :finishing(day(959))
}

test "a finish at the recent pace can be off the calendar" {
  expect recent_on(2_001, [(0, 3_100), (1, 3_000), (2_001, 4_999)])
    == RecentPace { since: day(1), tenths_per_week: 69, outlook: :beyond_calendar }
}

test "a project that's getting no closer has a recent pace, but no finish at it" {
  steadied = [(0, 60), (63, 151), (91, 151)]
  expect recent_on(91, steadied)
    == RecentPace { since: day(63), tenths_per_week: 0, outlook: :withheld }
  expect RecentPace.over(promised(steadied), [2], day(91)) == recent_on(91, steadied)
  expect recent_on(152, steadied)?.outlook == :lapsed
  expect recent_on(92, steadied + [(92, 151)])?.outlook == :finishing(day(151))
  expect recent_on(2_001, [(0, 100), (1, 3_000), (2_001, 4_999)])?.outlook == :withheld

  // This one is getting no closer only since its baseline.
  gained_first = promised([(0, 300), (7, 60), (63, 151), (91, 151)])
  expect RecentPace.over(gained_first, [], day(91))?.outlook == :finishing(day(151))
  expect RecentPace.over(gained_first, [2], day(91))?.outlook == :withheld
}

test "the finish at the recent pace matches letting the days go by one at a time" (
  waited: u8,
  ahead: (u8, u8, u8),
  quiet: u8,
) {
  passed = 28 + Int(waited) / 4
  made_on = 30 + passed
  (first, before, finish) = (Int(ahead.0), 30 + Int(ahead.1), made_on + ahead.2)
  (moved, today) = (finish - before, made_on + quiet)
  shown = recent_on(today, [(0, first), (30, before), (made_on, finish)])?.outlook
  if moved >= passed {
    expect shown == :no_closer_lately
    return
  }

  // The date counts in parts of a day, and only ever moves later.
  var calendar = made_on, moving_date = finish * passed
  while calendar * passed < moving_date {
    calendar += 1
    if moved > 0 { moving_date += moved }
  }

  if calendar < today {
    expect shown == :lapsed
  } else if finish - first >= made_on {
    expect shown == :withheld
  } else {
    expect shown == :finishing(day(calendar))
  }
}
