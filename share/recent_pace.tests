import ./helpers { day, promised }

test "the recent pace starts four weeks back, once there's more history than that" {
  promises = promised([0, 7, 14, 35, 42].map(made_on => (made_on, 100)))
  expect recent_start(promises, [])?.made_on == day(14)
  expect recent_start(promises[..4], [])?.made_on == day(7)
  expect recent_start(promises[..each(0, 1, 3)], []) is none
}

test "27 days isn't four weeks, and of two forecasts on one day the recent pace takes the later" {
  promises = promised([(0, 100), (7, 101), (7, 102), (8, 103), (35, 104)])
  expect recent_start(promises, [])?.finish == day(102)
}

test "a recent pace begins on a later day than the baseline's" {
  promises = promised([(0, 100), (7, 101), (14, 102), (14, 103), (15, 104), (42, 105), (43, 105)])
  expect recent_start(promises[..6], [2]) == promises[3]
  expect recent_start(promises[..6], [each(3, 4, 5)]) is none
  expect recent_start(promises, [each(3, 4)]) == promises[4]
}

// ## The finish at the recent pace

// The recent pace on day `today`, of a project with no agreed baseline.
fn recent_on(today: Int, days: [(Int, Int)]) -> RecentPace? {
  RecentPace.over(promised(days), [], day(today))
}

test "a recent slip is projected from the latest date, even if the project has gained in all" {
  for first in [121, 183] {
    expect recent_on(91, [(0, first), (63, 121), (91, 135)])
      == RecentPace { since: day(63), tenths_per_week: 35, outlook: :finishing(day(179)) }
  }

  expect recent_on(91, [(0, 121), (64, 121), (91, 135)]) is none and recent_on(0, []) is none
}

test "a date that has held or come forward lately is believed, up to that very day" {
  for (before, tenths) in [(142, 0), (149, -18), (900, -1_895)] {
    days = [(0, 121), (63, before), (91, 142)]
    expect recent_on(each(91, 142), days)
      == RecentPace { since: day(63), tenths_per_week: tenths, outlook: :finishing(day(142)) }
    expect recent_on(143, days)?.outlook == :needs_new_forecast
  }
}

test "seven days a week is no closer lately, however long the lead is quiet, and a day less isn't" {
  expect recent_on(each(91, 9_000), [(0, 95), (63, 95), (91, each(123, 124, 400))])?.outlook
    == :no_closer_lately
  expect recent_on(91, [(0, 95), (63, 95), (91, 122)])?.outlook == :finishing(day(959))
}

test "a finish at the recent pace can be off the calendar" {
  expect recent_on(2_001, [(0, 3_100), (1, 3_000), (2_001, 4_999)])
    == RecentPace { since: day(1), tenths_per_week: 69, outlook: :beyond_calendar }
}

test "a project that's getting no closer has a recent pace, but no finish at it" {
  steadied = [(0, 60), (63, 151), (91, 151)]
  expect recent_on(91, steadied)
    == RecentPace { since: day(63), tenths_per_week: 0, outlook: :withheld }
  expect RecentPace.over(promised(steadied), [2], day(91)) == recent_on(91, steadied)
  expect recent_on(152, steadied)?.outlook == :needs_new_forecast
  expect recent_on(92, steadied + [(92, 151)])?.outlook == :finishing(day(151))
  expect recent_on(2_001, [(0, 100), (1, 3_000), (2_001, 4_999)])?.outlook == :withheld

  // This one is getting no closer only since its baseline.
  gained_first = promised([(0, 300), (7, 60), (63, 151), (91, 151)])
  expect RecentPace.over(gained_first, [], day(91))?.outlook == :finishing(day(151))
  expect RecentPace.over(gained_first, [2], day(91))?.outlook == :withheld
}

test "the finish at the recent pace matches letting the days go by one at a time" (
  waited: u8,
  ahead: (u8, u8, u8),
  quiet: u8,
) {
  passed = 28 + Int(waited) / 4
  made_on = 30 + passed
  (first, before, finish) = (Int(ahead.0), 30 + Int(ahead.1), made_on + ahead.2)
  (moved, today) = (finish - before, made_on + quiet)
  shown = recent_on(today, [(0, first), (30, before), (made_on, finish)])?.outlook
  if moved >= passed {
    expect shown == :no_closer_lately
    return
  }

  // The date counts in parts of a day, and only ever moves later.
  var calendar = made_on, moving_date = finish * passed
  while calendar * passed < moving_date {
    calendar += 1
    if moved > 0 { moving_date += moved }
  }

  if calendar < today {
    expect shown == :needs_new_forecast
  } else if finish - first >= made_on {
    expect shown == :withheld
  } else {
    expect shown == :finishing(day(calendar))
  }
}
