import ./helpers { day, pace_after, promised }
import ./recent_pace { recent_start }

test "the first day's last promise starts the pace, and no recent pace starts on that day" {
  promises = promised([(0, 3_000), (0, 90), (0, 100), (1, 101), (28, 114)])
  expect starting(promises) == promises[2] and starting([]) is none
  expect pace_of(promises[..3], [], day(0))
    == Pace { days_moved: 0, days_passed: 0, outlook: :too_early }
  expect pace_of(promises, [], day(28)) == pace_after(28, 114)
  expect recent_start(promises, []) is none
  expect recent_start(promises + promised([(29, 114)]), []) == promises[3]
}

test "a project's pace runs from its first promise to its latest, and no other pace is taken for it" {
  promises = promised([(0, 100), (7, 130), (28, 114)])
  pace = Pace { days_moved: 14, days_passed: 28, outlook: :finishing(day(200)) }
  expect pace_of(promises, [], day(28)) == pace
  expect is_pace_of(pace, promises, []) and is_pace_of(none, [], [])
  expect not is_pace_of(none, promises, []) and not is_pace_of(pace, [], [])
  expect not is_pace_of(pace, each(promises[1..], promises[..2]), [])
  expect not is_pace_of(Pace { ..pace, outlook: each(:no_closer, :too_early) }, promises, [])
}

// ## Agreed baselines

test "the baseline is the starting promise until another is agreed, and then that very one" {
  promises = promised([(0, 90), (0, 100), (40, 120), (40, 122), (47, 122)])
  expect baseline_number(promises, []) == 2 and baseline_number([], []) is none
  expect baseline_number(promises, [3]) == 3 and measured_from(promises, [3]) == promises[2]
  expect baseline_number(promises, [3, 4]) == 4 and measured_from(promises, [3, 4]) == promises[3]
  expect pace_of(promises[..4], [3], day(40))
    == Pace { days_moved: 2, days_passed: 0, outlook: :too_early }
}

test "an agreed baseline isn't used until more days have passed than the date has moved in all" {
  for (latest, expected) in [
    (99, Basis.start_despite_agreement),
    (100, :start_despite_agreement),
    (101, :agreed),
  ] {
    promises = promised([(0, 60), (14, 160), (latest, 160)])
    expect basis(promises, [2]) == expected
    expect pace_of(promises, [2], day(latest))
      == if expected is :agreed {
        Pace { days_moved: 0, days_passed: 87, outlook: :finishing(day(160)) }
      } else {
        Pace { days_moved: 100, days_passed: latest, outlook: :no_closer }
      }

    expect (recent_start(promises, [2]) is none) == (expected is :agreed)
  }
}

test "a project with a baseline is paced like one that began there, unless it's no closer since its start" (
  steps: List<(u8, u8)>,
  choice: u8,
) {
  var days: List<(Int, Int)> = [(0, 100), (1, 130)]
  for (waited, ahead) in steps {
    made_on = days[days.size - 1].0 + waited / 8 + 1
    days.push((made_on, made_on + ahead))
  }

  (promises, number) = (promised(days), 2 + Int(choice) % (days.size - 1))
  (made_on, finish) = days[days.size - 1]
  alike = if finish - 100 >= made_on { promises[..] } else { promises[number - 1..] }
  expect pace_of(promises, [number], day(made_on)) == pace_of(alike, [], day(made_on))
  expect recent_start(promises, [number]) == recent_start(alike, [])
}
