import ../../share/baseline { pace_of }

fn day(number: Int) -> Date { Date.from_day_number(21_000 + number) }

fn plot_of(promises: [Promise], today: Int, reach: Reach) -> Plot {
  Plot.of(promises, pace_of(promises, [], day(today)), day(today), reach)
    else panic("there are no promises")
}

// On day 0 it promised day 100.
fn two_promises(made_on: Int, finish: Int) -> List<Promise> {
  [
    Promise { made_on: day(0), finish: day(100) },
    Promise { made_on: day(made_on), finish: day(finish) },
  ]
}

test "a chart reaches the projected finish, unless that would squeeze the forecasts" {
  near = plot_of(two_promises(28, 114), 30, :to_finish)
  expect near.spot(day(200), day(200)).is_inside()
  far = plot_of(two_promises(28, 127), 30, :to_finish)
  expect not far.spot(day(2_800), day(2_800)).is_inside()
  expect far.spot(day(127), day(127)).is_inside()
}

test "the dashes of a project that moves a day each day run beside the finish line" {
  promises = two_promises(28, 128)
  plot = plot_of(promises, 30, :to_finish)
  edge = Date.from_day_number(plot.across.to)
  expect plot.trend_end(promises[1], Pace.between(promises[0], promises[1], day(30)))
    == plot.spot(edge, edge.plus_days(100) else never)
}

test "every forecast is on the chart, and so is today" (
  steps: List<(u8, u16)>,
  silence: u8,
  reach: Reach,
) {
  var promises = two_promises(0, 100), made_on = 0
  for (waited, ahead) in steps {
    made_on += waited
    promises.push(Promise { made_on: day(made_on), finish: day(made_on + ahead) })
  }

  plot = plot_of(promises, made_on + silence, reach)
  expect promises.all(promise => plot.spot(promise.made_on, promise.finish).is_inside())
  expect plot.spot(day(made_on + silence), day(100)).is_inside()
}
