// Days and promises for the tests in this folder, which count days from a day 0.
import time { Date }
import ./pace { Pace, Promise }

pub fn day(number: Int) -> Date { Date.from_day_number(21_000 + number) }

// Each is the day that it was made on, and the finish that it promised.
pub fn promised(days: [(Int, Int)]) -> List<Promise> {
  days.map(((made_on, finish)) => Promise { made_on: day(made_on), finish: day(finish) })
}

// The pace of a project that first promised day 100 on day 0.
pub fn pace_after(made_on: Int, finish: Int) -> Pace {
  Pace.between(
    Promise { made_on: day(0), finish: day(100) },
    Promise { made_on: day(made_on), finish: day(finish) },
    day(made_on),
  )
}
