// Where each thing goes on a project's chart. Across is the day on which a forecast was made, and
// up is the finish that it promised. A project finishes where its line meets the diagonal on which
// the two are the same day, which is the finish line.
import time { Date }
import ../../share/pace { Pace, Promise }

// How far a chart looks ahead.
pub table Reach | label: Str {
  to_finish     | "To the finish"
  so_far        | "So far"
}

// The days on an axis, by their numbers.
pub data Span { from: Int, to: Int } where from < to

// In percent of the chart's size, from its top left corner. It may be outside the chart.
pub data Spot { x: F64, y: F64 }

pub data Plot { across: Span, up: Span }

// A projection that's further off than this many times the project's length runs off the chart,
// since fitting it in would squeeze the forecasts into a corner.
const max_stretch = 3

pub fn Plot.of(promises: [Promise], pace: Pace?, today: Date, reach: Reach) -> Plot? {
  (first, latest) = (try promises.first(), try promises.last())
  start = first.made_on.day_number()
  var end = max(today.day_number(), latest.made_on.day_number())
  var heights: List<Int> = promises.map(promise => promise.finish.day_number())

  if reach is :to_finish {
    end = max(end, latest.finish.day_number())
    if pace?.projected_finish() is some(day)
        and day.day_number() - start <= max_stretch * (end - start) {
      end = max(end, day.day_number())
      heights.push(day.day_number())
    } else if pace is some(known) and known.days_passed > 0 {
      // This leaves room to see the dashes head away.
      heights.push(latest.finish.day_number() + known.days_moved)
    }
  }

  Plot { across: Span.around(start, end), up: Span.around(try heights.min(), try heights.max()) }
}

// Leaves a margin, so that no dot is on an edge, and a move of a day or two doesn't look steep.
fn Span.around(low: Int, high: Int) -> Span {
  margin = max((high - low) / 12, max(1, (28 - (high - low)) / 2))
  Span { from: low - margin, to: high + margin }
}

pub fn Span.percent(self, day: F64) -> F64 { (day - F64(@from)) * 100.0 / F64(@to - @from) }

pub fn Plot.spot(self, made_on: Date, finish: Date) -> Spot {
  @spot_at(F64(made_on.day_number()), F64(finish.day_number()))
}

fn Plot.spot_at(self, made_on: F64, finish: F64) -> Spot {
  Spot { x: @across.percent(made_on), y: 100.0 - @up.percent(finish) }
}

pub fn Spot.is_inside(self) -> Bool { 0.0 <= @x <= 100.0 and 0.0 <= @y <= 100.0 }

// The corners of the area in which the promised day has come. The first two are the finish line.
pub fn Plot.finished_area(self) -> [Spot; 3] {
  (low, high) = (F64(min(@across.from, @up.from)), F64(max(@across.to, @up.to)))
  [@spot_at(low, low), @spot_at(high, high), @spot_at(high, low)]
}

// Where the dashes from the latest forecast end: on the finish line, or else at the right edge.
pub fn Plot.trend_end(self, latest: Promise, pace: Pace) -> Spot? {
  if pace.days_passed <= 0 { return none }
  if pace.projected_finish() is some(day) and day.day_number() <= @across.to {
    return @spot(day, day)
  }

  days_ahead = @across.to - latest.made_on.day_number()
  slip = F64(days_ahead * pace.days_moved) / F64(pace.days_passed)
  @spot_at(F64(@across.to), F64(latest.finish.day_number()) + slip)
}
