// How fast a date moves between two promises, and where that would put its finish. The server works
// this out for each project, and the page does too, to show a lead what a new forecast would do.
import json { Json }
import time { Date, days_between }

pub const last_day_number = 2_932_896  // December 31, 9999

// On `made_on`, the lead expected to finish on `finish`.
pub data Promise { made_on: Date, finish: Date }

pub type Outlook =
  | too_early  // No time has passed, so there's no pace yet.
  | finishing(Date)
  | needs_new_forecast  // It would have finished before today.
  | beyond_calendar     // It would finish, but after the year 9999.
  | no_closer

// A page that was opened before a deploy still reads the older name.
pub Outlook is Json { needs_new_forecast as "lapsed" }

// `days_moved` is negative if the date has come forward.
pub data Pace { days_moved: Int, days_passed: Int, outlook: Outlook }

pub fn Pace.between(start: Promise, latest: Promise, today: Date) -> Pace {
  // Today has no part in these, so going quiet can't improve a pace, or end "getting no closer".
  spec moved = latest.finish.day_number() - start.finish.day_number()
  spec passed = latest.made_on.day_number() - start.made_on.day_number()
  claim result.days_moved == moved and result.days_passed == passed
  claim (result.outlook is :no_closer) == (passed > 0 and moved >= passed)
  claim (result.outlook is :too_early) == (passed <= 0)

  // No finish is projected on a day that has already passed.
  claim if result.outlook is :finishing(day) { day >= today }

  // The projected finish is the first day on which the calendar has caught up with the date.
  spec left = latest.finish.day_number() - latest.made_on.day_number()
  claim if result.outlook is :finishing(day) {
    is_first_to_catch_up(day.day_number() - latest.made_on.day_number(), left, moved, passed)
  }

  claim if result.outlook is :needs_new_forecast {
    latest.made_on.day_number() + days_to_finish(left, moved, passed) < today.day_number()
  }

  claim if left >= 0 and result.outlook is :beyond_calendar {
    latest.made_on.day_number() + days_to_finish(left, moved, passed) > last_day_number
  }

  // A slip never makes a project look better than its lead says, and a steady date is believed.
  claim if left >= 0 and result.outlook is :finishing(day) {
    day.day_number() >= latest.made_on.day_number()
      and (moved < 0 or day.day_number() >= latest.finish.day_number())
      and (moved > 0 or day.day_number() <= latest.finish.day_number())
  }

  days_moved = days_between(start.finish, latest.finish)
  days_passed = days_between(start.made_on, latest.made_on)
  Pace { days_moved, days_passed, outlook: outlook(latest, days_moved, days_passed, today) }
}

// A date is `left` days away, and moves by `moved` days in every `passed`. This says whether the
// calendar reaches it after `days`, and not a day sooner.
spec fn is_first_to_catch_up(days: Int, left: Int, moved: Int, passed: Int) -> Bool {
  days * passed >= left * passed + days * moved
    and (days - 1) * passed < left * passed + (days - 1) * moved
}

fn outlook(latest: Promise, moved: Int, passed: Int, today: Date) -> Outlook {
  if passed <= 0 { return :too_early }
  if moved >= passed { return :no_closer }
  finish = finish_at(latest, moved, passed) else return :beyond_calendar
  if finish < today { :needs_new_forecast } else { :finishing(finish) }
}

// The day that a project finishes, if its date goes on moving by `moved` days in every `passed`.
// It's none if that's off the calendar.
pub fn finish_at(latest: Promise, moved: Int, passed: Int) -> Date? {
  require passed > 0 and moved < passed

  left = days_between(latest.made_on, latest.finish)
  latest.made_on.plus_days(days_to_finish(left, moved, passed))
}

pub fn days_to_finish(left: Int, moved: Int, passed: Int) -> Int {
  require passed > 0 and moved < passed
  claim is_first_to_catch_up(result, left, moved, passed)
  claim if left >= 0 {
    result >= 0 and (moved < 0 or result >= left) and (moved > 0 or result <= left)
  }

  // In every `passed` days, the finish gets only `passed - moved` days closer.
  (left * passed).ceil_div(passed - moved)
}

pub fn Pace.projected_finish(self) -> Date? {
  claim (result is not none) == (@outlook is :finishing(_))
  claim if result is some(day) { @outlook == :finishing(day) }

  if @outlook is :finishing(day) { day } else { none }
}

// The days slipped each week, in tenths, or none if no time has passed. It's rounded to the
// nearest, except that 0.0 is kept for a date that hasn't moved, and 7.0 for one that's getting no
// closer.
pub fn Pace.tenths_per_week(self) -> Int? {
  claim (result is none) == (@days_passed <= 0)
  claim if result is some(tenths) {
    (tenths * @days_passed - 70 * @days_moved).abs() < @days_passed
      and (tenths == 0) == (@days_moved == 0)
      and (tenths >= 70) == (@days_moved >= @days_passed)
  }

  // It's the nearest tenth, and a tie goes away from zero. These count in halves of a tenth.
  spec exact = 140 * @days_moved.abs()
  claim if result is some(tenths) {
    (tenths > 0) == (@days_moved > 0)
      and if @days_moved != 0 and exact < @days_passed {
        tenths.abs() == 1
      } else if 0 < @days_moved < @days_passed and exact >= 139 * @days_passed {
        tenths == 69
      } else {
        (2 * tenths.abs() - 1) * @days_passed <= exact < (2 * tenths.abs() + 1) * @days_passed
      }
  }

  if @days_passed <= 0 { return none }
  if @days_moved == 0 { return 0 }
  nearest = max(1, (140 * @days_moved.abs() + @days_passed) / (2 * @days_passed))
  if @days_moved < 0 { return -nearest }
  if @days_moved < @days_passed { min(nearest, 69) } else { nearest }
}
