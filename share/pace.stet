// How fast a project's date is moving, and where that would put its finish. The server works this
// out for each project, and the page does too, to show a lead what a new forecast would do.
import time { Date, days_between }

const last_day_number = 2_932_896  // December 31, 9999

// On `made_on`, the lead expected to finish on `finish`.
pub data Promise { made_on: Date, finish: Date }

pub type Outlook =
  | too_early  // No time has passed, so there's no pace yet.
  | finishing(Date)
  | lapsed  // It would have finished before today, so it takes a new forecast to say when it will.
  | beyond_calendar  // It would finish, but after the year 9999.
  | no_closer

// `days_moved` is negative if the date has come forward.
pub data Pace { days_moved: Int, days_passed: Int, outlook: Outlook }

pub fn Pace.between(start: Promise, latest: Promise, today: Date) -> Pace {
  // Today has no part in these, so going quiet can't improve a pace, or end "getting no closer".
  spec moved = latest.finish.day_number() - start.finish.day_number()
  spec passed = latest.made_on.day_number() - start.made_on.day_number()
  claim result.days_moved == moved and result.days_passed == passed
  claim (result.outlook is :no_closer) == (passed > 0 and moved >= passed)
  claim (result.outlook is :too_early) == (passed <= 0)

  // No finish is projected on a day that has already passed.
  claim if result.outlook is :finishing(day) { day >= today }

  // The projected finish is the first day on which the calendar has caught up with the date.
  spec left = latest.finish.day_number() - latest.made_on.day_number()
  claim if result.outlook is :finishing(day) {
    is_first_to_catch_up(day.day_number() - latest.made_on.day_number(), left, moved, passed)
  }

  claim if result.outlook is :lapsed {
    latest.made_on.day_number() + days_to_finish(left, moved, passed) < today.day_number()
  }

  claim if left >= 0 and result.outlook is :beyond_calendar {
    latest.made_on.day_number() + days_to_finish(left, moved, passed) > last_day_number
  }

  // A slip never makes a project look better than its lead says, and a steady date is believed.
  claim if left >= 0 and result.outlook is :finishing(day) {
    day.day_number() >= latest.made_on.day_number()
      and (moved < 0 or day.day_number() >= latest.finish.day_number())
      and (moved > 0 or day.day_number() <= latest.finish.day_number())
  }

  days_moved = days_between(start.finish, latest.finish)
  days_passed = days_between(start.made_on, latest.made_on)
  Pace { days_moved, days_passed, outlook: outlook(latest, days_moved, days_passed, today) }
}

// A date is `left` days away, and moves by `moved` days in every `passed`. This says whether the
// calendar reaches it after `days`, and not a day sooner.
spec fn is_first_to_catch_up(days: Int, left: Int, moved: Int, passed: Int) -> Bool {
  days * passed >= left * passed + days * moved
    and (days - 1) * passed < left * passed + (days - 1) * moved
}

fn outlook(latest: Promise, moved: Int, passed: Int, today: Date) -> Outlook {
  if passed <= 0 { return :too_early }
  if moved >= passed { return :no_closer }
  days = days_to_finish(days_between(latest.made_on, latest.finish), moved, passed)
  finish = latest.made_on.plus_days(days) else return :beyond_calendar
  if finish < today { :lapsed } else { :finishing(finish) }
}

fn days_to_finish(left: Int, moved: Int, passed: Int) -> Int {
  require passed > 0 and moved < passed
  claim is_first_to_catch_up(result, left, moved, passed)
  claim if left >= 0 {
    result >= 0 and (moved < 0 or result >= left) and (moved > 0 or result <= left)
  }

  // In every `passed` days, the finish gets only `passed - moved` days closer.
  (left * passed).ceil_div(passed - moved)
}

// The promise that the later ones are compared with: the last that was made on the day of the
// first. So a slip in typing can be corrected that day. `promises` is oldest first.
pub fn starting(promises: [Promise]) -> Promise? {
  claim (result is none) == promises.is_empty()
  claim every i in 0..promises.size {
    if ends_first_day(promises, i) { result == promises[i] }
  }

  first = try promises.first()
  copy try promises.last_where(it => it.made_on == first.made_on)
}

pub spec fn ends_first_day(promises: [Promise], position: Int) -> Bool {
  require 0 <= position < promises.size

  promises[position].made_on == promises[0].made_on and every later in position + 1..promises.size {
    promises[later].made_on != promises[0].made_on
  }
}

// The number of the promise that's the baseline, counting from 1. Here and below, `agreed` has the
// numbers of those that have been agreed as baselines, oldest first.
pub fn baseline_number(promises: [Promise], agreed: [Int]) -> Int? {
  claim if not agreed.is_empty() { result == agreed[agreed.size - 1] }
  claim every i in 0..promises.size {
    if agreed.is_empty() and ends_first_day(promises, i) { result == i + 1 }
  }

  if agreed.last() is some(number) { return number }
  first = try promises.first()
  (try promises.find_last_where(it => it.made_on == first.made_on)) + 1
}

// The baseline, if one has been agreed.
pub fn agreed_baseline(promises: [Promise], agreed: [Int]) -> Promise? {
  promises[(try agreed.last()) - 1]
}

// What a project is measured from.
pub type Basis =
  | start  // No baseline has been agreed.
  | agreed
  | start_despite_agreement  // From its starting promise, it's getting no closer.

pub fn basis(promises: [Promise], agreed: [Int]) -> Basis {
  claim (result is :start) == agreed.is_empty()
  claim (result is :start_despite_agreement)
    == (not agreed.is_empty() and is_no_closer_since_start(promises))

  if agreed.is_empty() { return :start }
  (some(start), some(latest)) = (starting(promises), promises.last()) else return :agreed
  whole = Pace.between(start, latest, latest.made_on)
  if whole.outlook is :no_closer { :start_despite_agreement } else { :agreed }
}

// Whether days have passed since the starting promise, and the date has moved by at least as many.
pub spec fn is_no_closer_since_start(promises: [Promise]) -> Bool {
  (some(start), some(latest)) = (starting(promises), promises.last()) else return false
  0
    < latest.made_on.day_number() - start.made_on.day_number()
    <= latest.finish.day_number() - start.finish.day_number()
}

// The promise that the pace, the standing and the projection go by.
pub fn measured_from(promises: [Promise], agreed: [Int]) -> Promise? {
  claim (result is none) == promises.is_empty()
  claim if agreed.is_empty() or is_no_closer_since_start(promises) {
    result == starting(promises)
  } else {
    result == promises[agreed[agreed.size - 1] - 1]
  }

  if basis(promises, agreed) is :agreed {
    agreed_baseline(promises, agreed)
  } else {
    starting(promises)
  }
}

pub fn Pace.over(promises: [Promise], agreed: [Int], today: Date) -> Pace? {
  claim (result is none) == promises.is_empty()
  claim if measured_from(promises, agreed) is some(start) {
    result == Pace.between(start, promises[promises.size - 1], today)
  }

  // Whatever is agreed, it can't hide that a project has been getting no closer since it started.
  claim if is_no_closer_since_start(promises) { result?.outlook == :no_closer }

  claim is_pace_of(result, promises, agreed)

  Pace.between(try measured_from(promises, agreed), try promises.last(), today)
}

// What's true, on any day, of the pace of a project with these promises. It has one as soon as it
// has a promise, and that runs from the one that it's measured from to the latest.
pub fn is_pace_of(pace: Pace?, promises: [Promise], agreed: [Int]) -> Bool {
  (some(start), some(latest)) =
    (measured_from(promises, agreed), promises.last()) else return pace is none
  Pace { days_moved, days_passed, outlook } = pace else return false
  days_moved == latest.finish.day_number() - start.finish.day_number()
    and days_passed == latest.made_on.day_number() - start.made_on.day_number()
    and (outlook is :no_closer) == (days_passed > 0 and days_moved >= days_passed)
    and (outlook is :too_early) == (days_passed <= 0)
}

// Where to measure the recent pace from: the last promise that's four weeks or more before the
// latest. It's none unless that's from a later day than the one on which the whole pace starts.
pub fn recent_start(promises: [Promise], agreed: [Int]) -> Promise? {
  claim (result is none)
    == (every i in 0..promises.size { not could_start_recent(promises, agreed, i) })
  claim if result is some(start) {
    any i in 0..promises.size {
      promises[i] == start
        and could_start_recent(promises, agreed, i)
        and every later in i + 1..promises.size { not could_start_recent(promises, agreed, later) }
    }
  }

  (whole, latest) = (try measured_from(promises, agreed), try promises.last())
  copy try promises.last_where(it => {
    it.made_on > whole.made_on and days_between(it.made_on, latest.made_on) >= 28
  })
}

spec fn could_start_recent(promises: [Promise], agreed: [Int], position: Int) -> Bool {
  require 0 <= position < promises.size

  made_on = promises[position].made_on
  measured_from(promises, agreed) is some(whole)
    and made_on > whole.made_on
    and promises[promises.size - 1].made_on.day_number() - made_on.day_number() >= 4 * 7
}

// Where a recent pace leads.
pub type RecentOutlook =
  | finishing(Date)
  | lapsed
  | beyond_calendar
  | no_closer_lately
  | withheld  // It leads to a finish, but the project as a whole is getting no closer.

// `since` is the day that it's measured from.
pub data RecentPace { since: Date, tenths_per_week: Int, outlook: RecentOutlook }

pub fn RecentPace.over(promises: [Promise], agreed: [Int], today: Date) -> RecentPace? {
  claim (result is none) == (recent_start(promises, agreed) is none)
  spec is_no_closer_overall = Pace.over(promises, agreed, today)?.outlook == :no_closer
  claim if result is some(shown) and recent_start(promises, agreed) is some(since) {
    last = promises[promises.size - 1]
    shown.since == since.made_on
      and shown.tenths_per_week == Pace.between(since, last, today).tenths_per_week()
      and is_led_to(shown.outlook, since, last, today, is_no_closer_overall)
  }

  claim if result is some(shown) {
    (shown.outlook is :no_closer_lately) == (shown.tenths_per_week >= 70)
  }

  // However well the last weeks have gone, nobody is given a day that has passed, one that's sooner
  // than the lead's own, or any day at all for a project that's getting no closer.
  claim if result?.outlook is some(:finishing(day)) {
    last = promises[promises.size - 1]
    day >= today
      and (last.finish < last.made_on or day >= last.finish)
      and not is_no_closer_overall
      and not is_no_closer_since_start(promises)
  }

  (start, latest) = (try recent_start(promises, agreed), try promises.last())
  is_no_closer = Pace.over(promises, agreed, today)?.outlook == :no_closer
  recent = Pace.between(start, latest, today)

  // A recent gain isn't counted on to go on, so it's projected as a date that has held.
  leads_to: RecentOutlook = match outlook(
    latest,
    max(0, recent.days_moved),
    recent.days_passed,
    today,
  ) {
    :too_early => panic("a recent pace is measured over four weeks or more")
    :no_closer => :no_closer_lately
    :lapsed => :lapsed
    _ if is_no_closer => :withheld
    :finishing(day) => :finishing(day)
    :beyond_calendar => :beyond_calendar
  }

  RecentPace {
    since: start.made_on,
    tenths_per_week: try recent.tenths_per_week(),
    outlook: leads_to,
  }
}

// Whether the pace from `start` to `latest` leads to `shown`. The server refuses a promise of a day
// that has passed, so nothing is said of one.
spec fn is_led_to(
  shown: RecentOutlook,
  start: Promise,
  latest: Promise,
  today: Date,
  is_no_closer_overall: Bool,
) -> Bool {
  (made_on, promised) = (latest.made_on.day_number(), latest.finish.day_number())
  (moved, passed) = (promised - start.finish.day_number(), made_on - start.made_on.day_number())
  if passed <= 0 { return false }
  if moved >= passed { return shown is :no_closer_lately }
  if promised < made_on { return true }

  finish = if moved <= 0 {
    promised
  } else {
    made_on + days_to_finish(promised - made_on, moved, passed)
  }

  if finish < today.day_number() { return shown is :lapsed }
  if is_no_closer_overall { return shown is :withheld }
  if finish > last_day_number { return shown is :beyond_calendar }
  shown is :finishing(day) and day.day_number() == finish
}

pub fn RecentPace.projected_finish(self) -> Date? {
  if @outlook is :finishing(day) { day } else { none }
}

// Whatever was promised earlier on the first day, and however often, it might as well not have
// been. `renumbered` has the numbers that the agreed baselines would then have.
pub proof fn replaced_promises_never_count(
  all: [Promise],
  replaced: Int,
  agreed: [Int],
  renumbered: [Int],
  today: Date,
) {
  require 0 <= replaced < all.size and all[0].made_on == all[replaced].made_on
  require agreed.size == renumbered.size and every i, number in agreed {
    replaced < number <= all.size and renumbered[i] == number - replaced
  }

  claim Pace.over(all, agreed, today) == Pace.over(all[replaced..], renumbered, today)
  claim starting(all) == starting(all[replaced..])
}

pub fn Pace.projected_finish(self) -> Date? {
  claim (result is not none) == (@outlook is :finishing(_))
  claim if result is some(day) { @outlook == :finishing(day) }

  if @outlook is :finishing(day) { day } else { none }
}

// The days slipped each week, in tenths, or none if no time has passed. It's rounded to the
// nearest, except that 0.0 is kept for a date that hasn't moved, and 7.0 for one that's getting no
// closer.
pub fn Pace.tenths_per_week(self) -> Int? {
  claim (result is none) == (@days_passed <= 0)
  claim if result is some(tenths) {
    (tenths * @days_passed - 70 * @days_moved).abs() < @days_passed
      and (tenths == 0) == (@days_moved == 0)
      and (tenths >= 70) == (@days_moved >= @days_passed)
  }

  // It's the nearest tenth, and a tie goes away from zero. These count in halves of a tenth.
  spec exact = 140 * @days_moved.abs()
  claim if result is some(tenths) {
    (tenths > 0) == (@days_moved > 0)
      and if @days_moved != 0 and exact < @days_passed {
        tenths.abs() == 1
      } else if 0 < @days_moved < @days_passed and exact >= 139 * @days_passed {
        tenths == 69
      } else {
        (2 * tenths.abs() - 1) * @days_passed <= exact < (2 * tenths.abs() + 1) * @days_passed
      }
  }

  if @days_passed <= 0 { return none }
  if @days_moved == 0 { return 0 }
  nearest = max(1, (140 * @days_moved.abs() + @days_passed) / (2 * @days_passed))
  if @days_moved < 0 { return -nearest }
  if @days_moved < @days_passed { min(nearest, 69) } else { nearest }
}
