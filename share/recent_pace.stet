// A project's pace over its last four weeks or so, and where that would put its finish.
import time { Date, days_between }
import ./baseline { is_no_closer_since_start, measured_from, pace_of }
import ./pace { Pace, Promise, days_to_finish, finish_at, last_day_number }

// Where a recent pace leads.
pub type RecentOutlook =
  | finishing(Date)
  | needs_new_forecast
  | beyond_calendar
  | no_closer_lately
  | withheld  // It leads to a finish, but the project as a whole is getting no closer.

// `since` is the day that it's measured from.
pub data RecentPace { since: Date, tenths_per_week: Int, outlook: RecentOutlook }

// Where to measure the recent pace from: the last promise that's four weeks or more before the
// latest. It's none unless that's from a later day than the one on which the whole pace starts.
pub fn recent_start(promises: [Promise], agreed: [Int]) -> Promise? {
  claim (result is none)
    == (every i in 0..promises.size { not could_start_recent(promises, agreed, i) })
  claim if result is some(start) {
    any i in 0..promises.size {
      promises[i] == start
        and could_start_recent(promises, agreed, i)
        and every later in i + 1..promises.size { not could_start_recent(promises, agreed, later) }
    }
  }

  (whole, latest) = (try measured_from(promises, agreed), try promises.last())
  copy try promises.last_where(it => {
    it.made_on > whole.made_on and days_between(it.made_on, latest.made_on) >= 28
  })
}

spec fn could_start_recent(promises: [Promise], agreed: [Int], position: Int) -> Bool {
  require 0 <= position < promises.size

  made_on = promises[position].made_on
  measured_from(promises, agreed) is some(whole)
    and made_on > whole.made_on
    and promises[promises.size - 1].made_on.day_number() - made_on.day_number() >= 4 * 7
}

pub fn RecentPace.over(promises: [Promise], agreed: [Int], today: Date) -> RecentPace? {
  claim (result is none) == (recent_start(promises, agreed) is none)
  spec is_no_closer_overall = pace_of(promises, agreed, today)?.outlook == :no_closer
  claim if result is some(shown) and recent_start(promises, agreed) is some(since) {
    last = promises[promises.size - 1]
    shown.since == since.made_on
      and shown.tenths_per_week == Pace.between(since, last, today).tenths_per_week()
      and is_led_to(shown.outlook, since, last, today, is_no_closer_overall)
  }

  claim if result is some(shown) {
    (shown.outlook is :no_closer_lately) == (shown.tenths_per_week >= 70)
  }

  // However well the last weeks have gone, nobody is given a day that has passed, one that's sooner
  // than the lead's own, or any day at all for a project that's getting no closer.
  claim if result?.outlook is some(:finishing(day)) {
    last = promises[promises.size - 1]
    day >= today
      and (last.finish < last.made_on or day >= last.finish)
      and not is_no_closer_overall
      and not is_no_closer_since_start(promises)
  }

  (start, latest) = (try recent_start(promises, agreed), try promises.last())
  is_no_closer = pace_of(promises, agreed, today)?.outlook == :no_closer
  recent = Pace.between(start, latest, today)
  RecentPace {
    since: start.made_on,
    tenths_per_week: try recent.tenths_per_week(),
    outlook: recent_outlook(latest, recent, today, is_no_closer),
  }
}

fn recent_outlook(latest: Promise, recent: Pace, today: Date, is_no_closer: Bool) -> RecentOutlook {
  proved require recent.days_passed > 0

  if recent.days_moved >= recent.days_passed { return :no_closer_lately }

  // A recent gain isn't counted on to go on, so it's projected as a date that has held.
  match finish_at(latest, max(0, recent.days_moved), recent.days_passed) {
    some(day) if day < today => :needs_new_forecast
    _ if is_no_closer => :withheld
    some(day) => :finishing(day)
    none => :beyond_calendar
  }
}

// Whether the pace from `start` to `latest` leads to `shown`. The server refuses a promise of a day
// that has passed, so nothing is said of one.
spec fn is_led_to(
  shown: RecentOutlook,
  start: Promise,
  latest: Promise,
  today: Date,
  is_no_closer_overall: Bool,
) -> Bool {
  (made_on, promised) = (latest.made_on.day_number(), latest.finish.day_number())
  (moved, passed) = (promised - start.finish.day_number(), made_on - start.made_on.day_number())
  if passed <= 0 { return false }
  if moved >= passed { return shown is :no_closer_lately }
  if promised < made_on { return true }

  finish = if moved <= 0 {
    promised
  } else {
    made_on + days_to_finish(promised - made_on, moved, passed)
  }

  if finish < today.day_number() { return shown is :needs_new_forecast }
  if is_no_closer_overall { return shown is :withheld }
  if finish > last_day_number { return shown is :beyond_calendar }
  shown is :finishing(day) and day.day_number() == finish
}

pub fn RecentPace.projected_finish(self) -> Date? {
  if @outlook is :finishing(day) { day } else { none }
}
