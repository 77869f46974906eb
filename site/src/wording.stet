// The words for a project's pace, which every screen uses so that they agree.
import locale
import time { Date, days_between }
import ../../share/baseline { Basis, basis, starting }
import ../../share/pace { Pace, Promise }
import ../../share/recent_pace { RecentPace }
import ../../src/projects { Summary }

pub fn days(count: Int) -> Text { count.with_noun("day", "days") }

// As in "3 days later".
pub fn movement(days_moved: Int) -> Text {
  if days_moved == 0 { return "No change" }
  "{days(days_moved.abs())} {if days_moved > 0 { "later" } else { "earlier" }}"
}

// As in "forecast 2 (Aug 4, 2027)", with the finish that it promised.
pub fn forecast(number: Int, promises: [Promise]) -> Text {
  "forecast {number} ({locale.date(promises[number - 1].finish)})"
}

// As in "+3.5 days", which is for each week.
pub fn weekly_slip(pace: Pace) -> Text { slip_from_tenths(pace.tenths_per_week()) }

pub fn slip_from_tenths(tenths_per_week: Int?) -> Text {
  tenths = tenths_per_week else return "Not known"
  sign = if tenths > 0 { "+" } else if tenths < 0 { "−" } else { "" }
  "{sign}{locale.number(F64(tenths.abs()) / 10.0, decimals: 1)} days"
}

pub const no_projected_finish = "No projected finish"
pub const at_this_pace = "At this pace"
pub const recent_pace_label = "Recent pace"
pub const at_recent_pace = "At the recent pace"
pub const baseline_mark = "Agreed baseline"
pub const request_waiting = "Baseline request waiting"

// As in "since May 3".
pub view Since(day: Date) {
  "since " <span class="unbroken">{locale.date(day, :month_and_day)}</span>
}

// As in "+3.5 days since May 3".
pub view RecentSlip(recent: RecentPace) {
  "{slip_from_tenths(recent.tenths_per_week)} "
  <small class="muted"><Since day={recent.since}/></small>
}

// A sentence or two that says what a project's chart shows.
pub fn story(project: Summary) -> Text {
  (some(start), some(latest)) = (starting(project.promises), project.promises.last()) else return ""
  pace = project.pace else return ""
  match project.status {
    :under_way => verdict(pace, basis(project.promises, project.baselines), latest.finish)
    :delivered(day) => "It was first promised for {locale.date(start.finish)}, and was delivered on {locale.date(day)}."
    :canceled(day) => "It was canceled on {locale.date(day)}, when it was promised for {locale.date(latest.finish)}."
  }
}

// A sentence or two on where the pace leads, for a project that now promises `promised`.
pub fn verdict(pace: Pace, from: Basis, promised: Date) -> Text {
  moved: Text = "{movement(pace.days_moved)} in {days(pace.days_passed)}"
  record: Text = match from {
    :start => "The date has moved {moved}."
    :agreed => "Since its baseline, the date has moved {moved}."
    :start_despite_agreement => "Since its starting forecast, the date has moved {moved}."
  }

  unmoved = if from is :agreed { "still that of its baseline" } else { "where it began" }
  match pace.outlook {
    :too_early if from is :agreed =>
      "There will be a pace once a forecast has been made on a later day than its baseline."
    :too_early => "There will be a pace once forecasts have been made on two different days."
    :no_closer => "{record} The project is getting no closer, so there's no finish to project."
    :needs_new_forecast if pace.days_moved == 0 =>
      "The date is {unmoved}, but has passed, so the project needs a new forecast."
    :needs_new_forecast =>
      "{record} The finish that this pace led to has passed, so the project needs a new forecast."
    :beyond_calendar => "{record} At this pace it would finish after the year 9999."
    :finishing(_) if pace.days_moved == 0 =>
      "After {days(pace.days_passed)} the date is {unmoved}, so the pace agrees with it."
    :finishing(day) =>
      "{record} At this pace it would finish on {locale.date(day)}, {gap(promised, day)}."
  }
}

// What the overview says of a project with an agreed baseline, so that its whole move stays in
// sight.
pub fn agreements(project: Summary) -> Text? {
  if project.baselines.is_empty() { return none }
  (start, latest) = (try starting(project.promises), try project.promises.last())
  count = project.baselines.size.with_noun("agreed baseline", "agreed baselines")
  "{count}. The date is {gap(start.finish, latest.finish, "first promised")}."
}

// Why a project with this pace isn't measured from its agreed baseline.
pub fn why_unused(pace: Pace) -> Text {
  "the date has moved {movement(pace.days_moved)} in the {days(pace.days_passed)} since the starting forecast, and that counts as getting no closer"
}

// As in "12 days later than promised".
pub fn gap(promised: Date, finish: Date, promise: Str = "promised", same: Str = "as") -> Text {
  days_late = days_between(promised, finish)
  if days_late == 0 { "{same} {promise}" } else { "{movement(days_late)} than {promise}" }
}
