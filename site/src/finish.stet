// A project's finish, at either pace or as it ended. Every screen takes its words and its color
// from here.
import fields
import locale
import time { Date }
import ../../share/recent_pace { RecentPace }
import ../../src/projects { Summary }
import ./standing { Standing, ongoing_pace }
import ./wording

pub type Finish =
  | projected(Date)
  | needs_new_forecast
  | beyond_calendar
  | too_early
  | no_closer
  | no_closer_lately
  | withheld  // The recent pace leads to a day, but the project as a whole is getting no closer.
  | delivered(Date)
  | canceled(Date)

pub Finish is fields.Fields

// How a project ended, or where its whole pace leads. It's none if there are no forecasts.
pub fn Finish.of(project: Summary) -> Finish? {
  claim result?.projected_day() == ongoing_pace(project)?.projected_finish()

  pace = try project.pace
  match (project.status, pace.outlook) {
    (:delivered(day), _) => :delivered(day)
    (:canceled(day), _) => :canceled(day)
    (_, :finishing(day)) => :projected(day)
    (_, :needs_new_forecast) => :needs_new_forecast
    (_, :beyond_calendar) => :beyond_calendar
    (_, :too_early) => :too_early
    (_, :no_closer) => :no_closer
  }
}

pub fn Finish.at_recent_pace(recent: RecentPace) -> Finish {
  claim result.projected_day() == recent.projected_finish()

  match recent.outlook {
    :finishing(day) => :projected(day)
    :needs_new_forecast => :needs_new_forecast
    :beyond_calendar => :beyond_calendar
    :no_closer_lately => :no_closer_lately
    :withheld => :withheld
  }
}

pub fn Finish.projected_day(self) -> Date? {
  if self is :projected(day) { day } else { none }
}

// The label of a finish that's from `Finish.of`.
pub fn Finish.label(self) -> Str {
  match self {
    :delivered(_) => "Delivered"
    :canceled(_) => "Canceled"
    else => wording.at_this_pace
  }
}

pub fn Finish.words(self) -> Text {
  match self {
    :projected(day) | :delivered(day) | :canceled(day) => locale.date(day)
    :needs_new_forecast => "Needs a new forecast"
    :beyond_calendar => "After the year 9999"
    :too_early => "Too early to tell"
    :no_closer => "Getting no closer"
    :no_closer_lately => "No closer lately"
    :withheld => wording.no_projected_finish
  }
}

// The color that a finish has wherever it's shown. These two are no good news, even for a project
// that's gaining.
pub fn Finish.own_tone(self) -> Literal? {
  if self is :needs_new_forecast | :no_closer_lately { "warning" } else { none }
}

// On a project's screen, its card and its chart, any other finish has the standing's color.
pub fn project_tone(project: Summary, today: Date) -> Literal {
  Finish.of(project)?.own_tone() else Standing.of(project, today).tone
}

// One at the recent pace doesn't, since it may say the opposite of the standing.
pub fn Finish.tone_or_plain(self) -> Literal { @own_tone() else "plain" }
