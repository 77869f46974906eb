// Where a project stands, and what it may show of its future. Every screen goes by these rules.
import time { Date }
import ../../share/baseline { agreed_baseline, is_no_closer_since_start, measured_from, starting }
import ../../share/pace { Pace, Promise }
import ../../share/recent_pace { RecentPace }
import ../../src/projects { Summary }

// These are in order of how much they should worry an executive.
pub table Standing | label: Str          | tone: Literal {
  no_closer        | "Getting no closer" | "danger"
  past_its_date    | "Past its date"     | "danger"
  slipping         | "Slipping"          | "warning"
  no_forecast      | "No forecast yet"   | "neutral"
  too_early        | "Too early to tell" | "neutral"
  holding          | "Holding"           | "success"
  gaining          | "Gaining"           | "success"
  delivered        | "Delivered"         | "primary"
  canceled         | "Canceled"          | "neutral"
}

pub view StandingBadge(standing: Standing) {
  <span class="badge {standing.tone}">{standing.label}</span>
}

pub fn Standing.of(project: Summary, today: Date) -> Standing {
  // This is the whole rule.
  claim result == standing_by_rule(project, today)

  // These two are harms that must never happen. They don't go by `measured_from`, as the rule does,
  // so they'd catch a slip in that. First, no agreement takes a project out of "Getting no closer"
  // while that's so since it started.
  spec is_under_way = project.status is :under_way
  claim if is_under_way and is_no_closer_since_start(project.promises) { result is :no_closer }

  // Second, a project whose date is later than its baseline's never looks healthy.
  spec baseline =
    agreed_baseline(project.promises, project.baselines) else starting(project.promises)
  claim if baseline is some(start) and project.promises.last() is some(latest) {
    if is_under_way and latest.finish > start.finish {
      result is :slipping | :past_its_date | :no_closer
    }
  }

  if project.status is :delivered(_) { return :delivered }
  if project.status is :canceled(_) { return :canceled }
  pace = project.pace else return :no_forecast
  match pace.outlook {
    :no_closer => :no_closer
    _ if has_missed_its_date(project, today) => :past_its_date
    _ if pace.days_moved > 0 => :slipping
    :too_early => :too_early
    _ if pace.days_moved < 0 => :gaining
    else => :holding
  }
}

// The standing, from a project's latest forecast and the one that it's measured from. The first
// line that applies wins. This checks `Standing.of`, so it doesn't use the project's pace.
spec fn standing_by_rule(project: Summary, today: Date) -> Standing {
  if project.status is :delivered(_) { return :delivered }
  if project.status is :canceled(_) { return :canceled }
  latest = project.promises.last() else return :no_forecast
  start = measured_from(project.promises, project.baselines) else never
  moved = latest.finish.day_number() - start.finish.day_number()
  passed = latest.made_on.day_number() - start.made_on.day_number()
  if passed > 0 and moved >= passed { return :no_closer }
  if latest.finish < today { return :past_its_date }
  if moved > 0 { return :slipping }
  if passed <= 0 { return :too_early }
  if moved == 0 { :holding } else { :gaining }
}

// ## What only a project under way has

// A project that has been closed has no promise left to keep.
pub fn open_promise(project: Summary) -> Promise? {
  if project.status is :under_way { copy project.promises.last() } else { none }
}

pub fn has_missed_its_date(project: Summary, today: Date) -> Bool {
  open_promise(project) is some(latest) and latest.finish < today
}

// The pace to draw into the future, which a project doesn't have once it's closed or needs a new
// forecast.
pub fn ongoing_pace(project: Summary) -> Pace? {
  claim result is none or result == project.pace
  claim (result is not none)
    == (project.status is :under_way
      and project.pace is some(pace)
      and pace.outlook is not :needs_new_forecast)

  if project.status is not :under_way { return none }
  if project.pace?.outlook == :needs_new_forecast { none } else { project.pace }
}

// The recent pace to look ahead by, which a project doesn't have once it's closed.
pub fn ongoing_recent_pace(project: Summary, today: Date) -> RecentPace? {
  claim if project.status is :under_way {
    result == RecentPace.over(project.promises, project.baselines, today)
  } else {
    result is none
  }

  // Whatever stands as "Getting no closer" is shown without a projected finish.
  claim if Standing.of(project, today) is :no_closer and result is some(recent) {
    recent.outlook is not :finishing(_) and recent.outlook is not :beyond_calendar
  }

  if project.status is not :under_way { return none }
  RecentPace.over(project.promises, project.baselines, today)
}
