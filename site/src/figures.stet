// The figures at the top of a project's screen.
import locale
import time { Date, days_between }
import ../../share/baseline { agreed_baseline, basis, starting }
import ../../share/recent_pace { RecentPace }
import ../../src/projects { Summary }
import ./finish { Finish, project_tone }
import ./standing
import ./wording

pub view Figures(project: Summary, today: Date) {
  start = starting(project.promises) else return
  latest = project.promises.last() else return
  pace = project.pace else return
  finish = Finish.of(project) else return
  baseline = agreed_baseline(project.promises, project.baselines)

  <dl class="stats">
    <Figure label="First promised" value={locale.date(start.finish)}>
      "on " <span class="unbroken">{locale.date(start.made_on)}</span>
    </Figure>
    <Figure
      label={if project.status is :under_way { "Promised now" } else { "Last promised" }}
      value={locale.date(latest.finish)}
    >
      {wording.movement(days_between(start.finish, latest.finish))}
    </Figure>
    if baseline is some(agreed) and project.baselines.last() is some(number) {
      <Figure label="Baseline" value={locale.date(agreed.finish)}>
        moved = days_between(agreed.finish, latest.finish)
        if moved == 0 {
          "No change since " <span class="unbroken">"forecast {number}"</span>
        } else {
          "The promised date is "
          <span class="unbroken">{wording.movement(moved)}</span>
          " than this "
          <span class="unbroken">"(forecast {number})"</span>
        }
      </Figure>
    }
    <Figure label="Slip per week" value={wording.weekly_slip(pace)}>
      if RecentPace.over(project.promises, project.baselines, today) is some(recent) {
        "{wording.slip_from_tenths(recent.tenths_per_week)} a week "
        <wording.Since day={recent.since}/>
      } else if pace.outlook is :too_early {
        if project.baselines.is_empty() {
          "from one day's forecasts"
        } else {
          "from the baseline's day alone"
        }
      } else {
        "over {wording.days(pace.days_passed)}"
      }
    </Figure>
    <Figure
      label={finish.label()}
      value={finish.words()}
      class="tone-{project_tone(project, today)}"
    >
      <FinishCaption project={project} finish={finish}/>
    </Figure>
    if standing.ongoing_recent_pace(project, today) is some(recent) {
      lately = Finish.at_recent_pace(recent)
      <Figure
        label={wording.at_recent_pace}
        value={lately.words()}
        class="recent tone-{lately.tone_or_plain()}"
      >
        <FinishCaption project={project} finish={lately} is_recent={true}/>
      </Figure>
    }
  </dl>
  if basis(project.promises, project.baselines) is :start_despite_agreement {
    <p class="alert unused-baseline">
      "The agreed baseline isn't being used, because {wording.why_unused(pace)}."
    </p>
  }
}

view FinishCaption(project: Summary, finish: Finish, is_recent: Bool = false) {
  start = starting(project.promises) else return
  latest = project.promises.last() else return

  match finish {
    :projected(day) => "{wording.gap(latest.finish, day)}"
    // A finish at the recent pace is never before the promised date, so that has passed too.
    :needs_new_forecast if is_recent => "The promised date has passed"
    :needs_new_forecast => "The projected finish has passed"
    :beyond_calendar => "Barely getting closer"
    :too_early => "Needs a forecast on another day"
    :no_closer | :canceled(_) => "{wording.no_projected_finish}"
    :no_closer_lately => "Losing a day or more each day"
    :withheld => "Getting no closer overall"
    :delivered(day) => {
      "{wording.gap(start.finish, day, "first promised")}"
      if agreed_baseline(project.promises, project.baselines) is some(agreed) {
        ", and {wording.gap(agreed.finish, day, "its baseline", same: "on")}"
      }
    }
  }
}

// `children` is a note under the figure.
pub view Figure(label: Str, value: Str, children: view(), ...div) {
  <div ...>
    <dt>{label}</dt>
    <dd class="figure">{value}</dd>
    <dd>children()</dd>
  </div>
}
