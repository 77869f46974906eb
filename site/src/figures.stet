// The figures at the top of a project's screen.
import locale
import time { Date, days_between }
import ../../share/baseline { agreed_baseline, basis, starting }
import ../../share/recent_pace { RecentPace }
import ../../src/projects { Summary }
import ./standing
import ./wording

pub view Figures(project: Summary, today: Date) {
  start = starting(project.promises) else return
  latest = project.promises.last() else return
  pace = project.pace else return
  baseline = agreed_baseline(project.promises, project.baselines)
  (ending_label, ending) = wording.ending(project, pace)

  <dl class="stats">
    <Figure label="First promised" value={locale.date(start.finish)}>
      "on " <span class="unbroken">{locale.date(start.made_on)}</span>
    </Figure>
    <Figure
      label={if project.status is :under_way { "Promised now" } else { "Last promised" }}
      value={locale.date(latest.finish)}
    >
      {wording.movement(days_between(start.finish, latest.finish))}
    </Figure>
    if baseline is some(agreed) and project.baselines.last() is some(number) {
      <Figure label="Baseline" value={locale.date(agreed.finish)}>
        moved = days_between(agreed.finish, latest.finish)
        if moved == 0 {
          "No change since " <span class="unbroken">"forecast {number}"</span>
        } else {
          "The promised date is "
          <span class="unbroken">{wording.movement(moved)}</span>
          " than this "
          <span class="unbroken">"(forecast {number})"</span>
        }
      </Figure>
    }
    <Figure label="Slip per week" value={wording.weekly_slip(pace)}>
      if RecentPace.over(project.promises, project.baselines, today) is some(recent) {
        "{wording.slip_from_tenths(recent.tenths_per_week)} a week "
        <wording.Since day={recent.since}/>
      } else if pace.outlook is :too_early {
        if project.baselines.is_empty() {
          "from one day's forecasts"
        } else {
          "from the baseline's day alone"
        }
      } else {
        "over {wording.days(pace.days_passed)}"
      }
    </Figure>
    <Figure label={ending_label} value={ending} class="tone-{standing.ending_tone(project, today)}">
      match (project.status, pace.outlook) {
        (:delivered(day), _) => {
          "{wording.gap(start.finish, day, "first promised")}"
          if baseline is some(agreed) {
            ", and {wording.gap(agreed.finish, day, "its baseline", same: "on")}"
          }
        }
        (:canceled(_), _) | (_, :no_closer) => "{wording.no_projected_finish}"
        (_, :finishing(day)) => "{wording.gap(latest.finish, day)}"
        (_, :needs_new_forecast) => "The projected finish has passed"
        (_, :too_early) => "Needs a forecast on another day"
        (_, :beyond_calendar) => "Barely getting closer"
      }
    </Figure>
    if standing.ongoing_recent_pace(project, today) is some(recent) {
      <RecentFinish recent={recent} promised={latest.finish}/>
    }
  </dl>
  if basis(project.promises, project.baselines) is :start_despite_agreement {
    <p class="alert unused-baseline">
      "The agreed baseline isn't being used, because {wording.why_unused(pace)}."
    </p>
  }
}

view RecentFinish(recent: RecentPace, promised: Date) {
  <Figure
    label={wording.at_recent_pace}
    value={wording.recent_projection(recent)}
    class="recent tone-{wording.recent_tone(recent)}"
  >
    match recent.outlook {
      :finishing(day) => "{wording.gap(promised, day)}"
      :needs_new_forecast => "The promised date has passed"
      :beyond_calendar => "Barely getting closer"
      :no_closer_lately => "Losing a day or more each day"
      :withheld => "Getting no closer overall"
    }
  </Figure>
}

// `children` is a note under the figure.
pub view Figure(label: Str, value: Str, children: view(), ...div) {
  <div ...>
    <dt>{label}</dt>
    <dd class="figure">{value}</dd>
    <dd>children()</dd>
  </div>
}
