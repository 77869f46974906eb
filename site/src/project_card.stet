// A project on the overview, with a small copy of its chart.
import locale
import time { Date }
import ../../share/recent_pace { RecentPace }
import ../../src/projects { Summary }
import ./attention { Flags }
import ./chart { Chart }
import ./finish { Finish, project_tone }
import ./standing { Standing, StandingBadge }
import ./wording

pub view ProjectCard(project: Summary, today: Date) {
  <li class="card project-card tone-{project_tone(project, today)}">
    <div class="card-part">
      <div class="card-title">
        <h3><a href="/projects/{project.id}">{project.details.name}</a></h3>
        <StandingBadge standing={Standing.of(project, today)}/>
        <small class="muted">{project.lead}</small>
      </div>
      <div class="flags"><Flags project={project} today={today}/></div>
    </div>
    if (project.pace, project.promises.last(), Finish.of(project))
        is (some(pace), some(latest), some(finish)) {
      <Chart class="small" project={project} today={today} reach={:to_finish}>
        view dot(_number) { <span class="small-dot"></span> }
      </Chart>
      <dl>
        <div><dt>"Promised"</dt><dd>{locale.date(latest.finish)}</dd></div>
        <div><dt>"Slip per week"</dt><dd>{wording.weekly_slip(pace)}</dd></div>
        <div><dt>{finish.label()}</dt><dd class="figure">{finish.words()}</dd></div>
      </dl>
      <div class="card-part">
        if standing.ongoing_recent_pace(project, today) is some(recent) {
          <Recent recent={recent}/>
        }
        if wording.agreements(project) is some(agreed) {
          <small class="muted agreements">{agreed}</small>
        }
      </div>
    } else {
      <p class="muted no-chart">"There are no forecasts to draw."</p>
    }
  </li>
}

view Recent(recent: RecentPace) {
  finish = Finish.at_recent_pace(recent)

  <dl class="recent tone-{finish.tone_or_plain()}">
    <div>
      <dt>{wording.recent_pace_label}</dt>
      <dd><wording.RecentSlip recent={recent}/></dd>
    </div>
    <div>
      <dt>{wording.at_recent_pace}</dt>
      <dd class="figure">{finish.words()}</dd>
    </div>
  </dl>
}
