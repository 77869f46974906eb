// A project's forecasts, drawn against the days on which they were made. The lines are an SVG that
// stretches to fit. Dots and labels are HTML on top of it, so they keep their size.
import locale
import time { Date }
import ../../share/pace { Pace, Promise }
import ../../src/projects { Summary }
import ./finish { project_tone }
import ./plot { Plot, Reach, Spot }
import ./standing
import ./ticks
import ./wording

// `dot` draws the forecast with the given number. Those before number `from` are left out.
pub view Chart(project: Summary, today: Date, reach: Reach, from: Int = 1, dot: view(Int), ...div) {
  (path, pace) = (path_of(project)[from - 1..].list(), standing.ongoing_pace(project))
  plot = Plot.of(path, pace, last_day(project, today), reach) else return

  <div class="chart tone-{project_tone(project, today)}" ...>
    <div class="plot">
      <Axes plot={plot}/>
      <Lines
        path={path}
        pace={dashed_pace(project)}
        plot={plot}
        aria-label={wording.story(project)}
      />
      if project.status is :under_way {
        <div class="today" style.left="{plot.spot(today, today).x}%"><span>"Today"</span></div>
      }
      if pace?.projected_finish() is some(day) { <Landing day={day} plot={plot}/> }
      if project.status is :delivered(day) { <Landing day={day} plot={plot}/> }
      for i, promise in project.promises key i {
        if i + 1 < from { continue }
        spot = plot.spot(promise.made_on, promise.finish)
        <div
          class="promise"
          class.agreed={project.baselines.has(i + 1)}
          style.left="{spot.x}%"
          style.top="{spot.y}%"
        >
          dot(i + 1)
        </div>
      }
    </div>
  </div>
}

// The line of a project that has been delivered goes on to the finish line.
fn path_of(project: Summary) -> List<Promise> {
  :delivered(day) = project.status else return project.promises
  project.promises + [Promise { made_on: day, finish: day }]
}

// The pace that a project's chart has dashes for. A finish on the day of the latest forecast leaves
// no room for any.
fn dashed_pace(project: Summary) -> Pace? {
  (pace, latest) = (try standing.ongoing_pace(project), try project.promises.last())
  if pace.outlook is :too_early or pace.projected_finish() == latest.made_on { none } else { pace }
}

fn last_day(project: Summary, today: Date) -> Date {
  match project.status {
    :under_way => today
    :delivered(day) | :canceled(day) => day
  }
}

view Axes(plot: Plot) {
  <div aria-hidden="true">
    for tick in ticks.along(plot.up) {
      <div class="tick-up" style.bottom="{tick.percent}%"><span>{tick.label}</span></div>
    }
    for tick in ticks.along(plot.across) {
      <span class="tick-across" style.left="{tick.percent}%">{tick.label}</span>
    }
  </div>
}

view Lines(path: List<Promise>, pace: Pace?, plot: Plot, ...svg) {
  latest = path.last() else return
  spots = path.map(promise => plot.spot(promise.made_on, promise.finish))
  area = plot.finished_area()

  <svg viewBox="0 0 100 100" preserveAspectRatio="none" role="img" ...>
    <polygon class="finished-area" points={coordinates(area)}/>
    <polyline class="finish-line" points={coordinates(area[..2])}/>
    if pace is some(known) and plot.trend_end(latest, known) is some(end) {
      <polyline
        class="trend"
        points={coordinates([plot.spot(latest.made_on, latest.finish), end])}
      />
    }
    <polyline class="promises" points={coordinates(spots)}/>
  </svg>
}

// The day that a project finished or is projected to, unless it's off the chart.
view Landing(day: Date, plot: Plot) {
  spot = plot.spot(day, day)

  if spot.is_inside() {
    <div class="landing" style.left="{spot.x}%" style.top="{spot.y}%">
      <span style.--room-left="{spot.x}cqw" style.--room-above="{spot.y}cqh">
        {locale.date(day)}
      </span>
    </div>
  }
}

fn coordinates(spots: [Spot]) -> Text {
  spots.map(spot => "{spot.x.to_fixed(2)},{spot.y.to_fixed(2)}").join(" ")
}

// The key to these projects' charts. `children` is any more items.
pub view Legend(projects: List<Summary>, children: view()) {
  <ul class="legend">
    <li><span class="key promises"></span>"Promised finish"</li>
    if projects.any(project => dashed_pace(project) is not none) {
      <li><span class="key trend"></span>{wording.at_this_pace}</li>
    }
    <li><span class="key finish-line"></span>"Finish line"</li>
    if projects.any(project => not project.baselines.is_empty()) {
      <li><span class="agreed-key"></span>{wording.baseline_mark}</li>
    }
    children()
  </ul>
}
