// A project's forecasts, drawn against the days on which they were made. The lines are an SVG that
// stretches to fit. Dots and labels are HTML on top of it, so they keep their size.
import locale
import time { Date }
import ../../src/projects { Summary }
import ./plot { Plot, Reach, Spot }
import ./ticks
import ./wording

// `dot` draws the forecast with the given number.
pub view Chart(project: Summary, today: Date, reach: Reach, dot: view(Int), ...div) {
  plot = Plot.of(project.promises, project.pace, today, reach) else return

  <div class="chart tone-{wording.standing(project).tone}" ...>
    <div class="plot">
      <Axes plot={plot}/>
      <Lines project={project} plot={plot}/>
      <div class="today" style.left="{plot.spot(today, today).x}%"><span>"Today"</span></div>
      if project.pace?.projected_finish() is some(day) { <Landing day={day} plot={plot}/> }
      for i, promise in project.promises key i {
        spot = plot.spot(promise.made_on, promise.finish)
        <div class="promise" style.left="{spot.x}%" style.top="{spot.y}%">dot(i + 1)</div>
      }
    </div>
  </div>
}

view Axes(plot: Plot) {
  <div aria-hidden="true">
    for tick in ticks.along(plot.up) {
      <div class="tick-up" style.bottom="{tick.percent}%"><span>{tick.label}</span></div>
    }
    for tick in ticks.along(plot.across) {
      <span class="tick-across" style.left="{tick.percent}%">{tick.label}</span>
    }
  </div>
}

view Lines(project: Summary, plot: Plot) {
  latest = project.promises.last() else return
  pace = project.pace else return
  spots = project.promises.map(promise => plot.spot(promise.made_on, promise.finish))
  area = plot.finished_area()

  <svg
    viewBox="0 0 100 100"
    preserveAspectRatio="none"
    role="img"
    aria-label={wording.verdict(pace, latest.finish)}
  >
    <polygon class="finished-area" points={coordinates(area)}/>
    <polyline class="finish-line" points={coordinates(area[..2])}/>
    if plot.trend_end(latest, pace) is some(end) {
      <polyline
        class="trend"
        points={coordinates([plot.spot(latest.made_on, latest.finish), end])}
      />
    }
    <polyline class="promises" points={coordinates(spots)}/>
  </svg>
}

// The projected finish, unless it's off the chart.
view Landing(day: Date, plot: Plot) {
  spot = plot.spot(day, day)

  if spot.is_inside() {
    <div class="landing" style.left="{spot.x}%" style.top="{spot.y}%">
      <span>{locale.date(day)}</span>
    </div>
  }
}

fn coordinates(spots: [Spot]) -> Text {
  spots.map(spot => "{spot.x.to_fixed(2)},{spot.y.to_fixed(2)}").join(" ")
}

// `children` is any more items.
pub view Legend(children: view()) {
  <ul class="legend">
    <li><span class="key promises"></span>"Promised finish"</li>
    <li><span class="key trend"></span>"At this pace"</li>
    <li><span class="key finish-line"></span>"Finish line, where the promised day arrives"</li>
    children()
  </ul>
}
