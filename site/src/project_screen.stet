// One project: where its pace leads, every forecast that it has had, and its record.
import icons { Icon }
import ../../src/history { History }
import ./attention { Flags }
import ./baseline_request { WaitingRequest }
import ./chart_panel { ChartPanel }
import ./figures { Figures }
import ./forecast_dialog { ForecastDialog }
import ./forecast_log { ForecastLog }
import ./forecast_panel { ForecastPanel }
import ./layout { Shell }
import ./project_menu { ProjectMenu }
import ./project_record { ProjectRecord }
import ./standing { Standing, StandingBadge }
import ./wording

// `forecast` and `forecasting` are in the address, so that a link can select one or open the form.
view ProjectScreen(
  id: Text,
  edit forecast: Int? = none,
  edit forecasting: Bool = false,
) at "/projects/{id}" in Shell {
  live history = await Server.history.of(id)
  live project = @history.project

  // This doesn't follow new forecasts, which would change the subject while someone is reading.
  var opened_on: Int = first_to_show(@history)
  live selected = (@forecast else @opened_on).clamp(1, max(1, @history.forecasts.size))

  <title>{@project.details.name}</title>
  <Heading history={@history} on.forecast={@forecasting = true}/>
  if @history.forecasts.is_empty() {
    <div class="empty">
      <h2>
        if @project.status is :under_way {
          "No forecasts yet"
        } else {
          "It closed with no forecasts"
        }
      </h2>
      if @project.status is :under_way {
        <p>"The chart starts with the first date that {@project.lead} gives."</p>
      }
    </div>
  } else {
    <WaitingRequest history={@history}/>
    <Figures project={@project} today={@history.today}/>
    <div class="beside">
      <ChartPanel history={@history} selected={@selected} on.select={@forecast = value}/>
      <ForecastPanel history={@history} selected={@selected} on.select={@forecast = value}/>
    </div>
    <ForecastLog
      forecasts={@history.forecasts}
      baselines={@project.baselines}
      on.select={
        @forecast = value
        Window.focus("selected-forecast")
      }
    />
  }

  <ProjectRecord record={@history.record} promises={@project.promises}/>

  if @forecasting and @history.allowed.has(:forecast) {
    <ForecastDialog
      key={id}
      project={@project}
      today={@history.today}
      on.record={@forecast = value}
      on.close={@forecasting = false}
    />
  }
}

view Heading(history: History, on.forecast) {
  project = history.project

  <header>
    <hgroup>
      <div class="row">
        <h1>{project.details.name}</h1>
        <StandingBadge standing={Standing.of(project, history.today)}/>
        <Flags project={project} today={history.today}/>
      </div>
      <p>
        if not project.details.description.is_blank() { "{project.details.description} · " }
        "Led by {project.lead}"
      </p>
    </hgroup>
    <div class="row">
      if history.allowed.has(:forecast) {
        <button class="primary" on.click={on.forecast()}>
          <Icon name={icons.calendar_plus}/>"Add forecast"
        </button>
      }
      <ProjectMenu history={history}/>
    </div>
  </header>
}

// A lead starts at the question that has waited longest, and anyone else at the latest forecast.
fn first_to_show(history: History) -> Int {
  oldest_waiting = history.threads.first_where(thread => thread.answer is none)
  if history.project.is_mine and oldest_waiting is some(thread) { return thread.forecast_number }
  history.forecasts.size
}
