// One project: where its pace leads, and every forecast that it has had.
import icons { Icon }
import ../../src/history
import ./figures { Figures }
import ./forecast_dialog { ForecastDialog }
import ./forecast_log { ForecastLog }
import ./layout { Shell }
import ./wording { StandingBadge }

// `forecasting` is in the address, so that a link can open the form.
view ProjectScreen(id: Text, edit forecasting: Bool = false) at "/projects/{id}" in Shell {
  live history = await Server.history.of(id)
  live project = @history.project
  live may_forecast = @history.allowed.has(:forecast)

  <title>{@project.details.name}</title>
  <header>
    <hgroup>
      <div class="row">
        <h1>{@project.details.name}</h1>
        <StandingBadge standing={wording.standing(@project)}/>
      </div>
      <p>
        if not @project.details.description.is_blank() { "{@project.details.description} · " }
        "Led by {@project.lead}"
      </p>
    </hgroup>
    if @may_forecast {
      <button class="primary" on.click={@forecasting = true}>
        <Icon name={icons.calendar_plus}/>
        "Add forecast"
      </button>
    }
  </header>

  if @history.entries.is_empty() {
    <div class="empty">
      <h2>"No forecasts yet"</h2>
      <p>"The chart starts with the first date that {@project.lead} gives."</p>
    </div>
  } else {
    <Figures project={@project}/>
    <ForecastLog entries={@history.entries}/>
  }

  if @forecasting and @may_forecast {
    <ForecastDialog
      key={id}
      project={@project}
      today={@history.today}
      on.close={@forecasting = false}
    />
  }
}
