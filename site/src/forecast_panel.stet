// The forecast that's selected, and what has been asked about it, beside the chart.
import icons { Icon }
import locale
import ../../src/history { History, ShownForecast }
import ./baseline_request { BaselineOffer }
import ./forecast_log { Movement }
import ./threads { AnswerForm, AskForm, ThreadView }

pub view ForecastPanel(history: History, selected: Int, on.select: Int) {
  forecast = history.forecasts.get(selected - 1) else return
  project = history.project

  <aside id="selected-forecast" class="stack" tabindex="-1" aria-label="Selected forecast">
    <div class="card stack forecast-panel">
      <Stepper selected={selected} count={history.forecasts.size} on.select={on.select(value)}/>
      <ForecastText forecast={forecast}>
        <BaselineOffer history={history} selected={selected}/>
      </ForecastText>
      for thread in history.threads if thread.forecast_number == selected {
        <ThreadView thread={thread}>
          if history.allowed.has(:answer) {
            <AnswerForm project_id={project.id} thread={thread}/>
          } else {
            <span class="muted">"Waiting for {project.lead}"</span>
          }
        </ThreadView>
      }
      if history.allowed.has(:ask) {
        <AskForm key={selected} project_id={project.id} forecast_number={selected}/>
      }
    </div>
    <OtherQuestions history={history} selected={selected} on.select={on.select(value)}/>
  </aside>
}

view Stepper(selected: Int, count: Int, on.select: Int) {
  <div class="row">
    <h2>"Forecast {selected} of {count}"</h2>
    <button
      class="icon ghost small end"
      aria-label="Earlier forecast"
      disabled={selected == 1}
      on.click={on.select(selected - 1)}
    >
      <Icon name={icons.chevron_left}/>
    </button>
    <button
      class="icon ghost small"
      aria-label="Later forecast"
      disabled={selected == count}
      on.click={on.select(selected + 1)}
    >
      <Icon name={icons.chevron_right}/>
    </button>
  </div>
}

view ForecastText(forecast: ShownForecast, children: view()) {
  <div class="selected-forecast">
    <small class="muted">"On {locale.date(forecast.made_on)}, {forecast.author} promised"</small>
    <p>
      <strong>{locale.date(forecast.finish)}</strong> <Movement days_moved={forecast.days_moved}/>
    </p>
    if not forecast.reason.is_blank() { <blockquote>{forecast.reason}</blockquote> }
    children()
  </div>
}

// Those that are waiting come first.
view OtherQuestions(history: History, selected: Int, on.select: Int) {
  live others = history.threads
    .filter(it => it.forecast_number != selected)
    .sorted_by(it => (it.answer is not none, -it.forecast_number))

  if not @others.is_empty() {
    <div class="card other-questions">
      <h2>"Asked about other forecasts"</h2>
      for thread in @others {
        <button class="plain" on.click={on.select(thread.forecast_number)}>
          <span>{thread.question.text}</span>
          <small class={if thread.answer is none { "warning" } else { "muted" }}>
            "Forecast {thread.forecast_number} · {if thread.answer is none { "waiting" } else { "answered" }}"
          </small>
        </button>
      }
    </div>
  }
}
