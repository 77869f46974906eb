// The large chart on a project's screen, whose dots choose a forecast.
import locale
import ../../share/baseline { baseline_number }
import ../../src/history { History, ShownForecast }
import ../../src/questions { Thread }
import ./chart { Chart, Legend }
import ./finish { project_tone }
import ./plot { Reach }
import ./wording

pub view ChartPanel(history: History, selected: Int, on.select: Int) {
  var reach = Reach.to_finish
  var is_limited = false
  live project = history.project
  live baseline = baseline_number(@project.promises, @project.baselines) else 1

  <section class="card stack chart-panel tone-{project_tone(@project, history.today)}">
    <div class="row">
      <h2>"How the date has moved"</h2>
      <div class="row end">
        if @baseline > 1 {
          <div class="segmented" role="group" aria-label="Which forecasts to draw">
            <button class="small" aria-pressed={not @is_limited} on.click={@is_limited = false}>
              "All"
            </button>
            <button class="small" aria-pressed={@is_limited} on.click={@is_limited = true}>
              "From the baseline"
            </button>
          </div>
        }
        <div class="segmented" role="group" aria-label="How far to look ahead">
          for choice in Reach.all key choice {
            <button class="small" aria-pressed={choice == @reach} on.click={@reach = choice}>
              {choice.label}
            </button>
          }
        </div>
      </div>
    </div>
    <p class="verdict">{wording.story(@project)}</p>
    <Chart
      project={@project}
      today={history.today}
      reach={@reach}
      from={if @is_limited { @baseline } else { 1 }}
    >
      view dot(number) {
        forecast = history.forecasts.get(number - 1) else return
        threads = history.threads.filter(thread => thread.forecast_number == number)
        <Dot
          forecast={forecast}
          threads={threads}
          is_selected={number == selected}
          on.click={on.select(number)}
        />
      }
    </Chart>
    <small class="muted axis-title">
      "Each promise, against the day it was made. A project is done when it meets the finish line."
    </small>
    <Legend projects={[@project]}>
      if not history.threads.is_empty() {
        <li><span class="question-mark unanswered">"?"</span>"Waiting"</li>
        <li><span class="question-mark">"?"</span>"Answered"</li>
      }
    </Legend>
  </section>
}

// Only the selected dot is a tab stop, since the buttons beside the chart step through the rest.
view Dot(forecast: ShownForecast, threads: List<Thread>, is_selected: Bool, ...button) {
  <button
    class="plain dot"
    aria-label="Forecast {forecast.number}"
    aria-pressed={is_selected}
    tabindex={if is_selected { 0 } else { -1 }}
    data-tip="On {locale.date(forecast.made_on, :month_and_day)}, promised {locale.date(forecast.finish)}"
    ...
  >
    if not threads.is_empty() {
      <span class="question-mark" class.unanswered={threads.any(it => it.answer is none)}>"?"</span>
    }
  </button>
}
