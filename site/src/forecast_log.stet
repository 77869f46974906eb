// A project's forecasts as a table, which is also the chart's text alternative.
import locale
import extra/data_table
import ../../src/history { ShownForecast }
import ./wording

const columns: List<data_table.Column> = [
  data_table.column("number", "No.", width: 72),
  data_table.column("made_on", "Made on"),
  data_table.column("finish", "Promised finish"),
  data_table.column("days_moved", "Change"),
  data_table.column("reason", "Reason", sortable: false, cell_class: "wrap"),
  data_table.column("author", "By"),
]

pub view ForecastLog(forecasts: List<ShownForecast>, baselines: List<Int>, on.select: Int) {
  live table =
    data_table.table(forecasts, forecast => "{forecast.number}", columns, default_sort: "-number")

  <section class="log">
    <h2>"Every forecast"</h2>
    <data_table.Table table={@table} label="Forecasts">
      view cell(forecast, field) {
        match field {
          "made_on" => <button class="link" on.click={on.select(forecast.number)}>
            {locale.date(forecast.made_on)}
          </button>
          "finish" => {
            "{locale.date(forecast.finish)}"
            if baselines.has(forecast.number) {
              " " <span class="badge primary">{wording.baseline_mark}</span>
            }
          }
          "days_moved" => <Movement days_moved={forecast.days_moved}/>
          else => "{@table.cell_text(forecast, field)}"
        }
      }
    </data_table.Table>
    if @table.page_count > 1 { <data_table.Footer table={@table}/> }
  </section>
}

pub view Movement(days_moved: Int?) {
  match days_moved {
    none => <span class="muted">"First forecast"</span>
    some(moved) => <span
      class={if moved > 0 { "warning" } else if moved < 0 { "success" } else { "muted" }}
    >
      {wording.movement(moved)}
    </span>
  }
}
