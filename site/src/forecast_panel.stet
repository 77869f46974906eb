// The forecast that's selected, beside the chart.
import icons { Icon }
import locale
import ../../src/history { History }
import ./forecast_log { Change }

pub view ForecastPanel(history: History, selected: Int, on.select: Int) {
  entry = history.entries.get(selected - 1) else return

  <aside class="card stack forecast-panel" aria-label="Selected forecast">
    <div class="row">
      <h2>"Forecast {selected} of {history.entries.size}"</h2>
      <button
        class="icon ghost small end"
        aria-label="Earlier forecast"
        disabled={selected == 1}
        on.click={on.select(selected - 1)}
      >
        <Icon name={icons.chevron_left}/>
      </button>
      <button
        class="icon ghost small"
        aria-label="Later forecast"
        disabled={selected == history.entries.size}
        on.click={on.select(selected + 1)}
      >
        <Icon name={icons.chevron_right}/>
      </button>
    </div>
    <div class="selected-forecast">
      <small class="muted">"On {locale.date(entry.made_on)}, {entry.author} promised"</small>
      <p><strong>{locale.date(entry.finish)}</strong> <Change days_moved={entry.days_moved}/></p>
      if not entry.reason.is_blank() { <blockquote>{entry.reason}</blockquote> }
    </div>
  </aside>
}
