// The lead's weekly form. A forecast can't be taken back, so it shows what the date would do first.
import calls
import locale
import time { Date, days_between }
import widgets/dialog
import widgets/toasts
import ../../share/baseline { basis, pace_of }
import ../../share/pace { Promise }
import ../../src/forecasts
import ../../src/projects { Summary }
import ./wording

// `on.record` gets the new forecast's number.
pub view ForecastDialog(project: Summary, today: Date, on.record: Int, on.close) {
  live last_finish = project.promises.last()?.finish
  live decision = calls.deciding_on(Int(project.promises.size))
  var finish: Date? = @last_finish
  live has_moved = @last_finish is not none and @finish != @last_finish

  <dialog.Dialog aria-label="Add a forecast" class="forecast-dialog" on.close={on.close()}>
    <h2>"Forecast for {locale.date(today)}"</h2>
    <form
      on.submit={
        number = await Server.forecasts.add(project.id, @decision.seen, form)
        toasts.show("Your forecast is on the record.", kind: :success)
        on.record(number)
        on.close()
      }
    >
      <div>
        <label>
          "Expected finish"
          <input name="finish" type="date" value={edit @finish} required autofocus/>
        </label>
      </div>
      <div>
        <label>
          if @has_moved { "Why has it moved?" } else { "Note (optional)" }
          <textarea name="reason" rows="2"></textarea>
        </label>
      </div>
      if @finish is some(day) and day >= today {
        <Preview project={project} next={Promise { made_on: today, finish: day }}/>
      }
      <small class="muted">"Once it's recorded, nobody can edit or remove a forecast."</small>
      <footer>
        <button type="button" on.click={on.close()}>"Cancel"</button>
        <button class="primary">"Record forecast"</button>
      </footer>
    </form>
  </dialog.Dialog>
}

view Preview(project: Summary, next: Promise) {
  (promises, agreed) = (project.promises + [next], project.baselines)

  <div class="preview" role="status">
    if project.promises.last() is some(last)
        and pace_of(promises, agreed, next.made_on) is some(pace) {
      change = wording.movement(days_between(last.finish, next.finish))
      <strong>"{change} (the last forecast was {locale.date(last.finish)})"</strong>
      <p>{wording.verdict(pace, basis(promises, agreed), next.finish)}</p>
    } else {
      distance = wording.days(days_between(next.made_on, next.finish))
      <strong>"{locale.date(next.finish, :full)} is {distance} away"</strong>
      <p>
        "Check it, since later forecasts are measured against the last one that you make today."
      </p>
    }
  </div>
}
