// Adding a forecast. There's no mutation that edits or removes one, and none takes the day that it
// was made on.
import calls { Seen }
import time { Date }
import server/backend { Tx }
import server/private_rows { Private }
import ./access
import ./limits
import ./permissions
import ./privacy
import ./reminders
import ./state { Forecast, Reason, State }

// A forecast can't be taken back, so this catches a slip in typing the year.
const max_years_ahead = 10

// Returns the forecast's number. `seen_count` is how many forecasts the lead was shown. Their
// reason explains a change from the last of those, so it would be misleading after any other.
export mutation add(
  edit db: State,
  edit tx: Tx,
  project_id: Text,
  seen_count: Seen<Int>,
  finish: Date,
  reason: Reason,
) -> Int {
  spec day = (old db).today((old tx).now)
  spec earlier = (old db).forecasts.count_in(:under(project_id))
  claim succeeds
    == (permissions.writer(old tx).may(:forecast, old db, project_id)
      and limits.forecasts_on(old db, project_id, day) < 10
      and seen_count.value == earlier
      and is_sound((old db).forecasts.row((project_id, earlier)), day, finish, reason))

  claim if succeeds {
    result == earlier + 1
      and db.forecasts.row((project_id, result)) is some(stored)
      and access.contents(stored)
        == Forecast { finish, reason, author_id: tx.user_id, made_at: tx.now, made_on: day }
  }

  claim db.projects.row(project_id) == (old db).projects.row(project_id)
  claim privacy.changes_only(project_id, old db, db)

  project = access.project_to(:forecast, db, tx, project_id)
  today = db.today(tx.now)
  limits.check_forecast(db, project_id, today)
  count = db.forecasts.count_under(project_id)
  seen_count.check_unchanged(count)

  check_finish(finish, today)
  forecast = Forecast { finish, reason, author_id: tx.user_id, made_at: tx.now, made_on: today }
  if project.forecast(db, count) is some(previous) { check_follows(forecast, previous) }
  db.forecasts.insert((project_id, count + 1), Private(project_id, forecast))
  reminders.restart(edit db, project_id, tx.now)
  count + 1
}

// What NOTES.md asks of a forecast that's made on `day`, after `last`.
spec fn is_sound(last: Private<Forecast>?, day: Date, finish: Date, reason: Reason) -> Bool {
  opaque

  finish >= day
    and day.months_until(finish) < 10 * 12
    and if last is some(stored) {
      previous = access.contents(stored)
      previous.made_on <= day and (previous.finish == finish or not reason.is_blank())
    }
}

fn check_finish(finish: Date, today: Date) {
  if finish < today {
    fail calls.invalid("That day has already passed. Choose today or later.", field: "finish")
  }

  if today.months_until(finish) >= 12 * max_years_ahead {
    fail calls.invalid(
      "That's {max_years_ahead} years away or more. Check the year.",
      field: "finish",
    )
  }
}

fn check_follows(forecast: Forecast, previous: Forecast) {
  if forecast.made_on < previous.made_on {
    fail calls.invalid(
      "The server's date is before that of the last forecast, so this one would be backdated. Ask an admin to check the server's clock."
    )
  }

  if forecast.finish != previous.finish and forecast.reason.is_blank() {
    fail calls.invalid("The date has moved, so say why in a sentence.", field: "reason")
  }
}
