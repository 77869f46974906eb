// Reminds a lead by mail when a forecast is due, and then each week until there is one.
import server/jobs
import server/saved_state { Tx }
import ../share/cadence { days_between_forecasts }
import ./notices
import ./state { database, Reminder, State }

// Sets a project's next reminder for the start of the day on which a forecast will be due.
pub fn restart(edit db: State, project_id: Str, now: Moment) {
  due = db.today(now).plus_days(days_between_forecasts) else return
  db.reminders.put(project_id, Reminder { at: db.zone().start_of_day(due) })
}

// Runs until the server stops.
pub fn send_when_due() {
  jobs.when_due(database, db => db.reminders.times(it => it.due), remind)
}

fn remind(edit db: State, edit tx: Tx, project_id: Str) {
  if db.projects.get(project_id) is some(project) and project.status is :under_way {
    notices.queue(edit tx, project.lead_id, project_id, :forecast_due)

    // This counts from now, so that a server that was down for weeks sends just one.
    restart(edit db, project_id, tx.now)
  } else {
    db.reminders.remove(project_id)
  }
}
