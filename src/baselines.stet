// Asking for a later forecast to become a project's baseline.
import calls
import server/backend { Tx }
import ./access { OpenProject, contents }
import ./permissions
import ./privacy
import ./project_rows
import ./record
import ./state { BaselineReason, Project, Request, State }

// Returns the request's number. A forecast never changes, so its number says just what's asked for.
export mutation request(
  edit db: State,
  edit tx: Tx,
  project_id: Text,
  forecast_number: Int,
  reason: BaselineReason,
) -> Int {
  claim succeeds
    == (permissions.writer(old tx).may(:request_baseline, old db, project_id)
      and (old db).projects.row(project_id)?.request is none
      and is_after_baseline(old db, project_id, forecast_number))

  // It changes nothing that a figure is worked out from.
  claim if succeeds and (old db).projects.row(project_id) is some(was) {
    db.projects.row(project_id)
        == Project { ..was, request: Request { entry: result, forecast_number } }
      and record.says(
        db,
        project_id,
        result,
        tx.user_id,
        :baseline_requested(forecast_number, reason),
      )
  }

  claim project_rows.agree((old db).forecasts, db.forecasts, project_id)
  claim privacy.changes_only(project_id, old db, db)

  project = access.project_to(:request_baseline, db, tx, project_id)
  if project.row.request is not none {
    fail calls.invalid("A request for a new baseline is already waiting.")
  }

  check_after_baseline(db, project, forecast_number)
  entry = db.events.count_under(project_id) + 1
  db.projects.put(project_id, Project {
    ..project.row,
    request: Request { entry, forecast_number },
  })

  record.add(edit db, tx, project_id, :baseline_requested(forecast_number, reason))
  entry
}

// The starting forecast is the first day's last, so those after it are those from later days.
spec fn is_after_baseline(db: State, id: Str, number: Int) -> Bool {
  db.forecasts.row((id, 1)) is some(first)
    and db.forecasts.row((id, number)) is some(chosen)
    and contents(chosen).made_on > contents(first).made_on
}

fn check_after_baseline(db: State, project: OpenProject, number: Int) {
  (some(first), some(chosen)) = (project.forecast(db, 1), project.forecast(db, number))
    else fail calls.not_found("This project has no such forecast.")
  if chosen.made_on <= first.made_on {
    fail calls.invalid("Choose a forecast that comes after the project's baseline.")
  }
}

// Saves a project that has a new lead or has closed, and so has no request waiting. Call this after
// recording that change.
pub fn save_lapsing(edit db: State, tx: Tx, project_id: Text, project: Project) {
  db.projects.put(project_id, Project { ..project, request: none })
  if project.request is some(waiting) {
    record.add(edit db, tx, project_id, :request_lapsed(waiting.forecast_number))
  }
}
