// Asking for a later forecast to become a project's baseline, and deciding on that. There's no
// mutation that undoes an agreement.
import calls
import server/backend { Tx }
import ./access { OpenProject, contents }
import ./notices
import ./permissions
import ./privacy
import ./record
import ./rules
import ./state { BaselineReason, Project, Request, State }

// Returns the request's number. A forecast never changes, so its number says just what's asked for.
export mutation request(
  edit db: State,
  edit tx: Tx,
  project_id: Text,
  forecast_number: Int,
  reason: BaselineReason,
) -> Int {
  claim succeeds
    == (permissions.writer(old tx).may(:request_baseline, old db, project_id)
      and (old db).projects.row(project_id)?.request is none
      and is_after_baseline(old db, project_id, forecast_number))

  // It changes nothing that a figure is worked out from.
  claim if succeeds and (old db).projects.row(project_id) is some(was) {
    db.projects.row(project_id)
        == Project { ..was, request: Request { entry: result, forecast_number } }
      and result == (old db).entries.count_in(:under(project_id)) + 1
      and record.adds(
        old db,
        db,
        project_id,
        tx.user_id,
        :baseline_requested(forecast_number, reason),
      )
  }

  claim identical(db.forecasts, (old db).forecasts)
  claim privacy.changes_only(project_id, old db, db)

  project = access.project_to(:request_baseline, db, tx, project_id)
  if project.row.request is not none {
    fail calls.invalid("A request for a new baseline is already waiting.")
  }

  check_after_baseline(db, project, forecast_number)
  entry = db.entries.count_under(project_id) + 1
  db.projects.put(project_id, Project {
    ..project.row,
    request: Request { entry, forecast_number },
  })

  record.add(edit db, tx, project_id, :baseline_requested(forecast_number, reason))
  entry
}

// The starting forecast is the first day's last, so those after it are those from later days.
spec fn is_after_baseline(db: State, id: Str, number: Int) -> Bool {
  opaque

  db.forecasts.row((id, 1)) is some(first)
    and db.forecasts.row((id, number)) is some(chosen)
    and contents(chosen).made_on > contents(first).made_on
    and number > (db.projects.row(id)?.baselines.last() else 0)
}

fn check_after_baseline(db: State, project: OpenProject, number: Int) {
  (some(first), some(chosen)) = (project.forecast(db, 1), project.forecast(db, number))
    else fail calls.not_found("This project has no such forecast.")
  if chosen.made_on <= first.made_on or number <= (project.row.baselines.last() else 0) {
    fail calls.invalid("Choose a forecast that comes after the project's baseline.")
  }
}

// `entry` is the number of the request that the executive was shown. No other ever has that number.
export mutation agree(edit db: State, edit tx: Tx, project_id: Text, entry: Int) {
  claim succeeds == may_decide(old db, old tx, project_id, entry)
  claim if succeeds
      and (old db).projects.row(project_id) is some(was)
      and was.request is some(asked) {
    db.projects.row(project_id)
        == Project { ..was, request: none, baselines: was.baselines + [asked.forecast_number] }
      and record.adds(old db, db, project_id, tx.user_id, :baseline_agreed(asked.forecast_number))
  }

  // Nobody agrees to their own request, or to one that the project's lead didn't make.
  claim if succeeds
      and rules.requests_are_on_record(old db)
      and db.projects.row(project_id) is some(now)
      and now.baselines.last() is some(forecast_number) {
    record.asker(old db, project_id, Request { entry, forecast_number }) == now.lead_id
      and now.lead_id != tx.user_id
  }

  claim identical(db.forecasts, (old db).forecasts)
  claim privacy.changes_only(project_id, old db, db)

  (saved, number) = awaiting_decision(db, tx, project_id, entry)
  db.projects.put(project_id, Project {
    ..saved,
    request: none,
    baselines: saved.baselines + [number],
  })

  record.add(edit db, tx, project_id, :baseline_agreed(number))
  notices.queue(edit tx, saved.lead_id, project_id, :decided(number))
}

export mutation decline(
  edit db: State,
  edit tx: Tx,
  project_id: Text,
  entry: Int,
  reason: BaselineReason,
) {
  claim succeeds == may_decide(old db, old tx, project_id, entry)
  claim if succeeds
      and (old db).projects.row(project_id) is some(was)
      and was.request is some(asked) {
    db.projects.row(project_id) == Project { ..was, request: none }
      and record.adds(
        old db,
        db,
        project_id,
        tx.user_id,
        :baseline_declined(asked.forecast_number, reason),
      )
  }

  claim identical(db.forecasts, (old db).forecasts)
  claim privacy.changes_only(project_id, old db, db)

  (saved, number) = awaiting_decision(db, tx, project_id, entry)
  db.projects.put(project_id, Project { ..saved, request: none })
  record.add(edit db, tx, project_id, :baseline_declined(number, reason))
  notices.queue(edit tx, saved.lead_id, project_id, :decided(number))
}

spec fn may_decide(db: State, tx: Tx, id: Str, entry: Int) -> Bool {
  permissions.writer(tx).may(:decide_baseline, db, id)
    and db.projects.row(id)?.request?.entry == entry
}

// Returns the project, and the number of the forecast that's asked for. It fails unless the caller
// may decide, and this is the request that's waiting.
fn awaiting_decision(db: State, tx: Tx, id: Str, entry: Int) -> (Project, Int) {
  saved = access.project_to(:decide_baseline, db, tx, id).row
  if saved.request is some(waiting) and waiting.entry == entry {
    return (saved, waiting.forecast_number)
  }

  fail calls.invalid("That request is no longer waiting, so your decision wasn't saved.")
}

// Saves a project that has a new lead or has closed, and so has no request waiting. Call this after
// recording that change.
pub fn save_lapsing(edit db: State, tx: Tx, project_id: Text, project: Project) {
  db.projects.put(project_id, Project { ..project, request: none })
  if project.request is some(waiting) {
    record.add(edit db, tx, project_id, :request_lapsed(waiting.forecast_number))
  }
}
