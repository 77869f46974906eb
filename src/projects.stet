// Listing projects, and looking after one from its start to its close.
import calls { Edit, Seen }
import time { Date }
import server/backend { Now, Tx, User }
import server/private_rows { Private }
import ../share/baseline { ends_first_day, is_pace_of, pace_of }
import ../share/pace { Pace, Promise }
import ./access { Action, OpenProject }
import ./account
import ./baselines
import ./limits
import ./notices
import ./permissions
import ./privacy
import ./project_rows { saved_under }
import ./record
import ./reminders
import ./state { Description, Forecast, Project, ProjectName, State }

pub type Status = state.Status
pub type Request = state.Request

pub data Details { name: ProjectName, description: Description = "" }

fn Details.new(project: Project) -> Details {
  Details { name: project.name, description: project.description }
}

// `promises` is oldest first, and `pace` is none until there's one. `request` is waiting, and
// `baselines` has the numbers of the forecasts that have been agreed.
pub data Summary {
  key id: Text,
  details: Details,
  status: Status,
  revision: Int,
  lead: Text,
  is_mine: Bool,
  promises: List<Promise>,
  pace: Pace?,
  waiting_questions: Int,
  request: Request?,
  baselines: List<Int>,
}
  where is_pace_of(pace, promises, baselines)  // The page's claims about a standing rest on this.

// Whether a summary says what's saved about its project, and has the pace of those forecasts.
pub spec fn Summary.is_true_to(self, db: State, today: Date) -> Bool {
  saved = db.projects.row(@id) else return false
  @details.name == saved.name
    and @details.description == saved.description
    and @status == saved.status
    and @revision == saved.revision
    and @lead == (db.names.row(saved.lead_id) else "")
    and @promises == saved_under(db.forecasts, @id).map(((_, stored)) => promise_in(stored))
    and @pace == pace_of(@promises, @baselines, today)
    and @waiting_questions == access.unanswered(db, @id)
    and @request == saved.request
    and @baselines == saved.baselines
}

spec fn promise_in(stored: Private<Forecast>) -> Promise {
  Promise { made_on: access.contents(stored).made_on, finish: access.contents(stored).finish }
}

// So a project has a pace as soon as it has a forecast. It runs to the one with the highest number.
// It runs from `start`, the last one that has the day of the lowest number, if no baseline has been
// agreed or the project is getting no closer from there. Otherwise it runs from the last one
// agreed.
pub proof fn pace_is_from_start_to_latest(
  summary: Summary,
  db: State,
  today: Date,
  first: Int,
  start: Int,
  latest: Int,
) {
  require summary.is_true_to(db, today)

  spec id = summary.id
  claim (summary.pace is none) == every number: Int { db.forecasts.row((id, number)) is none }
  claim if are_landmarks(db, id, first, start, latest)
      and db.forecasts.row((id, start)) is some(starting)
      and db.forecasts.row((id, latest)) is some(newest) {
    whole = Pace.between(promise_in(starting), promise_in(newest), today)
    match summary.baselines.last() {
      some(number) if whole.outlook is not :no_closer => if 1 <= number <= summary.promises.size {
        summary.pace == Pace.between(summary.promises[number - 1], promise_in(newest), today)
      }
      else => summary.pace == whole
    }
  }

  // The rows are in the order of their numbers, so the first and the latest are at the ends.
  spec saved = saved_under(db.forecasts, id)
  if are_landmarks(db, id, first, start, latest) {
    prove saved.size > 0 and saved[0].0 == (id, first)
    prove saved[saved.size - 1].0 == (id, latest)
    prove every i, (key, _) in saved {
      if key == (id, start) { ends_first_day(summary.promises, i) }
    }
  }
}

// Whether these are the numbers of a project's first, starting and latest forecasts.
spec fn are_landmarks(db: State, id: Str, first: Int, start: Int, latest: Int) -> Bool {
  first_day = day_of(db, id, first) else return false
  day_of(db, id, start) == first_day and day_of(db, id, latest) is not none and every number: Int {
    if day_of(db, id, number) is some(day) {
      first <= number <= latest and (number <= start or day != first_day)
    }
  }
}

spec fn day_of(db: State, id: Str, number: Int) -> Date? {
  access.contents(try db.forecasts.row((id, number))).made_on
}

pub fn summarize(db: State, project: OpenProject, today: Date) -> Summary {
  claim result.id == project.id and result.is_mine == project.is_led_by_caller
  claim if db.projects.row(project.id) == project.row { result.is_true_to(db, today) }

  promises = project.forecasts(db).map(it => Promise { made_on: it.made_on, finish: it.finish })
  Summary {
    id: project.id,
    details: Details(project.row),
    status: project.row.status,
    revision: project.row.revision,
    lead: account.name_of(db, project.row.lead_id),
    is_mine: project.is_led_by_caller,
    pace: pace_of(promises, project.row.baselines, today),
    promises,
    waiting_questions: project.waiting_count(db),
    request: project.row.request,
    baselines: project.row.baselines,
  }
}

pub data Portfolio { projects: List<Summary>, today: Date }

export query list(user: User, db: State, now: Now) -> Portfolio {
  spec person = permissions.reader(user)
  claim succeeds
    and result.projects.map(it => it.id) == person.project_ids(db)
    and every it in result.projects { it.is_mine == person.leads(db, it.id) }
  claim succeeds
    and result.today == db.today(now)
    and every summary in result.projects { summary.is_true_to(db, result.today) }

  today = db.today(now)
  Portfolio {
    projects: access.projects(db, access.reading(user)).map(it => summarize(db, it, today)),
    today,
  }
}

// Returns the new project's id. Without a `lead_id`, the caller leads it.
export mutation start(edit db: State, edit tx: Tx, details: Details, lead_id: Text?) -> Text {
  spec person = permissions.writer(old tx)
  spec chosen = lead_id else person.id
  claim succeeds
    == ((chosen == person.id or person.is_executive)
      and (old tx).members.get(chosen)?.disabled == false
      and (person.is_executive
        or limits.starts_on(old db, person.id, (old db).today((old tx).now)) < 20))

  claim if succeeds {
    db.projects.row(result)
      == Project { name: details.name, description: details.description, lead_id: chosen }
  }

  claim if succeeds {
    (old db).projects.row(result) is none and privacy.changes_only(result, old db, db)
  }

  chosen_id = lead_id else tx.user_id
  access.check_new_lead(tx, chosen_id)
  limits.check_start(db, tx)
  id = tx.new_id()
  Details { name, description } = details
  db.projects.insert(id, Project { name, description, lead_id: chosen_id })
  record.add(edit db, tx, id, :started(account.name_of(db, chosen_id)))
  reminders.restart(edit db, id, tx.now)
  notices.queue(edit tx, chosen_id, id, :appointed)
  id
}

export mutation describe(edit db: State, edit tx: Tx, id: Text, details: Edit<Details>) -> Details {
  claim succeeds
    == (permissions.writer(old tx).may(:describe, old db, id)
      and (old db).projects.row(id) is some(was)
      and details.over(Details(was)) returns typed
      and (typed.name == was.name
        or limits.renames_on(old db, id, (old db).today((old tx).now)) < 10))
  claim if succeeds and (old db).projects.row(id) is some(was) {
    result == details.over(Details(was))
      and db.projects.row(id)
        == Project { ..was, name: result.name, description: result.description }
  }

  claim privacy.changes_only(id, old db, db)

  saved = access.project_to(:describe, db, tx, id).row
  Details { name, description } = details.over(Details(saved))
  if name != saved.name {
    limits.check_rename(db, id, db.today(tx.now))
    record.add(edit db, tx, id, :renamed(saved.name, name))
  }

  db.projects.put(id, Project { ..saved, name, description })
  Details { name, description }
}

// The forecasts and answers so far stay in the old lead's name.
export mutation hand_over(edit db: State, edit tx: Tx, id: Text, seen: Seen<Int>, lead_id: Text) {
  claim succeeds
    == (may_decide(:hand_over, old db, old tx, id, seen)
      and (old tx).members.get(lead_id)?.disabled == false)
  claim if succeeds and (old db).projects.row(id) is some(was) {
    request = if lead_id == was.lead_id { was.request } else { none }
    db.projects.row(id) == Project { ..was, lead_id, revision: was.revision + 1, request }
  }

  claim privacy.changes_only(id, old db, db)

  revised = next_revision(:hand_over, db, tx, id, seen)
  access.check_new_lead(tx, lead_id)
  if lead_id == revised.lead_id {
    db.projects.put(id, revised)
  } else {
    (from, to) = (account.name_of(db, revised.lead_id), account.name_of(db, lead_id))
    record.add(edit db, tx, id, :handed_over(from, to))
    baselines.save_lapsing(edit db, tx, id, Project { ..revised, lead_id })
    notices.queue(edit tx, lead_id, id, :appointed)
  }
}

export mutation deliver(edit db: State, edit tx: Tx, id: Text, seen: Seen<Int>) {
  spec latest = (old db).forecasts.row((id, (old db).forecasts.count_in(:under(id))))
  claim succeeds
    == (may_decide(:deliver, old db, old tx, id, seen)
      and if latest is some(stored) {
        access.contents(stored).made_on <= (old db).today((old tx).now)
      })

  claim if succeeds and (old db).projects.row(id) is some(was) {
    db.projects.row(id) == Project {
      ..was,
      status: :delivered((old db).today(tx.now)),
      revision: was.revision + 1,
      request: none,
    }
  }

  claim privacy.changes_only(id, old db, db)

  revised = next_revision(:deliver, db, tx, id, seen)
  today = db.today(tx.now)
  project = access.project(db, access.writing(tx), id)
  if project.forecast(db, db.forecasts.count_under(id)) is some(last) and today < last.made_on {
    fail calls.invalid(
      "The server's date is before that of the last forecast, so the delivery would be backdated. Ask an admin to check the server's clock."
    )
  }

  record.add(edit db, tx, id, :delivered)
  baselines.save_lapsing(edit db, tx, id, Project { ..revised, status: :delivered(today) })
}

export mutation cancel(edit db: State, edit tx: Tx, id: Text, seen: Seen<Int>) {
  claim succeeds == may_decide(:cancel, old db, old tx, id, seen)
  claim if succeeds and (old db).projects.row(id) is some(was) {
    db.projects.row(id) == Project {
      ..was,
      status: :canceled((old db).today(tx.now)),
      revision: was.revision + 1,
      request: none,
    }
  }

  claim privacy.changes_only(id, old db, db)

  revised = next_revision(:cancel, db, tx, id, seen)
  record.add(edit db, tx, id, :canceled)
  baselines.save_lapsing(edit db, tx, id, Project {
    ..revised,
    status: :canceled(db.today(tx.now)),
  })
}

export mutation reopen(edit db: State, edit tx: Tx, id: Text, seen: Seen<Int>) {
  claim succeeds == may_decide(:reopen, old db, old tx, id, seen)
  claim if succeeds and (old db).projects.row(id) is some(was) {
    db.projects.row(id) == Project { ..was, status: :under_way, revision: was.revision + 1 }
  }

  claim privacy.changes_only(id, old db, db)

  revised = next_revision(:reopen, db, tx, id, seen)
  db.projects.put(id, Project { ..revised, status: :under_way })
  record.add(edit db, tx, id, :reopened(revised.status))
  reminders.restart(edit db, id, tx.now)
}

spec fn may_decide(action: Action, db: State, tx: Tx, id: Str, seen: Seen<Int>) -> Bool {
  permissions.writer(tx).may(action, db, id) and db.projects.row(id)?.revision == seen.value
}

// Fails unless the caller may do `action`, and `seen` is the project's current revision.
fn next_revision(action: Action, db: State, tx: Tx, id: Str, seen: Seen<Int>) -> Project {
  saved = access.project_to(action, db, tx, id).row
  seen.check_unchanged(saved.revision)
  Project { ..saved, revision: saved.revision + 1 }
}
