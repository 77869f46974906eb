// Listing projects, and looking after one from its start to its close.
import calls { Edit, Seen }
import time { Date }
import server/backend { Now, Tx, User }
import ../share/pace { Pace, Promise, is_pace_of }
import ./access { Action, OpenProject }
import ./account
import ./notices
import ./reminders
import ./state { Description, Project, ProjectName, State }

pub type Status = state.Status

pub data Details { name: ProjectName, description: Description = "" }

fn Details.new(project: Project) -> Details {
  Details { name: project.name, description: project.description }
}

// `promises` is oldest first, and `pace` is none until there's one.
pub data Summary {
  key id: Text,
  details: Details,
  status: Status,
  revision: Int,
  lead: Text,
  is_mine: Bool,
  promises: List<Promise>,
  pace: Pace?,
  waiting_questions: Int,
}
  where is_pace_of(pace, promises)  // The page's claims about a project's standing rest on this.

pub fn summarize(db: State, project: OpenProject, today: Date) -> Summary {
  claim result.pace == Pace.over(result.promises, today)

  promises = project.forecasts(db).map(it => Promise { made_on: it.made_on, finish: it.finish })
  Summary {
    id: project.id,
    details: Details(project.row),
    status: project.row.status,
    revision: project.row.revision,
    lead: account.name_of(db, project.row.lead_id),
    is_mine: project.is_led_by_caller,
    pace: Pace.over(promises, today),
    promises,
    waiting_questions: project.waiting_count(db),
  }
}

pub data Portfolio { projects: List<Summary>, today: Date }

export query list(user: User, db: State, now: Now) -> Portfolio {
  today = db.today(now)
  Portfolio {
    projects: access.projects(db, access.reading(user)).map(it => summarize(db, it, today)),
    today,
  }
}

// Returns the new project's id. Without a `lead_id`, the caller leads it.
export mutation start(edit db: State, edit tx: Tx, details: Details, lead_id: Text?) -> Text {
  chosen_id = lead_id else tx.user_id
  access.check_new_lead(tx, chosen_id)
  id = tx.new_id()
  Details { name, description } = details
  db.projects.insert(id, Project { name, description, lead_id: chosen_id })
  reminders.restart(edit db, id, tx.now)
  notices.queue(edit tx, chosen_id, id, :appointed)
  id
}

export mutation describe(edit db: State, edit tx: Tx, id: Text, details: Edit<Details>) -> Details {
  saved = access.project_to(:describe, db, tx, id).row
  Details { name, description } = details.over(Details(saved))
  db.projects.put(id, Project { ..saved, name, description })
  Details { name, description }
}

// The forecasts and answers so far stay in the old lead's name.
export mutation hand_over(edit db: State, edit tx: Tx, id: Text, seen: Seen<Int>, lead_id: Text) {
  revised = next_revision(:hand_over, db, tx, id, seen)
  access.check_new_lead(tx, lead_id)
  db.projects.put(id, Project { ..revised, lead_id })
  if lead_id != revised.lead_id { notices.queue(edit tx, lead_id, id, :appointed) }
}

export mutation deliver(edit db: State, edit tx: Tx, id: Text, seen: Seen<Int>) {
  revised = next_revision(:deliver, db, tx, id, seen)
  db.projects.put(id, Project { ..revised, status: :delivered(db.today(tx.now)) })
}

export mutation cancel(edit db: State, edit tx: Tx, id: Text, seen: Seen<Int>) {
  revised = next_revision(:cancel, db, tx, id, seen)
  db.projects.put(id, Project { ..revised, status: :canceled(db.today(tx.now)) })
}

export mutation reopen(edit db: State, edit tx: Tx, id: Text, seen: Seen<Int>) {
  revised = next_revision(:reopen, db, tx, id, seen)
  db.projects.put(id, Project { ..revised, status: :under_way })
  reminders.restart(edit db, id, tx.now)
}

// Fails unless the caller may do `action`, and `seen` is the project's current revision.
fn next_revision(action: Action, db: State, tx: Tx, id: Str, seen: Seen<Int>) -> Project {
  saved = access.project_to(action, db, tx, id).row
  seen.check_unchanged(saved.revision)
  Project { ..saved, revision: saved.revision + 1 }
}
