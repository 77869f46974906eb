// Starting projects, and listing them.
import time { Date }
import server/backend { Now, Tx, User }
import ../share/pace { Pace, Promise }
import ./access { OpenProject }
import ./account
import ./state { Description, Project, ProjectName, State }

pub data Details { name: ProjectName, description: Description = "" }

// `promises` is oldest first, and `pace` is none until there's one.
pub data Summary {
  key id: Text,
  details: Details,
  lead: Text,
  is_mine: Bool,
  promises: List<Promise>,
  pace: Pace?,
  waiting_questions: Int,
}

pub fn summarize(db: State, project: OpenProject) -> Summary {
  promises = project.forecasts(db).map(it => Promise { made_on: it.made_on, finish: it.finish })
  Summary {
    id: project.id,
    details: Details { name: project.row.name, description: project.row.description },
    lead: account.name_of(db, project.row.lead_id),
    is_mine: project.is_led_by_caller,
    pace: Pace.over(promises),
    promises,
    waiting_questions: project.waiting_count(db),
  }
}

pub data Portfolio { projects: List<Summary>, today: Date }

export query list(user: User, db: State, now: Now) -> Portfolio {
  Portfolio {
    projects: access.projects(db, access.reading(user)).map(project => summarize(db, project)),
    today: db.today(now),
  }
}

// Returns the new project's id. Without a `lead_id`, the caller leads it.
export mutation start(edit db: State, edit tx: Tx, details: Details, lead_id: Text?) -> Text {
  chosen_id = lead_id else tx.user_id
  access.check_new_lead(tx, chosen_id)
  id = tx.new_id()
  Details { name, description } = details
  db.projects.insert(id, Project { name, description, lead_id: chosen_id })
  id
}
