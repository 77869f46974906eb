// The table in NOTES.md of who may see and do what, for claims to compare the code with. None of
// this runs, and it calls nothing in access.stet, so that a slip there can't change it too.
import server/backend { Tx, User }
import ./access { Action }
import ./roles
import ./state { State }

pub spec data Person { id: Str, is_executive: Bool }

pub spec fn reader(user: User) -> Person {
  Person { id: user.id, is_executive: roles.is_executive(user.role) }
}

pub spec fn writer(tx: Tx) -> Person {
  Person { id: tx.user_id, is_executive: roles.is_executive(tx.role) }
}

pub spec fn Person.leads(self, db: State, project_id: Str) -> Bool {
  db.projects.row(project_id) is some(project) and project.lead_id == @id
}

pub spec fn Person.may_see(self, db: State, project_id: Str) -> Bool {
  @leads(db, project_id) or (@is_executive and db.projects.row(project_id) is not none)
}

// The ids of the projects that they may see, oldest first.
pub spec fn Person.project_ids(self, db: State) -> [Text] {
  claim every id in result { @may_see(db, id) }
  claim every id: Text {
    if @may_see(db, id) { result.has(id) }
  }

  claim result.strictly_sorted((a, b) => a < b)

  db.projects.entries().map(((id, _)) => id).filter(id => @may_see(db, id))
}

pub spec fn Person.may(self, action: Action, db: State, project_id: Str) -> Bool {
  project = db.projects.row(project_id) else return false
  (is_lead, is_under_way) = (project.lead_id == @id, project.status is :under_way)
  match action {
    :forecast | :deliver | :request_baseline => is_lead and is_under_way
    :answer => is_lead
    :describe => is_lead or @is_executive
    :ask | :hand_over => @is_executive
    :decide_baseline => @is_executive and not is_lead
    :cancel => @is_executive and is_under_way
    :reopen => @is_executive and not is_under_way
  }
}
