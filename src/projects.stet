// Starting projects, and listing them.
import server/backend { Tx, User }
import ./access
import ./account
import ./state { Description, Project, ProjectName, State }

pub data Details { name: ProjectName, description: Description = "" }

pub data Summary { key id: Text, details: Details, lead: Text }

export query list(user: User, db: State) -> List<Summary> {
  access.projects(db, user).map(((id, project)) => Summary {
    id,
    details: Details { name: project.name, description: project.description },
    lead: account.name_of(db, project.lead_id),
  })
}

// Returns the new project's id. Without a `lead_id`, the caller leads it.
export mutation start(edit db: State, edit tx: Tx, details: Details, lead_id: Text?) -> Text {
  chosen_id = lead_id else tx.user_id
  access.check_new_lead(tx, chosen_id)
  id = tx.new_id()
  Details { name, description } = details
  db.projects.insert(id, Project { name, description, lead_id: chosen_id })
  id
}
