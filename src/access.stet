// Who may see and do what. Queries and mutations get their rows from these functions, and don't
// test the user themselves.
import calls
import server/backend { Tx, User }
import ./roles
import ./state { Project, State }

// Every project for an executive, and their own for a lead, each with its id.
pub fn projects(db: State, user: User) -> List<(Text, Project)> {
  db.projects.all()
    .to_list()
    .filter(((_, project)) => { roles.is_executive(user.role) or project.lead_id == user.id })
}

// Fails unless the caller may make this person a project's lead.
pub fn check_new_lead(tx: Tx, lead_id: Str) {
  if lead_id != tx.user_id and not roles.is_executive(tx.role) {
    fail calls.forbidden("Only an executive can choose someone else to lead a project.")
  }

  if tx.members.get(lead_id)?.disabled != false {
    fail calls.invalid("That person no longer has an account. Choose someone else.")
  }
}
