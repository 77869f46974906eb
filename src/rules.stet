// The longer tests that `State.rules` makes of every change. They're written apart from the checks
// in access.stet and the mutations, so that a slip in one place is caught by the other.
import server/saved_state { Tx }
import ./roles
import ./state { State }

// Anyone may start a project of their own.
pub fn leads_are_chosen_by_executives(before: State, after: State, tx: Tx) -> Bool {
  roles.is_executive(tx.role) or after.projects.all_changes(before.projects, (_, was, now) => {
    now?.lead_id == (was?.lead_id else tx.user_id)
  })
}
