// Who may do what. Everyone in the lab may read everything, and a manager's routes take a Staff.
import error
import server/saved_state { Tx }
import ./state { Role, State }

pub fn require_role(state: State, tx: Tx, role: Role) {
  claim succeeds == (state.roles.row(tx.user_id) == role)

  if state.roles.get(tx.user_id) != role {
    fail error.forbidden("only a {role} may do this", code: "wrong_role")
  }
}
