// Who may do what. Everyone in the lab may read everything, and a manager's routes take a Staff.
import error
import server/saved_state { Tx }
import ./lab/sample { Sample }
import ./state { Role, State }

pub fn require_role(state: State, tx: Tx, role: Role) {
  claim succeeds == (state.roles.row(tx.user_id) == role)

  if state.roles.get(tx.user_id) != role {
    fail error.forbidden("only a {role} may do this", code: "wrong_role")
  }
}

pub fn own_sample(state: State, tx: Tx, id: Str) -> Sample {
  claim if succeeds {
    state.samples.row(id) == result and result.metallurgist == tx.user_id
  }

  sample = error.found(state.samples.get(id))
  if sample.metallurgist != tx.user_id {
    fail error.forbidden("only the sample's metallurgist may do this", code: "not_yours")
  }

  sample
}

pub fn is_active_metallurgist(state: State, tx: Tx, id: Str) -> Bool {
  state.roles.get(id) == :metallurgist
    and tx.members.get(id) is some(member)
    and not member.disabled
}
