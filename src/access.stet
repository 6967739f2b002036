// Who may do what, beyond the routes that are only for administrators.
import error
import server/http { SignedIn }
import server/members { Member }
import server/saved_state { Tx }
import ./edits { Change, Edit }
import ./state { admin_role, State }

pub fn member(tx: Tx, id: Str) -> Member {
  tx.members.get(id) else panic("accounts are never removed")
}

// Every team sees all policies and edits, since one team's edit can affect another's domain. An
// account that's in no team sees nothing.
pub fn check_insider(state: State, caller: SignedIn<Text>) {
  if caller.role < admin_role and state.seats.count_under(caller.id) == 0 {
    fail error.forbidden("ask an administrator to put you in a team", code: "no_team")
  }
}

// Fails with 404 if one of the policies doesn't exist.
pub fn may_edit(state: State, user_id: Str, role: Int, changes: [Change]) -> Bool {
  changes.all(change => {
    policy =
      state.registry.policies.get(change.policy) else fail error.not_found("there's no such policy")
    role >= admin_role or policy.teams.any(team => state.seats.has((user_id, team)))
  })
}

// A held edit doesn't outlast the right to make it.
pub fn check_author_may_still_edit(state: State, tx: Tx, held: Edit) {
  if not may_edit(state, held.author_id, member(tx, held.author_id).role, held.changes) {
    fail error.conflict("the author may no longer edit these policies", code: "author_lost_access")
  }
}

pub fn check_may_reject(tx: Tx, held: Edit) {
  if tx.role < admin_role and tx.user_id != held.author_id {
    fail error.forbidden(
      "only its author or an administrator can reject an edit",
      code: "not_your_edit",
    )
  }
}
