// Who may do what, beyond the routes that are only for administrators.
import error
import server/http { Request, SignedIn }
import server/members
import ./edits { Change }
import ./state { admin_role, State }

// Every team sees all policies and edits, since one team's edit can affect another's domain. An
// account that's in no team sees nothing.
pub fn check_insider(state: State, caller: SignedIn<Text>) {
  if caller.role < admin_role and state.seats.count_under(caller.id) == 0 {
    fail error.forbidden("ask an administrator to put you in a team", code: "no_team")
  }
}

// Fails with 404 if one of the policies doesn't exist.
pub fn may_edit(state: State, member: members.Member, changes: [Change]) -> Bool {
  changes.all(change => {
    policy =
      state.registry.policies.get(change.policy) else fail error.not_found("there's no such policy")
    member.role >= admin_role or policy.teams.any(team => state.seats.has((member.id, team)))
  })
}
