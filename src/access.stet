// Who may do what, beyond the routes that are only for administrators.
import error
import server/http { Request, SignedIn }
import ./state { admin_role, State }

// Every team sees all policies and edits, since one team's edit can affect another's domain. An
// account that's in no team sees nothing.
pub fn check_insider(state: State, caller: SignedIn<Text>) {
  if caller.role < admin_role and state.seats.count_under(caller.id) == 0 {
    fail error.forbidden("ask an administrator to put you in a team", code: "no_team")
  }
}
