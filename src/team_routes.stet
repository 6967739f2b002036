// The routes for who is in which team. A team exists for as long as it has members.
import error
import json { Json }
import server/http { Request, Response, SignedIn, Staff }
import server/verbs { Verbs }
import ./access
import ./names { Name }
import ./paging { PageWanted }
import ./state { database, Seat }

pub fn add_routes(edit router: http.Router<Text>) {
  router.read("GET /teams", list)
  router.write("PUT /teams/:team/members/:member", add_member)
  router.write("DELETE /teams/:team/members/:member", remove_member)
}

data Membership is Json { team: Text, member: Text }
data MembershipList is Json { memberships: List<Membership>, next: Text? }

fn list(caller: SignedIn<Text>, request: Request, wanted: PageWanted) -> MembershipList {
  database.read(request, state => {
    access.check_insider(state, caller)
    page = state.seats.all_by(it => it.team).page(wanted.from, wanted.limit, ((_, team), seat) => {
      Membership { team, member: seat.member_name }
    })

    MembershipList { memberships: page.items, next: page.next }
  })
}

fn add_member(caller: Staff<Text>, request: Request, team: Name, member: Str) -> Response {
  database.write(request, caller, (state, tx) => {
    account = error.found(tx.members.by_name(member))
    state.seats.put((account.id, team), Seat { member_name: account.name })
    http.empty(204)
  })
}

fn remove_member(caller: Staff<Text>, request: Request, team: Name, member: Str) -> Response {
  database.write(request, caller, (state, tx) => {
    id = error.found(tx.members.by_name(member)).id
    _ = error.found(state.seats.get((id, team)))
    state.seats.remove((id, team))
    tx.withhold_stored_responses(id)
    http.empty(204)
  })
}
