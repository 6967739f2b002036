// The routes by which administrators say who is in which team. A team exists while it has members.
import error
import server/http { Request, Response, Staff }
import server/verbs { Verbs }
import ./names { Name }
import ./state { database, Seat }

pub fn add_routes(edit router: http.Router<Text>) {
  router.write("PUT /teams/:team/members/:member", add_member)
}

fn add_member(caller: Staff<Text>, request: Request, team: Name, member: Str) -> Response {
  database.write(request, caller, (state, tx) => {
    id = error.found(tx.members.by_name(member)).id
    state.seats.put((id, team), Seat { added_by: tx.user_id })
    http.empty(204)
  })
}
