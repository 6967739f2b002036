// Signing up and logging in. A new account can do nothing until it's put in a team.
import error
import server/http { Anyone, NoLimit, Request, Response, SignedIn }
import server/members
import server/verbs { Verbs }
import ./state { database }

pub fn add_routes(edit router: http.Router<Text>) {
  router.write("POST /logout", log_out)

  // These hash a password, so they get a longer time limit.
  router.with(members.slow, group => {
    group.write("POST /join", join)
    group.write("POST /login", log_in)
  })
}

// Administrators fill teams by name. Letters of other scripts can pass for these, and the library
// doesn't find a member by an email address that hasn't been confirmed.
const name_bytes = ascii_set_where(c => c.is_letter() or c.is_digit() or c is '.' | '_' | '-')

// server/members limits the rate of these two itself.
fn join(_: Anyone<NoLimit>, request: Request) -> Response {
  login = members.login_in(request, "name")
  if not login.name.bytes.all(byte => name_bytes.has(byte)) {
    fail error.bad_request(
      "a name may only have ASCII letters, digits, '.', '_' and '-'",
      code: "bad_name",
    )
  }

  members.sign_up_and_log_in(request, login, database, (_, member) => {
    member.to_member().to_response()
  })
}

fn log_in(_: Anyone<NoLimit>, request: Request) -> Response {
  members.log_in_by_name(request, database)
}

fn log_out(caller: SignedIn<Text>, request: Request) -> Response {
  members.log_out(request, caller, database)
}
