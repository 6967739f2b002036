// A server where teams edit the policies that say which addresses may send mail for a domain.
//
// What must never happen, and what stops it:
// - A loop is saved. Only a `Book` can be, and books.stet proves that one has no loop.
// - A domain is pushed over its lookup limit or further over, or a protected sender is cut off with
//   no override. Only `Registry.change` can write policies, and its claims rule both out.
// - A domain's records pass an address that it doesn't permit, or fail one that it does. See the
//   claims in terms.stet and records.stet, and the receiver that zones.tests runs on their text.
// - A record has over 450 bytes, or the records need more lookups than are shown or allowed.
//   `zones.of_domain` checks each size, and its claims cover the lookups.
// - Two policies are published under one name, or a domain under another than its own. A unique
//   index refuses the first, which `State.rules` proves no route tries, and `Policy` the second.
// - A DNS name changes a rule or a result. See the claim on `save_dns_name`. It can add lookups, so
//   it goes through `Registry.change` like any other change.
// - An edit changes the limit or the protection that it's judged by. `Registry.change` has its
//   callers prove that they change rules or settings, and never both.
// - A report has an address too many or too few. The claims in reports.stet rule that out.
// - A merge loses one side's change, lets a blocked address back in, or shuts out one that both
//   sides permit while it keeps a rule that decided that. See the claims in merge/merging.stet, and
//   those in applying.stet, which tie it to the revision that the author named.
// - A merge reverses an order that both sides have, erases a move, or puts a deny behind what it
//   was ahead of. Those same claims include `keeps_orders`, from merge/ordering.stet.
// - An old edit repeats an addition or removal that has since been reversed. The claims in
//   applying.stet rule that out, from every revision since its base.
// - Someone joins under a look-alike name in another script. `join` takes only ASCII letters,
//   digits and three marks.
// - Someone edits another team's policy. `State.rules` proves that no route allows it.
// - Rules change with no accepted edit, or the history is rewritten. `State.rules` covers those
//   too.
// - An edit is applied in part or twice. Each is one change to the store, and is closed only once.

import cores
import settings
import system
import server/auth
import server/config
import server/http
import server/members
import server/saved_state
import ./account_routes
import ./domain_routes
import ./edit_routes
import ./held_routes
import ./policy_routes
import ./state { admin_role, database }
import ./team_routes

fn add_routes(edit router: http.Router<Text>) {
  account_routes.add_routes(edit router)
  team_routes.add_routes(edit router)
  policy_routes.add_routes(edit router)
  domain_routes.add_routes(edit router)
  edit_routes.add_routes(edit router)
  held_routes.add_routes(edit router)
  router.health("/healthz", () => true)
}

fn sign_in(request: http.SignInRequest) -> auth.SignIn<Text> {
  members.identify_caller(request, database.members())
}

fn main() {
  system.private_file_modes()  // so that this machine's other users can't read what it saves
  host = settings.host("HOST") else "127.0.0.1"
  port = settings.port("PORT") else 8080
  http_config = http.Config { max_body: 65_536, staff_role: admin_role, logged_params: ["id"] }

  // Check the settings first, since opening the data may upgrade it, and that can't be undone.
  http_config.validate(host)
  with saved_state.Store = database.open() {
    members.add_admin_from_env("ADMIN_NAME", "ADMIN_PASSWORD", database, admin_role)
    cores.each(config.core_count(port), _ => {
      http.serve(
        host,
        port,
        http_config,
        sign_in,
        http.coded_errors,
        add_routes,
        store: database.upkeep(),
      )
    })
  }
}
