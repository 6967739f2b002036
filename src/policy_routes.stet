// The routes for adding and reading policies, and for their DNS names. Their rules change only
// through edit_routes.
import error
import json { Json }
import server/http { Request, Response, SignedIn, Staff }
import server/verbs { Verbs }
import ./access
import ./books { Book }
import ./configuring { configure, try_to_configure }
import ./expansion
import ./judging
import ./names { DnsName, Name }
import ./paging { PageWanted }
import ./policies { Rule }
import ./refusals
import ./registry { Registry }
import ./state { database }

// Judging an edit may expand every policy twice, and other writers wait for that.
const max_policies = 2_000

pub fn add_routes(edit router: http.Router<Text>) {
  router.read("GET /policies", list)
  router.read("GET /policies/:name", show)
  router.write("PUT /policies/:name", add_or_assign)
  router.with(judging.route_options, group => {
    group.write("PUT /policies/:name/dns_name", set_dns_name)
    group.write("DELETE /policies/:name/dns_name", remove_dns_name)
  })
}

data Summary is Json { name: Text, teams: List<Name>, is_domain: Bool }
data PolicyList is Json { policies: List<Summary>, next: Text? }

fn list(caller: SignedIn<Text>, request: Request, wanted: PageWanted) -> PolicyList {
  database.read(request, state => {
    access.check_insider(state, caller)
    page = state.registry.policies.all().page(wanted.from, wanted.limit, (name, policy) => {
      Summary { name, teams: policy.teams, is_domain: policy.domain is not none }
    })

    PolicyList { policies: page.items, next: page.next }
  })
}

data PolicyView is Json {
  name: Text,
  revision: Int,
  teams: List<Name>,
  dns_name: DnsName?,
  rules: List<Rule>,
}

fn view_of(registry: Registry, name: Str, wanted_revision: Int?) -> PolicyView {
  if not registry.policies.has(name) { fail error.not_found() }
  revision = wanted_revision else registry.revision(name)
  policy = error.found(registry.history.get((name, revision)))
  PolicyView { name, revision, teams: policy.teams, dns_name: policy.dns_name, rules: policy.rules }
}

data RevisionWanted is http.Query { revision: Int? }

fn show(
  caller: SignedIn<Text>,
  request: Request,
  name: Name,
  wanted: RevisionWanted,
) -> PolicyView {
  database.read(request, state => {
    access.check_insider(state, caller)
    view_of(state.registry, name, wanted.revision)
  })
}

type Teams = List<Name> where it.size <= 50, "must be at most 50 teams"
data Assignment is Json { teams: Teams }

// A new policy has no rules.
fn add_or_assign(caller: Staff<Text>, request: Request, name: Name, body: Assignment) -> Response {
  database.write(request, caller, (state, _) => {
    is_new = not state.registry.policies.has(name)
    check_not_taken(state.registry, name, name)
    if is_new and state.registry.policies.size() >= max_policies {
      fail error.conflict("there can be at most {max_policies} policies", code: "too_many_policies")
    }

    configure(edit state.registry, name, policy => policy.teams = Set.of(body.teams).keys())
    http.json_of(if is_new { 201 } else { 200 }, view_of(state.registry, name, none))
  })
}

fn check_not_taken(registry: Registry, wanted: Str, name: Str) {
  if registry.is_taken(wanted, name) {
    fail error.conflict("another policy has that name", code: "name_taken")
  }
}

data Naming is Json { dns_name: DnsName }

// `name` is any text, so that a bad body gets its 400 ahead of every 404.
fn set_dns_name(caller: Staff<Text>, request: Request, name: Str, body: Naming) -> Response {
  database.write(request, caller, (state, _) => {
    if error.found(state.registry.policies.get(name)).domain is not none {
      fail error.conflict("a domain is published under its own name", code: "is_domain")
    }

    check_not_taken(state.registry, body.dns_name, name)
    save_dns_name(edit state.registry, name, body.dns_name)
  })
}

fn remove_dns_name(caller: Staff<Text>, request: Request, name: Name) -> Response {
  database.write(request, caller, (state, _) => {
    if state.registry.policies.get(name)?.dns_name is none { fail error.not_found() }
    save_dns_name(edit state.registry, name, none)
  })
}

// Names take up room in records, so a longer one can cost a redirect.
fn save_dns_name(edit registry: Registry, name: Str, dns_name: DnsName?) -> Response {
  // It changes no rule, and no address's result.
  claim every before: Book {
    every after: Book {
      if (old registry).stores(before) and registry.stores(after) {
        expansion.mean_the_same(before, after)
      }
    }
  } by {
    expansion.rules_decide_results(before, after)
  }

  domains = try_to_configure(edit registry, name, policy => policy.dns_name = dns_name)
  if not domains.is_empty() { return refusals.of_dns_name(domains) }
  http.json_of(200, view_of(registry, name, none))
}
