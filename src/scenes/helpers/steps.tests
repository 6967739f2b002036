// The requests and checks that scenes of any subject use.
import json { Json }
import tasks
import server/scenarios { anonymous, as_user, Reply, TestClient }
import ../../edits { Change }
import ../../samples { rules }

pub data People { admin: TestClient, ann: TestClient, bo: TestClient }

pub fn sign_up(name: Str) -> TestClient {
  as_user(name).with_login(anonymous().post("/join", "name={name}&password={name}+password", :form))
}

pub fn log_in(name: Str) -> TestClient {
  as_user(name)
    .with_login(anonymous().post("/login", "name={name}&password={name}+password", :form))
}

pub fn join_team(admin: TestClient, name: Str, team: Str) -> TestClient {
  member = sign_up(name)
  expect admin.put("/teams/{team}/members/{name}", "").status() == 204
  member
}

pub fn add_policy(admin: TestClient, name: Str, teams: [Str]) {
  expect admin.put("/policies/{name}", json.object().put("teams", teams).finish()).status() == 201
}

pub fn set_dns_name(client: TestClient, policy: Str, dns_name: Str) -> Reply {
  client.put("/policies/{policy}/dns_name", json.object().put("dns_name", dns_name).finish())
}

data Draft is Json { changes: List<Change>, comment: Text? }

// Each line is a policy's name, a colon and its new rules, which are based on what `reader` sees.
pub fn draft(reader: TestClient, lines: [Str], comment: Str? = none) -> Text {
  changes = lines.map(line => {
    (policy, some(text)) = line.cut(':') else panic("no colon")
    Change {
      policy,
      base_revision: reader.get("/policies/{policy}").int_at("revision"),
      rules: rules(text),
    }
  })

  json.encode(Draft { changes, comment })
}

pub fn submit(author: TestClient, lines: [Str]) -> Reply {
  author.post("/edits", draft(author, lines))
}

// The path of the edit that a reply is about.
pub fn path_of(reply: Reply) -> Text { "/edits/{reply.text_at("id")}" }

// The body of an approval that overrides the report with this version.
pub fn override_of(version: Int, reason: Str = "retired") -> Text {
  consent = json.object().put("version", version).put("reason", reason)
  json.object().object("override", consent).finish()
}

// The same, for what the edit's report shows now.
pub fn overriding(admin: TestClient, path: Str) -> Text {
  override_of(admin.get("{path}/report").int_at("version"))
}

// Sends two requests at the same time. The scene runs again for other orders of the server's tasks.
pub fn at_once(one: concurrent fn() -> Reply, other: concurrent fn() -> Reply) -> List<Reply> {
  simulate(only: [], () => tasks.map_index(2, i => if i == 0 { one() } else { other() }))
}

pub fn expect_conflict(reply: Reply, code: Str, policy: Str? = none) {
  expect reply.status() == 409 and reply.text_at("error") == code
  if policy is some(name) { expect reply.text_at("policy") == name }
}

pub fn expect_forbidden(reply: Reply, code: Str) {
  expect reply.status() == 403 and reply.text_at("error") == code
}
