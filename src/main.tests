// These tests run the real server on a simulated network, disk and clock.
import json
import server/access_test { Customer }
import server/request_search
import server/scenarios { anonymous, Reply, TestClient }
import server/two_worlds
import ./scenes/helpers/steps {
  add_policy, draft, expect_conflict, join_team, log_in, override_of, overriding, path_of,
  set_dns_name, sign_up, submit,
}
import ./scenes/helpers/two_teams { permitted }

pub fn with_server(scene: fn()) {
  with_server_from(["ADMIN_NAME=root", "ADMIN_PASSWORD=root password"], [], scene)
}

pub fn with_server_from(settings: [Str], files: [(Str, [u8])], scene: fn()) {
  scenarios.run(main, settings: settings, files: files, scene)
}

// In this model, a.com includes "red" and "blue", which each allow some of two hosts.
type Host = Int where 1 <= it <= 2
type Side = red | blue
type Consent = missing | as_first_shown | as_shown_now

type Action =
  | allow(Side, Host)
  | remove(Side, Host)
  | remove_from_both(Host)
  | approve_oldest(Consent)
  | reject_oldest
  | toggle_protection(Host)
  | lose_power

type Actions = List<Action> where it.size <= 12
type Grant = (Side, Host)

data HeldEdit {
  path: Text,
  removed: List<Grant>,
  version: Int,                         // the one in the report that its author was sent
  removed_by_others: List<Grant> = [],  // since it was held
}

data Model {
  grants: List<Grant> = [(:red, 1), (:red, 2), (:blue, 2)],
  protected: List<Host> = [1, 2],
  version: Int,
  held: List<HeldEdit> = [],
  reports: List<(Text, Text)> = [],  // each accepted edit's path, and the report in its reply
}

fn hosts_of(grants: [Grant]) -> List<Host> { Set.of(grants.map(grant => grant.1)).keys().sorted() }

// The hosts' addresses don't touch, so each is a range of its own.
fn address_of(host: Host) -> Text { "10.0.{host}.1" }

fn line_for(side: Side, grants: [Grant]) -> Text {
  allowed = hosts_of(grants.filter(grant => grant.0 == side))
  "{side.name}: {allowed.map(host => "+{address_of(host)}").join(" ")}"
}

fn Model.cuts_off(self, grants: [Grant]) -> Bool {
  @protected.any(host => hosts_of(@grants).has(host) and not hosts_of(grants).has(host))
}

fn Model.accept(edit self, take grants: List<Grant>, reply: Reply) {
  expect reply.text_at("status") == "accepted" and reply.int_at("report.version") == @version
  @reports.push((path_of(reply), reply.json_at("report")))
  removed = @grants.filter(grant => not grants.has(grant))
  for edit held in @held { held.removed_by_others += removed }
  @grants = grants
  @version += 1
}

fn Model.submit(edit self, admin: TestClient, sides: [Side], take grants: List<Grant>) {
  lines = sides.map(side => line_for(side, grants))
  reply = submit(admin, lines.map(line => line[..]))
  if not @cuts_off(grants) { return @accept(grants, reply) }
  expect reply.status() == 202 and reply.int_at("report.version") == @version
  removed = @grants.filter(grant => not grants.has(grant))
  @held.push(HeldEdit { path: path_of(reply), removed, version: @version })
}

fn Model.approve_oldest(edit self, admin: TestClient, consent: Consent) {
  oldest = @held.first() else return
  version = if consent is :as_first_shown { oldest.version } else { @version }
  body: Text = if consent is :missing { "\{}" } else { override_of(version) }
  reply = admin.post("{oldest.path}/approve", body)
  grants = @grants.filter(grant => not oldest.removed.has(grant))
  if oldest.removed.any(grant => oldest.removed_by_others.has(grant) and @grants.has(grant)) {
    expect reply.text_at("error") == "taken_back"
  } else if @cuts_off(grants) and (consent is :missing or version != @version) {
    expect reply.text_at("error")
      == if consent is :missing { "needs_override" } else { "stale_override" }
  } else {
    @accept(grants, reply)
    _ = @held.remove(0)
  }
}

fn Model.act(edit self, admin: TestClient, action: Action) {
  match action {
    :allow(side, host) => @submit(admin, [side], @grants + [(side, host)])
    :remove(side, host) => @submit(admin, [side], @grants.filter(grant => grant != (side, host)))
    :remove_from_both(host) => @submit(admin, Side.all, @grants.filter(grant => grant.1 != host))
    :approve_oldest(consent) => @approve_oldest(admin, consent)
    :reject_oldest => if not @held.is_empty() {
      expect admin.post("{@held.remove(0).path}/reject", "").status() == 204
    }
    :toggle_protection(host) => {
      if @protected.find(host) is some(at) {
        expect admin.delete("/domains/a.com/protected/host{host}").status() == 200
        _ = @protected.remove(at)
      } else {
        protect(admin, host)
        @protected.push(host)
      }

      @version += 1
    }
    :lose_power => {
      scenarios.power_loss()
      scenarios.start([])
    }
  }
}

fn protect(admin: TestClient, host: Host) {
  body = json.object().put("range", address_of(host)).finish()
  expect admin.put("/domains/a.com/protected/host{host}", body).status() == 200
}

test "edits, overrides, protections and power failures in any order agree with a model" (
  actions: Actions,
) with scenarios {
  set_time_limit(5m)
  with_server(() => {
    admin = log_in("root")
    for name in ["a.com", "red", "blue"] { add_policy(admin, name, []) }
    expect admin.put("/domains/a.com", "\{}").status() == 201
    var model = Model { version: 7 }
    for host in model.protected { protect(admin, host) }
    lines = Side.all.map(side => line_for(side, model.grants))
    expect submit(admin, ["a.com: red blue", lines[0], lines[1]]).status() == 201

    // It starts with a held edit, so that a short run has something to approve.
    for action in [Action.remove_from_both(2)] + actions {
      model.act(admin, action)
      expect permitted(admin) == json.encode(hosts_of(model.grants).map(address_of))
      expect admin.get("/edits?status=held").int_at("edits.size") == model.held.size
    }

    for (path, report) in model.reports { expect admin.get("{path}/report").body == report }
  })
}

// In this model, policies' own names and their DNS names all come from the same four.
type Label = a | b | c | d

type NameAction = add(Label) | publish(Label) | set(Label, Label) | unset(Label) | lose_power
type NameActions = List<NameAction> where it.size <= 12

data Named { is_domain: Bool = false, dns_name: Label? = none }
data NameModel { policies: Map<Label, Named> = Map() }

fn Label.host(self) -> Text { "{@name}.net" }

fn NameModel.is_taken(self, wanted: Label, by_other_than: Label) -> Bool {
  @policies.any(
    (own, policy) => own != by_other_than and (own == wanted or policy.dns_name == wanted)
  )
}

fn NameModel.act(edit self, admin: TestClient, action: NameAction) {
  match action {
    :add(own) => {
      reply = admin.put("/policies/{own.host()}", `{"teams":[]}`)
      if @policies.has(own) { return expect_status(reply, 200) }
      if @is_taken(own, own) { return expect_conflict(reply, "name_taken") }
      expect_status(reply, 201)
      @policies[own] = Named {}
    }
    :publish(own) => {
      reply = admin.put("/domains/{own.host()}", "\{}")
      edit policy = @policies.get(own) else return expect_status(reply, 404)
      if policy.dns_name is not none { return expect_conflict(reply, "has_dns_name") }
      expect_status(reply, if policy.is_domain { 200 } else { 201 })
      policy.is_domain = true
    }
    :set(own, wanted) => {
      reply = set_dns_name(admin, own.host(), wanted.host())
      policy = @policies.get(own) else return expect_status(reply, 404)
      if policy.is_domain { return expect_conflict(reply, "is_domain") }
      if @is_taken(wanted, own) { return expect_conflict(reply, "name_taken") }
      expect_status(reply, 200)
      @policies[own] = Named { dns_name: wanted }
    }
    :unset(own) => {
      reply = admin.delete("/policies/{own.host()}/dns_name")
      if @policies.get(own)?.dns_name is none { return expect_status(reply, 404) }
      expect_status(reply, 200)
      @policies[own] = Named {}
    }
    :lose_power => {
      scenarios.power_loss()
      scenarios.start([])
    }
  }
}

fn expect_status(reply: Reply, status: Int) { expect reply.status() == status }

test "names are given and refused as a model says, and no two policies are published at one" (
  actions: NameActions,
) with scenarios {
  set_time_limit(5m)
  with_server(() => {
    admin = log_in("root")
    var model = NameModel {}

    // It starts with two policies, so that a short run has something to name.
    for action in [NameAction.add(:a), :add(:b)] + actions {
      model.act(admin, action)
      var published = Set<Text>()
      for own, policy in model.policies {
        shown = json.parse(admin.get("/policies/{own.host()}").body).at("dns_name").opt_text()
        expect shown == policy.dns_name?.host()
        published.add(shown else own.host())
      }

      expect published.size == model.policies.size
    }
  })
}

// All teams belong to one provider, so two of these share everything.
fn set_up_team(name: Str) -> Customer {
  admin = log_in("root")
  (member, spare, outsider) =
    (join_team(admin, name, name), join_team(admin, "{name}2", name), sign_up("{name}3"))
  (domain, part) = ("{name}.com", "_spf.{name}.com")
  for policy in [domain, part] { add_policy(admin, policy, [name]) }
  expect admin.put("/domains/{domain}", `{"lookup_limit":1}`).status() == 201
  expect admin.put("/domains/{domain}/protected/{name}", `{"range":"10.0.0.8"}`).status() == 200

  // The access test needs an edit that it can send again, so nothing takes this one back.
  add_policy(admin, "relays.{name}", [name])
  expect set_dns_name(admin, "relays.{name}", "relays.{domain}").status() == 200
  expect submit(member, ["relays.{name}: -::1 +::2 {part}"]).status() == 201

  expect submit(member, ["{domain}: {part}", "{part}: -10.0.0.1 +10.0.0.0/24"]).status() == 201
  expect member.get("/domains/{domain}/check?address=10.0.0.8").status() == 200
  expect member.get("/domains/{domain}/records").status() == 200
  expect member.post("/previews", draft(member, ["{part}: +::1 -all"])).status() == 200
  approved = "/edits/{submit(member, ["{part}: +10.0.1.0/24"]).text_at("id")}"
  expect admin.post("{approved}/approve", overriding(admin, approved)).status() == 200
  expect submit(member, ["{part}: +10.0.0.8"]).status() == 201
  expect submit(member, ["{part}:"]).status() == 202
  Customer {
    people: [admin, member, spare, outsider],
    refused: [
      (member, "PUT DELETE /*"),
      (member, "POST /edits/:id/approve"),
      (outsider, "/* except /join /login /logout /healthz"),
    ],
  }
}

test "each route refuses those who may not use it" with scenarios {
  set_time_limit(5m)
  access_test.run(with_server, set_up_team, [:shared("/*")])
}

test "someone who is in no team can't tell what exists, even from a refusal" with scenarios {
  set_time_limit(5m)
  secret = each("policy", "domain", "edit")
  two_worlds.run(with_server, worlds => {
    (admin, outsider) = (log_in("root"), sign_up("cy"))
    add_policy(admin, "a.com", [])
    body = draft(admin, ["a.com: +::1"])
    made = worlds.secretly(owner: admin, outsiders: [outsider, anonymous()], () => match secret {
      "policy" => admin.put("/policies/b.com", `{"teams":[]}`)
      "domain" => admin.put("/domains/a.com", "\{}")
      else => admin.post("/edits", body)
    })

    for name in ["a.com", "b.com"] {
      for view in ["check?address=::1", "records"] { _ = outsider.get("/domains/{name}/{view}") }
      _ = set_dns_name(outsider, name, "b.com")
    }

    id = if secret == "edit" { made.text_at("id") } else { "none" }
    for verb in ["approve", "reject"] { _ = outsider.post("/edits/{id}/{verb}", "\{}") }
    for path in ["/edits", "/previews"] { _ = outsider.post(path, body.replace("a.com", "b.com")) }
  })
}

// This sends thousands of generated requests, and fails if one breaks a rule in state.stet, causes
// a panic or gets a 500.
test "no sequence of requests breaks a rule" (seed: request_search.Seed) with scenarios {
  request_search.run(with_server, seed, set_up_team)
}
