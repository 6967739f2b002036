// These tests run the real server on a simulated network, disk and clock.
import json
import server/access_test { Customer }
import server/request_search
import server/scenarios { anonymous, Reply, TestClient }
import server/two_worlds
import ./samples { hosts }
import ./scenes/helpers/example_domain {
  expect_bad_name, expect_lookups, expect_over_limit, records_of, records_path, set_limit,
  set_up_example,
}
import ./scenes/helpers/steps {
  add_policy, at_once, draft, expect_conflict, join_team, log_in, override_of, overriding, path_of,
  set_dns_name, sign_up, submit,
}
import ./scenes/helpers/two_teams { permitted }

pub fn with_server(scene: fn()) {
  with_server_from(["ADMIN_NAME=root", "ADMIN_PASSWORD=root password"], [], scene)
}

pub fn with_server_from(settings: [Str], files: [(Str, [u8])], scene: fn()) {
  scenarios.run(main, settings: settings, files: files, scene)
}

// example.com includes "relays", which Ann's team looks after. Returns the administrator and Ann.
fn set_up_relays() -> (TestClient, TestClient) {
  admin = set_up_example(["example.com: relays -all", "relays: +192.0.2.0/24"])
  expect admin.put("/policies/relays", `{"teams":["red"]}`).status() == 200
  (admin, join_team(admin, "ann", "red"))
}

test "a DNS name is used in the records, and nowhere else" with scenarios {
  with_server(() => {
    (admin, ann) = set_up_relays()
    expect_bad_name(ann, "relays")
    (earlier, domain) = (ann.get("/policies/relays"), ann.get("/domains/example.com").body)
    named = set_dns_name(admin, "relays", "relays.example.com")
    expect named.status() == 200 and named.body == ann.get("/policies/relays").body
    expect named.text_at("dns_name") == "relays.example.com"
      and named.json_at("rules") == earlier.json_at("rules")
    expect named.int_at("revision") > earlier.int_at("revision")
      and not earlier.contains("dns_name")
    expect ann.get("/policies/relays?revision={earlier.int_at("revision")}").body == earlier.body

    expected = `{"version":6,"lookups":1,"records":[`
      + `{"name":"example.com","strings":["v=spf1 include:relays.example.com -all"]},`
      + `{"name":"relays.example.com","strings":["v=spf1 ip4:192.0.2.0/24 -all"]}]}`

    expect ann.get(records_path).body == expected
    scenarios.kill()
    scenarios.start([])
    expect ann.get(records_path).body == expected
    expect ann.get("/domains/example.com").body == domain
    expect ann.get("/domains/example.com/check?address=192.0.2.1").json_at("chain")
      == `[{"policy":"example.com","rule":{"include":"relays"}},`
        + `{"policy":"relays","rule":{"allow":"192.0.2.0/24"}}]`

    expect ann.get("/policies/relays.example.com").status() == 404
    expect_conflict(submit(admin, ["example.com: relays.example.com"]), "unknown_policy")
  })
}

test "a DNS name outlasts an edit of an earlier revision, and a change of teams" with scenarios {
  with_server(() => {
    (admin, ann) = set_up_relays()
    body = draft(ann, ["relays: {hosts(30)}"])
    expect set_dns_name(admin, "relays", "relays.example.com").status() == 200
    expect_lookups(ann.post("/edits", body), 201, 1, 2)
    expect admin.put("/policies/relays", `{"teams":["red","blue"]}`).text_at("dns_name")
      == "relays.example.com"

    expect ann.get(records_path).int_at("lookups") == 2
    [_, second, third] = records_of(ann) else panic("it isn't three records")
    expect second.starts_with("relays.example.com: ")
    expect second.ends_with(" ip4:192.0.2.123 redirect=_part2.relays.example.com")
    expect third.starts_with("_part2.relays.example.com: v=spf1 ip4:192.0.2.124 ")
  })
}

test "records stay in the order of their policies' own names" with scenarios {
  with_server(() => {
    admin = set_up_example(["example.com: zeta alpha", "zeta:", "alpha:"])
    expect set_dns_name(admin, "alpha", "z.example.com").status() == 200
    expect set_dns_name(admin, "zeta", "a.example.com").status() == 200
    expect records_of(admin) == [
      "example.com: v=spf1 include:a.example.com include:z.example.com -all",
      "z.example.com: v=spf1 -all",
      "a.example.com: v=spf1 -all",
    ]
  })
}

test "a DNS name is refused for its caller, its spelling or its policy, in that order"
    with scenarios {
  with_server(() => {
    (admin, ann) = set_up_relays()
    paths = ["/policies/relays", "/policies/example.com", "/policies"]
    earlier = paths.map(path => copy admin.get(path).body)
    for name in ["relays.example.com", "relays2"] {
      expect set_dns_name(ann, "relays", name).status() == 403
    }

    expect ann.delete("/policies/relays/dns_name").status() == 403

    too_long = "a.".repeat(50) + "a"
    for name in [
      "relays2",
      "relays.10",
      "Relays.example.com",
      "relays.example.com.",
      "",
      too_long,
    ] {
      for policy in ["relays", "nowhere", "Nowhere", "example.com"] {
        expect set_dns_name(admin, policy, name).status() == 400
      }
    }

    for body in ["\{}", `{"dns_name":null}`] {
      expect admin.put("/policies/relays/dns_name", body).status() == 400
    }

    for policy in ["nowhere", "Nowhere", "a".repeat(4_000)] {
      expect set_dns_name(admin, policy, "example.com").status() == 404
      expect admin.delete("/policies/{policy}/dns_name").status() == 404
    }

    for name in ["mail.example.com", "example.com"] {
      expect_conflict(set_dns_name(admin, "example.com", name), "is_domain")
    }

    expect admin.delete("/policies/example.com/dns_name").status() == 404
    expect paths.map(path => copy admin.get(path).body) == earlier
  })
}

test "a name is taken for as long as another policy has it" with scenarios {
  with_server(() => {
    (admin, _) = set_up_relays()
    named = set_dns_name(admin, "relays", "relays.example.com")
    add_policy(admin, "spare", [])
    for name in ["relays.example.com", "example.com"] {
      expect_conflict(set_dns_name(admin, "spare", name), "name_taken")
    }

    expect_conflict(admin.put("/policies/relays.example.com", `{"teams":[]}`), "name_taken")
    expect_conflict(admin.put("/domains/relays", "\{}"), "has_dns_name")
    expect_conflict(set_dns_name(admin, "example.com", "relays.example.com"), "is_domain")

    again = set_dns_name(admin, "relays", "relays.example.com")
    expect again.status() == 200 and again.body == named.body
    expect set_dns_name(admin, "relays", "mta.example.com").status() == 200
    expect set_dns_name(admin, "spare", "relays.example.com").status() == 200
  })
}

test "removing a DNS name frees it, and the records go back to the policy's own" with scenarios {
  with_server(() => {
    (admin, _) = set_up_relays()
    expect set_dns_name(admin, "relays", "relays.example.com").status() == 200
    removed = admin.delete("/policies/relays/dns_name")
    expect removed.status() == 200 and removed.body == admin.get("/policies/relays").body
    expect not removed.contains("dns_name")
    expect_bad_name(admin, "relays")
    expect admin.delete("/policies/relays/dns_name").status() == 404
    add_policy(admin, "relays.example.com", [])
  })
}

test "a `_part` name is taken by the policy that's published there, and no other" with scenarios {
  with_server(() => {
    (admin, _) = set_up_relays()
    expect submit(admin, ["example.com: {hosts(60)}"]).status() == 201
    expect records_of(admin).size == 3
    expect set_dns_name(admin, "relays", "_part2.example.com").status() == 200
    expect_bad_name(admin, "example.com")

    expect admin.delete("/policies/relays/dns_name").status() == 200
    add_policy(admin, "_part2.example.com", [])
    expect_bad_name(admin, "example.com")
    expect set_dns_name(admin, "_part2.example.com", "relays.example.com").status() == 200
    expect records_of(admin).size == 3
  })
}

test "a DNS name that would take a record too many waits for room" with scenarios {
  // The new record is the policy's own, or else its includer's.
  lines = each(
    ["example.com: r.net", "r.net: {hosts(27)}"],
    ["example.com: {hosts(25)} +1.0.0.1 r.net", "r.net:"],
  )

  with_server(() => {
    admin = set_up_example(lines.map(line => line[..]), limit: 1)
    paths = [records_path, "/policies/r.net"]
    earlier = paths.map(path => copy admin.get(path).body)
    expect_over_limit(set_dns_name(admin, "r.net", "relays.example.com"))
    expect paths.map(path => copy admin.get(path).body) == earlier

    expect set_limit(admin, 2).status() == 200
    expect set_dns_name(admin, "r.net", "relays.example.com").status() == 200
    expect admin.get("/domains/example.com").int_at("lookups") == 2
    expect_conflict(set_limit(admin, 1), "limit_too_low")
  })
}

test "a DNS name can make room for a held edit, and then can't be removed" with scenarios {
  with_server(() => {
    admin = set_up_example(["example.com: relays.example.com", "relays.example.com:"], limit: 1)
    held = submit(admin, ["relays.example.com: {hosts(27)}"])
    expect_lookups(held, 202, 1, 2)
    expect set_dns_name(admin, "relays.example.com", "r.net").status() == 200
    path = path_of(held)
    approved = admin.post("{path}/approve", "\{}")
    expect_lookups(approved, 200, 1, 1)

    expect_over_limit(admin.delete("/policies/relays.example.com/dns_name"))
    expect admin.get("/policies/relays.example.com").text_at("dns_name") == "r.net"

    // Its report still goes by the name that the policy had then.
    expect set_limit(admin, 2).status() == 200
    expect admin.delete("/policies/relays.example.com/dns_name").status() == 200
    expect admin.get(records_path).int_at("lookups") == 2
    expect admin.get("{path}/report").body == approved.json_at("report")
  })
}

test "of a DNS name and an edit at once that each fit alone, only one is saved" with scenarios {
  with_server(() => {
    admin = set_up_example(["example.com: r.net", "r.net:"], limit: 1)
    body = draft(admin, ["r.net: {hosts(27)}"])
    replies = at_once(
      () => set_dns_name(admin, "r.net", "relays.example.com"),
      () => admin.post("/edits", body),
    )
    statuses = replies.map(reply => reply.status())
    expect statuses == [200, 202] or statuses == [409, 201]
    expect admin.get(records_path).int_at("lookups") == 1
  })
}

test "of two requests at once for one name, only one gets it" with scenarios {
  naming = ("/policies/relays/dns_name", `{"dns_name":"r.net"}`)
  (rival, status, code) = each(
    (("/policies/spare/dns_name", naming.1), 200, "name_taken"),
    (("/policies/r.net", `{"teams":[]}`), 201, "name_taken"),
    (("/domains/relays", "\{}"), 201, "has_dns_name"),
  )

  with_server(() => {
    admin = log_in("root")
    for name in ["relays", "spare"] { add_policy(admin, name, []) }
    replies = at_once(() => admin.put(naming.0, naming.1), () => admin.put(rival.0, rival.1))
    if replies[0].status() == 200 { return expect_conflict(replies[1], code) }
    expect replies[1].status() == status
    expect_conflict(replies[0], if code == "name_taken" { code } else { "is_domain" })
  })
}

// The last build that didn't count redirects saved these files. In them, example.com has a limit of
// 10, and includes a.example.com, b.example.com and c.example.com, which each have 100 hosts.
const old_data = embed "old_data/"
const old_includes = "a.example.com b.example.com c.example.com"

// It adds another administrator, since a test's fast hashes can't match the saved one's password.
fn with_old_data(scene: fn()) {
  saved = old_data.map(((name, bytes)) => ("data/{name}", bytes))
  settings: [Str] = ["ADMIN_NAME=ops", "ADMIN_PASSWORD=ops password"]
  with_server_from(settings, saved.map(file => (file.0[..], file.1[..])), scene)
}

test "a domain that was saved over its limit holds only the edits that raise its count"
    with scenarios {
  with_old_data(() => {
    admin = log_in("ops")
    expect admin.get("/domains/example.com").int_at("lookups") == 15
    refused = admin.get(records_path)
    expect_conflict(refused, "over_limit")
    expect refused.int_at("lookups") == 15 and refused.int_at("lookup_limit") == 10

    expect admin.put("/domains/example.com/protected/s", `{"range":"192.0.2.100"}`).status() == 200
    for name in ["other.com", "empty.example.com"] { add_policy(admin, name, []) }
    expect admin.put("/domains/other.com", "\{}").status() == 201
    expect submit(admin, ["other.com: +::1"]).status() == 201

    level = submit(admin, ["example.com: -192.0.2.150 {old_includes}"])
    expect level.status() == 201 and level.json_at("report.over_limit") == "[]"
    raising = submit(admin, ["example.com: -192.0.2.150 {old_includes} empty.example.com"])
    expect_lookups(raising, 202, 15, 16)

    expect submit(admin, ["example.com: -192.0.2.150 a.example.com b.example.com"]).status() == 201
    expect admin.get(records_path).int_at("lookups") == 10 and records_of(admin).size == 11
  })
}

test "such a domain's settings can be changed, but not to a limit that's too low" with scenarios {
  with_old_data(() => {
    admin = log_in("ops")
    expect admin.put("/policies/example.com", `{"teams":["red"]}`).status() == 200
    expect admin.put("/domains/example.com/protected/s", `{"range":"::1"}`).status() == 200
    expect admin.delete("/domains/example.com/protected/s").status() == 200
    expect admin.get("/edits/{admin.get("/edits").text_at("edits.0.id")}/report")
        .json_at("over_limit")
      == `["example.com"]`

    for limit in [9, 10, 14] {
      expect set_limit(admin, limit).text_at("error") == "limit_too_low"
    }

    expect set_limit(admin, 15).status() == 200 and records_of(admin).size == 16
  })
}

test "its policies have no DNS names, and can be given any that doesn't raise its count"
    with scenarios {
  with_old_data(() => {
    admin = log_in("ops")
    expect not admin.get("/policies/a.example.com").contains("dns_name")
    expect_conflict(set_dns_name(admin, "a.example.com", "b.example.com"), "name_taken")
    expect_over_limit(set_dns_name(admin, "a.example.com", "a.".repeat(48) + "net"))
    expect set_dns_name(admin, "a.example.com", "z.example.com").status() == 200
    expect admin.get("/domains/example.com").int_at("lookups") == 15
  })
}

// In this model, a.com includes "red" and "blue", which each allow some of two hosts.
type Host = Int where 1 <= it <= 2
type Side = red | blue
type Consent = missing | as_first_shown | as_shown_now

type Action =
  | allow(Side, Host)
  | remove(Side, Host)
  | remove_from_both(Host)
  | approve_oldest(Consent)
  | reject_oldest
  | toggle_protection(Host)
  | lose_power

type Actions = List<Action> where it.size <= 12
type Grant = (Side, Host)

data HeldEdit {
  path: Text,
  removed: List<Grant>,
  version: Int,                         // the one in the report that its author was sent
  removed_by_others: List<Grant> = [],  // since it was held
}

data Model {
  grants: List<Grant> = [(:red, 1), (:red, 2), (:blue, 2)],
  protected: List<Host> = [1, 2],
  version: Int,
  held: List<HeldEdit> = [],
  reports: List<(Text, Text)> = [],  // each accepted edit's path, and the report in its reply
}

fn hosts_of(grants: [Grant]) -> List<Host> { Set.of(grants.map(grant => grant.1)).keys().sorted() }

// The hosts' addresses don't touch, so each is a range of its own.
fn address_of(host: Host) -> Text { "10.0.{host}.1" }

fn line_for(side: Side, grants: [Grant]) -> Text {
  allowed = hosts_of(grants.filter(grant => grant.0 == side))
  "{side.name}: {allowed.map(host => "+{address_of(host)}").join(" ")}"
}

fn Model.cuts_off(self, grants: [Grant]) -> Bool {
  @protected.any(host => hosts_of(@grants).has(host) and not hosts_of(grants).has(host))
}

fn Model.accept(edit self, take grants: List<Grant>, reply: Reply) {
  expect reply.text_at("status") == "accepted" and reply.int_at("report.version") == @version
  @reports.push((path_of(reply), reply.json_at("report")))
  removed = @grants.filter(grant => not grants.has(grant))
  for edit held in @held { held.removed_by_others += removed }
  @grants = grants
  @version += 1
}

fn Model.submit(edit self, admin: TestClient, sides: [Side], take grants: List<Grant>) {
  lines = sides.map(side => line_for(side, grants))
  reply = submit(admin, lines.map(line => line[..]))
  if not @cuts_off(grants) { return @accept(grants, reply) }
  expect reply.status() == 202 and reply.int_at("report.version") == @version
  removed = @grants.filter(grant => not grants.has(grant))
  @held.push(HeldEdit { path: path_of(reply), removed, version: @version })
}

fn Model.approve_oldest(edit self, admin: TestClient, consent: Consent) {
  oldest = @held.first() else return
  version = if consent is :as_first_shown { oldest.version } else { @version }
  body: Text = if consent is :missing { "\{}" } else { override_of(version) }
  reply = admin.post("{oldest.path}/approve", body)
  grants = @grants.filter(grant => not oldest.removed.has(grant))
  if oldest.removed.any(grant => oldest.removed_by_others.has(grant) and @grants.has(grant)) {
    expect reply.text_at("error") == "taken_back"
  } else if @cuts_off(grants) and (consent is :missing or version != @version) {
    expect reply.text_at("error")
      == if consent is :missing { "needs_override" } else { "stale_override" }
  } else {
    @accept(grants, reply)
    _ = @held.remove(0)
  }
}

fn Model.act(edit self, admin: TestClient, action: Action) {
  match action {
    :allow(side, host) => @submit(admin, [side], @grants + [(side, host)])
    :remove(side, host) => @submit(admin, [side], @grants.filter(grant => grant != (side, host)))
    :remove_from_both(host) => @submit(admin, Side.all, @grants.filter(grant => grant.1 != host))
    :approve_oldest(consent) => @approve_oldest(admin, consent)
    :reject_oldest => if not @held.is_empty() {
      expect admin.post("{@held.remove(0).path}/reject", "").status() == 204
    }
    :toggle_protection(host) => {
      if @protected.find(host) is some(at) {
        expect admin.delete("/domains/a.com/protected/host{host}").status() == 200
        _ = @protected.remove(at)
      } else {
        protect(admin, host)
        @protected.push(host)
      }

      @version += 1
    }
    :lose_power => {
      scenarios.power_loss()
      scenarios.start([])
    }
  }
}

fn protect(admin: TestClient, host: Host) {
  body = json.object().put("range", address_of(host)).finish()
  expect admin.put("/domains/a.com/protected/host{host}", body).status() == 200
}

test "edits, overrides, protections and power failures in any order agree with a model" (
  actions: Actions,
) with scenarios {
  set_time_limit(5m)
  with_server(() => {
    admin = log_in("root")
    for name in ["a.com", "red", "blue"] { add_policy(admin, name, []) }
    expect admin.put("/domains/a.com", "\{}").status() == 201
    var model = Model { version: 7 }
    for host in model.protected { protect(admin, host) }
    lines = Side.all.map(side => line_for(side, model.grants))
    expect submit(admin, ["a.com: red blue", lines[0], lines[1]]).status() == 201

    // It starts with a held edit, so that a short run has something to approve.
    for action in [Action.remove_from_both(2)] + actions {
      model.act(admin, action)
      expect permitted(admin) == json.encode(hosts_of(model.grants).map(address_of))
      expect admin.get("/edits?status=held").int_at("edits.size") == model.held.size
    }

    for (path, report) in model.reports { expect admin.get("{path}/report").body == report }
  })
}

// In this model, policies' own names and their DNS names all come from the same four.
type Label = a | b | c | d

type NameAction = add(Label) | publish(Label) | set(Label, Label) | unset(Label) | lose_power
type NameActions = List<NameAction> where it.size <= 12

data Named { is_domain: Bool = false, dns_name: Label? = none }
data NameModel { policies: Map<Label, Named> = Map() }

fn Label.host(self) -> Text { "{@name}.net" }

fn NameModel.is_taken(self, wanted: Label, by_other_than: Label) -> Bool {
  @policies.any(
    (own, policy) => own != by_other_than and (own == wanted or policy.dns_name == wanted)
  )
}

fn NameModel.act(edit self, admin: TestClient, action: NameAction) {
  match action {
    :add(own) => {
      reply = admin.put("/policies/{own.host()}", `{"teams":[]}`)
      if @policies.has(own) { return expect_status(reply, 200) }
      if @is_taken(own, own) { return expect_conflict(reply, "name_taken") }
      expect_status(reply, 201)
      @policies[own] = Named {}
    }
    :publish(own) => {
      reply = admin.put("/domains/{own.host()}", "\{}")
      edit policy = @policies.get(own) else return expect_status(reply, 404)
      if policy.dns_name is not none { return expect_conflict(reply, "has_dns_name") }
      expect_status(reply, if policy.is_domain { 200 } else { 201 })
      policy.is_domain = true
    }
    :set(own, wanted) => {
      reply = set_dns_name(admin, own.host(), wanted.host())
      policy = @policies.get(own) else return expect_status(reply, 404)
      if policy.is_domain { return expect_conflict(reply, "is_domain") }
      if @is_taken(wanted, own) { return expect_conflict(reply, "name_taken") }
      expect_status(reply, 200)
      @policies[own] = Named { dns_name: wanted }
    }
    :unset(own) => {
      reply = admin.delete("/policies/{own.host()}/dns_name")
      if @policies.get(own)?.dns_name is none { return expect_status(reply, 404) }
      expect_status(reply, 200)
      @policies[own] = Named {}
    }
    :lose_power => {
      scenarios.power_loss()
      scenarios.start([])
    }
  }
}

fn expect_status(reply: Reply, status: Int) { expect reply.status() == status }

test "names are given and refused as a model says, and no two policies are published at one" (
  actions: NameActions,
) with scenarios {
  set_time_limit(5m)
  with_server(() => {
    admin = log_in("root")
    var model = NameModel {}

    // It starts with two policies, so that a short run has something to name.
    for action in [NameAction.add(:a), :add(:b)] + actions {
      model.act(admin, action)
      var published = Set<Text>()
      for own, policy in model.policies {
        shown = json.parse(admin.get("/policies/{own.host()}").body).at("dns_name").opt_text()
        expect shown == policy.dns_name?.host()
        published.add(shown else own.host())
      }

      expect published.size == model.policies.size
    }
  })
}

// All teams belong to one provider, so two of these share everything.
fn set_up_team(name: Str) -> Customer {
  admin = log_in("root")
  (member, spare, outsider) =
    (join_team(admin, name, name), join_team(admin, "{name}2", name), sign_up("{name}3"))
  (domain, part) = ("{name}.com", "_spf.{name}.com")
  for policy in [domain, part] { add_policy(admin, policy, [name]) }
  expect admin.put("/domains/{domain}", `{"lookup_limit":1}`).status() == 201
  expect admin.put("/domains/{domain}/protected/{name}", `{"range":"10.0.0.8"}`).status() == 200

  // The access test needs an edit that it can send again, so nothing takes this one back.
  add_policy(admin, "relays.{name}", [name])
  expect set_dns_name(admin, "relays.{name}", "relays.{domain}").status() == 200
  expect submit(member, ["relays.{name}: -::1 +::2 {part}"]).status() == 201

  expect submit(member, ["{domain}: {part}", "{part}: -10.0.0.1 +10.0.0.0/24"]).status() == 201
  expect member.get("/domains/{domain}/check?address=10.0.0.8").status() == 200
  expect member.get("/domains/{domain}/records").status() == 200
  expect member.post("/previews", draft(member, ["{part}: +::1 -all"])).status() == 200
  approved = "/edits/{submit(member, ["{part}: +10.0.1.0/24"]).text_at("id")}"
  expect admin.post("{approved}/approve", overriding(admin, approved)).status() == 200
  expect submit(member, ["{part}: +10.0.0.8"]).status() == 201
  expect submit(member, ["{part}:"]).status() == 202
  Customer {
    people: [admin, member, spare, outsider],
    refused: [
      (member, "PUT DELETE /*"),
      (member, "POST /edits/:id/approve"),
      (outsider, "/* except /join /login /logout /healthz"),
    ],
  }
}

test "each route refuses those who may not use it" with scenarios {
  set_time_limit(5m)
  access_test.run(with_server, set_up_team, [:shared("/*")])
}

test "someone who is in no team can't tell what exists, even from a refusal" with scenarios {
  set_time_limit(5m)
  secret = each("policy", "domain", "edit")
  two_worlds.run(with_server, worlds => {
    (admin, outsider) = (log_in("root"), sign_up("cy"))
    add_policy(admin, "a.com", [])
    body = draft(admin, ["a.com: +::1"])
    made = worlds.secretly(owner: admin, outsiders: [outsider, anonymous()], () => match secret {
      "policy" => admin.put("/policies/b.com", `{"teams":[]}`)
      "domain" => admin.put("/domains/a.com", "\{}")
      else => admin.post("/edits", body)
    })

    for name in ["a.com", "b.com"] {
      for view in ["check?address=::1", "records"] { _ = outsider.get("/domains/{name}/{view}") }
      _ = set_dns_name(outsider, name, "b.com")
    }

    id = if secret == "edit" { made.text_at("id") } else { "none" }
    for verb in ["approve", "reject"] { _ = outsider.post("/edits/{id}/{verb}", "\{}") }
    for path in ["/edits", "/previews"] { _ = outsider.post(path, body.replace("a.com", "b.com")) }
  })
}

// This sends thousands of generated requests, and fails if one breaks a rule in state.stet, causes
// a panic or gets a 500.
test "no sequence of requests breaks a rule" (seed: request_search.Seed) with scenarios {
  request_search.run(with_server, seed, set_up_team)
}
