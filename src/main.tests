// A scene runs the real server on a simulated network, disk and clock. This file starts that
// server, and has the scenes that try every route. The others are in scenes/, by subject.
import server/access_test { Customer }
import server/request_search
import server/scenarios { anonymous }
import server/two_worlds
import ./scenes/helpers/steps {
  add_policy, draft, join_team, log_in, overriding, set_dns_name, sign_up, submit,
}

pub fn with_server(scene: fn()) {
  with_server_from(["ADMIN_NAME=root", "ADMIN_PASSWORD=root password"], [], scene)
}

pub fn with_server_from(settings: [Str], files: [(Str, [u8])], scene: fn()) {
  scenarios.run(main, settings: settings, files: files, scene)
}

// All teams belong to one provider, so two of these share everything.
fn set_up_team(name: Str) -> Customer {
  admin = log_in("root")
  (member, spare, outsider) =
    (join_team(admin, name, name), join_team(admin, "{name}2", name), sign_up("{name}3"))
  (domain, part) = ("{name}.com", "_spf.{name}.com")
  for policy in [domain, part] { add_policy(admin, policy, [name]) }
  expect admin.put("/domains/{domain}", `{"lookup_limit":1}`).status() == 201
  expect admin.put("/domains/{domain}/protected/{name}", `{"range":"10.0.0.8"}`).status() == 200

  // The access test needs an edit that it can send again, so nothing takes this one back.
  add_policy(admin, "relays.{name}", [name])
  expect set_dns_name(admin, "relays.{name}", "relays.{domain}").status() == 200
  expect submit(member, ["relays.{name}: -::1 +::2 {part}"]).status() == 201

  expect submit(member, ["{domain}: {part}", "{part}: -10.0.0.1 +10.0.0.0/24"]).status() == 201
  expect member.get("/domains/{domain}/check?address=10.0.0.8").status() == 200
  expect member.get("/domains/{domain}/records").status() == 200
  expect member.post("/previews", draft(member, ["{part}: +::1 -all"])).status() == 200
  approved = "/edits/{submit(member, ["{part}: +10.0.1.0/24"]).text_at("id")}"
  expect admin.post("{approved}/approve", overriding(admin, approved)).status() == 200
  expect submit(member, ["{part}: +10.0.0.8"]).status() == 201
  expect submit(member, ["{part}:"]).status() == 202
  Customer {
    people: [admin, member, spare, outsider],
    refused: [
      (member, "PUT DELETE /*"),
      (member, "POST /edits/:id/approve"),
      (outsider, "/* except /join /login /logout /healthz"),
    ],
  }
}

test "each route refuses those who may not use it" with scenarios {
  set_time_limit(5m)
  access_test.run(with_server, set_up_team, [:shared("/*")])
}

test "someone who is in no team can't tell what exists, even from a refusal" with scenarios {
  set_time_limit(5m)
  secret = each("policy", "domain", "edit")
  two_worlds.run(with_server, worlds => {
    (admin, outsider) = (log_in("root"), sign_up("cy"))
    add_policy(admin, "a.com", [])
    body = draft(admin, ["a.com: +::1"])
    made = worlds.secretly(owner: admin, outsiders: [outsider, anonymous()], () => match secret {
      "policy" => admin.put("/policies/b.com", `{"teams":[]}`)
      "domain" => admin.put("/domains/a.com", "\{}")
      else => admin.post("/edits", body)
    })

    for name in ["a.com", "b.com"] {
      for view in ["check?address=::1", "records"] { _ = outsider.get("/domains/{name}/{view}") }
      _ = set_dns_name(outsider, name, "b.com")
    }

    id = if secret == "edit" { made.text_at("id") } else { "none" }
    for verb in ["approve", "reject"] { _ = outsider.post("/edits/{id}/{verb}", "\{}") }
    for path in ["/edits", "/previews"] { _ = outsider.post(path, body.replace("a.com", "b.com")) }
  })
}

// This sends thousands of generated requests, and fails if one breaks a rule in state.stet, causes
// a panic or gets a 500.
test "no sequence of requests breaks a rule" (seed: request_search.Seed) with scenarios {
  request_search.run(with_server, seed, set_up_team)
}
