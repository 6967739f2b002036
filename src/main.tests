// These tests run the real server on a simulated network, disk and clock.
import json
import server/scenarios { TestClient, anonymous, as_user }

fn with_server(scene: fn()) {
  scenarios.run(main, settings: ["ADMIN_NAME=root", "ADMIN_PASSWORD=root password"], scene)
}

fn sign_up(name: Str) -> TestClient {
  as_user(name).with_login(anonymous().post("/join", "name={name}&password={name}+password", :form))
}

fn log_in(name: Str) -> TestClient {
  as_user(name)
    .with_login(anonymous().post("/login", "name={name}&password={name}+password", :form))
}

fn join_team(admin: TestClient, name: Str, team: Str) -> TestClient {
  member = sign_up(name)
  expect admin.put("/teams/{team}/members/{name}", "").status() == 204
  member
}

fn add_policy(admin: TestClient, name: Str, teams: [Str]) {
  expect admin.put("/policies/{name}", json.object().put("teams", teams).finish()).status() == 201
}

test "only an administrator puts someone in a team" with scenarios {
  with_server(() => {
    (admin, ann) = (log_in("root"), sign_up("ann"))
    expect ann.put("/teams/red/members/ann", "").status() == 403
    expect admin.put("/teams/red/members/ann", "").status() == 204
    expect admin.put("/teams/red/members/nobody", "").status() == 404
    expect ann.get("/teams").json_at("memberships") == `[{"team":"red","member":"ann"}]`
  })
}

test "someone who is in no team sees nothing" with scenarios {
  with_server(() => {
    admin = log_in("root")
    ann = join_team(admin, "ann", "red")
    add_policy(admin, "shared", ["blue"])
    expect ann.get("/policies/shared").status() == 200
    expect admin.delete("/teams/red/members/ann").status() == 204
    expect ann.get("/policies/shared").status() == 403
  })
}

test "a policy starts empty, and keeps its earlier revisions" with scenarios {
  with_server(() => {
    admin = log_in("root")
    add_policy(admin, "shared", ["red"])
    expect admin.put("/policies/shared", `{"teams":["red","blue"]}`).status() == 200
    expect admin.get("/policies/shared").body
      == `{"name":"shared","revision":2,"teams":["red","blue"],"rules":[]}`
    expect admin.get("/policies/shared?revision=1").json_at("teams") == `["red"]`
    expect admin.get("/policies/shared?revision=3").status() == 404
    expect admin.get("/policies").text_at("policies.0.name") == "shared"
    expect admin.put("/policies/Shared", `{"teams":[]}`).status() == 404
  })
}

test "a domain keeps its protected senders when its limit changes" with scenarios {
  with_server(() => {
    admin = log_in("root")
    expect admin.put("/domains/a.com", "\{}").status() == 404
    add_policy(admin, "a.com", [])
    expect admin.get("/domains/a.com").status() == 404
    expect admin.put("/domains/a.com", "\{}").int_at("lookup_limit") == 10
    expect admin.put("/domains/a.com/protected/billing", `{"range":"10.0.0.8/30"}`).status() == 200
    expect admin.put("/domains/a.com/protected/billing", `{"range":"10.0.0.9/30"}`).status() == 400

    changed = admin.put("/domains/a.com", `{"lookup_limit":2}`)
    expect changed.int_at("lookup_limit") == 2
    expect changed.json_at("protected_senders")
      == `[{"name":"billing","range":"10.0.0.8/30","is_permitted":false}]`
    expect admin.delete("/domains/a.com/protected/billing").int_at("protected_senders.size") == 0
    expect admin.delete("/domains/a.com/protected/billing").status() == 404

    expect admin.get("/domains/a.com/check?address=10.0.0.8").body
      == `{"is_permitted":false,"chain":[]}`
    expect admin.get("/domains/a.com/check?address=10.0.0").status() == 400
  })
}

test "a domain protects at most 50 senders" with scenarios {
  with_server(() => {
    admin = log_in("root")
    add_policy(admin, "a.com", [])
    _ = admin.put("/domains/a.com", "\{}")
    for (number, status) in List.filled_by(50, i => (i, 200)) + [(50, 409), (0, 200)] {
      expect admin.put("/domains/a.com/protected/s{number}", `{"range":"::1"}`).status() == status
    }
  })
}
