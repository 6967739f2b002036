// What an administrator sets: a policy's teams, and a domain's limit and protected senders.
import server/scenarios
import ../main { with_server }
import ./helpers/ops_and_web { set_up_ops_and_web }
import ./helpers/steps { add_policy, log_in }
import ./helpers/two_teams { set_up_two_teams }

test "a policy starts empty, and keeps its earlier revisions" with scenarios {
  with_server(() => {
    admin = log_in("root")
    add_policy(admin, "shared", ["red"])
    expect admin.put("/policies/shared", `{"teams":["red","blue"]}`).status() == 200
    expect admin.get("/policies/shared").body
      == `{"name":"shared","revision":2,"teams":["red","blue"],"rules":[]}`
    expect admin.get("/policies/shared?revision=1").json_at("teams") == `["red"]`
    expect admin.get("/policies/shared?revision=3").status() == 404
    expect admin.get("/policies").text_at("policies.0.name") == "shared"
    expect admin.put("/policies/Shared", `{"teams":[]}`).status() == 404
  })
}

test "a domain keeps its protected senders when its limit changes" with scenarios {
  with_server(() => {
    admin = log_in("root")
    expect admin.put("/domains/a.com", "\{}").status() == 404
    add_policy(admin, "a.com", [])
    expect admin.get("/domains/a.com").status() == 404
    expect admin.put("/domains/a.com", "\{}").int_at("lookup_limit") == 10
    expect admin.put("/domains/a.com/protected/billing", `{"range":"10.0.0.8/30"}`).status() == 200
    expect admin.put("/domains/a.com/protected/billing", `{"range":"10.0.0.9/30"}`).status() == 400

    changed = admin.put("/domains/a.com", `{"lookup_limit":2}`)
    expect changed.int_at("lookup_limit") == 2
    expect changed.json_at("protected_senders")
      == `[{"name":"billing","range":"10.0.0.8/30","is_permitted":false}]`
    expect admin.delete("/domains/a.com/protected/billing").int_at("protected_senders.size") == 0
    expect admin.delete("/domains/a.com/protected/billing").status() == 404

    expect admin.get("/domains/a.com/check?address=10.0.0.8").body
      == `{"is_permitted":false,"chain":[]}`
    expect admin.get("/domains/a.com/check?address=10.0.0").status() == 400
  })
}

test "a domain protects at most 50 senders" with scenarios {
  with_server(() => {
    admin = log_in("root")
    add_policy(admin, "a.com", [])
    _ = admin.put("/domains/a.com", "\{}")
    for (number, status) in List.filled_by(50, i => (i, 200)) + [(50, 409), (0, 200)] {
      expect admin.put("/domains/a.com/protected/s{number}", `{"range":"::1"}`).status() == status
    }
  })
}

test "changing one setting leaves the others, and the rules, as they were" with scenarios {
  with_server(() => {
    admin = set_up_two_teams().admin
    for name in ["first", "last"] {
      expect admin.put("/domains/a.com/protected/{name}", `{"range":"10.0.0.0/23"}`).status() == 200
    }

    rules_before = admin.get("/policies/a.com").json_at("rules")
    expect admin.put("/policies/a.com", `{"teams":["blue"]}`).status() == 200
    expect admin.delete("/domains/a.com/protected/first").status() == 200
    expect admin.get("/domains/a.com").body
      == `{"name":"a.com","lookups":2,"lookup_limit":3,"permitted":["10.0.0.0/24"],`
        + `"protected_senders":[{"name":"billing","range":"10.0.0.8/30","is_permitted":true},`
        + `{"name":"last","range":"10.0.0.0/23","is_permitted":false}]}`

    expect admin.put("/domains/a.com", `{"lookup_limit":2}`).status() == 200
    policy = admin.get("/policies/a.com")
    expect policy.json_at("teams") == `["blue"]` and policy.json_at("rules") == rules_before
  })
}

test "a limit can't be set below what the domain needs" with scenarios {
  with_server(() => {
    admin = set_up_two_teams().admin
    expect admin.put("/domains/a.com", `{"lookup_limit":1}`).text_at("error") == "limit_too_low"
    expect admin.put("/domains/a.com", `{"lookup_limit":2}`).status() == 200
  })
}

test "a limit goes back to 10 if it's left out, and a team that's named twice counts once"
    with scenarios {
  with_server(() => {
    admin = set_up_ops_and_web().admin
    reset = admin.put("/domains/example.com", "\{}")
    expect reset.status() == 200 and reset.int_at("lookup_limit") == 10
    expect reset.text_at("protected_senders.0.name") == "billing"
    expect admin.put("/domains/example.com", `{"lookup_limit":31}`).status() == 400

    assigned = admin.put("/policies/relays.example.com", `{"teams":["web","ops","web"]}`)
    expect assigned.json_at("teams") == `["web","ops"]`
  })
}
