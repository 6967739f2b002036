// Publishing a policy under another name than its own.
import server/scenarios { TestClient }
import ../main { with_server }
import ../samples { hosts }
import ./helpers/example_domain {
  expect_bad_name, expect_lookups, expect_over_limit, records_of, records_path, set_limit,
  set_up_example,
}
import ./helpers/ops_and_web { set_up_ops_and_web }
import ./helpers/steps {
  add_policy, at_once, draft, expect_conflict, join_team, log_in, path_of, set_dns_name, submit,
}

// example.com includes "relays", which Ann's team looks after. Returns the administrator and Ann.
fn set_up_relays() -> (TestClient, TestClient) {
  admin = set_up_example(["example.com: relays -all", "relays: +192.0.2.0/24"])
  expect admin.put("/policies/relays", `{"teams":["red"]}`).status() == 200
  (admin, join_team(admin, "ann", "red"))
}

test "a DNS name is used in the records, and nowhere else" with scenarios {
  with_server(() => {
    (admin, ann) = set_up_relays()
    expect_bad_name(ann, "relays")
    (earlier, domain) = (ann.get("/policies/relays"), ann.get("/domains/example.com").body)
    named = set_dns_name(admin, "relays", "relays.example.com")
    expect named.status() == 200 and named.body == ann.get("/policies/relays").body
    expect named.text_at("dns_name") == "relays.example.com"
      and named.json_at("rules") == earlier.json_at("rules")
    expect named.int_at("revision") > earlier.int_at("revision")
      and not earlier.contains("dns_name")
    expect ann.get("/policies/relays?revision={earlier.int_at("revision")}").body == earlier.body

    expected = `{"version":6,"lookups":1,"records":[`
      + `{"name":"example.com","strings":["v=spf1 include:relays.example.com -all"]},`
      + `{"name":"relays.example.com","strings":["v=spf1 ip4:192.0.2.0/24 -all"]}]}`

    expect ann.get(records_path).body == expected
    scenarios.kill()
    scenarios.start([])
    expect ann.get(records_path).body == expected
    expect ann.get("/domains/example.com").body == domain
    expect ann.get("/domains/example.com/check?address=192.0.2.1").json_at("chain")
      == `[{"policy":"example.com","rule":{"include":"relays"}},`
        + `{"policy":"relays","rule":{"allow":"192.0.2.0/24"}}]`

    expect ann.get("/policies/relays.example.com").status() == 404
    expect_conflict(submit(admin, ["example.com: relays.example.com"]), "unknown_policy")
  })
}

test "a DNS name outlasts an edit of an earlier revision, and a change of teams" with scenarios {
  with_server(() => {
    (admin, ann) = set_up_relays()
    body = draft(ann, ["relays: {hosts(30)}"])
    expect set_dns_name(admin, "relays", "relays.example.com").status() == 200
    expect_lookups(ann.post("/edits", body), 201, 1, 2)
    expect admin.put("/policies/relays", `{"teams":["red","blue"]}`).text_at("dns_name")
      == "relays.example.com"

    expect ann.get(records_path).int_at("lookups") == 2
    [_, second, third] = records_of(ann) else panic("it isn't three records")
    expect second.starts_with("relays.example.com: ")
    expect second.ends_with(" ip4:192.0.2.123 redirect=_part2.relays.example.com")
    expect third.starts_with("_part2.relays.example.com: v=spf1 ip4:192.0.2.124 ")
  })
}

test "records stay in the order of their policies' own names" with scenarios {
  with_server(() => {
    admin = set_up_example(["example.com: zeta alpha", "zeta:", "alpha:"])
    expect set_dns_name(admin, "alpha", "z.example.com").status() == 200
    expect set_dns_name(admin, "zeta", "a.example.com").status() == 200
    expect records_of(admin) == [
      "example.com: v=spf1 include:a.example.com include:z.example.com -all",
      "z.example.com: v=spf1 -all",
      "a.example.com: v=spf1 -all",
    ]
  })
}

test "a DNS name is refused for its caller, its spelling or its policy, in that order"
    with scenarios {
  with_server(() => {
    (admin, ann) = set_up_relays()
    paths = ["/policies/relays", "/policies/example.com", "/policies"]
    earlier = paths.map(path => copy admin.get(path).body)
    for name in ["relays.example.com", "relays2"] {
      expect set_dns_name(ann, "relays", name).status() == 403
    }

    expect ann.delete("/policies/relays/dns_name").status() == 403

    too_long = "a.".repeat(50) + "a"
    for name in [
      "relays2",
      "relays.10",
      "Relays.example.com",
      "relays.example.com.",
      "",
      too_long,
    ] {
      for policy in ["relays", "nowhere", "Nowhere", "example.com"] {
        expect set_dns_name(admin, policy, name).status() == 400
      }
    }

    for body in ["\{}", `{"dns_name":null}`] {
      expect admin.put("/policies/relays/dns_name", body).status() == 400
    }

    for policy in ["nowhere", "Nowhere", "a".repeat(4_000)] {
      expect set_dns_name(admin, policy, "example.com").status() == 404
      expect admin.delete("/policies/{policy}/dns_name").status() == 404
    }

    for name in ["mail.example.com", "example.com"] {
      expect_conflict(set_dns_name(admin, "example.com", name), "is_domain")
    }

    expect admin.delete("/policies/example.com/dns_name").status() == 404
    expect paths.map(path => copy admin.get(path).body) == earlier
  })
}

test "a name is taken for as long as another policy has it" with scenarios {
  with_server(() => {
    (admin, _) = set_up_relays()
    named = set_dns_name(admin, "relays", "relays.example.com")
    add_policy(admin, "spare", [])
    for name in ["relays.example.com", "example.com"] {
      expect_conflict(set_dns_name(admin, "spare", name), "name_taken")
    }

    expect_conflict(admin.put("/policies/relays.example.com", `{"teams":[]}`), "name_taken")
    expect_conflict(admin.put("/domains/relays", "\{}"), "has_dns_name")
    expect_conflict(set_dns_name(admin, "example.com", "relays.example.com"), "is_domain")

    again = set_dns_name(admin, "relays", "relays.example.com")
    expect again.status() == 200 and again.body == named.body
    expect set_dns_name(admin, "relays", "mta.example.com").status() == 200
    expect set_dns_name(admin, "spare", "relays.example.com").status() == 200
  })
}

test "removing a DNS name frees it, and the records go back to the policy's own" with scenarios {
  with_server(() => {
    (admin, _) = set_up_relays()
    expect set_dns_name(admin, "relays", "relays.example.com").status() == 200
    removed = admin.delete("/policies/relays/dns_name")
    expect removed.status() == 200 and removed.body == admin.get("/policies/relays").body
    expect not removed.contains("dns_name")
    expect_bad_name(admin, "relays")
    expect admin.delete("/policies/relays/dns_name").status() == 404
    add_policy(admin, "relays.example.com", [])
  })
}

test "a `_part` name is taken by the policy that's published there, and no other" with scenarios {
  with_server(() => {
    (admin, _) = set_up_relays()
    expect submit(admin, ["example.com: {hosts(60)}"]).status() == 201
    expect records_of(admin).size == 3
    expect set_dns_name(admin, "relays", "_part2.example.com").status() == 200
    expect_bad_name(admin, "example.com")

    expect admin.delete("/policies/relays/dns_name").status() == 200
    add_policy(admin, "_part2.example.com", [])
    expect_bad_name(admin, "example.com")
    expect set_dns_name(admin, "_part2.example.com", "relays.example.com").status() == 200
    expect records_of(admin).size == 3
  })
}

test "a DNS name that would take a record too many waits for room" with scenarios {
  // The new record is the policy's own, or else its includer's.
  lines = each(
    ["example.com: r.net", "r.net: {hosts(27)}"],
    ["example.com: {hosts(25)} +1.0.0.1 r.net", "r.net:"],
  )

  with_server(() => {
    admin = set_up_example(lines.map(line => line[..]), limit: 1)
    paths = [records_path, "/policies/r.net"]
    earlier = paths.map(path => copy admin.get(path).body)
    expect_over_limit(set_dns_name(admin, "r.net", "relays.example.com"))
    expect paths.map(path => copy admin.get(path).body) == earlier

    expect set_limit(admin, 2).status() == 200
    expect set_dns_name(admin, "r.net", "relays.example.com").status() == 200
    expect admin.get("/domains/example.com").int_at("lookups") == 2
    expect_conflict(set_limit(admin, 1), "limit_too_low")
  })
}

test "a DNS name can make room for a held edit, and then can't be removed" with scenarios {
  with_server(() => {
    admin = set_up_example(["example.com: relays.example.com", "relays.example.com:"], limit: 1)
    held = submit(admin, ["relays.example.com: {hosts(27)}"])
    expect_lookups(held, 202, 1, 2)
    expect set_dns_name(admin, "relays.example.com", "r.net").status() == 200
    path = path_of(held)
    approved = admin.post("{path}/approve", "\{}")
    expect_lookups(approved, 200, 1, 1)

    expect_over_limit(admin.delete("/policies/relays.example.com/dns_name"))
    expect admin.get("/policies/relays.example.com").text_at("dns_name") == "r.net"

    // Its report still goes by the name that the policy had then.
    expect set_limit(admin, 2).status() == 200
    expect admin.delete("/policies/relays.example.com/dns_name").status() == 200
    expect admin.get(records_path).int_at("lookups") == 2
    expect admin.get("{path}/report").body == approved.json_at("report")
  })
}

test "of a DNS name and an edit at once that each fit alone, only one is saved" with scenarios {
  with_server(() => {
    admin = set_up_example(["example.com: r.net", "r.net:"], limit: 1)
    body = draft(admin, ["r.net: {hosts(27)}"])
    replies = at_once(
      () => set_dns_name(admin, "r.net", "relays.example.com"),
      () => admin.post("/edits", body),
    )
    statuses = replies.map(reply => reply.status())
    expect statuses == [200, 202] or statuses == [409, 201]
    expect admin.get(records_path).int_at("lookups") == 1
  })
}

test "of two requests at once for one name, only one gets it" with scenarios {
  naming = ("/policies/relays/dns_name", `{"dns_name":"r.net"}`)
  (rival, status, code) = each(
    (("/policies/spare/dns_name", naming.1), 200, "name_taken"),
    (("/policies/r.net", `{"teams":[]}`), 201, "name_taken"),
    (("/domains/relays", "\{}"), 201, "has_dns_name"),
  )

  with_server(() => {
    admin = log_in("root")
    for name in ["relays", "spare"] { add_policy(admin, name, []) }
    replies = at_once(() => admin.put(naming.0, naming.1), () => admin.put(rival.0, rival.1))
    if replies[0].status() == 200 { return expect_conflict(replies[1], code) }
    expect replies[1].status() == status
    expect_conflict(replies[0], if code == "name_taken" { code } else { "is_domain" })
  })
}

test "giving a DNS name again makes a new version, but no new revision" with scenarios {
  with_server(() => {
    admin = set_up_ops_and_web().admin
    version = admin.get(records_path).int_at("version")
    named = set_dns_name(admin, "relays.example.com", "mta.example.com")
    expect named.status() == 200 and admin.get(records_path).int_at("version") == version + 1
    again = set_dns_name(admin, "relays.example.com", "mta.example.com")
    expect again.status() == 200 and again.body == named.body
    expect admin.get(records_path).int_at("version") == version + 2
  })
}
