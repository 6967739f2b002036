// Edits that are held, and then approved, overridden or rejected.
import json
import server/scenarios { Reply }
import ../main { with_server }
import ../samples { hosts, rules }
import ./helpers/ops_and_web { empty_relays, OpsAndWeb, set_up_ops_and_web }
import ./helpers/shared_policy { in_full, protect_host, send_late, set_up_shared, submit_short }
import ./helpers/steps {
  at_once, draft, expect_conflict, expect_forbidden, override_of, overriding, path_of, People,
  submit,
}
import ./helpers/two_teams { permitted, set_up_two_teams }

// Bo stops permitting the protected sender, and then Ann tries to. Returns the path of her edit.
fn hold_cut_off(people: People) -> Text {
  expect submit(people.bo, ["blue:"]).status() == 201
  reply = submit(people.ann, ["red: +10.0.1.0/24"])
  expect reply.status() == 202
  path_of(reply)
}

test "of two edits at once that are each harmless alone, one is held" with scenarios {
  (lines, reason) = each(
    (["red:", "blue:"], "report.cut_off"),
    (["red: spare +10.0.0.0/24", "blue: spare +10.0.0.0/28"], "report.over_limit"),
    (["red: +10.0.0.0/24 {hosts(30)}", "blue: +10.0.0.0/28 {hosts(30)}"], "report.over_limit"),
  )

  with_server(() => {
    People { ann, bo, .. } = set_up_two_teams()
    (anns, bos) = (draft(ann, [lines[0]]), draft(bo, [lines[1]]))
    replies = at_once(() => ann.post("/edits", anns), () => bo.post("/edits", bos))
    expect replies.map(reply => reply.status()).sorted() == [201, 202]
    expect replies.count(reply => reply.json_at(reason) == `["a.com"]`) == 1

    domain = ann.get("/domains/a.com")
    expect domain.int_at("lookups") <= 3
      and domain.json_at("protected_senders.0.is_permitted") == "true"
  })
}

test "a held edit changes nothing, and the administrator is shown its chain" with scenarios {
  with_server(() => {
    people = set_up_two_teams()
    (path, admin) = (hold_cut_off(people), people.admin)
    expect permitted(admin) == `["10.0.0.0/24"]`
    held = admin.get("/edits?status=held")
    expect held.int_at("edits.size") == 1 and path.ends_with(held.text_at("edits.0.id"))
    expect admin.get("/edits").int_at("edits.size") == 3
    expect admin.get("/edits").text_at("edits.0.status") == "held"
    expect admin.get("{path}/report").json_at("domains.0.cut_off")
      == `[{"sender":"billing","lost":["10.0.0.8/30"],"first_lost":"10.0.0.8","chain":[`
        + `{"policy":"a.com","rule":{"include":"red"}},{"policy":"red","rule":{"allow":"10.0.0.0/24"}}`
        + `],"cause":"rule_removed"}]`
  })
}

test "only an administrator's override cuts off a protected sender" with scenarios {
  with_server(() => {
    people = set_up_two_teams()
    (path, admin) = (hold_cut_off(people), people.admin)
    consent = overriding(admin, path)
    expect submit(admin, ["red:"]).status() == 202
    expect people.ann.post("{path}/approve", consent).status() == 403
    expect admin.post("{path}/approve", "\{}").text_at("error") == "needs_override"
    expect permitted(admin) == `["10.0.0.0/24"]`

    expect admin.post("{path}/approve", consent).text_at("status") == "accepted"
    expect permitted(admin) == `["10.0.1.0/24"]`
    expect admin.get(path).text_at("closed.by") == "root"
    expect admin.get(path).text_at("closed.override_reason") == "retired"
    expect admin.get("{path}/report").json_at("cut_off") == `["a.com"]`
    expect admin.post("{path}/approve", consent).text_at("error") == "not_held"
  })
}

test "an override doesn't cover a sender that the administrator wasn't shown" with scenarios {
  with_server(() => {
    people = set_up_two_teams()
    (path, admin) = (hold_cut_off(people), people.admin)
    consent = overriding(admin, path)
    expect admin.put("/domains/a.com/protected/alerts", `{"range":"10.0.0.99"}`).status() == 200
    refused = admin.post("{path}/approve", consent)
    expect refused.text_at("error") == "stale_override"
    expect refused.text_at("report.domains.0.cut_off.1.sender") == "alerts"
    expect refused.json_at("report") == admin.get("{path}/report").body
  })
}

test "a held edit needs no override once the sender is permitted another way" with scenarios {
  with_server(() => {
    people = set_up_two_teams()
    (path, admin) = (hold_cut_off(people), people.admin)
    expect submit(people.ann, ["red: +10.0.0.8/30 +10.0.0.0/24"]).status() == 201
    expect admin.post("{path}/approve", "\{}").status() == 200
    expect permitted(admin) == `["10.0.0.8/30","10.0.1.0/24"]`
    expect not admin.get(path).contains("override_reason")
  })
}

test "an edit over the lookup limit waits for room, and can't be overridden" with scenarios {
  with_server(() => {
    People { admin, ann, bo } = set_up_two_teams()
    expect submit(bo, ["blue: spare"]).status() == 201
    path = path_of(submit(ann, ["red: spare +10.0.0.0/24"]))
    expect admin.get("{path}/report").text_at("domains.0.over_limit.chain.1.policy") == "red"
    expect admin.post("{path}/approve", overriding(admin, path)).text_at("error") == "over_limit"
    expect admin.put("/domains/a.com", `{"lookup_limit":4}`).status() == 200
    expect admin.post("{path}/approve", "\{}").int_at("report.domains.0.lookups_after") == 4
  })
}

test "a held edit isn't approved if it would now make a loop" with scenarios {
  with_server(() => {
    People { admin, ann, bo } = set_up_two_teams()
    expect submit(bo, ["blue:"]).status() == 201
    path = path_of(submit(ann, ["red: blue"]))
    expect submit(bo, ["blue: red"]).status() == 201
    expect admin.get("{path}/report").text_at("error") == "inclusion_loop"
    expect admin.post("{path}/approve", "\{}").text_at("error") == "inclusion_loop"
  })
}

test "a held edit isn't approved once its author has left the team" with scenarios {
  with_server(() => {
    people = set_up_two_teams()
    (path, admin) = (hold_cut_off(people), people.admin)
    expect admin.delete("/teams/red/members/ann").status() == 204
    expect admin.post("{path}/approve", overriding(admin, path)).text_at("error")
      == "author_lost_access"
    expect admin.post("{path}/reject", "").status() == 204
  })
}

test "a held edit isn't approved if its author has lost just one of its policies" with scenarios {
  with_server(() => {
    People { admin, ann, bo } = set_up_two_teams()
    expect submit(bo, ["blue:"]).status() == 201
    path = path_of(submit(ann, ["red:", "spare: +::1"]))
    expect admin.put("/policies/spare", `{"teams":["blue"]}`).status() == 200
    expect admin.post("{path}/approve", overriding(admin, path)).text_at("error")
      == "author_lost_access"
  })
}

test "a held edit of several policies is approved whole" with scenarios {
  with_server(() => {
    admin = set_up_two_teams().admin
    held = submit(admin, ["red: +::1", "blue: +::2"])
    expect held.status() == 202
    path = path_of(held)
    expect admin.post("{path}/approve", overriding(admin, path)).json_at("report")
      == held.json_at("report")
    expect permitted(admin) == `["::1-::2"]`
  })
}

test "a report's later pages can be read before, while and after it's held" with scenarios {
  with_server(() => {
    People { admin, ann, bo } = set_up_two_teams()
    expect admin.put("/domains/red", "\{}").status() == 201
    expect submit(bo, ["blue:"]).status() == 201
    body = draft(ann, ["red:"])
    first = ann.post("/previews?limit=1", body)
    expect first.int_at("domains.size") == 1 and first.text_at("next") == "red"
    second = ann.post("/previews?from=red", body)
    expect second.text_at("domains.0.name") == "red" and second.json_at("cut_off") == `["a.com"]`

    path = path_of(ann.post("/edits", body))
    expect admin.get("{path}/report?from=red").body == second.body
    expect admin.post("{path}/approve", overriding(admin, path)).status() == 200
    expect admin.get("{path}/report?from=red").body == second.body
  })
}

test "an author has at most 100 held edits, and can withdraw one" with scenarios {
  with_server(() => {
    people = set_up_two_teams()
    (path, ann) = (hold_cut_off(people), people.ann)
    body = draft(ann, ["red:"])
    for _ in 1..100 { expect ann.post("/edits", body).status() == 202 }
    expect ann.post("/edits", body).text_at("error") == "too_many_held"
    expect people.bo.post("{path}/reject", "").status() == 403
    expect ann.post("{path}/reject", "").status() == 204
    expect people.admin.post("{path}/approve", "\{}").text_at("error") == "not_held"
    expect ann.post("/edits", body).status() == 202
  })
}

test "an approval and a withdrawal at once don't both succeed" with scenarios {
  with_server(() => {
    people = set_up_two_teams()
    (path, admin) = (hold_cut_off(people), people.admin)
    consent = overriding(admin, path)
    replies = at_once(
      () => admin.post("{path}/approve", consent),
      () => people.ann.post("{path}/reject", ""),
    )

    statuses = replies.map(reply => reply.status())
    expect statuses == [200, 409] or statuses == [409, 204]
    expect permitted(admin)
      == if statuses[0] == 200 { `["10.0.1.0/24"]` } else { `["10.0.0.0/24"]` }
  })
}

test "only its author withdraws an edit, which is then listed as rejected" with scenarios {
  with_server(() => {
    OpsAndWeb { ann, bo, cy, .. } = set_up_ops_and_web()
    held = empty_relays(ann)
    expect held.status() == 202
    path = path_of(held)
    expect_forbidden(bo.post("{path}/reject", ""), "not_your_edit")
    expect_forbidden(cy.post("{path}/reject", ""), "no_team")
    expect ann.post("{path}/reject", "").status() == 204
    expect_conflict(ann.post("{path}/reject", ""), "not_held")

    shown = ann.get(path)
    expect shown.text_at("status") == "rejected" and shown.text_at("closed.by") == "ann"
    expect_conflict(ann.get("{path}/report"), "rejected")
    listed = ann.get("/edits?status=rejected")
    expect listed.int_at("edits.size") == 1 and listed.text_at("edits.0.id") == held.text_at("id")
    expect ann.get("/edits?status=held").int_at("edits.size") == 0
    expect ann.get("/edits?status=lost").status() == 400
  })
}

test "an override needs a reason and the latest version, and leaves its sender protected"
    with scenarios {
  with_server(() => {
    OpsAndWeb { admin, ann, .. } = set_up_ops_and_web()
    held = empty_relays(ann)
    (approval, version) = ("{path_of(held)}/approve", held.int_at("report.version"))
    for reason in ["  ", "r".repeat(2_001)] {
      expect admin.post(approval, override_of(version, reason)).status() == 400
    }

    // An edit that changes nothing makes a new version, but no new revision.
    revision = ann.get("/policies/example.com").int_at("revision")
    unchanged = submit(ann, ["example.com: relays.example.com -all"])
    expect unchanged.status() == 201 and unchanged.json_at("report.domains") == "[]"
    expect ann.get("/policies/example.com").int_at("revision") == revision
    expect_conflict(admin.post(approval, override_of(version)), "stale_override")
    expect admin.post(approval, override_of(version + 1, "r".repeat(2_000))).status() == 200

    expect ann.get("/domains/example.com").json_at("protected_senders")
      == `[{"name":"billing","range":"192.0.2.8/30","is_permitted":false}]`
    expect submit(ann, ["relays.example.com: +192.0.2.0/24"]).status() == 201
    expect empty_relays(ann).status() == 202
  })
}

// The edit is held for the protected host, whose chain is that one rule of a.com.
fn expect_held_for(reply: Reply, short: Str, cause: Str) {
  expect reply.status() == 202
  loss = "report.domains.0.cut_off.0"
  expect reply.text_at("{loss}.cause") == cause and reply.int_at("{loss}.chain.size") == 1
  expect reply.json_at("{loss}.chain.0.rule") == json.encode(rules(in_full(short))[0])
}

test "if each side removes the allow that the other relied on, the loss is held" with scenarios {
  with_server(() => {
    people = set_up_shared("LOW N END")
    protect_host(people.admin)
    expect_held_for(send_late(people, "N END", "LOW END"), "N", "rule_removed")
  })
}

test "a chain ends at a new deny if that's what cuts the sender off" with scenarios {
  (sent, blamed, cause) = each(
    ("H WIDE END", "H", "denied_first"),
    ("END", "N", "rule_removed"),
    ("H END", "N", "rule_removed"),
  )

  with_server(() => {
    People { admin, ann, .. } = set_up_shared("N END")
    protect_host(admin)
    expect_held_for(submit_short(ann, sent), blamed, cause)
  })
}
