// Edits that are sent again, with or without a key, and those that are refused as `taken_back`.
import server/scenarios { Reply }
import ../main { with_server }
import ./helpers/ops_and_web { OpsAndWeb, set_up_ops_and_web }
import ./helpers/shared_policy { has_rules, protect_host, set_up_shared, short_draft, submit_short }
import ./helpers/steps { at_once, draft, expect_conflict, override_of, path_of, People }

fn expect_taken_back(reply: Reply, rule: Str) {
  expect_conflict(reply, "taken_back", "a.com")
  expect reply.json_at("rule") == rule
}

test "a resent edit doesn't bring back an allow that has been removed since" with scenarios {
  with_server(() => {
    People { ann, bo, .. } = set_up_shared("X")
    (adding, unrelated) = (short_draft(ann, "X N"), short_draft(ann, "Y X"))
    expect ann.post("/edits", adding).status() == 201
    expect submit_short(bo, "X").status() == 201
    for path in ["/edits", "/previews"] {
      expect_taken_back(ann.post(path, adding), `{"allow":"192.0.2.0/24"}`)
    }

    scenarios.kill()
    scenarios.start([])
    expect_taken_back(ann.post("/edits", adding), `{"allow":"192.0.2.0/24"}`)
    expect has_rules(ann, "X") and ann.get("/edits").int_at("edits.size") == 3

    // She can still make another change from that base, or the same one having read the removal.
    expect ann.post("/edits", unrelated).status() == 201
    expect submit_short(ann, "Y X N").status() == 201
    expect has_rules(ann, "Y X N")
  })
}

test "a resent edit doesn't remove a deny that has been restored since" with scenarios {
  with_server(() => {
    People { ann, bo, .. } = set_up_shared("H N")
    removing = short_draft(ann, "N")
    expect ann.post("/edits", removing).status() == 201
    expect submit_short(bo, "H N").status() == 201
    expect_taken_back(ann.post("/edits", removing), `{"deny":"192.0.2.7"}`)
    expect has_rules(ann, "H N")
  })
}

test "a retry with its key gets the first reply, even once the edit is taken back" with scenarios {
  with_server(() => {
    People { ann, bo, .. } = set_up_shared("X")
    (client, adding) = (ann.with_header("idempotency-key", "k"), short_draft(ann, "X N"))
    first = client.post("/edits", adding)
    expect submit_short(bo, "X").status() == 201
    retried = client.post("/edits", adding)
    expect retried.status() == 201 and retried.body == first.body
    expect has_rules(ann, "X")
  })
}

test "a reversal stands if the edit is resent at the same time" with scenarios {
  with_server(() => {
    People { ann, bo, .. } = set_up_shared("X")
    adding = short_draft(ann, "X N")
    expect ann.post("/edits", adding).status() == 201
    reversing = short_draft(bo, "X")
    replies = at_once(() => ann.post("/edits", adding), () => bo.post("/edits", reversing))
    if replies[0].status() != 201 { expect_taken_back(replies[0], `{"allow":"192.0.2.0/24"}`) }
    expect replies[1].status() == 201 and has_rules(bo, "X")
  })
}

test "a held removal that has been made and reversed stays held, even with an override"
    with scenarios {
  with_server(() => {
    People { admin, ann, bo } = set_up_shared("N END")
    protect_host(admin)
    removing = short_draft(ann, "END")
    held = ann.post("/edits", removing)
    expect held.status() == 202
    for short in ["LOW END", "N END"] { expect submit_short(bo, short).status() == 201 }

    path = path_of(held)
    version = admin.get("/policies/a.com").int_at("revision")
    for reply in [
      ann.post("/edits", removing),
      admin.get("{path}/report"),
      admin.post("{path}/approve", "\{}"),
      admin.post("{path}/approve", override_of(version)),
    ] {
      expect_taken_back(reply, `{"allow":"192.0.2.0/24"}`)
    }

    expect has_rules(admin, "N END") and admin.get("/edits?status=held").int_at("edits.size") == 1
    expect ann.post("{path}/reject", "").status() == 204
  })
}

test "a retry with its key gets `already_done` once its author has left any team" with scenarios {
  with_server(() => {
    OpsAndWeb { admin, ann, .. } = set_up_ops_and_web()
    expect admin.put("/teams/web/members/ann", "").status() == 204
    client = ann.with_header("idempotency-key", "k")
    body = draft(ann, ["relays.example.com: +192.0.2.0/24 +198.51.100.1"])
    (first, retried) = (client.post("/edits", body), client.post("/edits", body))
    expect first.status() == 201 and retried.status() == 201 and retried.body == first.body

    expect admin.delete("/teams/web/members/ann").status() == 204
    expect_conflict(client.post("/edits", body), "already_done")
    listed = ann.get("/edits")
    expect listed.int_at("edits.size") == 2 and listed.text_at("edits.0.id") == first.text_at("id")
  })
}
