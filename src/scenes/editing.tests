// Sending an edit, and reading what it did.
import server/scenarios
import ../main { with_server }
import ../samples { hosts }
import ./helpers/ops_and_web { OpsAndWeb, set_up_ops_and_web }
import ./helpers/steps { add_policy, draft, expect_forbidden, path_of, People, submit }
import ./helpers/two_teams { permitted, set_up_two_teams }

test "an edit is applied, and its reply says what each domain gained and lost" with scenarios {
  with_server(() => {
    ann = set_up_two_teams().ann
    reply = submit(ann, ["red: +2001:db8::/32"])
    expect reply.status() == 201 and reply.text_at("status") == "accepted"
    expect reply.json_at("report.domains.0.gained") == `["2001:db8::/32"]`
    expect reply.json_at("report.domains.0.lost") == `["10.0.0.16-10.0.0.255"]`
    expect permitted(ann) == `["10.0.0.0/28","2001:db8::/32"]`
    expect ann.get(path_of(reply)).text_at("author") == "ann"
    expect ann.get("/domains/a.com/check?address=::ffff:10.0.0.1").text_at("chain.1.policy")
      == "blue"
  })
}

test "a team can't edit another's policy, even alongside its own" with scenarios {
  with_server(() => {
    ann = set_up_two_teams().ann
    expect submit(ann, ["red: +all", "blue: +all"]).status() == 403
    expect permitted(ann) == `["10.0.0.0/24"]`
  })
}

test "two edits that together make a loop" with scenarios {
  with_server(() => {
    People { ann, bo, .. } = set_up_two_teams()
    expect submit(ann, ["red: blue"]).status() == 201
    refused = submit(bo, ["blue: red"])
    expect refused.status() == 409 and refused.json_at("chain") == `["red","blue","red"]`
  })
}

test "an edit that makes no sense is refused" with scenarios {
  with_server(() => {
    ann = set_up_two_teams().ann
    expect submit(ann, ["red: nowhere"]).text_at("error") == "unknown_policy"
    for (change, status) in [
      (`{"policy":"red","base_revision":-1,"rules":[]}`, 409),
      (`{"policy":"nowhere","base_revision":1,"rules":[]}`, 404),
      (`{"policy":"red","base_revision":1,"rules":[{"allow":"10.0.0.1/8"}]}`, 400),
      (`{"policy":"red","base_revision":1,"rules":[{"allow":"::1"},{"allow":"::1/128"}]}`, 400),
      (
        `{"policy":"red","base_revision":1,"rules":[]},{"policy":"red","base_revision":1,"rules":[]}`,
        400,
      ),
      ("", 400),
    ] {
      expect ann.post("/edits", "\{\"changes\":[{change}]}").status() == status
    }
  })
}

test "an edit's report is the same beforehand, in its reply and long afterward" with scenarios {
  with_server(() => {
    People { admin, ann, .. } = set_up_two_teams()
    previewed = ann.post("/previews", draft(ann, ["red: +10.0.1.0/24"]))
    expect permitted(ann) == `["10.0.0.0/24"]`
    reply = submit(ann, ["red: +10.0.1.0/24"])
    expect reply.json_at("report") == previewed.body

    expect submit(ann, ["red: +all"]).status() == 201
    expect admin.put("/domains/red", "\{}").status() == 201
    expect admin.put("/domains/a.com/protected/late", `{"range":"10.0.0.99"}`).status() == 200
    expect ann.get("{path_of(reply)}/report").body == previewed.body
  })
}

test "what a domain permits takes in the denies of the policies that it includes" with scenarios {
  with_server(() => {
    ann = set_up_two_teams().ann
    expect submit(ann, ["red: -10.0.0.0/25 spare", "spare: -10.0.0.255 +10.0.0.0/24"]).status()
      == 201
    expect permitted(ann) == `["10.0.0.0/28","10.0.0.128-10.0.0.254"]`
    for (host, expected) in [(15, true), (16, false), (254, true), (255, false)] {
      expect ann.get("/domains/a.com/check?address=10.0.0.{host}").json_at("is_permitted")
        == "{expected}"
    }
  })
}

test "whatever fails, an edit is applied whole and once, and kept if it was acknowledged"
    with scenarios {
  with_server(() => {
    People { admin, .. } = set_up_two_teams()
    body = draft(admin, ["red: +10.0.0.8/30", "blue: +::1"])
    client = admin.with_header("idempotency-key", "k")
    reply = simulate(() => client.post("/edits", body))

    is_applied = permitted(admin) == `["10.0.0.8/30","::1"]`
    expect is_applied or (permitted(admin) == `["10.0.0.0/24"]` and reply.end is not :status(201))
    expect admin.get("/edits").int_at("edits.size") == if is_applied { 2 } else { 1 }

    // A client that got no reply can't tell if its edit was saved, so it tries again.
    expect client.post("/edits", body).json_at("report.domains.0.gained") == `["::1"]`
    expect admin.get("/edits").int_at("edits.size") == 2
  })
}

test "any team may preview an edit that it couldn't make" with scenarios {
  with_server(() => {
    OpsAndWeb { bo, cy, .. } = set_up_ops_and_web()
    body = draft(bo, ["relays.example.com:"])
    expect_forbidden(bo.post("/edits", body), "not_your_policy")
    previewed = bo.post("/previews", body)
    expect previewed.status() == 200 and previewed.json_at("cut_off") == `["example.com"]`
    expect_forbidden(cy.post("/previews", body), "no_team")
    expect bo.get("/edits").int_at("edits.size") == 1
  })
}

test "a policy can't be given over 100 rules by a merge, or over 30 lookups" with scenarios {
  with_server(() => {
    OpsAndWeb { admin, ann, .. } = set_up_ops_and_web()
    add_policy(admin, "draft", ["ops"])
    too_many = draft(ann, ["draft: {hosts(51, "10.0.0")}"])
    just_enough = draft(ann, ["draft: {hosts(50, "10.0.0")}"])
    expect submit(ann, ["draft: {hosts(50)}"]).status() == 201
    too_long = ann.post("/edits", too_many)
    expect too_long.status() == 409
    expect too_long.body
      == `{"error":"too_many_rules","message":"the merged policy would have over 100 rules",`
        + `"policy":"draft"}`
    expect ann.post("/edits", just_enough).status() == 201
    expect ann.get("/policies/draft").int_at("rules.size") == 100

    empty = List.filled_by(31, i => "empty{i}")
    for name in empty { add_policy(admin, name, []) }
    too_costly = submit(ann, ["draft: {empty.join(" ")}"])
    expect too_costly.status() == 409
    expect too_costly.body
      == `{"error":"too_many_lookups","message":"no policy may need over 30 lookups",`
        + `"policy":"draft"}`
    expect submit(ann, ["draft: {empty[..30].join(" ")}"]).status() == 201
  })
}

test "edits are listed in pages with their comments, newest first, and policies by name"
    with scenarios {
  with_server(() => {
    ann = set_up_ops_and_web().ann
    oldest = ann.get("/edits").json_at("edits")
    for (comment, status) in [("c".repeat(2_001), 400), ("one", 201), ("two", 201)] {
      unchanged = draft(ann, ["relays.example.com: +192.0.2.0/24"], comment)
      expect ann.post("/edits", unchanged).status() == status
    }

    newest = ann.get("/edits?limit=2")
    expect newest.int_at("edits.size") == 2
    expect newest.text_at("edits.0.comment") == "two" and newest.text_at("edits.1.comment") == "one"
    expect ann.get("/edits?limit=2&from={newest.text_at("next")}").json_at("edits") == oldest
    for limit in [0, 201] { expect ann.get("/edits?limit={limit}").status() == 400 }

    first = ann.get("/policies?limit=1")
    expect first.int_at("policies.size") == 1 and first.text_at("policies.0.name") == "example.com"
    expect ann.get("/policies?limit=1&from={first.text_at("next")}").body
      == `{"policies":[{"name":"relays.example.com","teams":["ops"],"is_domain":false}]}`
  })
}
