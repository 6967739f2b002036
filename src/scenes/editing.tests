// Sending an edit, and reading what it did.
import server/scenarios
import ../main { with_server }
import ./helpers/steps { draft, path_of, People, submit }
import ./helpers/two_teams { permitted, set_up_two_teams }

test "an edit is applied, and its reply says what each domain gained and lost" with scenarios {
  with_server(() => {
    ann = set_up_two_teams().ann
    reply = submit(ann, ["red: +2001:db8::/32"])
    expect reply.status() == 201 and reply.text_at("status") == "accepted"
    expect reply.json_at("report.domains.0.gained") == `["2001:db8::/32"]`
    expect reply.json_at("report.domains.0.lost") == `["10.0.0.16-10.0.0.255"]`
    expect permitted(ann) == `["10.0.0.0/28","2001:db8::/32"]`
    expect ann.get(path_of(reply)).text_at("author") == "ann"
    expect ann.get("/domains/a.com/check?address=::ffff:10.0.0.1").text_at("chain.1.policy")
      == "blue"
  })
}

test "a team can't edit another's policy, even alongside its own" with scenarios {
  with_server(() => {
    ann = set_up_two_teams().ann
    expect submit(ann, ["red: +all", "blue: +all"]).status() == 403
    expect permitted(ann) == `["10.0.0.0/24"]`
  })
}

test "two edits that together make a loop" with scenarios {
  with_server(() => {
    People { ann, bo, .. } = set_up_two_teams()
    expect submit(ann, ["red: blue"]).status() == 201
    refused = submit(bo, ["blue: red"])
    expect refused.status() == 409 and refused.json_at("chain") == `["red","blue","red"]`
  })
}

test "an edit that makes no sense is refused" with scenarios {
  with_server(() => {
    ann = set_up_two_teams().ann
    expect submit(ann, ["red: nowhere"]).text_at("error") == "unknown_policy"
    for (change, status) in [
      (`{"policy":"red","base_revision":-1,"rules":[]}`, 409),
      (`{"policy":"nowhere","base_revision":1,"rules":[]}`, 404),
      (`{"policy":"red","base_revision":1,"rules":[{"allow":"10.0.0.1/8"}]}`, 400),
      (`{"policy":"red","base_revision":1,"rules":[{"allow":"::1"},{"allow":"::1/128"}]}`, 400),
      (
        `{"policy":"red","base_revision":1,"rules":[]},{"policy":"red","base_revision":1,"rules":[]}`,
        400,
      ),
      ("", 400),
    ] {
      expect ann.post("/edits", "\{\"changes\":[{change}]}").status() == status
    }
  })
}

test "an edit's report is the same beforehand, in its reply and long afterward" with scenarios {
  with_server(() => {
    People { admin, ann, .. } = set_up_two_teams()
    previewed = ann.post("/previews", draft(ann, ["red: +10.0.1.0/24"]))
    expect permitted(ann) == `["10.0.0.0/24"]`
    reply = submit(ann, ["red: +10.0.1.0/24"])
    expect reply.json_at("report") == previewed.body

    expect submit(ann, ["red: +all"]).status() == 201
    expect admin.put("/domains/red", "\{}").status() == 201
    expect admin.put("/domains/a.com/protected/late", `{"range":"10.0.0.99"}`).status() == 200
    expect ann.get("{path_of(reply)}/report").body == previewed.body
  })
}

test "what a domain permits takes in the denies of the policies that it includes" with scenarios {
  with_server(() => {
    ann = set_up_two_teams().ann
    expect submit(ann, ["red: -10.0.0.0/25 spare", "spare: -10.0.0.255 +10.0.0.0/24"]).status()
      == 201
    expect permitted(ann) == `["10.0.0.0/28","10.0.0.128-10.0.0.254"]`
    for (host, expected) in [(15, true), (16, false), (254, true), (255, false)] {
      expect ann.get("/domains/a.com/check?address=10.0.0.{host}").json_at("is_permitted")
        == "{expected}"
    }
  })
}

test "whatever fails, an edit is applied whole and once, and kept if it was acknowledged"
    with scenarios {
  with_server(() => {
    People { admin, .. } = set_up_two_teams()
    body = draft(admin, ["red: +10.0.0.8/30", "blue: +::1"])
    client = admin.with_header("idempotency-key", "k")
    reply = simulate(() => client.post("/edits", body))

    is_applied = permitted(admin) == `["10.0.0.8/30","::1"]`
    expect is_applied or (permitted(admin) == `["10.0.0.0/24"]` and reply.end is not :status(201))
    expect admin.get("/edits").int_at("edits.size") == if is_applied { 2 } else { 1 }

    // A client that got no reply can't tell if its edit was saved, so it tries again.
    expect client.post("/edits", body).json_at("report.domains.0.gained") == `["::1"]`
    expect admin.get("/edits").int_at("edits.size") == 2
  })
}
