// The order of a merge's rules, and the refusals for it: `order_matters`, `moved_and_removed` and
// `moves_clash`.
import server/scenarios { Reply, TestClient }
import ../main { with_server }
import ./helpers/shared_policy {
  expect_merged, has_rules, in_full, loser_of, protect_host, refusal_of, set_up_shared, short_draft,
  submit_short,
}
import ./helpers/steps { draft, expect_conflict, override_of, path_of, People, submit }
import ./helpers/two_teams { permitted, set_up_two_teams }

fn fill_relays(author: TestClient) {
  expect submit(author, ["relays.example.com: {in_full("N")}"]).status() == 201
}

fn denies_host(reader: TestClient) -> Bool {
  reader.get("/domains/a.com/check?address=192.0.2.7").json_at("is_permitted") == "false"
}

fn expect_moves_clash(reply: Reply) { expect_conflict(reply, "moves_clash", "a.com") }

test "edits of the same revision are merged, unless their order matters" with scenarios {
  with_server(() => {
    People { ann, bo, .. } = set_up_two_teams()
    harmless = draft(bo, ["a.com: red blue +10.0.2.0/24 -all"])
    clashing = draft(bo, ["a.com: red blue -10.0.1.7 -all"])
    expect submit(ann, ["a.com: red blue +10.0.1.0/24 -all"]).status() == 201
    expect bo.post("/edits", harmless).json_at("report.domains.0.gained") == `["10.0.2.0/24"]`

    refused = bo.post("/edits", clashing)
    expect refused.status() == 409 and refused.json_at("disputed") == `["10.0.1.7"]`
    expect permitted(bo) == `["10.0.0.0-10.0.2.255"]`
  })
}

test "a block made by moving a deny up is refused if another edit has removed the deny"
    with scenarios {
  with_server(() => {
    refused = refusal_of(set_up_shared("N H"), "N", "H N")
    expect_conflict(refused, "moved_and_removed")
    expect refused.json_at("rule") == `{"deny":"192.0.2.7"}`
  })
}

test "a new allow may land on either side of another edit's new deny" with scenarios {
  (base, accepted, proposed, both) = each(
    ("X", "N X", "X END", "N X END"),
    ("X", "N X", "X H", "N X H"),
    ("X END", "H X END", "X N END", "H X N END"),
  )

  with_server(() => expect_merged(set_up_shared(base), accepted, proposed, both))
}

test "a deny that both sides put ahead of an include stays there" with scenarios {
  starts_filled = each(false, true)
  with_server(() => {
    people = set_up_shared("I X H END")
    if starts_filled { fill_relays(people.ann) }
    expect_merged(people, "H I END", "H I X END", "H I END")

    fill_relays(people.ann)
    expect denies_host(people.ann)
  })
}

test "a resent edit doesn't reverse the order that it made" with scenarios {
  with_server(() => {
    People { ann, bo, .. } = set_up_shared("I X H END")
    moving = short_draft(bo, "H I X END")
    expect bo.post("/edits", moving).status() == 201
    expect submit_short(ann, "H I END").status() == 201
    expect bo.post("/edits", moving).status() == 201 and has_rules(bo, "H I END")
  })
}

test "two edits that move a rule in opposite directions clash" with scenarios {
  (base, accepted, proposed) = each(
    ("H N X END", "N H X END", "H X N END"),
    ("H N X END", "H X N END", "N H X END"),
    ("I H X END", "H I X END", "I X H END"),
    ("H X Y N", "X Y H N", "H N X Y"),
    ("N X Y Z END", "N X END Y Z", "X Y Z N END"),
  )

  with_server(() => {
    people = set_up_shared(base)
    expect_moves_clash(refusal_of(people, accepted, proposed))

    // Having read Ann's list, Bo can still have his own.
    expect submit_short(people.bo, proposed).status() == 201 and has_rules(people.bo, proposed)
  })
}

test "of two opposite moves at once, one is refused" with scenarios {
  with_server(() => {
    expect_moves_clash(loser_of(set_up_shared("H N X END"), "N H X END", "H X N END"))
  })
}

test "a held move that now clashes stays held, even with an override" with scenarios {
  with_server(() => {
    People { admin, ann, bo } = set_up_shared("N H X END")
    protect_host(admin)
    held = submit_short(ann, "H N X END")
    expect held.status() == 202
    expect submit_short(bo, "N X H END").status() == 201

    path = path_of(held)
    version = admin.get("/policies/a.com").int_at("revision")
    expect_moves_clash(admin.get("{path}/report"))
    for body in ["\{}", override_of(version)] {
      expect_moves_clash(admin.post("{path}/approve", body))
    }

    expect has_rules(admin, "N X H END") and admin.get(path).text_at("status") == "held"
  })
}

test "moves that fit in one list are all kept" with scenarios {
  (base, accepted, proposed, both) = each(
    ("X Y Z N", "Y X Z N", "X Y N Z", "Y X N Z"),
    ("X Y Z N END", "Y Z X N END", "Y Z N X END", "Y Z N X END"),
  )

  with_server(() => expect_merged(set_up_shared(base), accepted, proposed, both))
}

test "a new include stays behind the deny that it was added behind" with scenarios {
  (accepted, proposed) = each(("H I X END", "X H END"), ("X H END", "H I X END"))
  with_server(() => {
    people = set_up_shared("H X END")
    expect_merged(people, accepted, proposed, "X H I END")

    fill_relays(people.ann)
    expect denies_host(people.ann)
  })
}

test "a new deny stays ahead of an allow that the other edit moves up" with scenarios {
  (accepted, proposed) = each(("X Y H N", "N X Y"), ("N X Y", "X Y H N"))
  with_server(() => {
    people = set_up_shared("X Y N")
    expect_merged(people, accepted, proposed, "H N X Y")
    expect denies_host(people.bo)
  })
}
