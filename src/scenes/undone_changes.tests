// Merges that are refused as `undoes_change`, and similar edits that are accepted.
import json
import server/scenarios { Reply }
import ../main { with_server }
import ./helpers/shared_policy {
  expect_merged, has_rules, loser_of, protect_host, refusal_of, send_late, set_up_shared,
  submit_short,
}
import ./helpers/steps { expect_conflict, override_of, path_of, People }

fn expect_undoes_change(reply: Reply, disputed: Str) {
  expect_conflict(reply, "undoes_change", "a.com")
  expect reply.json_at("disputed") == json.encode([disputed])
}

test "a merge that would undo either side's block is refused" with scenarios {
  (base, accepted, proposed, disputed) = each(
    ("X Y N", "X Y H N", "LOW X Y N", "192.0.2.7"),
    ("X Y N", "LOW X Y N", "X Y H N", "192.0.2.7"),
    ("X Y N H", "LOW X Y N H", "X Y H N", "192.0.2.7"),
  )

  with_server(() => {
    expect_undoes_change(refusal_of(set_up_shared(base), accepted, proposed), disputed)
  })
}

test "a removal that would leave the range permitted by its replacement is refused" with scenarios {
  (base, accepted, proposed, disputed) = each(
    ("N", "LOW", "Q", "192.0.2.64/26"),
    ("N", "LOW", "", "192.0.2.0/25"),
    ("N", "", "LOW", "192.0.2.0/25"),
    ("N END", "LOW END", "HIGH END", "192.0.2.0/24"),
  )

  with_server(() => {
    expect_undoes_change(refusal_of(set_up_shared(base), accepted, proposed), disputed)
  })
}

test "a removal is merged if the other side kept the rule, or replaced it alike" with scenarios {
  (accepted, proposed) = each(("LOW N END", "END"), ("LOW END", "LOW END"))
  with_server(() => expect_merged(set_up_shared("N END"), accepted, proposed, "LOW END"))
}

test "of a block and an allow at once that would undo it, one is refused" with scenarios {
  with_server(() => {
    expect_undoes_change(loser_of(set_up_shared("X Y N"), "X Y H N", "LOW X Y N"), "192.0.2.7")
  })
}

test "an author who has read a block can lift it" with scenarios {
  with_server(() => {
    People { ann, bo, .. } = set_up_shared("X Y N")
    expect submit_short(ann, "X Y H N").status() == 201
    reply = submit_short(bo, "N X Y H")
    expect reply.status() == 201 and reply.json_at("report.domains.0.gained") == `["192.0.2.7"]`
  })
}

test "a grant of other addresses is merged with a block" with scenarios {
  with_server(() => {
    reply = send_late(set_up_shared("X Y N"), "X Y H N", "FAR X Y N")
    expect reply.status() == 201 and reply.json_at("report.domains.0.lost") == "[]"
    expect reply.json_at("report.domains.0.gained") == `["203.0.113.0/24"]`
  })
}

test "removing an allow isn't a block, so another edit's allow may outlast it" with scenarios {
  with_server(() => {
    People { admin, ann, bo } = set_up_shared("N END")
    protect_host(admin)
    held = submit_short(ann, "END")
    expect held.status() == 202
    expect submit_short(bo, "LOW N END").status() == 201

    reply = admin.post("{path_of(held)}/approve", "\{}")
    expect reply.status() == 200 and reply.json_at("report.domains.0.lost") == `["192.0.2.128/25"]`
    expect has_rules(admin, "LOW END")
  })
}

test "a held block that would no longer block stays held, even with an override" with scenarios {
  (base, meanwhile) = each(("X Y N", "LOW X Y N"), ("X Y N H", "LOW X Y N H"))
  with_server(() => {
    People { admin, ann, bo } = set_up_shared(base)
    protect_host(admin)
    held = submit_short(ann, "X Y H N")
    expect held.status() == 202
    accepted = submit_short(bo, meanwhile)
    expect accepted.status() == 201

    path = path_of(held)
    version = admin.get(path_of(accepted)).int_at("accepted_as_version")
    expect_undoes_change(admin.get("{path}/report"), "192.0.2.7")
    for body in ["\{}", override_of(version)] {
      expect_undoes_change(admin.post("{path}/approve", body), "192.0.2.7")
    }

    expect has_rules(admin, meanwhile) and admin.get(path).text_at("status") == "held"
    expect ann.post("{path}/reject", "").status() == 204
  })
}

test "a merge that would shut out what both sides permit is refused, and not held" with scenarios {
  is_protected = each(false, true)
  with_server(() => {
    people = set_up_shared("N X Y Z")
    if is_protected { protect_host(people.admin) }
    expect_undoes_change(refusal_of(people, "N X END Y Z", "X Y Z N"), "192.0.2.0/24")
  })
}
