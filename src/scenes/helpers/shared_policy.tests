// The start and the steps of scenes in which Ann and Bo edit the same policy, which is a.com.
import json
import server/scenarios { Reply, TestClient }
import ../../samples { rules }
import ./steps { add_policy, at_once, draft, join_team, log_in, People }

// A letter or a word in capitals stands for one rule of a.com.
const short_rules: Map<Text, Text> = Map.of_pairs([
  ("H", "-192.0.2.7"),
  ("I", "relays.example.com"),
  ("N", "+192.0.2.0/24"),
  ("Q", "+192.0.2.0/26"),
  ("X", "+198.51.100.1"),
  ("Y", "+198.51.100.2"),
  ("Z", "+198.51.100.3"),
  ("FAR", "+203.0.113.0/24"),
  ("LOW", "+192.0.2.0/25"),
  ("HIGH", "+192.0.2.128/25"),
  ("WIDE", "+192.0.2.0/23"),
  ("END", "-all"),
])

pub fn in_full(short: Str) -> Text { short.words().map(word => copy short_rules[word]).join(" ") }

pub fn short_draft(reader: TestClient, short: Str) -> Text {
  draft(reader, ["a.com: {in_full(short)}"])
}

pub fn submit_short(author: TestClient, short: Str) -> Reply {
  author.post("/edits", short_draft(author, short))
}

pub fn has_rules(reader: TestClient, short: Str) -> Bool {
  reader.get("/policies/a.com").json_at("rules") == json.encode(rules(in_full(short)))
}

// Ann and Bo are in a.com's team, and it starts with the rules `base`. The relays have none.
pub fn set_up_shared(base: Str) -> People {
  admin = log_in("root")
  (ann, bo) = (join_team(admin, "ann", "red"), join_team(admin, "bo", "red"))
  for name in ["a.com", "relays.example.com"] { add_policy(admin, name, ["red"]) }
  expect admin.put("/domains/a.com", "\{}").status() == 201
  expect submit_short(admin, base).status() == 201
  People { admin, ann, bo }
}

pub fn protect_host(admin: TestClient) {
  expect admin.put("/domains/a.com/protected/host", `{"range":"192.0.2.7"}`).status() == 200
}

// Bo drafts `proposed`, Ann has `accepted` saved, and then Bo sends his draft. Returns his reply,
// having checked that a preview foretold it.
pub fn send_late(people: People, accepted: Str, proposed: Str) -> Reply {
  People { ann, bo, .. } = people
  late = short_draft(bo, proposed)
  expect submit_short(ann, accepted).status() == 201
  (previewed, reply) = (bo.post("/previews", late), bo.post("/edits", late))
  if reply.status() == 409 {
    expect previewed.status() == 409 and previewed.body == reply.body
  } else {
    expect previewed.body == reply.json_at("report")
  }

  reply
}

pub fn expect_merged(people: People, accepted: Str, proposed: Str, both: Str) {
  expect send_late(people, accepted, proposed).status() == 201 and has_rules(people.bo, both)
}

// Returns the reply to Bo's late edit, having checked that it was neither applied nor held.
pub fn refusal_of(people: People, accepted: Str, proposed: Str) -> Reply {
  reply = send_late(people, accepted, proposed)
  expect has_rules(people.bo, accepted) and people.bo.get("/edits").int_at("edits.size") == 2
  reply
}

// Ann and Bo send their lists at once, and one of those is saved. Returns the other's reply.
pub fn loser_of(people: People, anns: Str, bos: Str) -> Reply {
  People { ann, bo, .. } = people
  drafts = (short_draft(ann, anns), short_draft(bo, bos))
  replies = at_once(() => ann.post("/edits", drafts.0), () => bo.post("/edits", drafts.1))
  winner = replies.find_where(reply => reply.status() == 201) else panic("both were refused")
  expect has_rules(ann, [anns, bos][winner])
  replies[1 - winner]
}
