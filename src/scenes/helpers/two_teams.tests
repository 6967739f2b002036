// The start of scenes in which two teams look after different parts of one domain.
import server/scenarios { TestClient }
import ./steps { add_policy, join_team, log_in, People, submit }

// a.com includes Ann's policy "red" and Bo's "blue", and has one lookup to spare. Both permit its
// protected sender. Both teams may edit a.com and "spare".
pub fn set_up_two_teams() -> People {
  admin = log_in("root")
  (ann, bo) = (join_team(admin, "ann", "red"), join_team(admin, "bo", "blue"))
  for name in ["red", "blue"] { add_policy(admin, name, [name]) }
  for name in ["a.com", "spare"] { add_policy(admin, name, ["red", "blue"]) }
  expect admin.put("/domains/a.com", `{"lookup_limit":3}`).status() == 201
  expect admin.put("/domains/a.com/protected/billing", `{"range":"10.0.0.8/30"}`).status() == 200
  expect submit(admin, ["a.com: red blue -all", "red: +10.0.0.0/24", "blue: +10.0.0.0/28"]).status()
    == 201
  People { admin, ann, bo }
}

pub fn permitted(reader: TestClient) -> Text { reader.get("/domains/a.com").json_at("permitted") }
