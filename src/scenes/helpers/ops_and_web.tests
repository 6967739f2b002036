// The start of scenes in which one team looks after all of a domain, and another after none of it.
import server/scenarios { Reply, TestClient }
import ./steps { add_policy, join_team, log_in, sign_up, submit }

pub data OpsAndWeb { admin: TestClient, ann: TestClient, bo: TestClient, cy: TestClient }

// Ann is in ops, Bo is in web and Cy is in no team. Only ops may edit example.com and the relays
// that it includes, which permit its protected sender.
pub fn set_up_ops_and_web() -> OpsAndWeb {
  admin = log_in("root")
  (ann, bo) = (join_team(admin, "ann", "ops"), join_team(admin, "bo", "web"))
  for name in ["example.com", "relays.example.com"] { add_policy(admin, name, ["ops"]) }
  expect admin.put("/domains/example.com", `{"lookup_limit":3}`).status() == 201
  billing = `{"range":"192.0.2.8/30"}`
  expect admin.put("/domains/example.com/protected/billing", billing).status() == 200
  lines = ["example.com: relays.example.com -all", "relays.example.com: +192.0.2.0/24"]
  expect submit(admin, lines).status() == 201
  OpsAndWeb { admin, ann, bo, cy: sign_up("cy") }
}

pub fn empty_relays(author: TestClient) -> Reply { submit(author, ["relays.example.com:"]) }
