// The start and the steps of scenes about the records of example.com.
import json
import server/scenarios { Reply, TestClient }
import ./steps { add_policy, expect_conflict, log_in, submit }

// Publishes example.com, and adds the policies on `lines` with their rules.
pub fn set_up_example(lines: [Str], limit: Int = 10) -> TestClient {
  admin = log_in("root")
  for line in lines { add_policy(admin, line.cut(':').0, []) }
  expect set_limit(admin, limit).status() == 201
  expect submit(admin, lines).status() == 201
  admin
}

pub fn set_limit(admin: TestClient, limit: Int) -> Reply {
  admin.put("/domains/example.com", json.object().put("lookup_limit", limit).finish())
}

pub fn expect_lookups(reply: Reply, status: Int, before: Int, after: Int) {
  expect reply.status() == status
  expect reply.int_at("report.domains.0.lookups_before") == before
  expect reply.int_at("report.domains.0.lookups_after") == after
}

pub const records_path = "/domains/example.com/records"

// Each of example.com's records, as its name, a colon and its text with a bar between the strings.
pub fn records_of(reader: TestClient) -> List<Text> {
  reply = reader.get(records_path)
  expect reply.status() == 200
  List.filled_by(reply.int_at("records.size"), i => {
    strings = List.filled_by(
      reply.int_at("records.{i}.strings.size"),
      j => reply.text_at("records.{i}.strings.{j}"),
    )
    "{reply.text_at("records.{i}.name")}: {strings.join("|")}"
  })
}

pub fn expect_bad_name(reader: TestClient, policy: Str) {
  expect_conflict(reader.get(records_path), "bad_name", policy)
}

pub fn expect_over_limit(reply: Reply) {
  expect_conflict(reply, "over_limit")
  expect reply.json_at("domains") == `["example.com"]`
}
