// Starting on data that an older build saved.
import server/scenarios
import ../main { with_server_from }
import ./helpers/example_domain {
  expect_lookups, expect_over_limit, records_of, records_path, set_limit,
}
import ./helpers/steps { add_policy, expect_conflict, log_in, set_dns_name, submit }

// The last build that didn't count redirects saved these files. In them, example.com has a limit of
// 10, and includes a.example.com, b.example.com and c.example.com, which each have 100 hosts.
const old_data = embed "old_data/"
const old_includes = "a.example.com b.example.com c.example.com"

// It adds another administrator, since a test's fast hashes can't match the saved one's password.
fn with_old_data(scene: fn()) {
  saved = old_data.map(((name, bytes)) => ("data/{name}", bytes))
  settings: [Str] = ["ADMIN_NAME=ops", "ADMIN_PASSWORD=ops password"]
  with_server_from(settings, saved.map(file => (file.0[..], file.1[..])), scene)
}

test "a domain that was saved over its limit holds only the edits that raise its count"
    with scenarios {
  with_old_data(() => {
    admin = log_in("ops")
    expect admin.get("/domains/example.com").int_at("lookups") == 15
    refused = admin.get(records_path)
    expect_conflict(refused, "over_limit")
    expect refused.int_at("lookups") == 15 and refused.int_at("lookup_limit") == 10

    expect admin.put("/domains/example.com/protected/s", `{"range":"192.0.2.100"}`).status() == 200
    for name in ["other.com", "empty.example.com"] { add_policy(admin, name, []) }
    expect admin.put("/domains/other.com", "\{}").status() == 201
    expect submit(admin, ["other.com: +::1"]).status() == 201

    level = submit(admin, ["example.com: -192.0.2.150 {old_includes}"])
    expect level.status() == 201 and level.json_at("report.over_limit") == "[]"
    raising = submit(admin, ["example.com: -192.0.2.150 {old_includes} empty.example.com"])
    expect_lookups(raising, 202, 15, 16)

    expect submit(admin, ["example.com: -192.0.2.150 a.example.com b.example.com"]).status() == 201
    expect admin.get(records_path).int_at("lookups") == 10 and records_of(admin).size == 11
  })
}

test "such a domain's settings can be changed, but not to a limit that's too low" with scenarios {
  with_old_data(() => {
    admin = log_in("ops")
    expect admin.put("/policies/example.com", `{"teams":["red"]}`).status() == 200
    expect admin.put("/domains/example.com/protected/s", `{"range":"::1"}`).status() == 200
    expect admin.delete("/domains/example.com/protected/s").status() == 200
    expect admin.get("/edits/{admin.get("/edits").text_at("edits.0.id")}/report")
        .json_at("over_limit")
      == `["example.com"]`

    for limit in [9, 10, 14] {
      expect set_limit(admin, limit).text_at("error") == "limit_too_low"
    }

    expect set_limit(admin, 15).status() == 200 and records_of(admin).size == 16
  })
}

test "its policies have no DNS names, and can be given any that doesn't raise its count"
    with scenarios {
  with_old_data(() => {
    admin = log_in("ops")
    expect not admin.get("/policies/a.example.com").contains("dns_name")
    expect_conflict(set_dns_name(admin, "a.example.com", "b.example.com"), "name_taken")
    expect_over_limit(set_dns_name(admin, "a.example.com", "a.".repeat(48) + "net"))
    expect set_dns_name(admin, "a.example.com", "z.example.com").status() == 200
    expect admin.get("/domains/example.com").int_at("lookups") == 15
  })
}
