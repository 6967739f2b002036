// A domain's records, and the lookups that they cost.
import server/scenarios
import ../main { with_server }
import ../receiver
import ../samples { hosts }
import ./helpers/example_domain {
  expect_bad_name, expect_lookups, records_of, records_path, set_limit, set_up_example,
}
import ./helpers/steps { expect_conflict, join_team, overriding, path_of, sign_up, submit }

fn text_of(record: Str) -> Str { record.cut_text(": ").1 else panic("no colon") }

fn string_sizes(record: Str) -> List<Int> {
  text_of(record).split('|').map(string => Int(string.size))
}

test "whoever may read a domain gets its records, and those of what it includes" with scenarios {
  with_server(() => {
    admin = set_up_example([
      "example.com: -192.0.2.7 relays.example.com +2001:db8::/32",
      "relays.example.com: +192.0.2.0/24 +198.51.100.5-198.51.100.10",
    ])

    ann = join_team(admin, "ann", "red")
    expected = `{"version":4,"lookups":1,"records":[{"name":"example.com","strings":[`
      + `"v=spf1 -ip4:192.0.2.7 include:relays.example.com ip6:2001:db8::/32 -all"]},`
      + `{"name":"relays.example.com","strings":["v=spf1 ip4:192.0.2.0/24 ip4:198.51.100.5 `
      + `ip4:198.51.100.6/31 ip4:198.51.100.8/31 ip4:198.51.100.10 -all"]}]}`

    expect ann.get(records_path).body == expected
    scenarios.kill()
    scenarios.start([])
    expect ann.get(records_path).body == expected
    expect sign_up("cy").get(records_path).status() == 403
    for name in ["relays.example.com", "nowhere.com"] {
      expect ann.get("/domains/{name}/records").status() == 404
    }
  })
}

test "a policy that's reached twice costs lookups twice, and is listed once" with scenarios {
  with_server(() => {
    admin =
      set_up_example(["example.com: b.test a.test -all", "b.test: a.test +all -::1", "a.test:"])
    expect admin.get(records_path).int_at("lookups") == 3
    expect records_of(admin) == [
      "example.com: v=spf1 include:b.test include:a.test -all",
      "a.test: v=spf1 -all",
      "b.test: v=spf1 include:a.test +all -ip6:::1 -all",
    ]
  })
}

test "a deny in an included policy's first record binds its second, and not the includer"
    with scenarios {
  with_server(() => {
    admin = set_up_example([
      "example.com: relays.example.com +192.0.2.8",
      "relays.example.com: -192.0.2.7 -192.0.2.8 {hosts(30)} +192.0.2.0/24",
    ])

    expect admin.get(records_path).int_at("lookups") == 2
    records = records_of(admin)
    expect records[1].ends_with(" ip4:192.0.2.121 redirect=_part2.relays.example.com")
    expect records[2].ends_with(" ip4:192.0.2.129 ip4:192.0.2.0/24 -all")

    dns = Map.of(records, record => (copy record.cut(':').0, text_of(record).replace("|", "")))
    for sender in ["192.0.2.7", "198.51.100.1"] {
      expect receiver.receive(dns, "example.com", sender).0 is :failed
    }

    for sender in ["192.0.2.8", "192.0.2.9", "192.0.2.129"] {
      expect receiver.receive(dns, "example.com", sender).0 is :passed
    }
  })
}

test "a name that SPF can't use stops only the records" with scenarios {
  name = each("relays", "relays.10", "relays._spf")
  with_server(() => {
    admin = set_up_example(["example.com:", "{name}:"])
    expect submit(admin, ["example.com: {name}"]).status() == 201
    expect_bad_name(admin, name)
  })
}

test "a policy with a `_part` name stops the records once they need that name" with scenarios {
  with_server(() => {
    admin = set_up_example(["example.com: {hosts(26)}", "_part2.example.com:"])
    expect records_of(admin).size == 1
    expect submit(admin, ["example.com: {hosts(60)}"]).status() == 201
    expect_bad_name(admin, "example.com")
  })
}

test "one more byte takes a second record, which costs a lookup" with scenarios {
  with_server(() => {
    admin = set_up_example(["example.com: {hosts(26)} +1.0.0.1"])
    expect admin.get("/domains/example.com").int_at("lookups") == 0
    expect records_of(admin).map(record => string_sizes(record)) == [[255, 184]]

    expect_lookups(submit(admin, ["example.com: {hosts(26)} +10.0.0.1"]), 201, 0, 1)
    expect admin.get("/domains/example.com").int_at("lookups") == 1
    [first, second] = records_of(admin) else panic("it isn't two records")
    expect string_sizes(first) == [255, 179]
    expect first.ends_with(" ip4:192.0.2.124 redirect=_part2.example.com")
    expect second == "_part2.example.com: v=spf1 ip4:192.0.2.125 ip4:10.0.0.1 -all"

    refused = set_limit(admin, 0)
    expect_conflict(refused, "limit_too_low")
  })
}

test "an allow that takes a record too many waits for room, and can't be overridden"
    with scenarios {
  with_server(() => {
    admin = set_up_example(
      ["example.com: relays.example.com", "relays.example.com: {hosts(26)}"],
      limit: 1,
    )
    earlier = admin.get(records_path).body
    held = submit(admin, ["relays.example.com: {hosts(27)}"])
    expect_lookups(held, 202, 1, 2)
    expect held.json_at("report.domains.0.over_limit")
      == `{"chain":[{"policy":"example.com","rule":{"include":"relays.example.com"}},`
        + `{"policy":"relays.example.com","rule":{"allow":"192.0.2.126"}}],"cause":"records_added"}`

    path = path_of(held)
    for body in ["\{}", overriding(admin, path)] {
      refused = admin.post("{path}/approve", body)
      expect_conflict(refused, "over_limit")
    }

    expect admin.get(records_path).body == earlier
    expect set_limit(admin, 2).status() == 200
    expect admin.post("{path}/approve", "\{}").status() == 200
    expect records_of(admin).last()
      == "_part2.relays.example.com: v=spf1 ip4:192.0.2.124 ip4:192.0.2.125 ip4:192.0.2.126 -all"
  })
}

test "a range of many networks is blamed for the records that it takes" with scenarios {
  with_server(() => {
    admin = set_up_example(
      ["example.com: relays.example.com", "relays.example.com: +192.0.2.1"],
      limit: 3,
    )
    range = "2001:db8::1-2001:db8::ffff:fffe"
    held = submit(admin, ["relays.example.com: +192.0.2.1 +192.0.2.2 +{range} +192.0.2.3"])
    expect_lookups(held, 202, 1, 4)
    why = "report.domains.0.over_limit"
    expect held.text_at("{why}.cause") == "records_added" and held.int_at("{why}.chain.size") == 2
    expect held.text_at("{why}.chain.1.rule.allow") == range
  })
}
