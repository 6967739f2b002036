import ./samples { book_of, hosts }

fn zone_of(lines: [Str], others: [Str] = []) -> Zone {
  book = Frozen.of(book_of(lines))
  of_domain(book, "a.com", name => book.policies.has(name) or others.has(name))
}

expect is_publishable(
  each("a.b", "_spf.a.com", "10.-a-.x1", "a.1-2", "a.1a", "a.".repeat(49) + "aa")
)

expect not is_publishable(
  each("relays", "relays.10", "relays._spf", "a.b_c", "a.-b", "a.b-", "a.".repeat(50) + "a")
)

test "the domain's records come first, and then each policy's by its name" {
  zone = zone_of(["a.com: z.net {hosts(30)}", "z.net: 0.net", "0.net:"])
  expect zone.records.map(record => copy record.name) == ["a.com", "_part2.a.com", "0.net", "z.net"]
  expect zone.lookups == 3
}

test "the first bad name in that order is the one that's refused" {
  (lines, first) = each(
    (["a.com: z y", "z:", "y:"], "y"),
    (["a.com: z y.net", "z:", "y.net: {hosts(30)}"], "y.net"),
    (["a.com: 0 {hosts(60)}", "0:"], "a.com"),
  )

  expect zone_of(lines, ["_part2.y.net", "_part3.a.com"]) fails Refusal {
    error: "bad_name",
    policy,
    ..,
  } and policy == first
}

test "`over_limit` comes before `bad_name`" {
  expect zone_of(["a.com: z", "z: {hosts(100)}"]) fails Refusal {
    error: "over_limit",
    lookups: some(4),
    lookup_limit: some(3),
    ..,
  }
}
