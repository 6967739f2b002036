import ./samples { compare }

fn page_of(take compared: Comparison, wanted: PageWanted = PageWanted {}) -> Report {
  verdict = compared.verdict()
  page(edit compared, verdict, 7, wanted)
}

test "a report shows the ranges, and the chain behind each reason to hold the edit" {
  lines = ["a.com: s", "s: +10.0.0.0/24", "t: u v", "u: +::1", "v:"]
  expected = `{"version":7,"over_limit":["a.com"],"cut_off":["a.com"],"domains":[{"name":"a.com",`
    + `"gained":["::1"],"lost":["10.0.0.10-10.0.0.20"],`
    + `"lookups_before":1,"lookups_after":4,"lookup_limit":3,`
    + `"over_limit":{"chain":[{"policy":"a.com","rule":{"include":"s"}},`
    + `{"policy":"s","rule":{"include":"t"}}],"cause":"include_added"},`
    + `"cut_off":[{"sender":"billing","lost":["10.0.0.10/31"],"first_lost":"10.0.0.10",`
    + `"chain":[{"policy":"a.com","rule":{"include":"s"}},`
    + `{"policy":"s","rule":{"deny":"10.0.0.10-10.0.0.20"}}],"cause":"denied_first"}]}]}`

  expect json.encode(page_of(compare(lines, ["s: -10.0.0.10-10.0.0.20 +10.0.0.0/24 t"])))
    == expected
}

test "the pages have each domain that reaches the edit, in order, and no other" {
  lines = ["d.com: s", "c.com: +all s", "b.com: +all", "a.com: t", "t: s", "s:"]
  first = page_of(compare(lines, ["s: +::1"]), PageWanted { limit: 2 })
  expect first.domains.map(domain => domain.name) == ["a.com", "c.com"] and first.next == "d.com"
  second = page_of(compare(lines, ["s: +::1"]), PageWanted { from: "d.com", limit: 1 })
  expect second.domains.map(domain => domain.name) == ["d.com"] and second.next is none
}

test "each sender is shown its own part of a loss, even where they overlap" {
  protected_senders = [("wide", "10.0.0.0/24"), ("safe", "10.0.0.1"), ("host", "10.0.0.9")].map(
    ((name, range)) => Sender { name, range: samples.range(range) }
  )
  domain = policies.Domain { lookup_limit: 0, protected_senders }
  books = ["+10.0.0.0/24", "-10.0.0.9 -10.0.0.7 +10.0.0.0/24"].map(text => {
    policy = policies.Policy { rules: samples.rules(text), domain }
    Book.of(Map.of_pairs([("a.com", Frozen.of(policy))])) catch _ { panic("a bad book") }
  })

  var compared = Comparison(books[0], books[1])
  losses = report_on(edit compared, "a.com").cut_off
  expect losses.map(loss => "{loss.sender} from {loss.first_lost}: {json.encode(loss.lost)}")
    == [`wide from 10.0.0.7: ["10.0.0.7","10.0.0.9"]`, `host from 10.0.0.9: ["10.0.0.9"]`]
}

test "a page ends early once it has 20,000 ranges, counting those of its senders" {
  protected_senders = List.filled_by(49, i => Sender { name: "s{i}", range: addresses.everything })
  domain = policies.Domain { lookup_limit: 1, protected_senders }
  books = [100, 0].map(count => {
    var world = samples.policies_of(["s: {List.filled_by(count, i => "+10.0.{i}.1").join(" ")}"])
    for i in 0..5 {
      world["d{i}"] = Frozen.of(policies.Policy { rules: [:include("s")], domain })
    }

    Book.of(world) catch _ { panic("a bad book") }
  })

  first = page_of(Comparison(books[0], books[1]))
  expect first.domains.size == 4 and first.next == "d4" and first.cut_off.size == 5
}

// Each of 200 domains has 50 senders, who all lose their permission at the end of 30 includes.
test "a page of the longest chains fits in a request's memory" {
  long = "{"a".repeat(60)}.".repeat(4)
  protected_senders =
    List.filled_by(50, i => Sender { name: "{long}s{i}", range: samples.range("10.0.0.{i}") })
  domain = policies.Domain { lookup_limit: 30, protected_senders }
  books = ["+10.0.0.0/24", ""].map(end => {
    lines = List.filled_by(29, i => "{long}p{i}: {long}p{i + 1}") + ["{long}p29: {end}"]
    var world = samples.policies_of(lines.map(line => line[..]))
    for i in 0..200 {
      world["{long}d{i}"] = Frozen.of(policies.Policy { rules: [:include("{long}p0")], domain })
    }

    Book.of(world) catch _ { panic("a bad book") }
  })

  first = page_of(Comparison(books[0], books[1]), PageWanted { limit: 200 })
  expect first.cut_off.size == 200 and first.domains[0].cut_off[49].blame.value.chain.size == 31
  expect json.encode(first).size < 16 << 20
}
