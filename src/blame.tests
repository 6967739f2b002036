import ./samples { compare, hosts }

fn blamed(cause: Cause, links: [(Str, Str)]) -> Blame {
  Blame {
    chain: links.map(((policy, rule)) => Link { policy, rule: samples.rules(rule)[0] }),
    cause,
  }
}

fn loss(lines: [Str], edited: [Str]) -> Blame {
  compared = compare(lines, edited)
  for_loss(compared.before.book, compared.after.book, "top", samples.address("10.0.0.8"))
}

fn lookups(lines: [Str], edited: [Str]) -> Blame {
  var compared = compare(lines, edited)
  for_lookups(edit compared, "top")
}

const nested: [Str] = ["top: a -all", "a: b -all", "b: +10.0.0.0/24 -all"]

test "a loss is traced to the removed rule, and not to a closing deny" {
  expect loss(nested, ["b: -all"])
    == blamed(:rule_removed, [("top", "a"), ("a", "b"), ("b", "+10.0.0.0/24")])
  expect loss(nested, ["a: -all"]) == blamed(:rule_removed, [("top", "a"), ("a", "b")])
}

test "a loss is traced to a deny that was added or moved up" {
  expect loss(nested, ["a: -10.0.0.9 -10.0.0.8 b"])
    == blamed(:denied_first, [("top", "a"), ("a", "-10.0.0.8")])
  expect loss(nested, ["top: -all a"]) == blamed(:denied_first, [("top", "-all")])
}

test "a replaced rule isn't blamed if a new deny comes before what would take its place" {
  expect loss(nested, ["b: -10.0.0.9 -10.0.0.8 -10.0.0.8/30 +10.0.0.0/23 -all"])
    == blamed(:denied_first, [("top", "a"), ("a", "b"), ("b", "-10.0.0.8")])
  expect loss(nested, ["top: -10.0.0.8 b -all"]) == blamed(:denied_first, [("top", "-10.0.0.8")])
}

test "it's still blamed if the first deny isn't new, or nothing later permits the address" {
  line = each("b: -all -10.0.0.8 +10.0.0.0/23", "b: -10.0.0.8 +10.0.1.0/24 -all")
  expect loss(nested, [line])
    == blamed(:rule_removed, [("top", "a"), ("a", "b"), ("b", "+10.0.0.0/24")])
}

test "an include after a new deny stands for what its policy permits after the edit" {
  expect loss(["top: +10.0.0.8", "a:"], ["top: -10.0.0.8 a", "a: +all"])
    == blamed(:denied_first, [("top", "-10.0.0.8")])
  expect loss(["top: +10.0.0.8", "a: +all"], ["top: -10.0.0.8 a", "a: -10.0.0.8 +all"])
    == blamed(:rule_removed, [("top", "+10.0.0.8")])
}

const spare: [Str] = ["top: a b", "a: x", "b:", "x:", "y:", "z: x y"]

test "lookups are traced to the costliest new include" {
  expect lookups(spare, ["a: x y", "b: y z"]) == blamed(:include_added, [("top", "b"), ("b", "z")])
}

test "swapping one include for another isn't blamed for an increase below it" {
  expect lookups(spare, ["top: a y", "a: x y"])
    == blamed(:include_added, [("top", "a"), ("a", "y")])
}

// One record of "a" has room for 27 hosts, or for 26 and an include.
fn added_to_a(was: Str, now: Str) -> Blame {
  lookups(["top: a", "a: {was}", "x:", "y:", "long.example.com:"], ["a: {now}"])
}

test "a new record is traced to the added rule with the longest terms, and the first of equals" {
  (added, longest) = each(
    ("+10.0.0.1 +::3-::9 -10.0.0.100", "+::3-::9"),
    ("+::1 -::2 +::3", "-::2"),
    ("-::2 -::1", "-::2"),
  )

  expect added_to_a(hosts(27), "{hosts(27)} {added}")
    == blamed(:records_added, [("top", "a"), ("a", longest)])
}

test "new records are blamed only if they cost more than the includes do" {
  (was, now, cause, rule) = each(
    (hosts(27), "{hosts(27)} x", Cause.include_added, "x"),
    (hosts(27), "{hosts(60)} x", Cause.records_added, "+192.0.2.127"),
    ("x {hosts(26)}", "y {hosts(27)}", :records_added, "+192.0.2.126"),
    ("x {hosts(26)}", "long.example.com {hosts(26)}", :records_added, "long.example.com"),
  )

  expect added_to_a(was, now) == blamed(cause, [("top", "a"), ("a", rule)])
}

test "if moving a rule takes another record, the chain ends at the last rule" {
  expect added_to_a("x {hosts(26)} +1.0.0.1 -all", "x {hosts(26)} -all +1.0.0.1")
    == blamed(:records_added, [("top", "a"), ("a", "+1.0.0.1")])
}

test "the largest increase may be in an included policy's records" {
  expect added_to_a("x", "x y") == blamed(:include_added, [("top", "a"), ("a", "y")])
  expect lookups(["top: a", "a:", "y:"], ["top: a y", "a: {hosts(60)}"])
    == blamed(:records_added, [("top", "a"), ("a", "+192.0.2.100")])
}

test "an include's term is as long as its published name makes it, and its chain has its own" {
  lines = ["top: a", "a at a.net: x {hosts(25)}", "x:", "y at a.very.long.name.example.com:"]
  expect lookups(lines.map(line => line[..]), ["a at a.net: y {hosts(26)}"])
    == blamed(:records_added, [("top", "a"), ("a", "y")])
}
