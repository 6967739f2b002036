import ./samples { book_of }

fn blamed(cause: Cause, links: [(Str, Str)]) -> Blame {
  Blame {
    chain: links.map(((policy, rule)) => Link { policy, rule: samples.rules(rule)[0] }),
    cause,
  }
}

// The lines of `edited` replace those with the same names.
fn loss(lines: [Str], edited: [Str]) -> Blame {
  for_loss(book_of(lines), book_of(lines + edited), "top", samples.address("10.0.0.8"))
}

fn lookups(lines: [Str], edited: [Str]) -> Blame {
  for_lookups(book_of(lines), book_of(lines + edited), "top")
}

const nested: [Str] = ["top: a -all", "a: b -all", "b: +10.0.0.0/24 -all"]

test "a loss is traced to the removed rule, and not to a closing deny" {
  expect loss(nested, ["b: -all"])
    == blamed(:rule_removed, [("top", "a"), ("a", "b"), ("b", "+10.0.0.0/24")])
  expect loss(nested, ["a: -all"]) == blamed(:rule_removed, [("top", "a"), ("a", "b")])
}

test "a loss is traced to a deny that was added or moved up" {
  expect loss(nested, ["a: -10.0.0.9 -10.0.0.8 b"])
    == blamed(:denied_first, [("top", "a"), ("a", "-10.0.0.8")])
  expect loss(nested, ["top: -all a"]) == blamed(:denied_first, [("top", "-all")])
}

test "a replaced rule isn't blamed if a new deny comes before what would take its place" {
  expect loss(nested, ["b: -10.0.0.9 -10.0.0.8 -10.0.0.8/30 +10.0.0.0/23 -all"])
    == blamed(:denied_first, [("top", "a"), ("a", "b"), ("b", "-10.0.0.8")])
  expect loss(nested, ["top: -10.0.0.8 b -all"]) == blamed(:denied_first, [("top", "-10.0.0.8")])
}

test "it's still blamed if the first deny isn't new, or nothing later permits the address" {
  line = each("b: -all -10.0.0.8 +10.0.0.0/23", "b: -10.0.0.8 +10.0.1.0/24 -all")
  expect loss(nested, [line])
    == blamed(:rule_removed, [("top", "a"), ("a", "b"), ("b", "+10.0.0.0/24")])
}

test "an include after a new deny stands for what its policy permits after the edit" {
  expect loss(["top: +10.0.0.8", "a:"], ["top: -10.0.0.8 a", "a: +all"])
    == blamed(:denied_first, [("top", "-10.0.0.8")])
  expect loss(["top: +10.0.0.8", "a: +all"], ["top: -10.0.0.8 a", "a: -10.0.0.8 +all"])
    == blamed(:rule_removed, [("top", "+10.0.0.8")])
}

const spare: [Str] = ["top: a b", "a: x", "b:", "x:", "y:", "z: x y"]

test "lookups are traced to the costliest new include" {
  expect lookups(spare, ["a: x y", "b: y z"]) == blamed(:include_added, [("top", "b"), ("b", "z")])
}

test "swapping one include for another isn't blamed for an increase below it" {
  expect lookups(spare, ["top: a y", "a: x y"])
    == blamed(:include_added, [("top", "a"), ("a", "y")])
}
