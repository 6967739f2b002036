import ./samples { book_of, shown }

fn permitted_by_top(lines: [Str]) -> Text {
  var expander = Expander(book_of(lines))
  shown(expander.permitted("top"))
}

test "the first rule that matches decides" {
  expect permitted_by_top(["top: -10.0.0.0/25 +10.0.0.0/24"]) == "10.0.0.128/25"
  expect permitted_by_top(["top: +10.0.0.0/24 -10.0.0.0/25"]) == "10.0.0.0/24"
  expect permitted_by_top(["top: -all +10.0.0.0/24"]) == ""
  expect permitted_by_top(["top:"]) == ""
}

test "a deny in an included policy doesn't stop the rules after the include" {
  expect permitted_by_top(["top: a +10.0.0.2", "a: +10.0.0.0 -all"]) == "10.0.0.0 10.0.0.2"
}

test "a deny before an include limits it" {
  expect permitted_by_top(["top: -0.0.0.0/0 a", "a: b", "b: +all"]) == "::/0"
}

test "a list that isn't in the book is expanded with the book's policies" {
  var expander = Expander(book_of(["top: a", "a: +10.0.0.0/24"]))
  expect shown(expander.permitted_by(samples.rules("-10.0.0.0/25 top +::1"))) == "10.0.0.128/25 ::1"
}

test "a decision shows the chain to the range that made it" {
  book = book_of(["top: -10.0.0.1 a", "a: -10.0.0.2 +10.0.0.0/24"])
  chain_for =
    each(("10.0.0.3", [("top", "a"), ("a", "+10.0.0.0/24")]), ("10.0.0.1", [("top", "-10.0.0.1")]))

  expect decide(book, "top", samples.address(chain_for.0)).chain
    == chain_for.1.map(((policy, rule)) => Link { policy, rule: samples.rules(rule)[0] })

  expect decide(book, "top", samples.address("10.0.0.2"))
    == Decision { is_permitted: false, chain: [] }
}
