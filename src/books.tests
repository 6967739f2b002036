import ./samples { policies_of }

test "a policy that's reached twice is counted twice" {
  book = Book.of(policies_of([
    "top: +all left right",
    "left: base",
    "right: base",
    "base: leaf",
    "leaf:",
  ]))
  expect ["top", "left", "base", "leaf"].map(name => book.include_count(name)) == [6, 2, 1, 0]
}

test "a loop is shown without the way into it" {
  expect Book.of(policies_of(["a: a"])) fails Flaw.inclusion_loop(["a", "a"])
  expect Book.of(policies_of(["top: a", "a: -all b", "b: c", "c: a"])) fails Flaw.inclusion_loop([
    "a", "b", "c", "a",
  ])
}

test "an included policy has to exist" {
  expect Book.of(policies_of(["a: b"])) fails Flaw.unknown_policy("b")
}

fn chain(links: Int, end: Str) -> Policies {
  lines = List.filled_by(links, i => "p{i}: p{i + 1}") + ["p{links}: {end}"]
  policies_of(lines.map(line => line[..]))
}

test "a policy may need 30 lookups, and no more" {
  expect Book.of(chain(30, "")).include_count("p0") == 30
  expect Book.of(chain(31, "")) fails Flaw.too_many_lookups("p0")
}

test "a very long loop is still called a loop" {
  expect Book.of(chain(2_000, "p0")) fails Flaw.inclusion_loop(_)
}
