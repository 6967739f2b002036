import ./samples { book_of, rules }

// Merges into the policy p, which may include a, b and c.
fn merged(base: Str, accepted: Str, proposed: Str) -> List<Rule> {
  current = book_of(["p: {accepted}", "a: +10.0.1.0/24", "b: +10.0.2.0/24", "c: +10.0.3.0/24"])
  copy merge(current, [Rewrite { policy: "p", base: rules(base), proposed: rules(proposed) }])
    .rules("p")
}

test "changes in different places are both kept" {
  expect merged("a b -all", "b -all", "a b c -all") == rules("b c -all")
  expect merged("a -10.0.0.0/8 b", "b a -10.0.0.0/8", "a c -10.0.0.0/8 b")
    == rules("b a c -10.0.0.0/8")
}

test "rules added in the same place merge if their order makes no difference" {
  expect merged("-all", "a -all", "b -all") == rules("a b -all")
  expect merged("", "a", "-10.0.2.0/24") == rules("a -10.0.2.0/24")
  expect merged("b", "a b", "b a") == rules("a b")
}

test "they conflict if it decides an address, even through an include" {
  expect merged("", "a", "-10.0.1.0/25") fails Conflict.order_matters("p", disputed)
    and samples.shown(disputed) == "10.0.1.0/25"

  expect merged("-all", "a -all", "-all a") fails Conflict.order_matters("p", _)
}

test "a rule that's moved by one side and removed by the other is a conflict" {
  (accepted, proposed) = each(("-all a b", "a b"), ("a b", "-all a b"))
  expect merged("a b -all", accepted, proposed) fails Conflict.moved_and_removed("p", :deny(_))
}

fn many(prefix: Str, count: Int) -> Text { List.filled_by(count, i => "+{prefix}.{i}").join(" ") }

test "a merge can't pass the limit on rules" {
  expect merged("", many("1.1.1", 50), many("2.2.2", 50)).size == 100
  expect merged("", many("1.1.1", 50), many("2.2.2", 51)) fails Conflict.too_many_rules("p")
}

type Pick = Int where 0 <= it < 8

fn picked(picks: [Pick]) -> List<Rule> {
  Set.of(picks).keys().map(pick => rules("+10.0.0.{pick}")[0])
}

test "a side that changed nothing, or the same, leaves the other as it is" (
  base: List<Pick>,
  side: List<Pick>,
) {
  (was, now) = (picked(base), picked(side))
  expect interleave(was, was, now) == now and interleave(was, now, was) == now
  expect interleave(was, now, now) == now
}

test "the rules that a side adds stay in its order" (
  base: List<Pick>,
  a: List<Pick>,
  b: List<Pick>,
) {
  (was, first, second) = (picked(base), picked(a), picked(b))
  all = interleave(was, first, second)
  expect Set.of(all).size == all.size
  (from_first, from_second) = (
    first.filter(rule => not was.has(rule)),
    second.filter(rule => not was.has(rule) and not first.has(rule)),
  )
  expect all.filter(rule => from_first.has(rule)) == from_first
  expect all.filter(rule => from_second.has(rule)) == from_second
}
