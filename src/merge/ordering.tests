import random
import ../lists { every_order, pairs_of, revised }
import ../samples

type Pick = Int where 0 <= it < 8

fn picked(picks: [Pick]) -> List<Rule> {
  Set.of(picks).keys().map(pick => samples.rules("+10.0.0.{pick}")[0])
}

test "a side that changed nothing, or the same, leaves the other as it is" (
  base: List<Pick>,
  side: List<Pick>,
) {
  (was, now) = (picked(base), picked(side))
  expect interleave(was, was, now) == now and interleave(was, now, was) == now
  expect interleave(was, now, now) == now
}

test "the rules that a side adds stay in its order" (
  base: List<Pick>,
  a: List<Pick>,
  b: List<Pick>,
) {
  (was, accepted, proposed) = (picked(base), picked(a), picked(b))
  all = interleave(was, accepted, proposed)
  expect Set.of(all).size == all.size
  (from_accepted, from_proposed) = (
    accepted.filter(rule => not was.has(rule)),
    proposed.filter(rule => not was.has(rule) and not accepted.has(rule)),
  )
  expect all.filter(rule => from_accepted.has(rule)) == from_accepted
  expect all.filter(rule => from_proposed.has(rule)) == from_proposed
}

// The rest compares `arrange` with a model that tries every order of the rules.
type Pairs = Set<(Rule, Rule)>

fn pairs_to_keep(base: Pairs, side: Pairs, other: Pairs) -> List<(Rule, Rule)> {
  side.keys().filter(((a, b)) => {
    other.has((a, b))
      or base.has((b, a))
      or (a is :deny(_) and b is not :deny(_) and not other.has((b, a)))
  })
}

test "it finds an order if there is one, and makes each open choice as preferred if it can" (
  seed: u64,
) {
  var rng = random.new(seed), pool = samples.rules("a +::1 +::2 -::1 -all")
  for _ in 0..10 {
    rng.shuffle(edit pool)
    base = copy pool[..2 + rng.below(3)]
    accepted = revised(edit rng, base, pool, max_changes: 4, percent_removed: 20)
    proposed = revised(edit rng, base, pool, max_changes: 4, percent_removed: 20)
    var preferred = pool.filter(rule => {
      [accepted, proposed].count(side => side.has(rule)) >= if base.has(rule) { 2 } else { 1 }
    })

    rng.shuffle(edit preferred)
    (was, one, other) = (pairs_of(base), pairs_of(accepted), pairs_of(proposed))
    required = pairs_to_keep(was, one, other) + pairs_to_keep(was, other, one)
    forbidden = Set.of(required.map(((a, b)) => (b, a)))
    allowed = every_order(preferred).filter(order => not pairs_of(order).has_any(forbidden))
    arranged = arrange(preferred, base, accepted, proposed) else {
      expect allowed.is_empty()
      continue
    }

    expect allowed.has(arranged)
    var forced = pairs_of(arranged)
    for order in allowed { forced = forced.intersection(pairs_of(order)) }
    unobjectionable = pairs_of(preferred).union(forced)
    for order in allowed {
      if unobjectionable.has_all(pairs_of(order)) { expect arranged == order }
    }
  }
}
