// Compares `arrange` with a model that tries every order of the rules.
import random
import ../lists { every_order, pairs_of, revised }
import ../samples

type Pairs = Set<(Rule, Rule)>

fn pairs_to_keep(base: Pairs, side: Pairs, other: Pairs) -> List<(Rule, Rule)> {
  side.keys().filter(((a, b)) => {
    other.has((a, b))
      or base.has((b, a))
      or (a is :deny(_) and b is not :deny(_) and not other.has((b, a)))
  })
}

test "it finds an order if there is one, and makes each open choice as preferred if it can" (
  seed: u64,
) {
  var rng = random.new(seed), pool = samples.rules("a +::1 +::2 -::1 -all")
  for _ in 0..10 {
    rng.shuffle(edit pool)
    base = copy pool[..2 + rng.below(3)]
    first = revised(edit rng, base, pool, max_changes: 4, percent_removed: 20)
    second = revised(edit rng, base, pool, max_changes: 4, percent_removed: 20)
    var preferred = pool.filter(rule => {
      [first, second].count(side => side.has(rule)) >= if base.has(rule) { 2 } else { 1 }
    })

    rng.shuffle(edit preferred)
    (was, one, other) = (pairs_of(base), pairs_of(first), pairs_of(second))
    required = pairs_to_keep(was, one, other) + pairs_to_keep(was, other, one)
    forbidden = Set.of(required.map(((a, b)) => (b, a)))
    allowed = every_order(preferred).filter(order => not pairs_of(order).has_any(forbidden))
    arranged = arrange(preferred, base, first, second) else {
      expect allowed.is_empty()
      continue
    }

    expect allowed.has(arranged)
    var forced = pairs_of(arranged)
    for order in allowed { forced = forced.intersection(pairs_of(order)) }
    unobjectionable = pairs_of(preferred).union(forced)
    for order in allowed {
      if unobjectionable.has_all(pairs_of(order)) { expect arranged == order }
    }
  }
}
