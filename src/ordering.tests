// Compares `arrange` with a model that tries every order of the rules.
import random
import ./samples

type Pairs = Set<(Rule, Rule)>

fn pairs_of(rules: [Rule]) -> Pairs {
  var pairs = Pairs()
  for at, rule in rules { pairs.extend(rules[at + 1..].map(later => (rule, later))) }
  pairs
}

fn every_order(rules: [Rule]) -> List<List<Rule>> {
  if rules.is_empty() { return [[]] }
  rules.flat_map(head => every_order(rules.filter(rule => rule != head)).map(rest => [head] + rest))
}

fn pairs_to_keep(base: Pairs, side: Pairs, other: Pairs) -> List<(Rule, Rule)> {
  side.keys().filter(((a, b)) => {
    other.has((a, b))
      or base.has((b, a))
      or (a is :deny(_) and b is not :deny(_) and not other.has((b, a)))
  })
}

fn revised(edit rng: random.Rng, take rules: List<Rule>, pool: [Rule]) -> List<Rule> {
  for _ in 0..=rng.below(4) {
    rule = pool[rng.below(pool.size)]
    rules.retain(other => other != rule)
    if rng.below(5) > 0 { rules.insert(rng.below(rules.size + 1), rule) }
  }

  rules
}

test "it finds an order if there is one, and makes each open choice as preferred if it can" (
  seed: u64,
) {
  var rng = random.new(seed), pool = samples.rules("a +::1 +::2 -::1 -all")
  for _ in 0..10 {
    rng.shuffle(edit pool)
    base = copy pool[..2 + rng.below(3)]
    (first, second) = (revised(edit rng, base, pool), revised(edit rng, base, pool))
    var preferred = pool.filter(rule => {
      [first, second].count(side => side.has(rule)) >= if base.has(rule) { 2 } else { 1 }
    })

    rng.shuffle(edit preferred)
    (was, one, other) = (pairs_of(base), pairs_of(first), pairs_of(second))
    required = pairs_to_keep(was, one, other) + pairs_to_keep(was, other, one)
    forbidden = Set.of(required.map(((a, b)) => (b, a)))
    allowed = every_order(preferred).filter(order => not pairs_of(order).has_any(forbidden))
    arranged = arrange(preferred, base, first, second) else {
      expect allowed.is_empty()
      continue
    }

    expect allowed.has(arranged)
    var forced = pairs_of(arranged)
    for order in allowed { forced = forced.intersection(pairs_of(order)) }
    unobjectionable = pairs_of(preferred).union(forced)
    for order in allowed {
      if unobjectionable.has_all(pairs_of(order)) { expect arranged == order }
    }
  }
}
