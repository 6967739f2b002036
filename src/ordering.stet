// The order of a merge's rules. A list doesn't show which rule was moved, so this goes by pairs.
import ./policies { Rule }

// Whether `rules` has every order that a merge of the two sides has to keep.
pub spec fn keeps_orders(rules: [Rule], base: [Rule], first: [Rule], second: [Rule]) -> Bool {
  every a in rules {
    every b in rules {
      if is_required(base, first, second, a, b) { is_ahead(rules, a, b) }
    }
  }
}

// Whether a merge that keeps both rules has to put `a` ahead of `b`.
spec fn is_required(base: [Rule], first: [Rule], second: [Rule], a: Rule, b: Rule) -> Bool {
  is_on_a_side = is_ahead(first, a, b) or is_ahead(second, a, b)
  is_agreed = is_ahead(first, a, b) and is_ahead(second, a, b)
  is_reversal = is_on_a_side and is_ahead(base, b, a)
  is_one_sided = (first.has(a) and first.has(b)) != (second.has(a) and second.has(b))
  is_block = is_on_a_side and is_one_sided and a is :deny(_) and b is :allow(_) | :include(_)
  is_agreed or is_reversal or is_block
}

spec fn is_ahead(rules: [Rule], a: Rule, b: Rule) -> Bool {
  rules.find(a) is some(a_at) and rules.find(b) is some(b_at) and a_at < b_at
}

// A deny stays ahead of a grant that it precedes on one side, unless the other has it behind.
pub proof fn denies_stay_ahead(
  rules: [Rule],
  base: [Rule],
  side: [Rule],
  other: [Rule],
  deny: Rule,
  grant: Rule,
) {
  require keeps_orders(rules, base, side, other) or keeps_orders(rules, base, other, side)
  require deny is :deny(_), grant is not :deny(_), rules.has(deny), rules.has(grant)
  require is_ahead(side, deny, grant), not is_ahead(other, grant, deny)
  claim is_ahead(rules, deny, grant)
}
