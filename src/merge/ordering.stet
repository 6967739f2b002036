// Which rules a merge keeps, and in what order. A list doesn't show which rule was moved, so the
// order goes by pairs. `interleave` proposes a list, and `arrange` corrects any pair that's wrong.
import diff
import graph
import ../policies { Rule }

// Whether `rules` has what either side added or both kept, and nothing else.
pub spec fn combines(rules: [Rule], base: [Rule], accepted: [Rule], proposed: [Rule]) -> Bool {
  every rule: Rule {
    rules.has(rule)
      == if base.has(rule) {
        accepted.has(rule) and proposed.has(rule)
      } else {
        accepted.has(rule) or proposed.has(rule)
      }
  }
}

// Whether no list of the merge's rules has every order that it has to keep.
pub spec fn has_clash(base: [Rule], accepted: [Rule], proposed: [Rule]) -> Bool {
  every rules: List<Rule> {
    not (combines(rules, base, accepted, proposed)
      and keeps_orders(rules, base, accepted, proposed))
  }
}

// Whether `rules` has every order that a merge of the two sides has to keep.
pub spec fn keeps_orders(rules: [Rule], base: [Rule], accepted: [Rule], proposed: [Rule]) -> Bool {
  every a in rules {
    every b in rules {
      if is_required(base, accepted, proposed, a, b) { is_ahead(rules, a, b) }
    }
  }
}

// Whether a merge that keeps both rules has to put `a` ahead of `b`.
spec fn is_required(base: [Rule], accepted: [Rule], proposed: [Rule], a: Rule, b: Rule) -> Bool {
  is_on_a_side = is_ahead(accepted, a, b) or is_ahead(proposed, a, b)
  is_agreed = is_ahead(accepted, a, b) and is_ahead(proposed, a, b)
  is_reversal = is_on_a_side and is_ahead(base, b, a)
  is_one_sided = (accepted.has(a) and accepted.has(b)) != (proposed.has(a) and proposed.has(b))
  is_block = is_on_a_side and is_one_sided and a is :deny(_) and b is :allow(_) | :include(_)
  is_agreed or is_reversal or is_block
}

spec fn is_ahead(rules: [Rule], a: Rule, b: Rule) -> Bool {
  rules.find(a) is some(a_at) and rules.find(b) is some(b_at) and a_at < b_at
}

// A deny stays ahead of a grant that it precedes on one side, unless the other has it behind.
pub proof fn denies_stay_ahead(
  rules: [Rule],
  base: [Rule],
  side: [Rule],
  other: [Rule],
  deny: Rule,
  grant: Rule,
) {
  require keeps_orders(rules, base, side, other) or keeps_orders(rules, base, other, side)
  require deny is :deny(_), grant is not :deny(_), rules.has(deny), rules.has(grant)
  require is_ahead(side, deny, grant), not is_ahead(other, grant, deny)
  claim is_ahead(rules, deny, grant)
}

// Applies both sides' changes to `base`. `winner` gets a place that they compete for. It guesses
// which rules were moved, so its order is only a preference for `arrange`.
pub fn interleave(base: [Rule], winner: [Rule], other: [Rule]) -> List<Rule> {
  claim combines(result, base, winner, other)

  (unmoved_in_winner, unmoved_in_other) = (left_in_place(base, winner), left_in_place(base, other))
  anchors = unmoved_in_winner.intersection(unmoved_in_other)
  kept = winner.filter(rule => other.has(rule) or not base.has(rule))
  added = other.filter(rule => not winner.has(rule) and not base.has(rule))
  places = Map.of(kept + added, rule => {
    if anchors.has(rule) { return (rule, place(rule, winner, anchors, rank: 2)) }
    is_placed_by_winner = winner.has(rule) and not unmoved_in_winner.has(rule)
    (
      rule,
      if is_placed_by_winner {
        place(rule, winner, anchors, rank: 0)
      } else {
        place(rule, other, anchors, rank: 1)
      },
    )
  })

  (kept + added).sorted_by(rule => places[rule])
}

// A sort key. The anchors are the rules that neither side moved, and they're in the same order in
// both. Rules with as many anchors before them go by `rank`, and then by their own side's order.
fn place(rule: Rule, side: [Rule], anchors: Set<Rule>, rank: Int) -> (Int, Int, Int) {
  at = side.find(rule) else panic("the rule isn't from this side")
  (side[..at].count(earlier => anchors.has(earlier)), rank, at)
}

// The base's rules that the side didn't move, as a diff of the two lists sees it.
pub fn left_in_place(base: [Rule], side: [Rule]) -> Set<Rule> {
  var rules = Set<Rule>()
  for change in diff.items(base, side) {
    if change is :same(at, _) { rules.add(base[at]) }
  }

  rules
}

// A rule, and its position in each list that has it.
data Placed { rule: Rule, in_base: Int?, in_accepted: Int?, in_proposed: Int? }

// Returns the rules in an order that both sides allow, or none if there isn't one. Where that
// leaves a choice, it follows `preferred`.
pub fn arrange(preferred: [Rule], base: [Rule], accepted: [Rule], proposed: [Rule]) -> List<Rule>? {
  proved require every rule in preferred {
    if base.has(rule) { accepted.has(rule) and proposed.has(rule) }
  }

  claim if result is some(rules) {
    have_same_rules(rules, preferred) and keeps_orders(rules, base, accepted, proposed)
  }

  claim every rules: List<Rule> {
    if result is none and have_same_rules(rules, preferred) {
      not keeps_orders(rules, base, accepted, proposed)
    }
  }

  var arranged = List<Rule>()
  var left = preferred.map(rule => locate(rule, base, accepted, proposed))
  while not left.is_empty() {
    invariant every placed in left { placed == locate(placed.rule, base, accepted, proposed) }
    invariant every rule: Rule {
      preferred.has(rule) == (arranged.has(rule) or any placed in left { placed.rule == rule })
    }

    invariant every a in preferred {
      every b in arranged {
        if is_required(base, accepted, proposed, a, b) { is_ahead(arranged, a, b) }
      }
    }

    at = find_next(left) else {
      prove every rules: List<Rule> {
        if have_same_rules(rules, preferred) { not keeps_orders(rules, base, accepted, proposed) }
      } by {
        none_can_lead(rules, left.map(placed => placed.rule), base, accepted, proposed)
      }

      return none
    }

    arranged.push(left.remove(at).rule)
  }

  arranged
}

spec fn have_same_rules(one: [Rule], other: [Rule]) -> Bool {
  every rule: Rule { one.has(rule) == other.has(rule) }
}

// If each of some rules has to follow another of them, then whichever comes first is out of order.
proof fn none_can_lead(
  rules: [Rule],
  stuck: [Rule],
  base: [Rule],
  accepted: [Rule],
  proposed: [Rule],
) {
  require stuck.size > 0, every rule in stuck { rules.has(rule) }
  require every b in stuck {
    any a in stuck { is_required(base, accepted, proposed, a, b) }
  }

  claim not keeps_orders(rules, base, accepted, proposed)

  prove rules.find_where(rule => stuck.has(rule)) is some(at)
    and every a in stuck { not is_ahead(rules, a, rules[at]) }
}

fn locate(rule: Rule, base: [Rule], accepted: [Rule], proposed: [Rule]) -> Placed {
  Placed {
    rule,
    in_base: base.find(rule),
    in_accepted: accepted.find(rule),
    in_proposed: proposed.find(rule),
  }
}

// Finds the first rule that has none of the others to wait for. But a deny doesn't pass a waiting
// rule unless it has to, since it could shut out what that rule permits.
fn find_next(left: [Placed]) -> Int? {
  claim match result {
    some(at) => 0 <= at < left.size and every other in left { not other.must_precede(left[at]) }
    none => every placed in left {
      any other in left { other.must_precede(placed) }
    }
  }

  ready = try left.find_where(placed => placed.can_lead(left))
  if ready == 0 or left[ready].must_precede(left[0]) { return ready }
  awaited = graph.reachable([left[0]], placed => left.filter(other => other.must_precede(placed)))
  left.find_where(placed => {
    placed.can_lead(left) and (placed.rule is not :deny(_) or awaited.has(placed))
  }) else ready
}

fn Placed.can_lead(self, left: [Placed]) -> Bool { not left.any(other => other.must_precede(self)) }

fn Placed.must_precede(self, other: Placed) -> Bool {
  match (order_of(@in_accepted, other.in_accepted), order_of(@in_proposed, other.in_proposed)) {
    (:ahead, :ahead) => true
    (:ahead, :behind) | (:behind, :ahead) => order_of(@in_base, other.in_base) is :behind
    (:ahead, :absent) | (:absent, :ahead) => @rule is :deny(_) and other.rule is not :deny(_)
    else => false
  }
}

type Order = ahead | behind | absent

fn order_of(position: Int?, other: Int?) -> Order {
  (some(at), some(other_at)) = (position, other) else return :absent
  if at < other_at { :ahead } else { :behind }
}
