// Merges an edit with whatever was accepted since its author read the policies.
import ../addresses { Address }
import ../books { Book }
import ../comparison { Comparison }
import ../expansion { Expander, first_match, list_permits, permits }
import ../policies { have_same_settings, max_rules, Policies, Policy, Rule, Rules }
import ./disputes { is_undisputed }
import ./moves { drops_no_moved_rule }
import ./ordering { arrange, keeps_orders, left_in_place }
import ./sides { Conflict, is_current, Rewrite }

// Returns the book with each rewrite merged in. Where the orders that it has to keep leave a
// choice, nothing says which side should win. So it tries both, and the merge stands only if they
// permit the same addresses, no move is lost, and no address is disputed.
pub fn merge(current: Book, rewrites: [Rewrite]) -> Book {
  proved require every j in 0..rewrites.size {
    every i in 0..j { rewrites[i].policy != rewrites[j].policy }
  }

  claim if succeeds {
    every rewrite in rewrites { is_merged(current, result, rewrite) }
  }

  // An author who read the rules as they are now gets just their own list, and has no conflict.
  claim every rewrite in rewrites {
    if succeeds and is_current(current, rewrite) {
      result.rules(rewrite.policy) == rewrite.proposed
    }
  }

  claim if fails Conflict.undoes_change(policy, _) {
    any rewrite in rewrites {
      rewrite.policy == policy and not is_current(current, rewrite)
    }
  }

  claim if fails Conflict.moves_clash(policy) {
    any rewrite in rewrites {
      rewrite.policy == policy and has_clash(rewrite.base, current.rules(policy), rewrite.proposed)
    }
  }

  claim if fails Conflict(_) {
    any rewrite in rewrites { not is_current(current, rewrite) }
  }

  // Nothing else changes.
  claim if succeeds { have_same_settings(current.policies, result.policies) }
  claim every name: Text {
    if succeeds and not rewrites.any(rewrite => rewrite.policy == name) {
      result.policies.get(name) == current.policies.get(name)
    }
  }

  var chosen = copy current.policies, other = copy current.policies, ambiguous = List<Text>()
  var clashing = List<Text>()
  for at, Rewrite { policy, base, proposed } in rewrites {
    invariant have_same_settings(current.policies, chosen)
    invariant every name: Text {
      if not rewrites[..at].any(done => done.policy == name) {
        chosen.get(name) == current.policies.get(name)
      }
    }

    invariant every done in rewrites[..at] {
      chosen.get(done.policy) is some(saved)
        and combines(saved.rules, done.base, current.rules(done.policy), done.proposed)
        and (not clashing.is_empty()
          or keeps_orders(saved.rules, done.base, current.rules(done.policy), done.proposed))
        and if is_current(current, done) { saved.rules == done.proposed }
    }

    invariant ambiguous.is_empty() or any done in rewrites[..at] { not is_current(current, done) }
    invariant clashing.is_empty() or any done in rewrites[..at] {
      done.policy == clashing[0]
        and not is_current(current, done)
        and has_clash(done.base, current.rules(done.policy), done.proposed)
    }

    Candidates { rules, other_rules, is_clash } =
      both_orders(policy, base, current.rules(policy), proposed)
    if is_clash { clashing.push(policy) }
    if rules != other_rules { ambiguous.push(policy) }
    set_rules(edit chosen, policy, rules)
    set_rules(edit other, policy, other_rules)
  }

  // A flaw, such as a loop, is there in any order, and is reported ahead of a clash.
  merged = Book.of(chosen)
  if clashing.first() is some(policy) { fail Conflict.moves_clash(policy) }
  if not ambiguous.is_empty() {
    check_agreement(Comparison(merged, Book.of(other)), ambiguous)
  }

  moves.check_results(current, merged, rewrites)
  disputes.check_nothing_undone(current, merged, rewrites)
  merged
}

// The merged list if the accepted side goes first, and if the author's does. After a clash, they
// have the right rules, but not in an order that can be saved.
data Candidates { rules: List<Rule>, other_rules: List<Rule>, is_clash: Bool = false }

fn both_orders(policy: Str, base: Rules, accepted: [Rule], proposed: Rules) -> Candidates {
  claim if succeeds { combines(result.rules, base, accepted, proposed) }
  claim if succeeds {
    if result.is_clash {
      has_clash(base, accepted, proposed)
    } else {
      keeps_orders(result.rules, base, accepted, proposed)
    }
  }

  claim if accepted == base {
    succeeds and result == Candidates { rules: proposed, other_rules: proposed }
  }

  if accepted == base { return Candidates { rules: proposed, other_rules: proposed } }
  moves.check_lists(policy, base, accepted, proposed)
  rules = interleave(base, accepted, proposed)
  if rules.size > max_rules { fail Conflict.too_many_rules(policy) }
  other_rules = interleave(base, proposed, accepted)
  match (arrange(rules, base, accepted, proposed), arrange(other_rules, base, accepted, proposed)) {
    (some(one), some(other)) => Candidates { rules: one, other_rules: other }
    else => Candidates { rules, other_rules, is_clash: true }
  }
}

// Whether no list of the merge's rules has every order that it has to keep.
spec fn has_clash(base: [Rule], first: [Rule], second: [Rule]) -> Bool {
  every rules: List<Rule> {
    not (combines(rules, base, first, second) and keeps_orders(rules, base, first, second))
  }
}

// Whether the merged policy has both sides' changes, and defeats neither.
pub spec fn is_merged(current: Book, merged: Book, rewrite: Rewrite) -> Bool {
  Rewrite { policy, base, proposed } = rewrite
  combines(merged.rules(policy), base, current.rules(policy), proposed)
    and keeps_orders(merged.rules(policy), base, current.rules(policy), proposed)
    and is_undisputed(current, merged, rewrite)
    and drops_no_moved_rule(current, merged, rewrite)
}

// Whether `rules` has what either side added or both kept, and nothing else.
spec fn combines(rules: [Rule], base: [Rule], first: [Rule], second: [Rule]) -> Bool {
  every rule: Rule {
    rules.has(rule)
      == if base.has(rule) {
        first.has(rule) and second.has(rule)
      } else {
        first.has(rule) or second.has(rule)
      }
  }
}

// If the author removes no rule, all that they shut out is shut out, whatever the other side did.
pub proof fn reordering_blocks(current: Book, merged: Book, rewrite: Rewrite, address: Address) {
  require is_merged(current, merged, rewrite)
  require every rule in rewrite.base { rewrite.proposed.has(rule) }
  require list_permits(merged, rewrite.base, address)
  require not list_permits(merged, rewrite.proposed, address)
  claim not permits(merged, rewrite.policy, address)
}

fn set_rules(edit policies: Policies, name: Str, take rules: Rules) {
  policy = policies.get(name) else fail books.Flaw.unknown_policy(name)
  policies[name] = Frozen.of(Policy { ..copy policy, rules })
}

fn check_agreement(take orders: Comparison, policies: [Text]) {
  for policy in policies {
    difference = orders.difference(policy)
    disputed = difference.gained.union(difference.lost)
    if not disputed.ranges.is_empty() { fail Conflict.order_matters(policy, disputed) }
  }
}

// Applies both sides' changes to `base`. Where they compete for a place, `first` wins. It guesses
// which rules were moved, so its order is only a preference for `arrange`.
fn interleave(base: [Rule], first: [Rule], second: [Rule]) -> List<Rule> {
  claim combines(result, base, first, second)

  (unmoved_in_first, unmoved_in_second) = (left_in_place(base, first), left_in_place(base, second))
  anchors = unmoved_in_first.intersection(unmoved_in_second)
  kept = first.filter(rule => second.has(rule) or not base.has(rule))
  added = second.filter(rule => not first.has(rule) and not base.has(rule))
  places = Map.of(kept + added, rule => {
    if anchors.has(rule) { return (rule, place(rule, first, anchors, rank: 2)) }
    is_placed_by_first = first.has(rule) and not unmoved_in_first.has(rule)
    (
      rule,
      if is_placed_by_first {
        place(rule, first, anchors, rank: 0)
      } else {
        place(rule, second, anchors, rank: 1)
      },
    )
  })

  (kept + added).sorted_by(rule => places[rule])
}

// A sort key. The anchors are the rules that neither side moved, and they're in the same order in
// both. Rules with as many anchors before them go by `rank`, and then by their own side's order.
fn place(rule: Rule, side: [Rule], anchors: Set<Rule>, rank: Int) -> (Int, Int, Int) {
  at = side.find(rule) else panic("the rule isn't from this side")
  (side[..at].count(earlier => anchors.has(earlier)), rank, at)
}
