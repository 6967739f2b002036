// Merges an edit with whatever was accepted since its author read the policies.
import ../addresses { Address }
import ../books { Book, set_rules }
import ../expansion { list_permits, permits }
import ../policies { have_same_settings, max_rules, Policies, Rule, Rules }
import ./disputes { is_undisputed }
import ./moves { drops_no_moved_rule }
import ./ordering { arrange, combines, has_clash, interleave, keeps_orders }
import ./sides { Conflict, is_current, Rewrite }
import ./ties

// Returns the book with each rewrite merged in. Each step covers all of the edit's policies before
// the next begins, which decides the refusal that an edit gets if it has earned several.
pub fn merge(current: Book, rewrites: [Rewrite]) -> Book {
  proved require are_of_different_policies(rewrites)

  claim if succeeds {
    every rewrite in rewrites { is_merged(current, result, rewrite) }
  }

  // An author who read the rules as they are now gets just their own list, and has no conflict.
  claim every rewrite in rewrites {
    if succeeds and is_current(current, rewrite) {
      result.rules(rewrite.policy) == rewrite.proposed
    }
  }

  claim if fails Conflict.undoes_change(policy, _) {
    any rewrite in rewrites {
      rewrite.policy == policy and not is_current(current, rewrite)
    }
  }

  claim if fails Conflict.moves_clash(policy) {
    any rewrite in rewrites {
      rewrite.policy == policy and has_clash(rewrite.base, current.rules(policy), rewrite.proposed)
    }
  }

  claim if fails Conflict(_) {
    any rewrite in rewrites { not is_current(current, rewrite) }
  }

  // Nothing else changes.
  claim if succeeds { have_same_settings(current.policies, result.policies) }
  claim every name: Text {
    if succeeds and not rewrites.any(rewrite => rewrite.policy == name) {
      result.policies.get(name) == current.policies.get(name)
    }
  }

  merged = combine(current, rewrites)
  ties.check_either_could_win(current, merged, rewrites)
  moves.check_results(current, merged, rewrites)
  disputes.check_nothing_undone(current, merged, rewrites)
  merged
}

spec fn are_of_different_policies(rewrites: [Rewrite]) -> Bool {
  every j in 0..rewrites.size {
    every i in 0..j { rewrites[i].policy != rewrites[j].policy }
  }
}

// Whether the merged policy has both sides' changes, and defeats neither.
pub spec fn is_merged(current: Book, merged: Book, rewrite: Rewrite) -> Bool {
  Rewrite { policy, base, proposed } = rewrite
  combines(merged.rules(policy), base, current.rules(policy), proposed)
    and keeps_orders(merged.rules(policy), base, current.rules(policy), proposed)
    and is_undisputed(current, merged, rewrite)
    and drops_no_moved_rule(current, merged, rewrite)
}

// If the author removes no rule, all that they shut out is shut out, whatever the other side did.
pub proof fn reordering_blocks(current: Book, merged: Book, rewrite: Rewrite, address: Address) {
  require is_merged(current, merged, rewrite)
  require every rule in rewrite.base { rewrite.proposed.has(rule) }
  require list_permits(merged, rewrite.base, address)
  require not list_permits(merged, rewrite.proposed, address)
  claim not permits(merged, rewrite.policy, address)
}

// Gives each policy its merged list, with the accepted side winning any tie. It fails if a policy
// can have no such list, or if the lists don't make a book.
fn combine(current: Book, rewrites: [Rewrite]) -> Book {
  proved require are_of_different_policies(rewrites)
  claim if succeeds {
    every rewrite in rewrites { is_combined(current, result.policies, rewrite) }
  }

  var policies = copy current.policies, clashing = List<Rewrite>()
  for at, rewrite in rewrites {
    invariant have_same_settings(current.policies, policies)
    invariant every name: Text {
      if not rewrites[..at].any(done => done.policy == name) {
        policies.get(name) == current.policies.get(name)
      }
    }

    invariant not clashing.is_empty()
      or every done in rewrites[..at] { is_combined(current, policies, done) }

    invariant clashing.is_empty() or any done in rewrites[..at] {
      done.policy == clashing[0].policy
        and not is_current(current, done)
        and has_clash(done.base, current.rules(done.policy), done.proposed)
    }

    Rewrite { policy, base, proposed } = rewrite
    match merged_list(policy, base, current.rules(policy), proposed) {
      some(rules) => set_rules(edit policies, policy, rules)
      none => clashing.push(rewrite)
    }
  }

  if clashing.is_empty() { return Book.of(policies) }
  check_for_flaws(current, policies, clashing)
  fail Conflict.moves_clash(clashing[0].policy)
}

spec fn is_combined(current: Book, policies: Policies, rewrite: Rewrite) -> Bool {
  Rewrite { policy, base, proposed } = rewrite
  policies.get(policy) is some(saved)
    and combines(saved.rules, base, current.rules(policy), proposed)
    and keeps_orders(saved.rules, base, current.rules(policy), proposed)
    and if is_current(current, rewrite) { saved.rules == proposed }
}

// Returns none if the sides' orders clash.
fn merged_list(policy: Str, base: Rules, accepted: [Rule], proposed: Rules) -> List<Rule>? {
  claim if succeeds {
    match result {
      some(rules) =>
        combines(rules, base, accepted, proposed) and keeps_orders(rules, base, accepted, proposed)
      none => has_clash(base, accepted, proposed)
    }
  }

  claim if accepted == base { succeeds and result is some(rules) and rules == proposed }

  if accepted == base { return proposed }
  moves.check_lists(policy, base, accepted, proposed)
  preferred = interleave(base, accepted, proposed)
  if preferred.size > max_rules { fail Conflict.too_many_rules(policy) }
  arrange(preferred, base, accepted, proposed)
}

// A flaw, such as a loop, is there however the clashing rules are ordered, so it's reported first.
fn check_for_flaws(current: Book, take policies: Policies, clashing: [Rewrite]) {
  for Rewrite { policy, base, proposed } in clashing {
    set_rules(edit policies, policy, interleave(base, current.rules(policy), proposed))
  }

  _ = Book.of(policies)
}
