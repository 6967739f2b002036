// Finds `undoes_change`, where a merge keeps both sides' rules and still defeats one of the sides.
// Each `expander` here is of the merged book.
import ../address_sets { AddressSet }
import ../addresses { Address }
import ../books { Book }
import ../expansion { Expander, first_match, list_permits, permits }
import ../policies { Rule }
import ./sides { Conflict, Rewrite }

pub fn check_nothing_undone(current: Book, merged: Book, rewrites: [Rewrite]) {
  claim if succeeds {
    every rewrite in rewrites { is_undisputed(current, merged, rewrite) }
  }

  // It names the first policy that has a disputed address, and gives exactly those addresses.
  claim if fails {
    fails Conflict.undoes_change(policy, disputed)
      and not disputed.ranges.is_empty()
      and any at in 0..rewrites.size {
        rewrites[at].policy == policy
          and (every earlier in rewrites[..at] { is_undisputed(current, merged, earlier) })
          and every address: Address {
            disputed.has(address) == is_disputed(current, merged, rewrites[at], address)
          }
      }
  }

  var expander = Expander(merged)
  for at, rewrite in rewrites {
    invariant every earlier in rewrites[..at] { is_undisputed(current, merged, earlier) }

    disputed = disputed_addresses(current, edit expander, rewrite)
    if disputed.first() is not none { fail Conflict.undoes_change(rewrite.policy, disputed) }
  }
}

pub spec fn is_undisputed(current: Book, merged: Book, rewrite: Rewrite) -> Bool {
  every address: Address { not is_disputed(current, merged, rewrite, address) }
}

// In every list that these compare, an include stands for what that policy permits after the merge.
spec fn is_disputed(current: Book, merged: Book, rewrite: Rewrite, address: Address) -> Bool {
  is_wrongly_permitted(current, merged, rewrite, address)
    or is_wrongly_shut_out(current, merged, rewrite, address)
}

// Whether the merged policy permits an address against the wishes of either side.
spec fn is_wrongly_permitted(
  current: Book,
  merged: Book,
  rewrite: Rewrite,
  address: Address,
) -> Bool {
  was_permitted = list_permits(merged, rewrite.base, address)
  is_granted = list_permits(merged, rewrite.proposed, address) and not was_permitted
  is_shut_out_now = not list_permits(merged, current.rules(rewrite.policy), address)
  is_newly_denied = first_match(merged, rewrite.proposed, address) is some(rule)
    and rule is :deny(_)
    and not rewrite.base.has(rule)

  // The author shuts it out, though the base's rules that they kept would permit it.
  is_overruled = not list_permits(merged, rewrite.proposed, address)
    and list_permits(merged, rewrite.base.filter(rule => rewrite.proposed.has(rule)), address)

  // Both sides removed the rule that decided it.
  is_withdrawn = not list_permits(merged, rewrite.proposed, address)
    and first_match(merged, rewrite.base, address) is some(deciding)
    and not (rewrite.proposed.has(deciding) or current.rules(rewrite.policy).has(deciding))

  permits(merged, rewrite.policy, address)
    and ((is_shut_out_now and not is_granted)
      or (was_permitted and (is_newly_denied or is_overruled or is_withdrawn)))
}

// Whether the merged policy shuts out an address that both sides permit, though it still has a rule
// that one of them permits it by.
spec fn is_wrongly_shut_out(
  current: Book,
  merged: Book,
  rewrite: Rewrite,
  address: Address,
) -> Bool {
  Rewrite { policy, proposed, .. } = rewrite
  list_permits(merged, current.rules(policy), address)
    and list_permits(merged, proposed, address)
    and not permits(merged, policy, address)
    and (is_decided_by(merged, current.rules(policy), merged.rules(policy), address)
      or is_decided_by(merged, proposed, merged.rules(policy), address))
}

spec fn is_decided_by(merged: Book, rules: [Rule], kept: [Rule], address: Address) -> Bool {
  first_match(merged, rules, address) is some(rule) and kept.has(rule)
}

fn disputed_addresses(current: Book, edit expander: Expander, rewrite: Rewrite) -> AddressSet {
  claim identical(expander.book, old expander.book)
  claim every address: Address {
    result.has(address) == is_disputed(current, expander.book, rewrite, address)
  }

  Rewrite { policy, base, proposed } = rewrite

  // Most edits have nothing to be expander with.
  if current.rules(policy) == base and expander.book.rules(policy) == proposed {
    prove every address: Address {
      permits(expander.book, policy, address) == list_permits(expander.book, proposed, address)
    } by {
      expansion.permits_as_listed(expander.book, policy, address)
    }

    return AddressSet()
  }

  let_in = wrongly_permitted(current, edit expander, rewrite)
  let_in.union(wrongly_shut_out(current, edit expander, rewrite))
}

fn wrongly_permitted(current: Book, edit expander: Expander, rewrite: Rewrite) -> AddressSet {
  claim identical(expander.book, old expander.book)
  claim every address: Address {
    result.has(address) == is_wrongly_permitted(current, expander.book, rewrite, address)
  }

  Rewrite { policy, base, proposed } = rewrite
  (was, wanted) = (expander.permitted_by(base), expander.permitted_by(proposed))
  (accepted, permitted) = (expander.permitted_by(current.rules(policy)), expander.permitted(policy))
  reopened = permitted.without(accepted).without(wanted.without(was))

  // The new denies decide just the addresses that would be gained if they were allows.
  lifted = proposed.map(rule => lift_if_new(rule, base))
  newly_denied = expander.permitted_by(lifted).without(wanted)
  overruled = expander.permitted_by(base.filter(rule => proposed.has(rule))).without(wanted)
  unwanted = permitted.intersection(was).without(wanted)
  withdrawn =
    unwanted.without(decided_by(edit expander, base, current.rules(policy) + proposed, unwanted))
  reopened.union(unwanted.intersection(newly_denied.union(overruled))).union(withdrawn)
}

fn lift_if_new(rule: Rule, base: [Rule]) -> Rule {
  if rule is :deny(range) and not base.has(rule) { :allow(range) } else { rule }
}

fn wrongly_shut_out(current: Book, edit expander: Expander, rewrite: Rewrite) -> AddressSet {
  claim identical(expander.book, old expander.book)
  claim every address: Address {
    result.has(address) == is_wrongly_shut_out(current, expander.book, rewrite, address)
  }

  Rewrite { policy, proposed, .. } = rewrite
  accepted = current.rules(policy)
  agreed = expander.permitted_by(accepted).intersection(expander.permitted_by(proposed))
  lost = agreed.without(expander.permitted(policy))
  kept = copy expander.book.rules(policy)
  by_accepted = decided_by(edit expander, accepted, kept, lost)
  by_accepted.union(decided_by(edit expander, proposed, kept, lost))
}

// Returns the addresses in `among` whose first match in `rules` is one of `kept`.
fn decided_by(
  edit expander: Expander,
  rules: [Rule],
  kept: [Rule],
  among: AddressSet,
) -> AddressSet {
  claim identical(expander.book, old expander.book)
  claim every address: Address {
    result.has(address)
      == (among.has(address) and is_decided_by(expander.book, rules, kept, address))
  }

  shares = expander.shares(rules, among)
  var found = AddressSet()
  for at, share in shares {
    invariant every address: Address {
      found.has(address)
        == any done in shares[..at] { kept.has(done.rule) and done.decided.has(address) }
    }

    if kept.has(share.rule) { found = found.union(share.decided) }
  }

  found
}
