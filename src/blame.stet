// Finds the chain of inclusions that's responsible for holding an edit.
import json { Json }
import ./addresses { Address }
import ./books { Book }
import ./comparison { Comparison }
import ./expansion { decides, first_match, leads_from, Link, list_permits }
import ./lookups { needed, redirects_of }
import ./names { Name }
import ./policies { Rule }
import ./terms

// The chain goes from the domain to a policy that the edit changes. `cause` is about its last rule.
pub data Blame { chain: List<Link>, cause: Cause }
pub Blame is Json

pub type Cause = rule_removed | denied_first | include_added | records_added

// For an address that the domain permits before the edit and not after it. This follows the chain
// that used to permit it, as far as the link that the edit breaks.
pub fn for_loss(before: Book, after: Book, domain: Str, address: Address) -> Blame {
  proved require expansion.permits(before, domain, address)
  claim explains_loss(result, before, after, domain, address)

  var chain = List<Link>()
  links = expansion.decide(before, domain, address).chain
  for done, link in links {
    invariant chain == links[..done]
    invariant every kept in chain { after.rules(kept.policy).has(kept.rule) }

    if deny_in_way(before, after, link, address) is some(deny) {
      return Blame {
        chain: chain + [Link { policy: link.policy, rule: deny }],
        cause: :denied_first,
      }
    }

    chain.push(link)
    if not after.rules(link.policy).has(link.rule) { return Blame { chain, cause: :rule_removed } }
  }

  panic("the address didn't lose its permission")
}

// Returns the deny that's to blame, if there's one in the policy of a link that used to permit the
// address.
fn deny_in_way(before: Book, after: Book, link: Link, address: Address) -> Rule? {
  rules = after.rules(link.policy)
  at = try rules.find_where(rule => rule is :deny(range) and range.has(address))
  (deny, later) = (rules[at], rules[at..])
  is_in_way = if rules.has(link.rule) {
    later.has(link.rule)
  } else {
    not before.rules(link.policy).has(deny)
      and later.any(rule => would_permit(after, rule, address))
  }

  if is_in_way { deny } else { none }
}

fn would_permit(book: Book, rule: Rule, address: Address) -> Bool {
  claim result == list_permits(book, [rule], address)

  match rule {
    :allow(range) => range.has(address)
    :deny(_) => false
    :include(included) => expansion.decide(book, included, address).is_permitted
  }
}

// Whether the chain follows includes that used to permit the address, and are still there, to a
// policy that the edit changes. There it names the first deny that covers the address, if that has
// come to stand in its way, and otherwise the removed rule that permitted it.
pub spec fn explains_loss(
  blame: Blame,
  before: Book,
  after: Book,
  domain: Str,
  address: Address,
) -> Bool {
  end = blame.chain.last() else return false
  (was, now) = (before.rules(end.policy), after.rules(end.policy))
  leads_from(domain, blame.chain)
    and (every link in blame.chain[..blame.chain.size - 1] {
      decides(before, link, address) and after.rules(link.policy).has(link.rule)
    })
    and was != now
    and match blame.cause {
      :rule_removed => decides(before, end, address)
        and end.rule is not :deny(_)
        and not now.has(end.rule)
        and every at in 0..now.size { not stands_in_way(before, after, end.policy, at, address) }
      :denied_first => any at in 0..now.size {
        now[at] == end.rule and stands_in_way(before, after, end.policy, at, address)
      }
      :include_added | :records_added => false
    }
}

// Whether the policy's new list has its first deny of the address at `at`, ahead of the rule that
// used to decide it. If that rule is gone, the deny has to be new, and ahead of one that would
// permit it.
spec fn stands_in_way(before: Book, after: Book, policy: Str, at: Int, address: Address) -> Bool {
  (was, now) = (before.rules(policy), after.rules(policy))
  old_rule = first_match(before, was, address) else return false
  now.find_where(rule => rule is :deny(range) and range.has(address)) is some(first)
    and first == at
    and if now.has(old_rule) {
      now[at..].has(old_rule)
    } else {
      not was.has(now[at]) and any later in now[at..] { list_permits(after, [later], address) }
    }
}

// Whether the chain follows includes that were there before, to a policy that the edit changes. It
// ends at an include that was added, unless that policy's own records are more to blame.
pub spec fn explains_lookups(blame: Blame, before: Book, after: Book, domain: Str) -> Bool {
  end = blame.chain.last() else return false
  leads_from(domain, blame.chain)
    and (every link in blame.chain[..blame.chain.size - 1] {
      after.rules(link.policy).has(link.rule) and before.rules(link.policy).has(link.rule)
    })
    and is_own_cause(end.rule, blame.cause, before, after, end.policy)
}

spec fn is_own_cause(rule: Rule, cause: Cause, before: Book, after: Book, policy: Str) -> Bool {
  (was, now) = (before.rules(policy), after.rules(policy))
  has_more_records = redirects_of(after, policy) - redirects_of(before, policy)
    > cost_of_own(after, now, was) - cost_of_own(before, was, now)
  was != now and now.has(rule) and match cause {
    :include_added => not has_more_records and rule is :include(_) and not was.has(rule)
    :records_added => has_more_records and is_longest_added(after, rule, was, now)
    :rule_removed | :denied_first => false
  }
}

// The cost of the includes that are in `rules`, and not in `others`.
spec fn cost_of_own(book: Book, rules: [Rule], others: [Rule]) -> Int {
  rules.sum(rule => if rule is :include(name) and not others.has(rule) {
    1 + needed(book, name)
  } else {
    0
  })
}

// If no rule was added, the last one stands in for it.
spec fn is_longest_added(after: Book, rule: Rule, was: [Rule], now: [Rule]) -> Bool {
  if now.all(each => was.has(each)) { return now.last() == rule }
  not was.has(rule) and every other in now {
    was.has(other) or size_of(after, other) <= size_of(after, rule)
  }
}

// For a domain that needs more lookups after the edit. This follows the largest increase down to
// the policy where it began.
pub fn for_lookups(edit comparison: Comparison, domain: Str) -> Blame {
  claim identical(comparison.before.book, old comparison.before.book)
  claim identical(comparison.after.book, old comparison.after.book)
  claim explains_lookups(result, comparison.before.book, comparison.after.book, domain)

  (before, after) = (copy comparison.before.book, copy comparison.after.book)
  var chain = List<Link>(), policy: Text = domain
  loop {
    invariant if chain.last() is some(last) {
      leads_from(domain, chain) and last.rule is :include(next) and next == policy
    } else {
      policy == domain
    }

    invariant every link in chain {
      link.rule is :include(_)
        and after.rules(link.policy).has(link.rule)
        and before.rules(link.policy).has(link.rule)
    }

    kept = includes(after, policy).filter(name => before.rules(policy).has(:include(name)))
    increases = kept.map(name => comparison.added_lookups(name))
    own_increase = comparison.added_lookups(policy) - increases.sum()
    if increases.find_max_by(increase => increase) is some(worst)
        and increases[worst] > max(own_increase, 0) {
      chain.push(Link { policy, rule: :include(kept[worst]) })
      policy = kept[worst]
      continue
    }

    (rule, cause) = own_cause(edit comparison, policy)
    return Blame { chain: chain + [Link { policy, rule }], cause }
  }
}

// For a policy whose own rules have come to cost more. That's down to its new records or to the
// costliest include that was added, and a tie goes to the include.
fn own_cause(edit comparison: Comparison, policy: Str) -> (Rule, Cause) {
  claim identical(comparison.before.book, old comparison.before.book)
  claim identical(comparison.after.book, old comparison.after.book)
  claim is_own_cause(result.0, result.1, comparison.before.book, comparison.after.book, policy)

  (before, after) = (copy comparison.before.book, copy comparison.after.book)
  (was, now) = (before.rules(policy), after.rules(policy))
  if was == now {
    panic("an edit changes no DNS name, so only its rules can add lookups")
  }

  if comparison.added_redirects(policy) > net_cost_of_includes(edit comparison, was, now) {
    return (longest_added(after, was, now), :records_added)
  }

  added = includes(after, policy).filter(name => not was.has(:include(name)))
  costliest =
    added.max_by(name => comparison.lookups_after(name)) else panic("no lookups were added")
  (:include(costliest), :include_added)
}

// What the includes that were added cost, less what the removed ones did.
fn net_cost_of_includes(edit comparison: Comparison, was: [Rule], now: [Rule]) -> Int {
  spec before = (old comparison).before.book
  spec after = (old comparison).after.book
  claim identical(comparison.before.book, before) and identical(comparison.after.book, after)
  claim result == cost_of_own(after, now, was) - cost_of_own(before, was, now)

  var added = 0, removed = 0
  for at, rule in now {
    invariant added == cost_of_own(after, now[..at], was)

    if rule is :include(name) and not was.has(rule) { added += 1 + comparison.lookups_after(name) }
  }

  for at, rule in was {
    invariant removed == cost_of_own(before, was[..at], now)

    if rule is :include(name) and not now.has(rule) {
      removed += 1 + comparison.lookups_before(name)
    }
  }

  added - removed
}

// Removing or moving rules can add a record too, since the terms then fill them differently.
fn longest_added(after: Book, was: [Rule], now: [Rule]) -> Rule {
  claim now.has(result) and is_longest_added(after, result, was, now)

  added = now.filter(rule => not was.has(rule))
  added.max_by(rule => size_of(after, rule))
    else now.last()
    else panic("an empty policy has one record")
}

fn size_of(book: Book, rule: Rule) -> Int {
  terms.of_rule(book.published_rule(rule)).sum(term => term.size())
}

fn includes(book: Book, policy: Str) -> List<Name> {
  claim every name: Name { result.has(name) == book.rules(policy).has(:include(name)) }

  book.rules(policy).filter_map(rule => rule.included())
}
