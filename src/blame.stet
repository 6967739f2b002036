// Finds the chain of inclusions that's responsible for holding an edit.
import json { Json }
import ./addresses { Address }
import ./books { Book }
import ./expansion { Link }
import ./names { Name }

// The chain goes from the domain to a policy that the edit changes. `cause` is about its last rule.
pub data Blame { chain: List<Link>, cause: Cause }
pub Blame is Json

pub type Cause = rule_removed | denied_first | include_added

// For an address that the domain permits before the edit and not after it. This follows the chain
// that used to permit it, as far as the link that the edit breaks.
pub fn for_loss(before: Book, after: Book, domain: Str, address: Address) -> Blame {
  var chain = List<Link>()
  for link in expansion.decide(before, domain, address).chain {
    rules = after.rules(link.policy)
    at = rules.find(link.rule) else return Blame { chain: chain + [link], cause: :rule_removed }
    if rules[..at].first_where(rule => rule is :deny(range) and range.has(address)) is some(deny) {
      return Blame {
        chain: chain + [Link { policy: link.policy, rule: deny }],
        cause: :denied_first,
      }
    }

    chain.push(link)
  }

  panic("the address didn't lose its permission")
}

// For a domain that needs more lookups after the edit. This follows the largest increase down to
// the policy where it began, and ends at the costliest include that was added there.
pub fn for_lookups(before: Book, after: Book, domain: Str) -> Blame {
  var chain = List<Link>(), policy: Text = domain
  loop {
    kept = includes(after, policy).filter(name => before.rules(policy).has(:include(name)))
    own_increase = increase(before, after, policy) - kept.sum(name => increase(before, after, name))
    if kept.max_by(name => increase(before, after, name)) is some(worst)
        and increase(before, after, worst) > max(own_increase, 0) {
      chain.push(Link { policy, rule: :include(worst) })
      policy = worst
      continue
    }

    added = includes(after, policy).filter(name => not kept.has(name))
    costliest = added.max_by(name => after.lookups(name)) else panic("no lookups were added")
    return Blame {
      chain: chain + [Link { policy, rule: :include(costliest) }],
      cause: :include_added,
    }
  }
}

fn includes(book: Book, policy: Str) -> List<Name> {
  book.rules(policy).filter_map(rule => rule.included())
}

fn increase(before: Book, after: Book, policy: Str) -> Int {
  after.lookups(policy) - before.lookups(policy)
}
