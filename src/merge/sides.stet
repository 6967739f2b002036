// A merge has two sides, which both began from the list `base`. `accepted` is the policy's current
// list, and `proposed` is the author's.
import ../address_sets { AddressSet }
import ../books { Book }
import ../policies { Rule, Rules }

// The author saw `base` as the policy's rules, and wants `proposed` in their place.
pub data Rewrite { policy: Text, base: Rules, proposed: Rules }

pub spec fn is_current(current: Book, rewrite: Rewrite) -> Bool {
  rewrite.base == current.rules(rewrite.policy)
}

pub type Conflict =
  | order_matters(policy: Text, disputed: AddressSet)
  | moved_and_removed(policy: Text, rule: Rule)
  | moves_clash(policy: Text)
  | too_many_rules(policy: Text)
  | undoes_change(policy: Text, disputed: AddressSet)
