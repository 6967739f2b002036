// Finds `order_matters`. Where the orders that a merge has to keep leave a choice, the accepted
// side wins. Nothing says that it should, so the merge stands only if that decides no result.
import ../books { Book, set_rules }
import ../comparison { Comparison }
import ./ordering { arrange, interleave }
import ./sides { Conflict, Rewrite }

pub fn check_either_could_win(current: Book, merged: Book, rewrites: [Rewrite]) {
  var if_proposed_won = copy merged.policies, tied = List<Text>()
  for Rewrite { policy, base, proposed } in rewrites {
    accepted = current.rules(policy)
    if accepted == base { continue }
    rules = arrange(interleave(base, proposed, accepted), base, accepted, proposed)
      else panic("the merge found an order for the same rules")
    if rules == merged.rules(policy) { continue }
    set_rules(edit if_proposed_won, policy, rules)
    tied.push(policy)
  }

  if tied.is_empty() { return }
  var orders = Comparison(merged, Book.of(if_proposed_won))
  for policy in tied {
    difference = orders.difference(policy)
    disputed = difference.gained.union(difference.lost)
    if not disputed.ranges.is_empty() { fail Conflict.order_matters(policy, disputed) }
  }
}
