// Finds `moved_and_removed`, where one side wants a rule somewhere else and the other doesn't want
// it at all. The lists show most of these, and the merge's results show the rest.
import ../addresses { Address }
import ../books { Book }
import ../expansion { Expander, first_match, list_permits, permits }
import ../policies { Rule }
import ./ordering { left_in_place }
import ./sides { Conflict, is_current, Rewrite }

pub fn check_lists(policy: Str, base: [Rule], accepted: [Rule], proposed: [Rule]) {
  found =
    moved_and_removed(base, accepted, proposed) else moved_and_removed(base, proposed, accepted)
  if found is some(rule) { fail Conflict.moved_and_removed(policy, rule) }
}

fn moved_and_removed(base: [Rule], mover: [Rule], remover: [Rule]) -> Rule? {
  unmoved = left_in_place(base, mover)
  mover.first_where(rule => not unmoved.has(rule) and base.has(rule) and not remover.has(rule))
}

// A list doesn't say which rule was moved. If two neighbors swap, `check_lists` may take either for
// the one that stayed. So this goes by the addresses that the move affects.
pub fn check_results(current: Book, merged: Book, rewrites: [Rewrite]) {
  claim succeeds == every rewrite in rewrites { drops_no_moved_rule(current, merged, rewrite) }
  claim if fails { fails Conflict.moved_and_removed(_, _) }

  var expander = Expander(merged)
  for Rewrite { policy, base, proposed } in rewrites {
    accepted = current.rules(policy)
    if accepted == base { continue }
    lost = lost_move(edit expander, policy, base, proposed)
      else lost_move(edit expander, policy, base, accepted)
    if lost is some(rule) { fail Conflict.moved_and_removed(policy, rule) }
  }
}

pub spec fn drops_no_moved_rule(current: Book, merged: Book, rewrite: Rewrite) -> Bool {
  Rewrite { policy, base, proposed } = rewrite
  is_current(current, rewrite) or every address: Address {
    not loses_move(merged, policy, base, proposed, address)
      and not loses_move(merged, policy, base, current.rules(policy), address)
  }
}

// Whether one side changed the address's result by reordering, and the merge changes it back,
// having dropped the rule that decided it.
spec fn loses_move(
  merged: Book,
  policy: Str,
  base: [Rule],
  side: [Rule],
  address: Address,
) -> Bool {
  is_wanted = list_permits(merged, side, address)
  list_permits(merged, base.filter(rule => side.has(rule)), address) != is_wanted
    and permits(merged, policy, address) != is_wanted
    and first_match(merged, side, address) is some(rule)
    and not merged.rules(policy).has(rule)
}

// Returns a rule that the side's reordering relies on, and that the merge drops.
fn lost_move(edit expander: Expander, policy: Str, base: [Rule], side: [Rule]) -> Rule? {
  claim identical(expander.book, old expander.book)
  claim (result is none)
    == every address: Address { not loses_move(expander.book, policy, base, side, address) }

  wanted = expander.permitted_by(side)
  changed = wanted.mismatches(expander.permitted_by(base.filter(rule => side.has(rule))))
  undone = changed.intersection(wanted.mismatches(expander.permitted(policy)))
  shares = expander.shares(side, undone)
  shares.first_where(share => not expander.book.rules(policy).has(share.rule))?.rule
}
