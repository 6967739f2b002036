// Finds `taken_back`. A merge can't see a change that was made and then reversed, so this goes by
// the history.
import ../edits { Change }
import ../policies { Rule }
import ../registry { Registry }

// Returns the policy and the rule, if the edit repeats a change that has been reversed.
pub fn find_taken_back(registry: Registry, changes: [Change]) -> (Text, Rule)? {
  claim match result {
    some((policy, rule)) => is_first_taken_back(registry, changes, policy, rule)
    none => every change in changes { respects_reversals(registry, change) }
  }

  for change in changes {
    if rule_taken_back(registry, change) is some(rule) { return (change.policy, rule) }
  }

  none
}

// Whether that's the edit's first such policy, and its first such addition or else removal.
pub spec fn is_first_taken_back(
  registry: Registry,
  changes: [Change],
  policy: Str,
  rule: Rule,
) -> Bool {
  any at in 0..changes.size {
    policy == changes[at].policy
      and first_taken_back(registry, changes[at]) == rule
      and every earlier in changes[..at] { respects_reversals(registry, earlier) }
  }
}

pub spec fn respects_reversals(registry: Registry, change: Change) -> Bool {
  every rule: Rule { not is_taken_back(registry, change, rule) }
}

spec fn first_taken_back(registry: Registry, change: Change) -> Rule? {
  base = try registry.history.row((change.policy, change.base_revision))
  change.rules.first_where(rule => is_taken_back(registry, change, rule))
    else base.rules.first_where(rule => is_taken_back(registry, change, rule))
}

// Whether the change adds or removes the rule, a later revision than its base did the same, and the
// policy now has that reversed.
spec fn is_taken_back(registry: Registry, change: Change, rule: Rule) -> Bool {
  base = registry.history.row((change.policy, change.base_revision)) else return false
  current = registry.policies.row(change.policy) else return false
  is_wanted = change.rules.has(rule)
  base.rules.has(rule) != is_wanted and current.rules.has(rule) != is_wanted and any revision: Int {
    revision > change.base_revision
      and registry.history.row((change.policy, revision)) is some(later)
      and later.rules.has(rule) == is_wanted
  }
}

fn rule_taken_back(registry: Registry, change: Change) -> Rule? {
  claim result == first_taken_back(registry, change)
  claim if result is none { respects_reversals(registry, change) }

  Change { policy, base_revision, rules } = change
  base = registry.history.get((policy, base_revision)) else panic("it was merged from this base")
  current = registry.policies.get(policy) else panic("it was merged into this policy")
  added = rules.filter(rule => not base.rules.has(rule) and not current.rules.has(rule))
  removed = base.rules.filter(rule => not rules.has(rule) and current.rules.has(rule))
  changed = registry.changed_since(policy, base_revision, added + removed)
  rules.first_where(rule => changed.has(rule))
    else base.rules.first_where(rule => changed.has(rule))
}
