// An edit as it's submitted and stored, and how it's applied.
import json { Json }
import ./books { Book, Flaw }
import ./comparison { Comparison }
import ./merge/merging
import ./merge/sides { Conflict, Rewrite }
import ./names { Name }
import ./policies { have_same_settings, Rule, Rules }
import ./registry { Outcome, Override, Registry }

// `rules` is the whole list as the author wants it, having read the policy at `base_revision`.
pub data Change { policy: Name, base_revision: Int, rules: Rules }
pub Change is Json

pub type Changes = List<Change>
  where 1 <= it.size <= 10 and Set.of(it.map(change => change.policy)).size == it.size,
    "must be 1 to 10 changes, each to a different policy"

pub type Comment = Text where it.size <= 2_000

pub data Edit {
  author_id: Text,
  author_name: Text,
  submitted_at: Moment,
  comment: Comment,
  changes: Changes,
  status: Status,
  closing: Closing? = none,
}

// Who approved or rejected a held edit. It has a reason only if a protected sender was cut off.
pub data Closing { by: Text, at: Moment, override_reason: Text? = none }

pub type Status = held | accepted(version: Int) | rejected

pub fn Status.word(self) -> Str {
  match self {
    :held => "held"
    :accepted(_) => "accepted"
    :rejected => "rejected"
  }
}

// Why an edit can be neither accepted nor held. A flaw is in the policies that it would make, and a
// conflict is with another edit.
pub type Refusal =
  | unknown_revision(policy: Text)
  | flaw(Flaw)
  | conflict(Conflict)
  | taken_back(policy: Text, rule: Rule)

// Merges the changes into the current policies, and saves them unless they have to be held.
pub fn apply(edit registry: Registry, changes: Changes, override: Override?) -> Outcome {
  claim if succeeds { shows_edit(result.comparison, old registry, changes) }
  claim if succeeds { result.comparison.has_verdict(result.verdict) }
  claim if succeeds and result.is_saved {
    registry.stores(result.comparison.after.book)
  } else {
    identical(registry, old registry)
  }

  claim if succeeds and result.is_saved { registry.version == old registry.version + 1 }
  claim if (old registry).is_sound() { registry.is_sound() and registry.continues(old registry) }
  claim if succeeds {
    result.is_saved == (old registry).may_save(
      result.comparison.before.book, result.comparison.after.book, override,
    )
  }

  // An edit of the latest revisions is only ever refused for a flaw.
  claim if fails Refusal(refusal) { has_grounds(refusal, old registry, changes) }

  // What's judged is what a preview or a held edit's report shows.
  claim if succeeds and preview(old registry, changes) returns shown {
    identical(result.comparison.after.book, shown.after.book)
  }

  current = registry.book()
  registry.change(current, merge(registry, current, changes), override)
}

// Compares the current policies with what the changes would make of them.
pub fn preview(registry: Registry, changes: Changes) -> Comparison {
  claim if succeeds { shows_edit(result, registry, changes) }
  claim if fails Refusal(refusal) { has_grounds(refusal, registry, changes) }

  current = registry.book()
  Comparison(current, merge(registry, current, changes))
}

// A conflict takes a base that differs from the policy as it is now.
spec fn has_grounds(refusal: Refusal, registry: Registry, changes: [Change]) -> Bool {
  match refusal {
    :flaw(_) => true
    :unknown_revision(_) | :conflict(_) => is_stale(registry, changes)
    :taken_back(policy, rule) => is_first_taken_back(registry, changes, policy, rule)
  }
}

// Whether that's the edit's first such policy, and its first such addition or else removal.
spec fn is_first_taken_back(
  registry: Registry,
  changes: [Change],
  policy: Str,
  rule: Rule,
) -> Bool {
  any at in 0..changes.size {
    policy == changes[at].policy
      and first_taken_back(registry, changes[at]) == rule
      and every earlier in changes[..at] { respects_reversals(registry, earlier) }
  }
}

spec fn is_stale(registry: Registry, changes: [Change]) -> Bool {
  any change in changes { not registry.is_latest(change.policy, change.base_revision) }
}

// Whether it compares the stored policies with what the changes make of them.
pub spec fn shows_edit(compared: Comparison, registry: Registry, changes: [Change]) -> Bool {
  registry.stores(compared.before.book)
    and is_edited(registry, compared.before.book, compared.after.book, changes)
}

// Each change is merged from the revision that its author named, and repeats nothing that's been
// taken back since. One that names the latest gets just the author's list. Nothing else differs.
spec fn is_edited(registry: Registry, before: Book, after: Book, changes: [Change]) -> Bool {
  have_same_settings(before.policies, after.policies)
    and (every change in changes {
      registry.history.row((change.policy, change.base_revision)) is some(base)
        and merging.is_merged(before, after, Rewrite {
          policy: change.policy,
          base: base.rules,
          proposed: change.rules,
        })
    })
    and (every change in changes { respects_reversals(registry, change) })
    and (every change in changes {
      if registry.is_latest(change.policy, change.base_revision) {
        after.rules(change.policy) == change.rules
      }
    })
    and every name: Text {
      changes.any(change => change.policy == name)
        or after.policies.get(name) == before.policies.get(name)
    }
}

spec fn respects_reversals(registry: Registry, change: Change) -> Bool {
  every rule: Rule { not is_taken_back(registry, change, rule) }
}

spec fn first_taken_back(registry: Registry, change: Change) -> Rule? {
  base = try registry.history.row((change.policy, change.base_revision))
  change.rules.first_where(rule => is_taken_back(registry, change, rule))
    else base.rules.first_where(rule => is_taken_back(registry, change, rule))
}

// Whether the change adds or removes the rule, a later revision than its base did the same, and the
// policy now has that reversed.
spec fn is_taken_back(registry: Registry, change: Change, rule: Rule) -> Bool {
  base = registry.history.row((change.policy, change.base_revision)) else return false
  current = registry.policies.row(change.policy) else return false
  is_wanted = change.rules.has(rule)
  base.rules.has(rule) != is_wanted and current.rules.has(rule) != is_wanted and any revision: Int {
    revision > change.base_revision
      and registry.history.row((change.policy, revision)) is some(later)
      and later.rules.has(rule) == is_wanted
  }
}

fn rewrite_for(registry: Registry, change: Change) -> Rewrite {
  base = registry.history.get((change.policy, change.base_revision))
    else fail Refusal.unknown_revision(change.policy)
  Rewrite { policy: change.policy, base: base.rules, proposed: change.rules }
}

fn merge(registry: Registry, current: Book, changes: Changes) -> Book {
  proved require registry.stores(current)
  claim if succeeds { is_edited(registry, current, result, changes) }
  claim if fails Refusal(refusal) { has_grounds(refusal, registry, changes) }

  rewrites = changes.map(change => rewrite_for(registry, change))
  merged = merging.merge(current, rewrites) catch e {
    fail match e {
      Flaw(flaw) => Refusal.flaw(flaw)
      Conflict(conflict) => Refusal.conflict(conflict)
    }
  }

  check_nothing_taken_back(registry, changes)
  merged
}

// A merge can't see a change that was made and then reversed, so this goes by the history.
fn check_nothing_taken_back(registry: Registry, changes: [Change]) {
  claim if succeeds {
    every change in changes { respects_reversals(registry, change) }
  }

  claim if fails Refusal(refusal) { has_grounds(refusal, registry, changes) }

  for change in changes {
    rule = find_taken_back(registry, change) else continue
    fail Refusal.taken_back(change.policy, rule)
  }
}

fn find_taken_back(registry: Registry, change: Change) -> Rule? {
  claim result == first_taken_back(registry, change)
  claim if result is none { respects_reversals(registry, change) }

  Change { policy, base_revision, rules } = change
  base = registry.history.get((policy, base_revision)) else panic("it was merged from this base")
  current = registry.policies.get(policy) else panic("it was merged into this policy")
  added = rules.filter(rule => not base.rules.has(rule) and not current.rules.has(rule))
  removed = base.rules.filter(rule => not rules.has(rule) and current.rules.has(rule))
  changed = registry.changed_since(policy, base_revision, added + removed)
  rules.first_where(rule => changed.has(rule))
    else base.rules.first_where(rule => changed.has(rule))
}
