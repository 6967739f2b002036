// How an edit is applied to the stored policies, or previewed.
import ./books { Book, Flaw }
import ./comparison { Comparison }
import ./edits { Change, Changes }
import ./merge/merging
import ./merge/reversals { find_taken_back, is_first_taken_back, respects_reversals }
import ./merge/sides { Conflict, Rewrite }
import ./policies { have_same_settings, Rule }
import ./registry { Outcome, Override, Registry }

// Why an edit can be neither accepted nor held. A flaw is in the policies that it would make, and a
// conflict is with another edit.
pub type Refusal =
  | unknown_revision(policy: Text)
  | flaw(Flaw)
  | conflict(Conflict)
  | taken_back(policy: Text, rule: Rule)

// Merges the changes into the current policies, and saves them unless they have to be held.
pub fn apply(edit registry: Registry, changes: Changes, override: Override?) -> Outcome {
  claim if succeeds { shows_edit(result.comparison, old registry, changes) }
  claim if succeeds { result.comparison.has_verdict(result.verdict) }
  claim if succeeds and result.is_saved {
    registry.stores(result.comparison.after.book)
  } else {
    identical(registry, old registry)
  }

  claim if succeeds and result.is_saved { registry.version == old registry.version + 1 }
  claim if (old registry).is_sound() { registry.is_sound() and registry.continues(old registry) }
  claim if succeeds {
    result.is_saved == (old registry).may_save(
      result.comparison.before.book, result.comparison.after.book, override,
    )
  }

  // An edit of the latest revisions is only ever refused for a flaw.
  claim if fails Refusal(refusal) { has_grounds(refusal, old registry, changes) }

  // What's judged is what a preview or a held edit's report shows.
  claim if succeeds and preview(old registry, changes) returns shown {
    identical(result.comparison.after.book, shown.after.book)
  }

  current = registry.book()
  registry.change(current, merge(registry, current, changes), override)
}

// Compares the current policies with what the changes would make of them.
pub fn preview(registry: Registry, changes: Changes) -> Comparison {
  claim if succeeds { shows_edit(result, registry, changes) }
  claim if fails Refusal(refusal) { has_grounds(refusal, registry, changes) }

  current = registry.book()
  Comparison(current, merge(registry, current, changes))
}

// A conflict takes a base that differs from the policy as it is now.
spec fn has_grounds(refusal: Refusal, registry: Registry, changes: [Change]) -> Bool {
  match refusal {
    :flaw(_) => true
    :unknown_revision(_) | :conflict(_) => is_stale(registry, changes)
    :taken_back(policy, rule) => is_first_taken_back(registry, changes, policy, rule)
  }
}

spec fn is_stale(registry: Registry, changes: [Change]) -> Bool {
  any change in changes { not registry.is_latest(change.policy, change.base_revision) }
}

// Whether it compares the stored policies with what the changes make of them.
pub spec fn shows_edit(compared: Comparison, registry: Registry, changes: [Change]) -> Bool {
  registry.stores(compared.before.book)
    and is_edited(registry, compared.before.book, compared.after.book, changes)
}

// Each change is merged from the revision that its author named, and repeats nothing that's been
// taken back since. One that names the latest gets just the author's list. Nothing else differs.
spec fn is_edited(registry: Registry, before: Book, after: Book, changes: [Change]) -> Bool {
  have_same_settings(before.policies, after.policies)
    and (every change in changes {
      registry.history.row((change.policy, change.base_revision)) is some(base)
        and merging.is_merged(before, after, Rewrite {
          policy: change.policy,
          base: base.rules,
          proposed: change.rules,
        })
    })
    and (every change in changes { respects_reversals(registry, change) })
    and (every change in changes {
      if registry.is_latest(change.policy, change.base_revision) {
        after.rules(change.policy) == change.rules
      }
    })
    and every name: Text {
      changes.any(change => change.policy == name)
        or after.policies.get(name) == before.policies.get(name)
    }
}

fn rewrite_for(registry: Registry, change: Change) -> Rewrite {
  base = registry.history.get((change.policy, change.base_revision))
    else fail Refusal.unknown_revision(change.policy)
  Rewrite { policy: change.policy, base: base.rules, proposed: change.rules }
}

fn merge(registry: Registry, current: Book, changes: Changes) -> Book {
  proved require registry.stores(current)
  claim if succeeds { is_edited(registry, current, result, changes) }
  claim if fails Refusal(refusal) { has_grounds(refusal, registry, changes) }

  rewrites = changes.map(change => rewrite_for(registry, change))
  merged = merging.merge(current, rewrites) catch e {
    fail match e {
      Flaw(flaw) => Refusal.flaw(flaw)
      Conflict(conflict) => Refusal.conflict(conflict)
    }
  }

  if find_taken_back(registry, changes) is some((policy, rule)) {
    fail Refusal.taken_back(policy, rule)
  }

  merged
}
