// The stored policies and their history. `Registry.change` is the only code that can write them.
import graph
import server/http
import server/store
import ./addresses { Address }
import ./books { Book }
import ./comparison { Comparison, is_cut_off, is_pushed_over, Verdict }
import ./policies { Rule, have_same_settings, Policies, Policy }

// The store refuses a change that gives two policies one name. A policy keeps its own name while it
// has a DNS name, so that it can always go back to it.
pub data PolicyIndexes { names: store.Index<Text> }

pub PolicyIndexes is store.Indexes<Text, Frozen<Policy>> {
  fn add_keys(edit self, name: Text, policy: Frozen<Policy>) {
    @names.add_unique(name)
    if policy.dns_name is some(dns_name) and dns_name != name { @names.add_unique(dns_name) }
  }
}

// Each saved change makes a new version. A policy's revision is the version that last changed it.
pub type Registry {
  pub readonly version: Int = 0,
  pub readonly policies: store.Table<Text, Frozen<Policy>, store.InMemory, PolicyIndexes> =
    store.Table(),
  pub readonly history: store.Table<(Text, Int), Frozen<Policy>> = store.Table(),  // by revision
}

pub Registry is store.Tables

pub fn Registry.new() -> Registry {
  claim result.is_sound()

  Registry {}
}

// An administrator's consent to cut off protected senders, given the policies at one version.
pub check Override { pub readonly version: Int }

pub fn Override.by(_admin: http.Staff<Text>, version: Int) -> Override { Override { version } }

pub data Outcome { comparison: Comparison, verdict: Verdict, is_saved: Bool }

// Saves `after` in place of `before`, which is the current book, unless the verdict is against it.
pub fn Registry.change(
  edit self,
  take before: Book,
  take after: Book,
  override: Override?,
) -> Outcome {
  proved require @stores(before)

  // So an edit of rules can't drop the protection or raise the limit that it's judged by.
  proved require have_same_settings(before.policies, after.policies)
    or have_same_rules(before, after)

  claim identical(result.comparison.before.book, old before)
  claim identical(result.comparison.after.book, old after)
  claim result.comparison.has_verdict(result.verdict)
  claim if result.is_saved { @stores(old after) } else { identical(self, old self) }
  claim result.is_saved == (old self).may_save(old before, old after, override)

  // No override outlasts a saved change, and the history gains that change and loses nothing.
  claim if result.is_saved { @version == old @version + 1 }
  claim if (old self).is_sound() { @is_sound() and @continues(old self) }

  if before.policies.any((name, _) => not after.policies.has(name)) {
    panic("a policy was removed")
  }

  var comparison = Comparison(before, after)
  verdict = comparison.verdict()
  prove if verdict.cut_off.first() is some(name) { verdict.cut_off.has(name) }
  prove if verdict.over_limit.first() is some(name) {
    is_pushed_over(comparison.before.book, comparison.after.book, name)
  }

  prove verdict.cut_off.is_empty() == keeps_senders(comparison.before.book, comparison.after.book)
  prove verdict.over_limit.is_empty() == keeps_limits(comparison.before.book, comparison.after.book)
  is_saved =
    verdict.over_limit.is_empty() and (verdict.cut_off.is_empty() or override?.version == @version)
  if is_saved { @save(comparison.after.book.policies) }
  prove every name: Text {
    if (old self).is_sound() {
      @policy_at(name, old @version) == (old self).policy_at(name, old @version)
    }
  } by {
    past_is_fixed(old self, self, name, old @version)
  }

  Outcome { comparison, verdict, is_saved }
}

pub spec fn Registry.stores(self, book: Book) -> Bool {
  every name: Text { @policies.row(name) == book.policies.get(name) }
}

pub spec fn Registry.may_save(self, before: Book, after: Book, override: Override?) -> Bool {
  keeps_limits(before, after) and (override?.version == @version or keeps_senders(before, after))
}

spec fn have_same_rules(before: Book, after: Book) -> Bool {
  every name: Text { before.rules(name) == after.rules(name) }
}

spec fn keeps_limits(before: Book, after: Book) -> Bool {
  every name: Text { not is_pushed_over(before, after, name) }
}

spec fn keeps_senders(before: Book, after: Book) -> Bool {
  every name: Text {
    every address: Address { not is_cut_off(before, after, name, address) }
  }
}

// No policy's DNS name is another's own name or DNS name, so no two are published under one.
pub spec fn Registry.has_distinct_names(self) -> Bool {
  every one: Text {
    every other: Text {
      if one != other and @policies.row(one)?.dns_name is some(dns_name) {
        not @has_name(other, dns_name)
      }
    }
  }
}

spec fn Registry.has_name(self, name: Text, wanted: Text) -> Bool {
  @policies.row(name) is some(policy)
    and (name == wanted or (policy.dns_name is some(dns_name) and dns_name == wanted))
}

// The history runs from version 1 to the current one, and it ends with the policies as they are.
pub spec fn Registry.is_sound(self) -> Bool {
  @version >= 0 and every name: Text {
    @policy_at(name, @version) == @policies.row(name) and every revision: Int {
      1 <= revision <= @version or @history.row((name, revision)) is none
    }
  }
}

// The policy's last revision, up to and including a version.
spec fn Registry.policy_at(self, name: Text, version: Int) -> Frozen<Policy>? {
  decreases version

  if version < 1 or version > Int.max_value() { return none }
  @history.row((name, version)) else @policy_at(name, version - 1)
}

// Whether its history is the same as the earlier registry's, up to that one's version.
pub spec fn Registry.continues(self, earlier: Registry) -> Bool {
  earlier.version <= @version and every name: Text {
    every revision: Int {
      revision > earlier.version
        or @history.row((name, revision)) == earlier.history.row((name, revision))
    }
  }
}

// What a policy was at some version never changes.
pub proof fn past_is_fixed(earlier: Registry, later: Registry, name: Text, version: Int) {
  require later.continues(earlier), version <= earlier.version
  decreases version
  claim later.policy_at(name, version) == earlier.policy_at(name, version)

  if version >= 1 { past_is_fixed(earlier, later, name, version - 1) }
}

// A policy stays as it is until its next revision.
proof fn lasts(registry: Registry, name: Text, since: Int, version: Int) {
  require 0 <= since <= version
  require every revision: Int {
    if since < revision <= version { registry.history.row((name, revision)) is none }
  }

  decreases version
  claim registry.policy_at(name, version) == registry.policy_at(name, since)

  if since < version { lasts(registry, name, since, version - 1) }
}

fn Registry.save(edit self, revised: Policies) {
  claim @version == old @version + 1
  claim every name: Text {
    every revision: Int {
      @history.row((name, revision))
        == if revision == @version
            and revised.has(name)
            and revised.get(name) != (old @policies).row(name) {
              revised.get(name)
            } else {
              (old @history).row((name, revision))
            }
    }
  }

  claim every name: Text {
    @policies.row(name) == (revised.get(name) else (old @policies).row(name))
  }

  @version += 1
  for name, policy in revised {
    invariant every other: Text {
      @policies.row(other)
        == if revised.has(other) and not _rest.has(other) {
          revised.get(other)
        } else {
          (old @policies).row(other)
        }
    }

    invariant every other: Text {
      every revision: Int {
        @history.row((other, revision))
          == if revision == @version and @policies.row(other) != (old @policies).row(other) {
            @policies.row(other)
          } else {
            (old @history).row((other, revision))
          }
      }
    }

    if @policies.get(name) != policy {
      @policies.put(name, policy)
      @history.insert((name, @version), policy)
    }
  }
}

// The policies as they are now.
pub fn Registry.book(self) -> Book {
  claim @stores(result)

  saved_book(@policies.all().to_map())
}

// The policies as they were at an earlier version.
pub fn Registry.book_at(self, version: Int) -> Book {
  claim every name: Text {
    if @is_sound() and 0 <= version <= @version {
      result.policies.get(name) == @policy_at(name, version)
    }
  }

  var found = Policies()
  names = @policies.all().keys()
  for at, name in names {
    invariant every other: Text {
      if @is_sound() and 0 <= version <= @version {
        found.get(other) == if names[..at].has(other) { @policy_at(other, version) } else { none }
      }
    }

    revision = @revision_at(name, version) else continue
    found[name] = @history.get((name, revision)) else panic("it's one of the history's keys")
  }

  prove every name: Text {
    if @is_sound() and 0 <= version <= @version and not names.has(name) {
      @policy_at(name, version) is none
    }
  } by {
    is_never_removed(self, name, version, @version)
  }

  saved_book(found)
}

// Returns none if the policy hadn't been added by then.
fn Registry.revision_at(self, name: Str, version: Int) -> Int? {
  claim if @is_sound() and version >= 0 {
    @policy_at(name, version)
      == if result is some(revision) { @history.row((name, revision)) } else { none }
  }

  claim every later: Int {
    if (result else 0) < later <= version { @history.row((name, later)) is none }
  }

  found = @history.all().under(name).through((name, version)).reversed().limit(1).keys()
  revision = found.first()?.1
  prove if revision is some(last) { last <= version and @history.row((name, last)) is not none }
  prove every later: Int {
    if (revision else 0) < later <= version { @history.row((name, later)) is none }
  }

  prove if @is_sound() and version >= 0 {
    @policy_at(name, version) == @policy_at(name, revision else 0)
  } by {
    lasts(self, name, revision else 0, version)
  }

  revision
}

// A policy that was there at one version is there at every later one.
proof fn is_never_removed(registry: Registry, name: Text, since: Int, version: Int) {
  require since <= version <= Int.max_value()
  decreases version - since
  claim if registry.policy_at(name, since) is not none {
    registry.policy_at(name, version) is not none
  }

  if since < version { is_never_removed(registry, name, since, version - 1) }
}

// One policy and all that it reaches, which is quicker to gather than the whole book.
pub fn Registry.book_under(self, name: Str) -> Book {
  starts: List<Text> = [name]
  reached = graph.reachable(starts, each => @policy(each).rules.filter_map(rule => rule.included()))
  saved_book(Map.of(reached.keys(), each => (each, @policy(each))))
}

fn Registry.policy(self, name: Str) -> Frozen<Policy> {
  @policies.get(name) else panic("there's no such policy")
}

// Whether any policy but `name` has `wanted` as its own name or its DNS name.
pub fn Registry.is_taken(self, wanted: Str, name: Str) -> Bool {
  claim result == any other: Text { other != name and @has_name(other, wanted) }

  @policies.find(it => it.names, wanted) is some((owner, _)) and owner != name
}

// Whether that's any policy's published name.
pub fn Registry.publishes_at(self, name: Str) -> Bool {
  (owner, policy) = @policies.find(it => it.names, name) else return false
  (policy.dns_name else owner) == name
}

pub fn Registry.revision(self, name: Str) -> Int {
  claim if @is_sound() { @is_latest(name, result) }
  claim every later: Int {
    if @is_sound() and later > result { @history.row((name, later)) is none }
  }

  @revision_at(name, @version) else panic("there's no such policy")
}

// Whether that revision of the policy is the policy as it is now.
pub spec fn Registry.is_latest(self, name: Text, revision: Int) -> Bool {
  @policies.row(name) is not none and @history.row((name, revision)) == @policies.row(name)
}

// Returns those of `rules` that have been added to the policy or removed from it since a revision,
// whether or not that has been reversed. There may be very many revisions, so it reads one at a
// time.
pub fn Registry.changed_since(self, name: Str, since: Int, rules: [Rule]) -> Set<Rule> {
  claim every rule: Rule {
    result.has(rule)
      == (rules.has(rule)
        and any revision: Int { revision > since and @differ_on(name, since, revision, rule) })
  }

  was = @rule_set(name, since)
  var changed = Set<Rule>()
  later = @history.all().under(name).after((name, since)).keys()
  for at, key in later {
    invariant every rule: Rule {
      changed.has(rule)
        == (rules.has(rule) and any done in later[..at] { @differ_on(name, since, done.1, rule) })
    }

    now = @rule_set(name, key.1)
    changed.extend(rules.filter(rule => now.has(rule) != was.has(rule)))
  }

  changed
}

// Whether both are revisions of the policy, and just one of them has the rule.
pub spec fn Registry.differ_on(self, name: Text, one: Int, other: Int, rule: Rule) -> Bool {
  @history.row((name, one)) is some(was)
    and @history.row((name, other)) is some(now)
    and was.rules.has(rule) != now.rules.has(rule)
}

fn Registry.rule_set(self, name: Str, revision: Int) -> Set<Rule> {
  Set.of((@history.get((name, revision)) else panic("there's no such revision")).rules)
}

fn saved_book(take saved: Policies) -> Book {
  claim identical(result.policies, old saved)

  Book.of(saved) catch _ { panic("only a book's policies are ever saved") }
}
