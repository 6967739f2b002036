// The stored policies and their history. `Registry.change` is the only code that can write them.
import graph
import server/http
import server/store
import ./addresses { Address }
import ./books { Book }
import ./comparison { Comparison, is_cut_off, is_over_limit, Verdict }
import ./policies { have_same_settings, Policies, Policy }

// Each saved change makes a new version. A policy's revision is the version that last changed it.
pub type Registry {
  pub readonly version: Int = 0,
  pub readonly policies: store.Table<Text, Frozen<Policy>> = store.Table(),
  pub readonly history: store.Table<(Text, Int), Frozen<Policy>> = store.Table(),  // by revision
}

pub Registry is store.Tables

pub fn Registry.new() -> Registry { Registry {} }

// An administrator's consent to cut off protected senders, given the policies at one version.
pub check Override { pub readonly version: Int }

pub fn Override.by(_admin: http.Staff<Text>, version: Int) -> Override { Override { version } }

pub data Outcome { comparison: Comparison, verdict: Verdict, is_saved: Bool }

// Saves `after` in place of `before`, which is the current book, unless the verdict is against it.
pub fn Registry.change(
  edit self,
  take before: Book,
  take after: Book,
  override: Override?,
) -> Outcome {
  proved require @stores(before)

  // So an edit of rules can't drop the protection or raise the limit that it's judged by.
  proved require have_same_settings(before.policies, after.policies)
    or have_same_rules(before, after)

  claim identical(result.comparison.before.book, old before)
  claim identical(result.comparison.after.book, old after)
  claim if result.is_saved { @stores(old after) } else { identical(self, old self) }
  claim result.is_saved == (old self).may_save(old before, old after, override)

  if before.policies.any((name, _) => not after.policies.has(name)) {
    panic("a policy was removed")
  }

  var comparison = Comparison(before, after)
  verdict = comparison.verdict()
  prove if verdict.cut_off.first() is some(name) { verdict.cut_off.has(name) }
  prove if verdict.over_limit.first() is some(name) { is_over_limit(comparison.after.book, name) }
  prove verdict.cut_off.is_empty() == keeps_senders(comparison.before.book, comparison.after.book)
  prove verdict.over_limit.is_empty() == keeps_limits(comparison.after.book)
  is_saved =
    verdict.over_limit.is_empty() and (verdict.cut_off.is_empty() or override?.version == @version)
  if is_saved { @save(comparison.after.book.policies) }
  Outcome { comparison, verdict, is_saved }
}

pub spec fn Registry.stores(self, book: Book) -> Bool {
  every name: Text { @policies.row(name) == book.policies.get(name) }
}

pub spec fn Registry.may_save(self, before: Book, after: Book, override: Override?) -> Bool {
  keeps_limits(after) and (override?.version == @version or keeps_senders(before, after))
}

spec fn have_same_rules(before: Book, after: Book) -> Bool {
  every name: Text { before.rules(name) == after.rules(name) }
}

spec fn keeps_limits(book: Book) -> Bool {
  every name: Text { not is_over_limit(book, name) }
}

spec fn keeps_senders(before: Book, after: Book) -> Bool {
  every name: Text {
    every address: Address { not is_cut_off(before, after, name, address) }
  }
}

fn Registry.save(edit self, revised: Policies) {
  claim every name: Text {
    @policies.row(name) == (revised.get(name) else (old @policies).row(name))
  }

  @version += 1
  for name, policy in revised {
    if @policies.get(name) != policy {
      @policies.put(name, policy)
      @history.insert((name, @version), policy)
    }
  }
}

// The policies as they are now.
pub fn Registry.book(self) -> Book {
  claim @stores(result)

  saved_book(@policies.all().to_map())
}

// The policies as they were at an earlier version.
pub fn Registry.book_at(self, version: Int) -> Book {
  var found = Policies()
  for name in @policies.all().keys() {
    latest = @history.all().under(name).through((name, version)).reversed().limit(1)
    if latest.values() is [policy] { found[name] = policy }
  }

  saved_book(found)
}

// One policy and all that it reaches, which is quicker to gather than the whole book.
pub fn Registry.book_under(self, name: Str) -> Book {
  starts: List<Text> = [name]
  reached = graph.reachable(starts, each => @policy(each).rules.filter_map(rule => rule.included()))
  saved_book(Map.of(reached.keys(), each => (each, @policy(each))))
}

fn Registry.policy(self, name: Str) -> Frozen<Policy> {
  @policies.get(name) else panic("there's no such policy")
}

pub fn Registry.revision(self, name: Str) -> Int {
  [(_, revision)] =
    @history.all().under(name).reversed().limit(1).keys() else panic("there's no such policy")
  revision
}

fn saved_book(take saved: Policies) -> Book {
  claim identical(result.policies, old saved)

  Book.of(saved) catch _ { panic("only a book's policies are ever saved") }
}
