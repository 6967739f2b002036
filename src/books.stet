// A set of policies whose inclusions are known to end, with the lookups that each one's includes
// need. lookups.stet adds those for redirects.
import ./names { DnsName }
import ./policies { Domain, max_lookups, Policies, Policy, Rule, Rules }

// The includes that a policy's expansion reaches, counting one again each time that it's reached.
pub type IncludeCount = Int where 0 <= it <= max_lookups

pub type Book { pub readonly policies: Policies, counts: Map<Text, IncludeCount> }
  claim are_right(@counts, @policies)
  claim every name: Text { @counts.has(name) == @policies.has(name) }

// Why some policies don't make a Book. A loop's first name is also its last.
pub type Flaw = inclusion_loop(List<Text>) | unknown_policy(Text) | too_many_lookups(Text)

pub fn set_rules(edit policies: Policies, name: Str, take rules: Rules) {
  policy = policies.get(name) else fail Flaw.unknown_policy(name)
  policies[name] = Frozen.of(Policy { ..copy policy, rules })
}

pub fn Book.of(take policies: Policies) -> Book {
  claim if succeeds { identical(result.policies, old policies) }

  // It accepts all policies that could be a book, and a loop that it shows is really there.
  claim every book: Book {
    if identical(book.policies, old policies) { succeeds }
  }

  claim if fails Flaw.inclusion_loop(chain) { is_loop(old policies, chain) }

  var counts = Map<Text, IncludeCount>(), path = List<Text>()
  for name, _ in policies {
    invariant path.is_empty()
    invariant every book: Book {
      if identical(book.policies, policies) { agrees(counts, book) }
    }

    _ = count_includes(policies, name, edit path, edit counts)
  }

  Book { policies, counts }
}

// `path` has the policies that are being counted, each of which includes the next.
// allow(may-not-terminate): no policy is on the path twice, and there are at most 2,000 of them.
fn count_includes(
  policies: Policies,
  name: Str,
  edit path: List<Text>,
  edit counts: Map<Text, IncludeCount>,
) -> IncludeCount {
  proved require are_right(counts, policies)
  claim if succeeds { are_right(counts, policies) and counts.get(name) == result }
  claim if succeeds { path == old path and only_adds(old counts, counts, path) }
  proved require is_chain(policies, path + [name])
  claim if fails Flaw.inclusion_loop(chain) { is_loop(policies, chain) }
  claim every book: Book {
    if identical(book.policies, policies)
        and policies.has(name)
        and agrees(old counts, book)
        and (every above in old path { book.include_count(above) > book.include_count(name) }) {
      succeeds and agrees(counts, book)
    }
  }

  if counts.get(name) is some(known) { return known }
  if path.find(name) is some(start) { fail Flaw.inclusion_loop(path[start..] + [name]) }
  policy = policies.get(name) else fail Flaw.unknown_policy(name)
  path.push(name)
  var total = 0
  for at, rule in policy.rules {
    invariant path == old path + [name] and only_adds(old counts, counts, path)
    invariant are_right(counts, policies) and adds_up(counts, policy.rules[..at], total)
    invariant every book: Book {
      if identical(book.policies, policies)
          and agrees(old counts, book)
          and (every above in old path { book.include_count(above) > book.include_count(name) }) {
        agrees(counts, book) and total == policy.rules[..at].sum(each => cost(book.counts, each))
      }
    }

    if rule is :include(included) {
      spec earlier = counts
      prove every book: Book {
        if identical(book.policies, policies) {
          book.include_count(included) < book.include_count(name) and policies.has(included)
        }
      } by {
        included_needs_fewer(book, name, included)
      }

      total += 1 + count_includes(policies, included, edit path, edit counts)
      proof still_adds_up(earlier, counts, policy.rules[..at])
    }
  }

  _ = path.pop()
  count = IncludeCount.of(total) else fail Flaw.too_many_lookups(name)
  counts[name] = count
  prove every other: Text {
    if policies.get(other) is some(each) and counts.get(other) is some(n) {
      adds_up(counts, each.rules, n)
    }
  }

  count
}

// Whether each policy includes the next.
spec fn is_chain(policies: Policies, chain: [Text]) -> Bool {
  every i in 1..chain.size {
    policies.get(chain[i - 1]) is some(policy)
      and any rule in policy.rules { rule is :include(next) and next == chain[i] }
  }
}

spec fn is_loop(policies: Policies, chain: [Text]) -> Bool {
  chain.size >= 2 and chain[0] == chain[chain.size - 1] and is_chain(policies, chain)
}

spec fn agrees(counts: Map<Text, IncludeCount>, book: Book) -> Bool {
  every name: Text {
    if counts.get(name) is some(count) { count == book.include_count(name) }
  }
}

spec fn are_right(counts: Map<Text, IncludeCount>, policies: Policies) -> Bool {
  every name: Text {
    if counts.get(name) is some(count) {
      policies.get(name) is some(policy) and adds_up(counts, policy.rules, count)
    }
  }
}

spec fn adds_up(counts: Map<Text, IncludeCount>, rules: [Rule], total: Int) -> Bool {
  total == rules.sum(rule => cost(counts, rule)) and are_counted(counts, rules)
}

spec fn are_counted(counts: Map<Text, IncludeCount>, rules: [Rule]) -> Bool {
  every rule in rules {
    if rule is :include(name) { counts.has(name) }
  }
}

spec fn cost(counts: Map<Text, IncludeCount>, rule: Rule) -> Int {
  if rule is :include(name) { 1 + (counts.get(name) else 0) } else { 0 }
}

// No count has changed, and none was added for a policy on the path.
spec fn only_adds(
  before: Map<Text, IncludeCount>,
  after: Map<Text, IncludeCount>,
  path: [Text],
) -> Bool {
  every name: Text {
    if before.has(name) or path.has(name) { after.get(name) == before.get(name) }
  }
}

proof fn still_adds_up(
  before: Map<Text, IncludeCount>,
  after: Map<Text, IncludeCount>,
  rules: [Rule],
) {
  require are_counted(before, rules), only_adds(before, after, [])
  claim are_counted(after, rules)
  claim rules.sum(rule => cost(after, rule)) == rules.sum(rule => cost(before, rule))
}

// A name that isn't in the book has no rules, so it permits nothing and includes nothing.
pub fn Book.rules(self, name: Str) -> [Rule] {
  if @policies.get(name) is some(policy) { policy.rules } else { [] }
}

pub fn Book.domain(self, name: Str) -> Domain? { (try @policies.get(name)).domain }

pub fn Book.dns_name(self, name: Str) -> DnsName? { (try @policies.get(name)).dns_name }

// Records know a policy by its DNS name, or else by its own.
pub fn Book.published_name(self, name: Str) -> Text { @dns_name(name) else name }

// The rule as a record gives it, with an include naming where its policy is published.
pub fn Book.published_rule(self, rule: Rule) -> Rule {
  if rule is :include(name) and @dns_name(name) is some(dns_name) {
    :include(dns_name)
  } else {
    rule
  }
}

pub fn Book.published_rules(self, name: Str) -> List<Rule> {
  @rules(name).map(rule => @published_rule(rule))
}

pub fn Book.include_count(self, name: Str) -> IncludeCount { @counts.get(name) else 0 }

// Each include costs one lookup, and whatever the included policy's includes need.
pub proof fn includes_add_up(book: Book, name: Str) {
  claim book.include_count(name) == book.rules(name).sum(rule => {
    if rule is :include(included) { 1 + book.include_count(included) } else { 0 }
  })
}

pub spec fn Book.includes(self, name: Str, included: Str) -> Bool {
  any rule in @rules(name) { rule is :include(other) and other == included }
}

pub proof fn included_needs_fewer(book: Book, name: Str, included: Str) {
  require book.includes(name, included)
  claim book.include_count(included) < book.include_count(name)
}

// No chain of inclusions comes back to where it began.
pub proof fn has_no_loop(book: Book, chain: [Text]) {
  require chain.size >= 2, every i in 1..chain.size { book.includes(chain[i - 1], chain[i]) }
  claim book.include_count(chain[chain.size - 1]) < book.include_count(chain[0])
  claim chain[chain.size - 1] != chain[0]

  included_needs_fewer(book, chain[chain.size - 2], chain[chain.size - 1])
  if chain.size > 2 { has_no_loop(book, chain[..chain.size - 1]) }
}
