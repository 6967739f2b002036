// What an edit does to the domains: which addresses gain and lose, and whether it has to be held.
import ./address_sets { AddressSet }
import ./addresses { Address }
import ./books { Book }
import ./expansion { Expander, permits }
import ./lookups { Counter, needed, needed_by_first, redirects_of }
import ./policies { Sender }

// The policies before and after an edit.
pub type Comparison {
  pub readonly before: Expander,
  pub readonly after: Expander,
  counted_before: Counter,
  counted_after: Counter,
  increases: Map<Text, Int> = Map(),  // the answers of `added_lookups` so far
}
  claim identical(@counted_before.book, @before.book)
    and identical(@counted_after.book, @after.book)
  claim every name: Text {
    if @increases.get(name) is some(increase) {
      increase == needed(@after.book, name) - needed(@before.book, name)
    }
  }

pub fn Comparison.new(take before: Book, take after: Book) -> Comparison {
  claim identical(result.before.book, old before) and identical(result.after.book, old after)

  (was, now) = (Expander(before), Expander(after))
  (counted_before, counted_after) = (Counter(was.book), Counter(now.book))
  Comparison { before: was, after: now, counted_before, counted_after }
}

pub fn Comparison.lookups_before(edit self, name: Str) -> Int {
  claim identical(@before.book, old @before.book) and identical(@after.book, old @after.book)
  claim result == needed(@before.book, name)

  @counted_before.lookups(name)
}

pub fn Comparison.lookups_after(edit self, name: Str) -> Int {
  claim identical(@before.book, old @before.book) and identical(@after.book, old @after.book)
  claim result == needed(@after.book, name)

  @counted_after.lookups(name)
}

pub fn Comparison.added_redirects(edit self, name: Str) -> Int {
  claim identical(@before.book, old @before.book) and identical(@after.book, old @after.book)
  claim result == redirects_of(@after.book, name) - redirects_of(@before.book, name)

  @counted_after.redirects(name) - @counted_before.redirects(name)
}

// Every write asks this of every domain, so it counts nothing until it meets records that
// changed.
// allow(may-not-terminate): a book has no loop, and its includes nest at most `max_lookups` deep.
pub fn Comparison.added_lookups(edit self, name: Str) -> Int {
  claim identical(@before.book, old @before.book) and identical(@after.book, old @after.book)
  claim result == needed(@after.book, name) - needed(@before.book, name)

  if @increases.get(name) is some(known) { return known }
  (before, after) = (copy @before.book, copy @after.book)
  if not keeps_rules_and_name(before, after, name) { return @recount(name) }
  var total = 0
  for at, rule in before.rules(name) {
    invariant total == needed_by_first(after, name, at) - needed_by_first(before, name, at)

    :include(included) = rule else continue
    if before.dns_name(included) != after.dns_name(included) { return @recount(name) }
    total += @added_lookups(included)
  }

  @increases[name] = total
  total
}

fn Comparison.recount(edit self, name: Str) -> Int { @lookups_after(name) - @lookups_before(name) }

// A policy's records depend on these, and on the DNS names of those that it includes.
fn keeps_rules_and_name(before: Book, after: Book, name: Str) -> Bool {
  claim if result {
    before.rules(name) == after.rules(name) and before.dns_name(name) == after.dns_name(name)
  }

  match (before.policies.get(name), after.policies.get(name)) {
    (some(was), some(now)) => was.rules == now.rules and was.dns_name == now.dns_name
    else => false
  }
}

pub data Difference { gained: AddressSet, lost: AddressSet }

pub fn Comparison.difference(edit self, name: Str) -> Difference {
  claim identical(@before.book, old @before.book) and identical(@after.book, old @after.book)
  claim every address: Address {
    result.gained.has(address)
      == (not permits(@before.book, name, address) and permits(@after.book, name, address))
  }

  claim every address: Address {
    result.lost.has(address)
      == (permits(@before.book, name, address) and not permits(@after.book, name, address))
  }

  (was, now) = (@before.permitted(name), @after.permitted(name))
  Difference { gained: now.without(was), lost: was.without(now) }
}

// Returns whether the policy's rules or DNS name changed, or those of any that it reaches.
// allow(may-not-terminate): a book has no loop, and its includes nest at most `max_lookups` deep.
pub fn is_affected(before: Book, after: Book, name: Str) -> Bool {
  claim result or every address: Address {
    permits(before, name, address) == permits(after, name, address)
  }

  claim result or needed(before, name) == needed(after, name)
  claim result or before.dns_name(name) == after.dns_name(name)

  if not keeps_rules_and_name(before, after, name) { return true }
  for at, rule in before.rules(name) {
    invariant every earlier in before.rules(name)[..at] {
      if earlier is :include(included) {
        every address: Address {
          permits(before, included, address) == permits(after, included, address)
        }
      }
    }

    invariant needed_by_first(before, name, at) == needed_by_first(after, name, at)
    invariant every earlier in before.rules(name)[..at] {
      before.published_rule(earlier) == after.published_rule(earlier)
    }

    if rule is :include(included) and is_affected(before, after, included) { return true }
  }

  prove before.published_rules(name) == after.published_rules(name)
  false
}

// The domains that stand in an edit's way.
pub data Verdict { over_limit: List<Text>, cut_off: List<Text> }

// A domain that an older build saved may be over its limit already. It's only in the way of a
// change that raises its count, or that gives it another limit which is too low.
pub spec fn is_pushed_over(before: Book, after: Book, name: Str) -> Bool {
  after.domain(name) is some(domain)
    and needed(after, name) > domain.lookup_limit
    and (needed(after, name) > needed(before, name)
      or before.domain(name)?.lookup_limit != domain.lookup_limit)
}

// Whether a protected sender at this address loses its permission to send for the domain.
pub spec fn is_cut_off(before: Book, after: Book, name: Str, address: Address) -> Bool {
  before.domain(name) is some(domain)
    and is_protected(domain.protected_senders, address)
    and permits(before, name, address)
    and not permits(after, name, address)
}

spec fn is_protected(senders: [Sender], address: Address) -> Bool {
  any sender in senders { sender.range.first <= address <= sender.range.last }
}

pub spec fn Comparison.has_verdict(self, verdict: Verdict) -> Bool {
  every name: Text {
    verdict.over_limit.has(name) == is_pushed_over(@before.book, @after.book, name)
      and verdict.cut_off.has(name)
        == any address: Address { is_cut_off(@before.book, @after.book, name, address) }
  }
}

pub fn Comparison.verdict(edit self) -> Verdict {
  claim identical(@before.book, old @before.book) and identical(@after.book, old @after.book)
  claim @has_verdict(result)

  (before, after) = (copy @before.book, copy @after.book)
  var cut_off = List<Text>()
  for name, _ in before.policies {
    if @first_cut_off(name) is not none { cut_off.push(name) }
  }

  var over_limit = List<Text>()
  for name, _ in after.policies {
    if @pushes_over(name) { over_limit.push(name) }
  }

  Verdict { over_limit, cut_off }
}

pub fn Comparison.pushes_over(edit self, name: Str) -> Bool {
  claim identical(@before.book, old @before.book) and identical(@after.book, old @after.book)
  claim result == is_pushed_over(@before.book, @after.book, name)

  limit = @after.book.domain(name)?.lookup_limit else return false
  is_new_limit = @before.book.domain(name)?.lookup_limit != limit
  (is_new_limit or @added_lookups(name) > 0) and @lookups_after(name) > limit
}

fn Comparison.first_cut_off(edit self, name: Str) -> Address? {
  claim identical(@before.book, old @before.book) and identical(@after.book, old @after.book)
  claim if result is some(address) { is_cut_off(@before.book, @after.book, name, address) }
  claim if result is none {
    every address: Address { not is_cut_off(@before.book, @after.book, name, address) }
  }

  senders = (try @before.book.domain(name)).protected_senders
  if senders.is_empty() or not is_affected(@before.book, @after.book, name) { return none }
  at_risk = addresses_of(senders).intersection(@before.permitted(name))
  at_risk.without(@after.permitted(name)).first()
}

fn addresses_of(senders: [Sender]) -> AddressSet {
  claim every address: Address { result.has(address) == is_protected(senders, address) }

  var set = AddressSet()
  for sender in senders { set = set.union(AddressSet.of(sender.range)) }

  set
}
