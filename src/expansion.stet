// Which addresses a policy permits, once its inclusions are expanded.
import json { Json }
import ./address_sets { AddressSet }
import ./addresses { Address }
import ./books { Book }
import ./policies { Rule }

// The meaning of a policy, for one address. The first rule that matches decides, and an include
// matches what the included policy permits. An address that nothing matches isn't permitted.
pub spec fn permits(book: Book, name: Str, address: Address) -> Bool {
  permits_from(book, name, 0, address)
}

spec fn permits_from(book: Book, name: Str, at: Int, address: Address) -> Bool {
  decreases (book.include_count(name), book.rules(name).size - at)

  rule = book.rules(name).get(at) else return false
  match rule {
    :allow(range) => if range.has(address) { return true }
    :deny(range) => if range.has(address) { return false }
    :include(included) => {
      proof books.included_needs_fewer(book, name, included)
      if permits_from(book, included, 0, address) { return true }
    }
  }

  permits_from(book, name, at + 1, address)
}

// The meaning of a list that needn't be in the book, such as a policy's earlier rules. Its includes
// stand for what the book's policies permit.
pub spec fn list_permits(book: Book, rules: [Rule], address: Address) -> Bool {
  first_match(book, rules, address) is some(:allow(_) | :include(_))
}

pub spec fn first_match(book: Book, rules: [Rule], address: Address) -> Rule? {
  rules.first_where(rule => match rule {
    :allow(range) | :deny(range) => range.has(address)
    :include(included) => permits(book, included, address)
  })
}

pub proof fn permits_as_listed(book: Book, name: Str, address: Address) {
  claim permits(book, name, address) == list_permits(book, book.rules(name), address)

  permits_rest(book, name, 0, address)
}

proof fn permits_rest(book: Book, name: Str, at: Int, address: Address) {
  require 0 <= at <= book.rules(name).size
  decreases book.rules(name).size - at
  claim permits_from(book, name, at, address) == list_permits(book, book.rules(name)[at..], address)

  if at < book.rules(name).size { permits_rest(book, name, at + 1, address) }
}

// Whether every policy has the same rules in both, and the same result for every address.
pub spec fn mean_the_same(one: Book, other: Book) -> Bool {
  every name: Text {
    one.rules(name) == other.rules(name)
      and every address: Address { permits(one, name, address) == permits(other, name, address) }
  }
}

// So no setting changes a result.
pub proof fn rules_decide_results(one: Book, other: Book) {
  require every name: Text { one.rules(name) == other.rules(name) }
  claim mean_the_same(one, other)

  prove every name: Text {
    every address: Address { permits(one, name, address) == permits(other, name, address) }
  } by {
    same_rules_permit_alike(one, other, name, 0, address)
  }
}

proof fn same_rules_permit_alike(one: Book, other: Book, name: Str, at: Int, address: Address) {
  require every each: Text { one.rules(each) == other.rules(each) }
  decreases (one.include_count(name), one.rules(name).size - at)
  claim permits_from(one, name, at, address) == permits_from(other, name, at, address)

  rule = one.rules(name).get(at) else return
  if rule is :include(included) {
    books.included_needs_fewer(one, name, included)
    same_rules_permit_alike(one, other, included, 0, address)
  }

  same_rules_permit_alike(one, other, name, at + 1, address)
}

// Whether `dns` has each of the book's policies as its records give it, under its published name.
pub spec fn publishes(dns: Book, book: Book) -> Bool {
  every name: Text {
    if book.policies.has(name) {
      dns.rules(book.published_name(name)) == book.published_rules(name)
    }
  }
}

// Following published names gives the results that following the policies' own does.
pub proof fn published_permits_alike(dns: Book, book: Book, name: Str, at: Int, address: Address) {
  require publishes(dns, book), book.policies.has(name)
  decreases (book.include_count(name), book.rules(name).size - at)
  claim permits_from(dns, book.published_name(name), at, address)
    == permits_from(book, name, at, address)

  rule = book.rules(name).get(at) else return
  if rule is :include(included) {
    books.included_needs_fewer(book, name, included)
    published_permits_alike(dns, book, included, 0, address)
  }

  published_permits_alike(dns, book, name, at + 1, address)
}

// Expands a book's policies, and remembers the included ones, since many domains share them.
pub type Expander { pub readonly book: Frozen<Book>, known: Map<Text, Frozen<AddressSet>> }
  claim are_expansions(@known, @book)

spec fn are_expansions(known: Map<Text, Frozen<AddressSet>>, book: Book) -> Bool {
  every name: Text {
    if known.get(name) is some(set) { is_expansion(set, book, name) }
  }
}

spec fn is_expansion(set: AddressSet, book: Book, name: Str) -> Bool {
  every address: Address { set.has(address) == permits(book, name, address) }
}

pub fn Expander.new(take book: Book) -> Expander {
  claim identical(result.book, old book)

  Expander { book: Frozen.of(book), known: Map() }
}

pub fn Expander.permitted(edit self, name: Str) -> AddressSet {
  claim every address: Address { result.has(address) == permits(@book, name, address) }
  claim identical(@book, old @book)

  expand(@book, name, edit @known)
}

pub fn Expander.permitted_by(edit self, rules: [Rule]) -> AddressSet {
  claim every address: Address { result.has(address) == list_permits(@book, rules, address) }
  claim identical(@book, old @book)

  expand_list(@book, rules, edit @known)
}

// A rule, and addresses that it's the first in its list to match.
pub data Share { rule: Rule, decided: AddressSet }

// Shares out the addresses in `among` to the rules that decide them, in the list's order. A rule
// that decides none of them is left out.
pub fn Expander.shares(edit self, rules: [Rule], among: AddressSet) -> List<Share> {
  claim identical(@book, old @book)
  claim every share in result { is_share(share, @book, rules, among) }
  claim every address: Address {
    if among.has(address) and first_match(@book, rules, address) is not none {
      any share in result { share.decided.has(address) }
    }
  }

  var shares = List<Share>(), undecided = copy among
  for at, rule in rules {
    invariant every share in shares { is_share(share, @book, rules, among) }
    invariant every address: Address {
      if undecided.has(address) {
        among.has(address)
          and first_match(@book, rules, address) == first_match(@book, rules[at..], address)
      } else {
        not among.has(address) or any share in shares { share.decided.has(address) }
      }
    }

    if undecided.first() is none { break }
    decided = undecided.intersection(@matched_by(rule))
    if decided.first() is none { continue }
    undecided = undecided.without(decided)
    shares.push(Share { rule, decided })
  }

  shares
}

pub spec fn is_share(share: Share, book: Book, rules: [Rule], among: AddressSet) -> Bool {
  (any address: Address { share.decided.has(address) }) and every address: Address {
    if share.decided.has(address) {
      among.has(address) and first_match(book, rules, address) == share.rule
    }
  }
}

fn Expander.matched_by(edit self, rule: Rule) -> AddressSet {
  match rule {
    :allow(range) | :deny(range) => AddressSet.of(range)
    :include(included) => @permitted(included)
  }
}

// allow(may-not-terminate): a book has no loop, and its includes nest at most `max_lookups` deep.
fn expand(book: Book, name: Str, edit known: Map<Text, Frozen<AddressSet>>) -> AddressSet {
  proved require are_expansions(known, book)
  claim are_expansions(known, book) and is_expansion(result, book, name)

  prove every address: Address {
    permits(book, name, address) == list_permits(book, book.rules(name), address)
  } by {
    permits_as_listed(book, name, address)
  }

  expand_list(book, book.rules(name), edit known)
}

fn expand_list(book: Book, rules: [Rule], edit known: Map<Text, Frozen<AddressSet>>) -> AddressSet {
  proved require are_expansions(known, book)
  claim are_expansions(known, book)
  claim every address: Address { result.has(address) == list_permits(book, rules, address) }

  // What's inherited may be thousands of ranges, so it's kept out of the way of the other rules.
  var allowed = AddressSet(), inherited = AddressSet(), denied = AddressSet()
  for at, rule in rules {
    invariant every address: Address {
      list_permits(book, rules, address)
        == (allowed.has(address)
          or inherited.has(address)
          or (not denied.has(address) and list_permits(book, rules[at..], address)))
    }

    match rule {
      :allow(range) => allowed = allowed.union(AddressSet.of(range).without(denied))
      :deny(range) => denied = denied.union(AddressSet.of(range))
      :include(included) => {
        inherited = inherited.union(expand_once(book, included, edit known).without(denied))
      }
    }
  }

  allowed.union(inherited)
}

fn expand_once(
  book: Book,
  name: Str,
  edit known: Map<Text, Frozen<AddressSet>>,
) -> Frozen<AddressSet> {
  proved require are_expansions(known, book)
  claim are_expansions(known, book) and is_expansion(result, book, name)

  if known.get(name) is some(set) { return set }
  set = Frozen.of(expand(book, name, edit known))
  known[name] = set
  set
}

// One step of a chain: a policy, and the rule in it that applies.
pub data Link { policy: Text, rule: Rule }
pub Link is Json

// Whether the chain starts at the policy, and each link but the last includes the next one's.
pub spec fn leads_from(name: Str, chain: [Link]) -> Bool {
  chain.size > 0 and chain[0].policy == name and every i in 1..chain.size {
    chain[i - 1].rule is :include(next) and next == chain[i].policy
  }
}

// Whether the link's rule is the first in its policy to match the address.
pub spec fn decides(book: Book, link: Link, address: Address) -> Bool {
  first_match(book, book.rules(link.policy), address) == link.rule
}

// The chain ends at the range that decided. It's empty if no rule matched.
pub data Decision { is_permitted: Bool, chain: List<Link> }

// allow(may-not-terminate): a book has no loop, and its includes nest at most `max_lookups` deep.
pub fn decide(book: Book, name: Str, address: Address) -> Decision {
  claim result.is_permitted == permits(book, name, address)
  claim every link in result.chain { decides(book, link, address) }
  claim if result.is_permitted {
    leads_from(name, result.chain) and result.chain[result.chain.size - 1].rule is :allow(_)
  }

  for at, rule in book.rules(name) {
    invariant first_match(book, book.rules(name), address)
      == first_match(book, book.rules(name)[at..], address)
    invariant permits(book, name, address) == permits_from(book, name, at, address)

    match rule {
      :allow(range) | :deny(range) => if range.has(address) {
        return Decision { is_permitted: rule is :allow(_), chain: [Link { policy: name, rule }] }
      }
      :include(included) => {
        inner = decide(book, included, address)
        if inner.is_permitted {
          return Decision { is_permitted: true, chain: [Link { policy: name, rule }] + inner.chain }
        }
      }
    }
  }

  Decision { is_permitted: false, chain: [] }
}
