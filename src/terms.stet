// A policy's rules as the terms of an SPF record (RFC 7208).
import ./addresses { Address, everything, Network, Range }
import ./books { Book }
import ./expansion { first_match, list_permits, permits }
import ./names { Name }
import ./policies { Rule }

pub type Term = include(Name) | network(is_allowed: Bool, network: Network) | all(is_allowed: Bool)

pub fn Term.text(self) -> Text {
  match self {
    :include(name) => "include:{name}"
    :network(is_allowed, network) => {
      "{if is_allowed { "" } else { "-" }}ip{if network.is_ipv4() { "4" } else { "6" }}:{network}"
    }
    :all(is_allowed) => if is_allowed { "+all" } else { "-all" }
  }
}

// The bytes that it takes in a record, with the space before it.
pub fn Term.size(self) -> Int { 1 + @text().size }

// Whether a receiver passes the address or fails it, or none if no term matches. An include passes
// what that policy permits.
pub spec fn passes(book: Book, terms: [Term], address: Address) -> Bool? {
  deciding = try terms.first_where(term => matches(book, term, address))
  deciding is :include(_) | :network(true, _) | :all(true)
}

spec fn matches(book: Book, term: Term, address: Address) -> Bool {
  match term {
    :include(name) => permits(book, name, address)
    :network(_, network) => network.range.has(address)
    :all(_) => true
  }
}

// Whether the first rule to match the address permits it, or none if no rule does.
spec fn ruling(book: Book, rules: [Rule], address: Address) -> Bool? {
  (try first_match(book, rules, address)) is not :deny(_)
}

// They always end with an `all`, since a receiver doesn't fail an address that no term matches.
pub fn of_rules(rules: [Rule]) -> List<Term> {
  claim result.last() is some(:all(_))
  claim every book: Book {
    every address: Address {
      passes(book, result, address) == list_permits(book, rules, address)
    }
  }

  var terms = List<Term>()
  for at, rule in rules {
    invariant every book: Book {
      every address: Address {
        passes(book, terms, address) == ruling(book, rules[..at], address)
      }
    }

    terms.append(of_rule(rule))
  }

  if terms.last() is not some(:all(_)) { terms.push(:all(false)) }
  terms
}

pub fn of_rule(rule: Rule) -> List<Term> {
  claim every book: Book {
    every address: Address {
      passes(book, result, address) == ruling(book, [rule], address)
    }
  }

  match rule {
    :allow(range) => of_range(range, is_allowed: true)
    :deny(range) => of_range(range, is_allowed: false)
    :include(name) => [:include(name)]
  }
}

fn of_range(range: Range, is_allowed: Bool) -> List<Term> {
  claim every book: Book {
    every address: Address {
      passes(book, result, address) == if range.has(address) { some(is_allowed) } else { none }
    }
  }

  if range == everything { return [:all(is_allowed)] }
  range.networks().map(network => Term.network(is_allowed, network))
}
