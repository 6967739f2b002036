// Short ways for tests to write policies.
import ./address_sets { AddressSet }
import ./addresses { Address, Range }
import ./books { Book }
import ./comparison { Comparison }
import ./names { DnsName }
import ./policies { Domain, Policies, Policy, Rule, Sender }

pub fn range(text: Str) -> Range { Range.read(text) else panic("a bad range") }

pub fn address(text: Str) -> Address { addresses.parse(text) else panic("a bad address") }

// In "+10.0.0.0/8 -all partners", + allows, - denies, and a name is included.
pub fn rules(text: Str) -> List<Rule> { text.words().map(word => rule(word)) }

fn rule(word: Str) -> Rule {
  if word.strip_prefix("+") is some(allowed) { return :allow(range(allowed)) }
  if word.strip_prefix("-") is some(denied) { return :deny(range(denied)) }
  :include(word)
}

// Each line is a name, a colon and that policy's rules. A name such as example.com is a domain's.
// It may need 3 lookups, and 10.0.0.8/30 is its protected sender. "relays at r.net:" gives a DNS
// name too.
pub fn policies_of(lines: [Str]) -> Policies {
  billing = Sender { name: "billing", range: range("10.0.0.8/30") }
  var found = Policies()
  for line in lines {
    (head, some(text)) = line.cut(':') else panic("no colon")
    (name, published) = head.cut_text(" at ")
    dns_name = published.map(each => DnsName.of(each) else panic("a bad DNS name"))
    domain: Domain? = if name.ends_with(".com") {
      Domain { lookup_limit: 3, protected_senders: [billing] }
    } else {
      none
    }

    found[name] = Frozen.of(Policy { rules: rules(text), domain, dns_name })
  }

  found
}

pub fn book_of(lines: [Str]) -> Book {
  Book.of(policies_of(lines)) catch _ { panic("a bad book") }
}

// The lines of `edited` replace those with the same names.
pub fn compare(lines: [Str], edited: [Str]) -> Comparison {
  Comparison(book_of(lines), book_of(lines + edited))
}

pub fn shown(set: AddressSet) -> Text { set.listed().map(each => "{each}").join(" ") }

// That many allows of single addresses, counting up from .100 in the network.
pub fn hosts(count: Int, network: Str = "192.0.2") -> Text {
  List.filled_by(count, i => "+{network}.{100 + i}").join(" ")
}
