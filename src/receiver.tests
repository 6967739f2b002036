// A mail receiver that follows RFC 7208. It reads only the records' texts, and calls none of the
// code that writes them.
import addr { Addr }

// The text at each name, with its strings joined.
pub type Dns = Map<Text, Text>

pub type Result = passed | failed | neutral

// Returns the result, and how many lookups it took.
pub fn receive(dns: Dns, domain: Str, sender: Str) -> (Result, Int) {
  address = addr.parse(sender) else panic("a bad address")
  var lookups = 0
  found = check_host(dns, domain, address.unmapped(), edit lookups)
  (found, lookups)
}

// What the RFC calls a permanent error is a panic here.
fn check_host(dns: Dns, name: Str, address: Addr, edit lookups: Int) -> Result {
  text = dns.get(name) else panic("there's no record")
  terms = text.strip_prefix("v=spf1 ") else panic("it isn't an SPF record")
  var redirect: Text? = none
  for term in terms.split(' ') {
    if term.strip_prefix("redirect=") is some(target) {
      if redirect is not none { panic("there are two redirects") }
      redirect = target
    } else if matches(dns, term.trim_prefix("+").trim_prefix("-"), address, edit lookups) {
      return if term.starts_with("-") { :failed } else { :passed }
    }
  }

  next = redirect else return :neutral
  lookups += 1
  check_host(dns, next, address, edit lookups)
}

fn matches(dns: Dns, mechanism: Str, address: Addr, edit lookups: Int) -> Bool {
  match mechanism.cut(':') {
    ("all", none) => true
    ("include", some(name)) => {
      lookups += 1
      check_host(dns, name, address, edit lookups) is :passed
    }
    (family, some(text)) => {
      network = addr.parse_net(text) else panic("a bad network")
      if family != if network.first is :v4(_) { "ip4" } else { "ip6" } { panic("a bad mechanism") }
      network.contains_exact(address)
    }
    else => panic("a bad mechanism")
  }
}
