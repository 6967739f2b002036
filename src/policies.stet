// What a policy is made of.
import json { Json }
import ./addresses { Range }
import ./names { DnsName, Name }

// No policy may need more lookups than this for its includes alone, whether or not it's a domain's.
// That bounds the work of expanding one. It's also the highest limit that a domain can have.
pub const max_lookups = 30

// The most lookups that a domain may need, for its includes and redirects together.
pub type LookupLimit = Int where 0 <= it <= max_lookups

// In JSON, a rule is {"allow":"192.0.2.0/24"}, {"deny":"all"} or {"include":"_spf.example.com"}.
pub type Rule = allow(Range) | deny(Range) | include(Name)
pub Rule is Json

pub fn Rule.included(self) -> Name? {
  if self is :include(name) { name } else { none }
}

pub const max_rules = 100

// A second copy of a rule could never match. Without any, a merge can tell rules by their values.
pub type Rules = List<Rule>
  where it.size <= max_rules and every j in 0..it.size {
    every i in 0..j { it[i] != it[j] }
  }, "must be at most 100 rules, with no repeats"

// Any member of `teams` may edit the rules. A domain is a policy that's published under its name.
// Any other may have a `dns_name` to be published under.
pub data Policy {
  teams: List<Name> = [],
  rules: Rules = [],
  domain: Domain? = none,
  dns_name: DnsName? = none,
} where domain is none or dns_name is none

pub data Domain { lookup_limit: LookupLimit, protected_senders: List<Sender> = [] }

pub data Sender { name: Name, range: Range }

// Policies by name. They're frozen so that the policies before and after an edit can share them.
pub type Policies = Map<Text, Frozen<Policy>>

// Whether both have the same policies, with the same teams, lookup limits, protected senders and
// DNS names.
pub spec fn have_same_settings(before: Policies, after: Policies) -> Bool {
  every name: Text {
    match (before.get(name), after.get(name)) {
      (some(was), some(now)) =>
        was.teams == now.teams and was.domain == now.domain and was.dns_name == now.dns_name
      (none, none) => true
      else => false
    }
  }
}
