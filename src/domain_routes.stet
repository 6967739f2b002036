// The routes for publishing a policy as a domain, protecting its senders, asking what it permits
// and getting its records.
import error
import json { Json }
import server/http { Request, Response, SignedIn, Staff }
import server/verbs { Verbs }
import ./access
import ./address_sets { AddressSet }
import ./addresses { Range }
import ./configuring { configure }
import ./expansion { Expander, Link }
import ./lookups
import ./names { Name }
import ./policies { Domain, LookupLimit, Sender }
import ./refusals
import ./registry { Registry }
import ./state { database }
import ./zones

const max_senders = 50

pub fn add_routes(edit router: http.Router<Text>) {
  router.read("GET /domains/:name", show)
  router.read("GET /domains/:name/check", check_address)
  router.read("GET /domains/:name/records", show_records)
  router.write("PUT /domains/:name", publish)
  router.write("PUT /domains/:name/protected/:sender", protect)
  router.write("DELETE /domains/:name/protected/:sender", stop_protecting)
}

fn find_domain(registry: Registry, name: Str) -> Domain {
  error.found(error.found(registry.policies.get(name)).domain)
}

// `is_permitted` is true if every address in the range is.
data SenderView { name: Text, range: Range, is_permitted: Bool }

data DomainView is Json {
  name: Text,
  lookups: Int,
  lookup_limit: Int,
  permitted: List<Range>,
  protected_senders: List<SenderView>,
}

fn view_of(registry: Registry, name: Str) -> DomainView {
  domain = find_domain(registry, name)
  var expander = Expander(registry.book_under(name))
  permitted = expander.permitted(name)
  protected_senders = domain.protected_senders.map(sender => {
    shut_out = AddressSet.of(sender.range).without(permitted)
    SenderView { name: sender.name, range: sender.range, is_permitted: shut_out.ranges.is_empty() }
  })

  DomainView {
    name,
    lookups: lookups.count(expander.book, name),
    lookup_limit: domain.lookup_limit,
    permitted: permitted.listed(),
    protected_senders,
  }
}

fn show(caller: SignedIn<Text>, request: Request, name: Name) -> DomainView {
  database.read(request, state => {
    access.check_insider(state, caller)
    view_of(state.registry, name)
  })
}

data Question is http.Query { address: Text }
data Answer is Json { is_permitted: Bool, chain: List<Link> }

fn check_address(caller: SignedIn<Text>, request: Request, name: Name, asked: Question) -> Answer {
  address = error.check_field("address", addresses.parse(asked.address), "must be an IP address")
  database.read(request, state => {
    access.check_insider(state, caller)
    _ = find_domain(state.registry, name)
    decision = expansion.decide(state.registry.book_under(name), name, address)
    Answer { is_permitted: decision.is_permitted, chain: decision.chain }
  })
}

data RecordView { name: Text, strings: List<Text> }
data ZoneView is Json { version: Int, lookups: Int, records: List<RecordView> }

fn show_records(caller: SignedIn<Text>, request: Request, name: Name) -> Response {
  database.read(request, state => {
    access.check_insider(state, caller)
    registry = state.registry
    _ = find_domain(registry, name)
    book = Frozen.of(registry.book_under(name))
    zone = zones.of_domain(book, name, other => registry.publishes_at(other)) catch refusal {
      return refusals.of_records(refusal)
    }

    records = zone.records.map(each => RecordView { name: each.name, strings: each.strings() })
    http.json_of(200, ZoneView { version: registry.version, lookups: zone.lookups, records })
  })
}

data Publication is Json { lookup_limit: LookupLimit = 10 }  // The default is SPF's.

fn publish(caller: Staff<Text>, request: Request, name: Name, body: Publication) -> Response {
  database.write(request, caller, (state, _) => {
    policy = error.found(state.registry.policies.get(name))
    if policy.dns_name is not none {
      fail error.conflict("a domain is published under its own name", code: "has_dns_name")
    }

    earlier = policy.domain
    needed = lookups.count(Frozen.of(state.registry.book_under(name)), name)
    if body.lookup_limit < needed {
      fail error.conflict("the domain already needs {needed} lookups", code: "limit_too_low")
    }

    domain = Domain {
      lookup_limit: body.lookup_limit,
      protected_senders: earlier?.protected_senders else [],
    }

    save(edit state.registry, name, domain, status: if earlier is none { 201 } else { 200 })
  })
}

data Protection is Json { range: Range }

fn protect(
  caller: Staff<Text>,
  request: Request,
  name: Name,
  sender: Name,
  body: Protection,
) -> Response {
  database.write(request, caller, (state, _) => {
    var domain = find_domain(state.registry, name)
    domain.protected_senders.retain(other => other.name != sender)
    if domain.protected_senders.size >= max_senders {
      fail error.conflict(
        "a domain can protect at most {max_senders} senders",
        code: "too_many_senders",
      )
    }

    domain.protected_senders.push(Sender { name: sender, range: body.range })
    save(edit state.registry, name, domain, status: 200)
  })
}

fn stop_protecting(caller: Staff<Text>, request: Request, name: Name, sender: Name) -> Response {
  database.write(request, caller, (state, _) => {
    var domain = find_domain(state.registry, name)
    at = error.found(domain.protected_senders.find_where(other => other.name == sender))
    _ = domain.protected_senders.remove(at)
    save(edit state.registry, name, domain, status: 200)
  })
}

fn save(edit registry: Registry, name: Str, domain: Domain, status: u16) -> Response {
  configure(edit registry, name, policy => policy.domain = domain)
  http.json_of(status, view_of(registry, name))
}
