// Fills the built server to its limits, makes an edit that cuts off a sender in every domain, and
// checks that its override survives a kill. Then it has edits of ten full policies merged and
// refused, and one held for the records of its ranges, and it changes a DNS name that's in every
// domain's records. It prints how long each of the heavy requests takes.
import exec
import json
import settings
import web

// Each domain has 100 rules in four records, and includes every one of the shared policies, which
// have three records each. That takes all the lookups it may have.
const shared_count = 9
const own_count = 100 - shared_count
const domain_count = 2_000 - shared_count
const password = "a long password"

fn start() -> exec.Child {
  program = settings.program("PROGRAM") else panic("PROGRAM isn't set")
  admin: List<exec.EnvVar> = [
    exec.EnvVar { name: "ADMIN_NAME", value: "root" },
    exec.EnvVar { name: "ADMIN_PASSWORD", value: password },
  ]
  options = exec.Start {
    output: :pipe,
    error: :inherit,
    settings: admin,
    overrides: exec.any_environment(),
  }

  :started(server) = exec.start(program, options) else panic("the server didn't start")
  if Exec.stream(server, :output)?.next() is none { panic("the server didn't start") }
  server
}

fn call(api: web.Client, method: Str, path: Url, body: Str = "") -> json.Doc {
  request = web.Request {
    method,
    body: if body.is_empty() { :empty } else { :bytes("application/json", body) },
  }

  api.request(path, request).json()
}

fn timed(api: web.Client, method: Str, path: Url, body: Str = "") -> json.Doc {
  began = Clock.monotonic()
  reply = call(api, method, path, body)
  Console.print("{method} {Str(path)}: {Clock.monotonic() - began}")
  reply
}

fn verify(holds: Bool, what: Literal) {
  if not holds { panic(what) }
}

// No two of these addresses touch, and those of different policies alternate. They're short, so
// that a record holds many.
fn rule(kind: Str, policy: Int, number: Int, variant: Int) -> Text {
  json.object().put(kind, "1.{number}.{policy}.{2 * variant}").finish()
}

fn shared_rules(policy: Int, variant: Int) -> List<Text> {
  List.filled_by(90, number => rule("allow", policy, number, variant))
}

fn domain_rules() -> List<Text> {
  List.filled_by(
    own_count,
    number => rule(if number % 2 == 0 { "deny" } else { "allow" }, 9, number, 0),
  ) + List.filled_by(shared_count, policy => json.object().put("include", "s{policy}.net").finish())
}

// An edit of ten policies, or as many as there are, which are numbered from `first`.
fn edit_of(api: web.Client, prefix: Str, first: Int, rules: fn(Int) -> List<Text>) -> Text {
  var changes = List<Text>()
  for number in first..min(first + 10, if prefix == "s" { shared_count } else { domain_count }) {
    revision = call(api, "GET", "/policies/{prefix}{number}.net").at("revision").int()
    changes.push(
      "\{\"policy\":\"{prefix}{number}.net\",\"base_revision\":{revision},\"rules\":[{rules(number).join(",")}]}"
    )
  }

  "\{\"changes\":[{changes.join(",")}]}"
}

fn fill(api: web.Client) {
  for number in 0..shared_count {
    _ = call(api, "PUT", "/policies/s{number}.net", `{"teams":[]}`)
  }

  for number in 0..domain_count {
    _ = call(api, "PUT", "/policies/d{number}.net", `{"teams":[]}`)
    _ = call(api, "PUT", "/domains/d{number}.net", `{"lookup_limit":30}`)
    _ = call(api, "PUT", "/domains/d{number}.net/protected/s0", `{"range":"all"}`)
  }

  for number in 1..50 {
    _ = call(api, "PUT", "/domains/d0.net/protected/s{number}", `{"range":"all"}`)
  }

  // These go first, since their reports are short while the shared policies are empty.
  for first in 0..domain_count by 10 {
    _ = call(api, "POST", "/edits", edit_of(api, "d", first, _ => domain_rules()))
  }

  _ = call(api, "POST", "/edits", edit_of(api, "s", 0, policy => shared_rules(policy, 0)))
}

// In ten domains, one edit puts a wide allow at the top, and another denies all that's included.
fn check_undone_block(api: web.Client) {
  (own, includes) = (domain_rules()[..own_count], domain_rules()[own_count..])
  blocking = edit_of(api, "d", 0, _ => own[1..] + [`{"deny":"all"}`] + includes)
  _ = timed(
    api,
    "POST",
    "/edits",
    edit_of(api, "d", 0, _ => [`{"allow":"1.0.0.0/8"}`] + own[2..] + includes),
  )

  refusal = refused(api, "POST", "/edits", blocking, "undoes_change")
  verify(refusal.at("disputed").items().count() == 810, "the wrong addresses are disputed")
}

// In ten domains, a deny that matches nothing permitted is removed and restored again and again.
fn check_resent_edit(api: web.Client) {
  removing = edit_of(api, "d", 10, _ => domain_rules()[1..])
  for turn in 1..=10 {
    _ = call(api, "POST", "/edits", edit_of(api, "d", 10, _ => domain_rules()[turn % 2..]))
  }

  refusal = refused(api, "POST", "/edits", removing, "taken_back")
  verify(refusal.at("policy").text() == "d10.net", "the wrong policy")
}

// In ten domains, one edit moves 40 rules down, and another reverses all but the includes. A third
// moves the includes ahead of rules that those 40 are now behind.
fn check_reorderings(api: web.Client) {
  (own, includes) = (domain_rules()[..own_count], domain_rules()[own_count..])
  reversing = edit_of(api, "d", 20, _ => own.reversed() + includes)
  clashing = edit_of(api, "d", 20, _ => own[..40] + includes + own[40..])
  _ = call(api, "POST", "/edits", edit_of(api, "d", 20, _ => own[40..] + own[..40] + includes))
  _ = timed(api, "POST", "/edits", reversing)

  last = call(api, "GET", "/policies/d29.net").at("rules").item(own_count - 1).at("deny").text()
  verify(last == "1.0.9.0", "the reversal was lost")
  refusal = refused(api, "POST", "/edits", clashing, "moves_clash")
  verify(refusal.at("policy").text() == "d20.net", "the wrong policy")
}

// Each shared policy gets 100 ranges of over 200 networks each.
fn check_widest_ranges(api: web.Client) {
  widening = edit_of(api, "s", 0, policy => List.filled_by(100, number => {
    json.object()
      .put("allow", "1:{policy}:{number}::1-fffe:ffff:ffff:ffff:ffff:ffff:ffff:fffe")
      .finish()
  }))

  report = timed(api, "POST", "/edits", widening).at("report")
  verify(report.at("over_limit").items().count() == domain_count, "a domain wasn't over its limit")
  verify(
    report.at("domains").item(0).at("over_limit").at("cause").text() == "records_added",
    "a wrong cause",
  )
}

// A name of the same length fits, and the longest takes every domain over its limit.
fn check_dns_names(api: web.Client) {
  _ = timed(api, "PUT", "/policies/s0.net/dns_name", `{"dns_name":"t0.net"}`)
  zone = timed(api, "GET", "/domains/d0.net/records")
  verify(zone.at("records").item(4).at("name").text() == "t0.net", "the DNS name isn't used")

  longest = json.object().put("dns_name", "a.".repeat(49) + "aa").finish()
  refusal = refused(api, "PUT", "/policies/s0.net/dns_name", longest, "over_limit")
  verify(refusal.at("domains").items().count() == domain_count, "a domain wasn't over its limit")
  _ = timed(api, "DELETE", "/policies/s0.net/dns_name")
}

fn refused(api: web.Client, method: Str, path: Url, body: Str, code: Str) -> json.Doc {
  began = Clock.monotonic()
  request = web.Request { method, body: :bytes("application/json", body) }
  :response(reply) = api.send(path, request) else panic("there's no reply")
  Console.print("{method} {Str(path)}, {code}: {Clock.monotonic() - began}")
  refusal = json.parse(reply.body)
  verify(reply.status == 409 and refusal.at("error").text() == code, "it didn't get that 409")
  refusal
}

fn main() {
  url = settings.url("URL") else panic("URL isn't set")
  var api = web.Client { site: web.site(url) }, server = start()
  login = json.object().put("name", "root").put("password", password).finish()
  api.auth = web.bearer_from_secret(call(api, "POST", "/login", login).at("token").text(), url)
  fill(api)

  extra = api.send("/policies/extra", web.Request {
    method: "PUT",
    body: :bytes("application/json", `{"teams":[]}`),
  })

  verify(extra is :response(refusal) and refusal.status == 409, "there's no limit on policies")
  verify(
    timed(api, "GET", "/domains/d0.net").at("permitted").items().count() == 855,
    "a wrong expansion",
  )
  zone = timed(api, "GET", "/domains/d0.net/records")
  verify(
    zone.at("lookups").int() == 30 and zone.at("records").items().count() == 31,
    "wrong records",
  )
  _ = timed(api, "PUT", "/domains/d1.net/protected/s1", `{"range":"::1"}`)

  moving = edit_of(api, "s", 0, policy => shared_rules(policy, 1))
  _ = timed(api, "POST", "/previews", moving)
  held = timed(api, "POST", "/edits", moving)
  verify(held.at("report").at("cut_off").items().count() == domain_count, "a domain was missed")

  (id, version) = (held.at("id").text(), held.at("report").at("version").int())
  consent = json.object().put("version", version).put("reason", "moved")
  _ = timed(api, "POST", "/edits/{id}/approve", json.object().object("override", consent).finish())

  _ = exec.stop(server, :kill, 0s)
  server = start()
  last = timed(api, "GET", "/edits/{id}/report?from=d999").at("domains").item(0)
  verify(
    last.at("gained").items().count() == 810 and last.at("lost").items().count() == 810,
    "a wrong report",
  )
  verify(
    timed(api, "GET", "/domains/d999.net/check?address=1.0.0.2").at("is_permitted").bool(),
    "the edit was lost",
  )
  check_undone_block(api)
  check_resent_edit(api)
  check_reorderings(api)
  check_widest_ranges(api)
  check_dns_names(api)
  verify(exec.stop(server, :term, 10s) is :exited(0), "the server didn't stop cleanly")
}
