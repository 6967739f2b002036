// Compares edits and their reports with a model that tries one address at a time. The model is
// written from the spec, and calls nothing that it checks.
import random
import ./addresses { Range }
import ./books
import ./lists { every_order, pairs_of, revised }
import ./names { DnsName }
import ./paging { PageWanted }
import ./policies { Domain, Policy, Sender }
import ./reports
import ./samples
import ./expansion

// The model's world has five policies. The first two are domains.
const policy_names: [Str] = ["p0", "p1", "p2", "p3", "p4"]
const lookup_limits = [2, 4]

type Slot = Int where 0 <= it < 5

// The addresses are 10.0.0.0 to 10.0.0.7, and both domains protect .2 and .3.
type Host = Int where 0 <= it < 8

// A filler only takes up room in the records. It denies an IPv6 range of that many networks.
type ModelRule = allow(Host, Host) | deny(Host, Host) | include(Slot) | filler(networks: Int)
type Model = List<List<ModelRule>>

// Each policy's DNS name, if it has one.
type DnsNames = List<DnsName?>
const no_dns_names: DnsNames = List.filled(5, none)

fn model_name(dns_names: DnsNames, slot: Int) -> Text { dns_names[slot] else policy_names[slot] }

fn model_permits(model: Model, slot: Int, host: Int) -> Bool {
  model_allows(model, model[slot], host)
}

// `rules` may be any list. Its includes are of the model's policies.
fn model_allows(model: Model, rules: [ModelRule], host: Int) -> Bool {
  for rule in rules {
    match rule {
      :allow(low, high) => if low <= host <= high { return true }
      :deny(low, high) => if low <= host <= high { return false }
      :include(other) => if model_permits(model, other, host) { return true }
      :filler(_) => continue
    }
  }

  false
}

fn model_terms(dns_names: DnsNames, rule: ModelRule) -> List<Text> {
  match rule {
    :allow(low, high) => model_networks(low, high).map(network => "ip4:{network}")
    :deny(low, high) => model_networks(low, high).map(network => "-ip4:{network}")
    :include(slot) => ["include:{model_name(dns_names, slot)}"]
    :filler(networks) => List.filled_by(networks, i => {
      "-ip6:2001:db8::{(1 << i).hex(1)}{if i == 0 { "" } else { "/{128 - i}" }}"
    })
  }
}

fn model_networks(low: Int, high: Int) -> List<Text> {
  for (size, suffix) in [(8, "/29"), (4, "/30"), (2, "/31"), (1, "")] {
    if low % size == 0 and low + size - 1 <= high {
      return ["10.0.0.{low}{suffix}"] + model_networks(low + size, high)
    }
  }

  []
}

fn model_redirects(model: Model, dns_names: DnsNames, slot: Int) -> Int {
  var left = model[slot].flat_map(rule => model_terms(dns_names, rule)) + ["-all"]
  var name = model_name(dns_names, slot), count = 0
  while "{name}v=spf1 {left.join(" ")}".size > 450 {
    next = "_part{count + 2}.{model_name(dns_names, slot)}"
    var taken = 1
    while "{name}v=spf1 {left[..taken + 1].join(" ")} redirect={next}".size <= 450 { taken += 1 }
    left.remove_range(0, taken)
    name = next
    count += 1
  }

  count
}

// Returns none if there's a loop, which is the only way to go deeper than there are policies.
fn model_lookups(model: Model, dns_names: DnsNames, slot: Int, depth: Int = 0) -> Int? {
  if depth > model.size { return none }
  var total = model_redirects(model, dns_names, slot)
  for rule in model[slot] {
    if rule is :include(other) {
      total += 1 + try model_lookups(model, dns_names, other, depth + 1)
    }
  }

  total
}

const all_hosts: List<Int> = [0, 1, 2, 3, 4, 5, 6, 7]

// The hosts that only `yes` permits.
fn model_only(yes: Model, no: Model, slot: Int) -> List<Int> {
  all_hosts.filter(host => model_permits(yes, slot, host) and not model_permits(no, slot, host))
}

fn hosts_in(ranges: [Range]) -> List<Int> {
  zero = samples.address("10.0.0.0")
  ranges.flat_map(
    range => List.filled_by(Int(range.last - range.first) + 1, i => Int(range.first - zero) + i)
  )
}

fn real_rule(rule: ModelRule) -> Rule {
  match rule {
    :allow(low, high) => :allow(samples.range("10.0.0.{low}-10.0.0.{high}"))
    :deny(low, high) => :deny(samples.range("10.0.0.{low}-10.0.0.{high}"))
    :include(slot) => :include(policy_names[slot])
    :filler(networks) =>
      :deny(samples.range("2001:db8::1-2001:db8::{((1 << networks) - 1).hex(1)}"))
  }
}

// Most includes are of a later policy, or nearly every edit would be a loop.
fn random_rules(edit rng: random.Rng, slot: Int) -> List<ModelRule> {
  var rules = List<ModelRule>()
  for _ in 0..rng.below(5) {
    (a, b) = (rng.below(8), rng.below(8))
    rules.push_unique(match rng.below(10) {
      0..=3 => :allow(min(a, b), max(a, b))
      4 | 5 => :deny(min(a, b), max(a, b))
      6..=8 if slot < 4 => :include(slot + 1 + rng.below(4 - slot))
      else => :include(rng.below(5))
    })
  }

  rules
}

fn with_fillers(edit rng: random.Rng, take rules: List<ModelRule>) -> List<ModelRule> {
  for networks in Set.of(List.filled_by(rng.below(3), _ => 6 + rng.below(11))) {
    rules.insert(rng.below(rules.size + 1), :filler(networks))
  }

  rules
}

fn has_loop(model: Model) -> Bool {
  [0, 1, 2, 3, 4].any(slot => model_lookups(model, no_dns_names, slot) is none)
}

fn real_book(model: Model, dns_names: DnsNames = no_dns_names) -> Book {
  protected_senders: List<Sender> = [
    Sender { name: "billing", range: samples.range("10.0.0.2/31") },
  ]
  var world = policies.Policies()
  for slot, name in policy_names {
    domain = lookup_limits.get(slot).map(lookup_limit => Domain { lookup_limit, protected_senders })
    world[name] =
      Frozen.of(Policy { rules: model[slot].map(real_rule), domain, dns_name: dns_names[slot] })
  }

  Book.of(world) catch _ { panic("a bad book") }
}

fn empty_world() -> Registry {
  var registry = Registry()
  _ = registry.change(registry.book(), real_book(List.filled(5, [])), none)
  registry
}

// Sets or removes one DNS name, which is saved unless it takes a domain over its limit.
fn rename(edit rng: random.Rng, edit registry: Registry, model: Model, edit dns_names: DnsNames) {
  var proposed = copy dns_names
  slot = 2 + rng.below(3)
  proposed[slot] = if rng.below(3) == 0 {
    none
  } else {
    DnsName.of("{"a.".repeat(1 + rng.below(48))}net{slot}")
  }

  over_limit = [0, 1].filter(domain => {
    (model_lookups(model, proposed, domain) else panic("a loop")) > lookup_limits[domain]
  })

  outcome = registry.change(registry.book(), real_book(model, proposed), none)
  expect outcome.verdict.over_limit == over_limit.map(domain => copy policy_names[domain])
  expect outcome.is_saved == over_limit.is_empty()
  if outcome.is_saved { dns_names = proposed }
}

test "edits are accepted, held, refused and reported as the model says" (seed: u64) {
  var rng = random.new(seed), registry = empty_world(), model: Model = List.filled(5, [])
  var dns_names = no_dns_names
  for _ in 0..20 {
    if rng.below(2) == 0 { rename(edit rng, edit registry, model, edit dns_names) }
    var proposed = copy model, changes = List<Change>()
    for slot in Set.of([rng.below(5), rng.below(5)]) {
      rules = random_rules(edit rng, slot)
      proposed[slot] = with_fillers(edit rng, rules)
      policy = policy_names[slot]
      changes.push(Change {
        policy,
        base_revision: registry.revision(policy),
        rules: proposed[slot].map(real_rule),
      })
    }

    if has_loop(proposed) {
      expect apply(edit registry, changes, none) fails Refusal.flaw(:inclusion_loop(_))
      continue
    }

    var outcome = apply(edit registry, changes, none)
    report = reports.page(edit outcome.comparison, outcome.verdict, 0, PageWanted {})
    harms = [0, 1].map(slot => expect_report(report, model, proposed, dns_names, slot))
    expect outcome.is_saved == not harms.has(true)
    if outcome.is_saved { model = proposed }
    expect [0, 1, 2, 3, 4].all(
      slot => registry.policies.get(policy_names[slot])?.rules == model[slot].map(real_rule)
    )
  }
}

// An older build may have saved any of these, since it didn't count redirects.
test "a domain that starts over its limit is judged as the model says" (seed: u64) {
  var rng = random.new(seed), was: Model = List.filled(5, [])
  for _ in 0..20 {
    var now = copy was
    slot = rng.below(5)
    rules = random_rules(edit rng, slot)
    now[slot] = with_fillers(edit rng, rules)
    if has_loop(now) { continue }

    var compared = Comparison(real_book(was), real_book(now))
    verdict = compared.verdict()
    report = reports.page(edit compared, verdict, 0, PageWanted {})
    for domain in [0, 1] { _ = expect_report(report, was, now, no_dns_names, domain) }
    was = now
  }
}

// Checks one domain's part of the report. Returns whether the model would hold the edit for it.
fn expect_report(
  report: reports.Report,
  was: Model,
  now: Model,
  dns_names: DnsNames,
  slot: Int,
) -> Bool {
  (gained, lost) = (model_only(now, was, slot), model_only(was, now, slot))
  cut_off = lost.filter(host => host is 2 | 3)
  before = model_lookups(was, dns_names, slot) else panic("a loop")
  after = model_lookups(now, dns_names, slot) else panic("a loop")
  is_over = after > lookup_limits[slot] and after > before
  name = policy_names[slot]
  expect report.over_limit.has(name) == is_over
    and report.cut_off.has(name) == not cut_off.is_empty()
  domain = report.domains.first_where(each => each.name == name) else {
    expect gained.is_empty() and lost.is_empty() and not is_over
    return false
  }

  expect hosts_in(domain.gained) == gained and hosts_in(domain.lost) == lost
  expect domain.lookups_before == before and domain.lookups_after == after
  expect hosts_in(domain.cut_off.flat_map(loss => loss.lost)) == cut_off
  expect (domain.over_limit is not none) == is_over
  if domain.over_limit is some(blame) { expect_chain(blame.chain, was, now, name) }
  for loss in domain.cut_off { expect_chain(loss.blame.value.chain, was, now, name) }
  is_over or not cut_off.is_empty()
}

// A chain leads by includes from the domain to a policy that the edit changed.
fn expect_chain(chain: [expansion.Link], was: Model, now: Model, domain: Str) {
  expect chain[0].policy == domain
  slots = chain.map(link => policy_names.find(link.policy) else panic("an unknown policy"))
  for i in 1..slots.size { expect now[slots[i - 1]].has(:include(slots[i])) }
  expect was[slots[slots.size - 1]] != now[slots[slots.size - 1]]
}

fn model_rule(rule: Rule) -> ModelRule {
  zero = samples.address("10.0.0.0")
  match rule {
    :allow(range) => :allow(Int(range.first - zero), Int(range.last - zero))
    :deny(range) => :deny(Int(range.first - zero), Int(range.last - zero))
    :include(name) => :include(policy_names.find(name) else panic("an unknown policy"))
  }
}

fn stored_model(registry: Registry) -> Model {
  book = registry.book()
  policy_names.map(name => book.rules(name).map(model_rule))
}

// Whether the author's list shuts the host out by a deny that isn't in the base.
fn model_newly_denies(model: Model, base: [ModelRule], proposed: [ModelRule], host: Int) -> Bool {
  for rule in proposed {
    if model_allows(model, [rule], host) { return false }
    if rule is :deny(low, high) and low <= host <= high { return not base.has(rule) }
  }

  false
}

// The domains' own policies stay empty, so nothing is held.
test "whatever revision an edit is based on, it defeats neither side" (seed: u64) {
  var rng = random.new(seed), registry = empty_world(), past = List<(Model, List<Int>)>()
  for _ in 0..40 {
    current = stored_model(registry)
    past.push((current, policy_names.map(name => registry.revision(name))))
    (base, revisions) = past[past.size - 1 - rng.below(min(past.size, 4))]
    wanted = Set.of([2 + rng.below(3), 2 + rng.below(3)]).keys().map(slot => {
      choices = base[slot] + random_rules(edit rng, slot) + random_rules(edit rng, slot)
      (slot, revised(edit rng, base[slot], choices, max_changes: 4, percent_removed: 70))
    })

    changes = wanted.map(((slot, proposed)) => Change {
      policy: policy_names[slot],
      base_revision: revisions[slot],
      rules: proposed.map(real_rule),
    })

    outcome = apply(edit registry, changes, none) catch refusal {
      expect stored_model(registry) == current
      if base == current { expect refusal is :flaw(:inclusion_loop(_)) }
      continue
    }

    expect outcome.is_saved
    merged = stored_model(registry)
    for (slot, proposed) in wanted {
      for host in all_hosts.filter(host => model_permits(merged, slot, host)) {
        was_permitted = model_allows(merged, base[slot], host)
        is_granted = model_allows(merged, proposed, host) and not was_permitted
        expect model_allows(merged, current[slot], host) or is_granted
        expect not (was_permitted and model_newly_denies(merged, base[slot], proposed, host))
        if was_permitted
            and model_allows(merged, base[slot].filter(rule => proposed.has(rule)), host) {
          expect model_allows(merged, proposed, host)
        }

        if was_permitted and not model_allows(merged, proposed, host) {
          expect base[slot].first_where(rule => model_allows(merged, [rule], host))
              is some(deciding)
            and (proposed.has(deciding) or current[slot].has(deciding))
        }
      }

      for host in all_hosts.filter(host => not model_permits(merged, slot, host)) {
        if model_allows(merged, current[slot], host) and model_allows(merged, proposed, host) {
          for side in [current[slot], proposed] {
            expect side.first_where(rule => model_allows(merged, [rule], host)) is some(deciding)
              and not merged[slot].has(deciding)
          }
        }
      }
    }
  }
}

// `lists` are a policy's rules at each step from the edit's base until now. Returns the first of
// the edit's additions, or else of its removals, that one of those steps made and that no longer
// stands.
fn model_taken_back(lists: [List<ModelRule>], proposed: [ModelRule]) -> ModelRule? {
  (base, current) = (lists[0], lists[lists.size - 1])
  var added = List<ModelRule>(), removed = List<ModelRule>()
  for i in 1..lists.size {
    added += lists[i].filter(rule => not lists[i - 1].has(rule))
    removed += lists[i - 1].filter(rule => not lists[i].has(rule))
  }

  proposed.first_where(rule => not base.has(rule) and added.has(rule) and not current.has(rule))
    else base.first_where(
      rule => not proposed.has(rule) and removed.has(rule) and current.has(rule)
    )
}

// Whether every order of the kept rules breaks a pair that both sides agree on, or that either
// reversed. It's for lists with no deny.
fn model_clashes(base: [ModelRule], current: [ModelRule], proposed: [ModelRule]) -> Bool {
  (was, now, wanted) = (pairs_of(base), pairs_of(current), pairs_of(proposed))
  every_order(current.filter(rule => proposed.has(rule))).all(order => {
    pairs_of(order).any(((a, b)) => {
      sides_against = [now, wanted].count(side => side.has((b, a)))
      sides_against == 2 or (sides_against == 1 and was.has((a, b)))
    })
  })
}

// There are only four rules, so the same ones keep coming and going. They don't overlap, so the
// only other conflicts are a rule that's moved and removed, and moves that clash.
fn expect_refusals_as_modeled(seed: u64, reorders_one_in: Int, omits_one_in: Int) {
  var rng = random.new(seed), registry = empty_world(), past = List<(Model, List<Int>)>()
  var pool = List.filled_by(4, host => ModelRule.allow(host, host))
  for _ in 0..40 {
    current = stored_model(registry)
    past.push((current, policy_names.map(name => registry.revision(name))))
    if rng.below(reorders_one_in) == 0 { rng.shuffle(edit pool) }
    var changes = List<Change>(), expected = List<(Text, Rule)>(), clashing = List<Text>()
    for slot in Set.of([2 + rng.below(3), 2 + rng.below(3)]) {
      (policy, since) = (policy_names[slot], past.last_items(1 + rng.below(10)))
      proposed = pool.filter(_ => rng.below(omits_one_in) > 0)
      changes.push(Change {
        policy,
        base_revision: since[0].1[slot],
        rules: proposed.map(real_rule),
      })

      if model_clashes(since[0].0[slot], current[slot], proposed) { clashing.push(policy) }
      if model_taken_back(since.map(step => copy step.0[slot]), proposed) is some(rule) {
        expected.push((policy, real_rule(rule)))
      }
    }

    outcome = apply(edit registry, changes, none) catch refusal {
      expect stored_model(registry) == current
      if refusal is :conflict(:moved_and_removed(_, _)) { continue }
      if clashing.first() is some(policy) {
        expect refusal == :conflict(:moves_clash(policy))
        continue
      }

      expect expected.first() is some((policy, rule)) and refusal == :taken_back(policy, rule)
      continue
    }

    expect outcome.is_saved and expected.is_empty() and clashing.is_empty()
  }
}

test "an edit is refused as `taken_back` or `moves_clash` just when the model says" (seed: u64) {
  expect_refusals_as_modeled(seed, reorders_one_in: 8, omits_one_in: 2)
}

test "that holds too for long lists that are often reordered, which often clash" (seed: u64) {
  expect_refusals_as_modeled(seed, reorders_one_in: 2, omits_one_in: 5)
}

// Each change is a policy, the revision that it's based on and its rules.
fn send(edit registry: Registry, changes: [(Str, Int, Str)]) -> Bool {
  sent = changes.map(((policy, base_revision, text)) => Change {
    policy,
    base_revision,
    rules: samples.rules(text),
  })

  apply(edit registry, sent, none).is_saved
}

test "every other conflict comes before `taken_back`, even in a later policy" {
  var registry = empty_world()
  expect send(edit registry, [("p2", 1, "+::1"), ("p3", 1, "+::/64 -::7")])
  expect send(edit registry, [("p2", 2, ""), ("p3", 2, "+::/65")])
  resent = ("p2", 1, "+::1")
  expect send(edit registry, [resent, ("p3", 3, "")]) fails Refusal.taken_back(_, _)
  expect send(edit registry, [resent, ("p3", 3, "p3")]) fails Refusal.flaw(:inclusion_loop(_))
  expect send(edit registry, [resent, ("p3", 9, "")]) fails Refusal.unknown_revision(_)

  tying = ("p3", 1, "-::1")
  undoing = ("p3", 2, "+::8000:0:0:0/65")
  expect send(edit registry, [resent, tying]) fails Refusal.conflict(:order_matters(_, _))
  expect send(edit registry, [resent, undoing]) fails Refusal.conflict(:undoes_change(_, _))
}

test "`taken_back` comes before a domain's lookup limit" {
  var registry = empty_world()
  expect send(edit registry, [("p0", 1, "p2")]) and send(edit registry, [("p0", 2, "")])
  expect send(edit registry, [("p0", 1, "p4 p3 p2")]) fails Refusal.taken_back(_, :include("p2"))
  expect not send(edit registry, [("p0", 3, "p4 p3 p2")])
}
