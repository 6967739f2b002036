import random
import ./addresses { Address, Range }
import ./expansion
import ./names { DnsName }
import ./policies { Domain, Policy, Rule }
import ./receiver
import ./samples { book_of, hosts }

fn zone_of(lines: [Str], others: [Str] = []) -> Zone {
  book = Frozen.of(book_of(lines))
  of_domain(
    book,
    "a.com",
    name => book.policies.any((each, _) => book.published_name(each) == name) or others.has(name),
  )
}

test "the domain's records come first, and then each policy's by its name" {
  zone = zone_of(["a.com: z.net {hosts(30)}", "z.net: 0.net", "0.net:"])
  expect zone.records.map(record => copy record.name) == ["a.com", "_part2.a.com", "0.net", "z.net"]
  expect zone.lookups == 3
}

test "the first bad name in that order is the one that's refused" {
  others: [Str] = ["_part2.y.net", "_part3.a.com"]
  expect zone_of(["a.com: z y", "z:", "y:"], others) fails Refusal.unusable_name("y")

  long_include: [Str] = ["a.com: z y.net", "z:", "y.net: {hosts(30)}"]
  expect zone_of(long_include, others) fails Refusal.part_name_taken("y.net", "_part2.y.net")

  long_domain: [Str] = ["a.com: 0 {hosts(60)}", "0:"]
  expect zone_of(long_domain, others) fails Refusal.part_name_taken("a.com", "_part3.a.com")
}

test "records go by published names, and their order and refusals by the policies' own" {
  lines = ["a.com: y z", "y at z.net: {hosts(30)}", "z at y.net:"]
  records = zone_of(lines.map(line => line[..])).records
  expect records.map(record => copy record.name) == ["a.com", "z.net", "_part2.z.net", "y.net"]
  expect records[0].text() == "v=spf1 include:z.net include:y.net -all"
  expect zone_of(lines.map(line => line[..]), ["_part2.z.net"]) fails Refusal.part_name_taken(
    "y",
    "_part2.z.net",
  )
}

test "`over_limit` comes before `bad_name`" {
  expect zone_of(["a.com: z", "z: {hosts(100)}"]) fails Refusal.over_limit(4, 3)
}

// Ranges gather round these, so that they overlap, and meet the ends of each family and the mapped
// addresses.
const landmarks: [Str] = [
  "0.0.0.0",
  "192.0.2.0",
  "255.255.255.255",
  "::",
  "::fffe:ffff:ffff",
  "2001:db8:0:1::",
  "ffff:ffff:ffff:ffff:ffff:ffff:ffff:ffff",
]

fn nearby(address: Address, distance: Int) -> Address {
  address.checked_add(i128(distance)) else address
}

fn random_rule(edit rng: random.Rng, later: [Text]) -> Rule? {
  if rng.below(6) == 0 { return :include(try rng.choice(later)) }
  at = rng.below(landmarks.size)
  other = if rng.below(20) == 0 { rng.below(landmarks.size) } else { at }
  ends = [at, other].map(i => nearby(samples.address(landmarks[i]), rng.below(80) - 40)).sorted()
  spelled = "{addresses.format(ends[0])}-{addresses.format(ends[1])}"
  range = try Range.read(if rng.below(30) == 0 { "all" } else { spelled })
  if rng.below(3) == 0 { :deny(range) } else { :allow(range) }
}

// It may have up to 100 bytes.
fn random_name(edit rng: random.Rng, last_label: Str) -> DnsName {
  DnsName("{"ab.".repeat(rng.choice([1, 5, 32]) else 1)}{last_label}")
}

// The first policy is the domain. About half of the others have a DNS name, and a short one of
// their own.
fn random_book(edit rng: random.Rng) -> (Book, Text) {
  dns_names: List<DnsName?> = List.filled_by(4, i => {
    if i == 0 or rng.below(2) == 0 { none } else { some(random_name(edit rng, "org{i}")) }
  })

  names: List<Text> = List.filled_by(4, i => {
    if dns_names[i] is none { Text(random_name(edit rng, "net{i}")) } else { "p{i}" }
  })

  var world = policies.Policies()
  for at, name in names {
    rules = List.filled_by(rng.below(9), _ => random_rule(edit rng, names[at + 1..]))
    world[name] = Frozen.of(Policy {
      rules: Set.of(rules.filter_map(rule => copy rule)).keys(),
      domain: if at == 0 { Domain { lookup_limit: 30 } } else { none },
      dns_name: dns_names[at],
    })
  }

  (Book.of(world) catch _ { panic("a bad book") }, names[0])
}

test "a receiver passes just what the domain permits, within the lookups that are shown" (
  seed: u64,
) {
  var rng = random.new(seed)
  (book, name) = random_book(edit rng)
  zone = of_domain(Frozen.of(book), name, _ => false) catch refusal {
    expect refusal is :over_limit(count, _) and count > 30
    return
  }

  dns = Map.of(zone.records, record => (copy record.name, record.strings().join("")))
  expect dns.size == zone.records.size and dns.all((at, text) => at.size + text.size <= 450)
  for landmark in landmarks {
    for distance in -41..=41 {
      address = nearby(samples.address(landmark), distance)
      (found, used) = receiver.receive(dns, name, addresses.format(address))
      is_permitted = expansion.decide(book, name, address).is_permitted
      expect found == if is_permitted { receiver.Result.passed } else { :failed }
      expect used <= zone.lookups <= 30
    }
  }
}
