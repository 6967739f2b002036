// IP addresses and ranges of them, and how they're written.
import addr { Addr }

// An address's position on one line, which has all of IPv4 and then all of IPv6. An IPv4-mapped
// address such as ::ffff:192.0.2.1 is the IPv4 address inside it, so IPv4 takes just the room that
// those leave, and every i128 is an address.
pub type Address = i128

pub const lowest: Address = i128.min_value()
pub const highest: Address = i128.max_value()

const ipv4_count = 1 << 32
const first_ipv6: Address = lowest + ipv4_count

// Where the mapped addresses begin, in the low half of an IPv6 address.
const mapped_start: u64 = 0xffff_0000_0000

// Both ends are included.
pub data Range { first: Address, last: Address } where first <= last

pub const everything = Range { first: lowest, last: highest }

pub fn Range.has(self, address: Address) -> Bool { @first <= address <= @last }

pub fn parse(text: Str) -> Address? { position_of(try addr.parse(text)) }

pub fn format(address: Address) -> Text { "{at_position(address)}" }

fn position_of(address: Addr) -> Address {
  match address.unmapped() {
    :v4(number) => lowest + i128(number)
    :v6(0, low) if low < mapped_start => first_ipv6 + i128(low)
    :v6(high, low) => (i128(high) - (1 << 63)) * (1 << 64) + i128(low)
  }
}

fn at_position(address: Address) -> Addr {
  if address < first_ipv6 { return :v4(u32(address - lowest)) }
  if address < first_ipv6 + mapped_start { return :v6(0, u64(address - first_ipv6)) }
  :v6(u64((address >> 64) + (1 << 63)), u64.wrap(address))
}

// Reads "all", one address, a CIDR network, or two addresses with a hyphen between them.
fn parse_range(text: Str) -> Range? {
  if text == "all" { return everything }
  if text.cut('-') is (first, some(last)) {
    return between(try addr.parse(first), try addr.parse(last))
  }

  network = try addr.parse_net(text)
  between(network.first, network.last())
}

// Returns none if the ends are out of order, or only one is IPv4. That's a slip, which would take
// in far more than was meant.
fn between(start: Addr, end: Addr) -> Range? {
  (first, last) = (position_of(start), position_of(end))
  if first > last or (first < first_ipv6) != (last < first_ipv6) { return none }
  Range { first, last }
}

pub Range is Shown {
  fn text(self) -> Text {
    if self == everything { return "all" }
    (first, last) = (at_position(@first), at_position(@last))
    if first == last { return "{first}" }
    if network_between(first, last) is some(network) { "{network}" } else { "{first}-{last}" }
  }
}

pub Range is FromText {
  misfit = "must be \"all\", an address, a network such as 192.0.2.0/24, or FIRST-LAST"
  fn read(text: Str) -> Range? { parse_range(text) }
}

// Returns the CIDR network that has exactly these ends, if there is one.
fn network_between(first: Addr, last: Addr) -> addr.Net? {
  shared_bits = match (first, last) {
    (:v4(a), :v4(b)) => (a ^ b).leading_zeros()
    (:v6(a, _), :v6(b, _)) if a != b => (a ^ b).leading_zeros()
    (:v6(_, a), :v6(_, b)) => 64 + (a ^ b).leading_zeros()
    else => return none
  }

  network = try addr.Net.new(first, shared_bits)
  if network.first == first and network.last() == last { network } else { none }
}

// Splits a range where IPv4 ends, since other programs can't read one that spans both families.
pub fn Range.by_family(self) -> List<Range> {
  if @last < first_ipv6 or @first >= first_ipv6 { return [self] }
  [Range { first: @first, last: first_ipv6 - 1 }, Range { first: first_ipv6, last: @last }]
}

// One CIDR network, and the addresses that it has.
pub type Network { pub readonly range: Range, net: addr.Net }

// As for a range, one address has no prefix length.
pub Network is Shown {
  fn text(self) -> Text {
    if @range.first == @range.last { "{@net.first}" } else { "{@net}" }
  }
}

pub fn Network.is_ipv4(self) -> Bool { @range.first < first_ipv6 }

// Returns the fewest networks that cover the range exactly, lowest first.
pub fn Range.networks(self) -> List<Network> {
  claim every address: Address {
    @has(address) == any network in result { network.range.has(address) }
  }

  var networks = List<Network>(), first = @first
  loop {
    invariant @first <= first <= @last
    invariant every address: Address {
      (@first <= address < first) == any network in networks { network.range.has(address) }
    }

    network = widest_network(Range { first, last: @last })
    networks.push(network)
    if network.range.last == @last { return networks }
    first = network.range.last + 1
  }
}

// Returns the widest network that starts where the range does, and doesn't go past its end.
fn widest_network(range: Range) -> Network {
  claim result.range.first == range.first and result.range.last <= range.last

  (start, end) = (at_position(range.first), at_position(range.last))
  if network_between(start, end) is some(net) { return Network { range, net } }

  // It has to keep every bit that's set in `start`, and the first bit in which `end` differs.
  prefix_length = match (start, end) {
    (:v4(a), :v4(b)) => max(32 - a.trailing_zeros(), (a ^ b).leading_zeros() + 1)
    (:v4(a), _) => 32 - a.trailing_zeros()
    (:v6(a, 0), :v6(b, _)) if a != b => max(64 - a.trailing_zeros(), (a ^ b).leading_zeros() + 1)
    (:v6(a, low), :v6(b, _)) if a != b => 128 - low.trailing_zeros()
    (:v6(_, a), :v6(_, b)) => 64 + max(64 - a.trailing_zeros(), (a ^ b).leading_zeros() + 1)
    else => panic("IPv4 comes first")
  }

  net = addr.Net.new(start, prefix_length) else panic("the ends differ in some bit")

  // An IPv6 network that ends among the mapped addresses has none of them.
  last = if net.last() == :v6(0, mapped_start + ipv4_count - 1) {
    first_ipv6 + mapped_start - 1
  } else {
    position_of(net.last())
  }

  if last > range.last { panic("the network is too wide") }
  Network { range: Range { first: range.first, last }, net }
}
