fn reprinted(text: Str) -> Text? { parse_range(text).map(range => "{range}") }

fn covers(range: Str, address: Str) -> Bool {
  (parse_range(range) else panic("a bad range")).has(parse(address) else panic("a bad address"))
}

test "a range in its shortest form is printed as it was written" {
  text = each(
    "all",
    "192.0.2.7",
    "192.0.2.0/24",
    "192.0.2.1-192.0.2.2",
    "0.0.0.0/0",
    "::/0",
    "::",
    "2001:db8::/32",
    "2001:db8::/64",
    "2001:db8::/127",
    "::1-::1:0:0:0",
  )

  expect reprinted(text) == text
}

test "other spellings are shortened" {
  expect reprinted("192.0.2.0-192.0.2.255") == "192.0.2.0/24"
  expect reprinted("192.0.2.7/32") == "192.0.2.7"
  expect reprinted("2001:0DB8:0::/48") == "2001:db8::/48"
  expect reprinted("::ffff:192.0.2.0/120") == "192.0.2.0/24"
}

test "a range that's probably a slip is refused" {
  text =
    each("", "-", "ALL", "10.1.2.3/8", "10.0.0.0/33", "10.0.0.2-10.0.0.1", "10.0.0.1-::1", "::/80")
  expect parse_range(text) is none
}

test "the families are apart, and a mapped address is IPv4" {
  expect covers("0.0.0.0/0", each("0.0.0.0", "255.255.255.255", "::ffff:1.2.3.4"))
  expect not covers("0.0.0.0/0", each("::", "::1.2.3.4", "::fffe:ffff:ffff", "::1:0:0:0"))
}

test "IPv6 has everything but the mapped addresses" {
  expect covers("::/0", each("::", "::fffe:ffff:ffff", "::1:0:0:0", "ffff::ffff"))
  expect not covers("::/0", each("255.255.255.255", "::ffff:1.2.3.4"))
}

test "every position is one address" (address: Address) { expect parse(format(address)) == address }

test "no position is skipped where the line is joined" {
  (before, after) = each(("255.255.255.255", "::"), ("::fffe:ffff:ffff", "::1:0:0:0"))
  address = parse(before) else panic("a bad address")
  expect format(address) == before and format(address + 1) == after
}

test "positions are in the order of their addresses" (a: Addr, b: Addr) {
  expect (position_of(a) < position_of(b)) == a.unmapped().is_before(b.unmapped())
}

test "each family's part of a range reads back" (a: Addr, b: Addr) {
  (first, last) = (min(position_of(a), position_of(b)), max(position_of(a), position_of(b)))
  parts = Range { first, last }.by_family()
  expect parts.first()?.first == first and parts.last()?.last == last
  expect parts.size == 1 or parts[0].last + 1 == parts[1].first
  expect parts.all(part => parse_range("{part}") == part)
}

fn networks_in(range: Str) -> Text {
  (parse_range(range) else panic("a bad range")).networks().map(each => "{each}").join(" ")
}

test "a network or an address is its own only network" {
  text = each("192.0.2.7", "192.0.2.0/24", "0.0.0.0/0", "::", "::/0", "::/64", "2001:db8::/127")
  expect networks_in(text) == text
}

test "any other range is cut into the fewest networks, lowest first" {
  expect networks_in("198.51.100.5-198.51.100.10")
    == "198.51.100.5 198.51.100.6/31 198.51.100.8/31 198.51.100.10"
  expect networks_in("1:0:0:1::-1:0:0:4::1") == "1:0:0:1::/64 1:0:0:2::/63 1:0:0:4::/127"
  expect networks_in("2001:db8::1-2001:db8::ffff:fffe").words().count() == 62
  expect networks_in("::1-ffff:ffff:ffff:ffff:ffff:ffff:ffff:fffe").words().count() == 254
  expect networks_in("all") == "0.0.0.0/0 ::/0"
}

test "no network is just for the mapped addresses" {
  expect networks_in("::fffe:ffff:ffff-::1:0:0:0") == "::fffe:ffff:ffff ::1:0:0:0"
  expect networks_in("::8000:0:0-::1:0:0:0") == "::8000:0:0/81 ::1:0:0:0"
}

fn next_unmapped(address: Addr) -> Addr? {
  if address == :v6(0, 0xfffe_ffff_ffff) { :v6(0, 1 << 48) } else { address.next() }
}

// If networks tile a range, they're the fewest unless one could be widened within it.
test "a range's networks, as they're written, tile it and can't be widened" (
  a: Addr,
  b: Addr,
  nearby: u16?,
) {
  other = if nearby is some(step) { position_of(a) ^ i128(step) } else { position_of(b) }
  whole = Range { first: min(position_of(a), other), last: max(position_of(a), other) }
  for range in whole.by_family() {
    (start, end) = (at_position(range.first), at_position(range.last))
    var next: Addr? = start
    for network in range.networks() {
      net = addr.parse_net("{network}") else panic("it isn't a network")
      expect next == net.first and network.is_ipv4() == (net.first is :v4(_))
      expect not end.is_before(net.last())
      if addr.Net.new(net.first, net.prefix_length - 1) is some(wider) {
        expect wider.first.is_before(start) or end.is_before(wider.last())
      }

      next = next_unmapped(net.last())
    }

    expect next == next_unmapped(end)
  }
}
