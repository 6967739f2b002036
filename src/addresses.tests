fn reprinted(text: Str) -> Text? { parse_range(text).map(range => "{range}") }

fn covers(range: Str, address: Str) -> Bool {
  (parse_range(range) else panic("a bad range")).has(parse(address) else panic("a bad address"))
}

test "a range in its shortest form is printed as it was written" {
  text = each(
    "all",
    "192.0.2.7",
    "192.0.2.0/24",
    "192.0.2.1-192.0.2.2",
    "0.0.0.0/0",
    "::/0",
    "::",
    "2001:db8::/32",
    "2001:db8::/64",
    "2001:db8::/127",
    "::1-::1:0:0:0",
  )

  expect reprinted(text) == text
}

test "other spellings are shortened" {
  expect reprinted("192.0.2.0-192.0.2.255") == "192.0.2.0/24"
  expect reprinted("192.0.2.7/32") == "192.0.2.7"
  expect reprinted("2001:0DB8:0::/48") == "2001:db8::/48"
  expect reprinted("::ffff:192.0.2.0/120") == "192.0.2.0/24"
}

test "a range that's probably a slip is refused" {
  text =
    each("", "-", "ALL", "10.1.2.3/8", "10.0.0.0/33", "10.0.0.2-10.0.0.1", "10.0.0.1-::1", "::/80")
  expect parse_range(text) is none
}

test "the families are apart, and a mapped address is IPv4" {
  expect covers("0.0.0.0/0", each("0.0.0.0", "255.255.255.255", "::ffff:1.2.3.4"))
  expect not covers("0.0.0.0/0", each("::", "::1.2.3.4", "::fffe:ffff:ffff", "::1:0:0:0"))
}

test "IPv6 has everything but the mapped addresses" {
  expect covers("::/0", each("::", "::fffe:ffff:ffff", "::1:0:0:0", "ffff::ffff"))
  expect not covers("::/0", each("255.255.255.255", "::ffff:1.2.3.4"))
}

test "every position is one address" (address: Address) { expect parse(format(address)) == address }

test "no position is skipped where the line is joined" {
  (before, after) = each(("255.255.255.255", "::"), ("::fffe:ffff:ffff", "::1:0:0:0"))
  address = parse(before) else panic("a bad address")
  expect format(address) == before and format(address + 1) == after
}

test "positions are in the order of their addresses" (a: Addr, b: Addr) {
  expect (position_of(a) < position_of(b)) == a.unmapped().is_before(b.unmapped())
}

test "each family's part of a range reads back" (a: Addr, b: Addr) {
  (first, last) = (min(position_of(a), position_of(b)), max(position_of(a), position_of(b)))
  parts = Range { first, last }.by_family()
  expect parts.first()?.first == first and parts.last()?.last == last
  expect parts.size == 1 or parts[0].last + 1 == parts[1].first
  expect parts.all(part => parse_range("{part}") == part)
}
