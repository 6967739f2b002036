import ./samples { compare, hosts, shown }

fn verdict(lines: [Str], edited: [Str]) -> Verdict {
  var comparison = compare(lines, edited)
  comparison.verdict()
}

const clear = Verdict { over_limit: [], cut_off: [] }

test "each domain gains and loses only what its own rules let through" {
  var comparison = compare(
    ["a.com: s", "b.com: -10.0.1.0/25 +10.0.0.0/25 s", "s: +10.0.0.0/24"],
    ["s: +10.0.1.0/24"],
  )
  (a, b) = (comparison.difference("a.com"), comparison.difference("b.com"))
  expect shown(a.gained) == "10.0.1.0/24" and shown(a.lost) == "10.0.0.0/24"
  expect shown(b.gained) == "10.0.1.128/25" and shown(b.lost) == "10.0.0.128/25"
}

test "losing one address of a protected sender counts" {
  lines = ["a.com: s", "b.com: +10.0.0.11 s", "s: +10.0.0.0/24"]
  expect verdict(lines, ["s: -10.0.0.11 +10.0.0.0/24"]).cut_off == ["a.com"]
  expect verdict(lines, ["s: -10.0.0.7 -10.0.0.12 +10.0.0.0/24"]) == clear
}

test "a sender that moves between policies, or had no permission, isn't cut off" {
  expect verdict(["a.com: s t", "s: +10.0.0.0/24", "t:"], ["s:", "t: +10.0.0.8/30"]) == clear
  expect verdict(["a.com: +10.0.1.0/24"], ["a.com: -all"]) == clear
}

test "a domain may reach its limit, but not pass it" {
  lines = ["a.com: s", "b.com: s t", "s:", "t:", "u:", "v:"]
  expect verdict(lines, ["s: u"]) == clear
  expect verdict(lines, ["s: u v"]).over_limit == ["b.com"]
}

test "a domain that's already over its limit is only in the way of an increase" {
  lines = ["a.com: s t u v w", "s:", "t:", "u:", "v:", "w:"]
  expect verdict(lines, [each("s: +::1", "a.com: s t u v", "a.com: w v u t s")]) == clear
  expect verdict(lines, ["s: t"]).over_limit == ["a.com"]
}

// With its name, each record here has 450 bytes, so one more takes another record.
test "a DNS name counts in its policy's own records, and in those that include it" {
  (own, including) = ("{hosts(26)} +1.0.0.1", "{hosts(25)} +1.0.10.10 s")
  (lines, renamed, added) = each(
    (["a.com: s", "s at example.net: {own}"], "s at examples.net: {own}", 1),
    (["a.com: s", "s at examples.net: {own}"], "s: {own}", -1),
    (["a.com: {including}", "s at aaaaaaa.net:"], "s at aaaaaaaa.net:", 1),
    (["a.com: {including}", "s at aaaaaaa.net:"], "s at bbbbbbb.net:", 0),
  )

  var comparison = compare(lines.map(line => line[..]), [renamed])
  expect comparison.added_lookups("a.com") == added
  expect comparison.lookups_after("a.com") - comparison.lookups_before("a.com") == added
}
