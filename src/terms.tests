import ./samples

fn written(rules: Str) -> Text {
  of_rules(samples.rules(rules)).map(term => term.text()).join(" ")
}

test "each rule is written in order, and a range as its networks" {
  expect written("-192.0.2.7 relays.example.com +2001:db8::/32 -::1-::3")
    == "-ip4:192.0.2.7 include:relays.example.com ip6:2001:db8::/32 -ip6:::1 -ip6:::2/127 -all"
}

test "there's a closing `-all` unless the last rule is an `all`" {
  (rules, expected) = each(
    ("", "-all"),
    ("a -all", "include:a -all"),
    ("-::1 +all", "-ip6:::1 +all"),
    ("+all -::1", "+all -ip6:::1 -all"),
    ("+0.0.0.0/0 +::/0", "ip4:0.0.0.0/0 ip6:::/0 -all"),
  )

  expect written(rules) == expected
}
