import ./samples { shown }

fn set_of(texts: [Str]) -> AddressSet {
  var set = AddressSet()
  for text in texts { set = set.union(AddressSet.of(samples.range(text))) }

  set
}

test "ranges that touch are joined" {
  expect shown(set_of(["10.0.0.128/25", "10.0.2.0/24", "10.0.0.0/25", "10.0.0.7"]))
    == "10.0.0.0/24 10.0.2.0/24"
}

test "taking a range out leaves both sides" {
  expect shown(set_of(["10.0.0.0/24"]).without(set_of(["10.0.0.1"])))
    == "10.0.0.0 10.0.0.2-10.0.0.255"
}

test "the ends of the line are ordinary addresses" {
  ends = set_of(["0.0.0.0", "ffff:ffff:ffff:ffff:ffff:ffff:ffff:ffff"])
  expect shown(ends.complement())
    == "0.0.0.1-255.255.255.255 ::-ffff:ffff:ffff:ffff:ffff:ffff:ffff:fffe"
  expect shown(ends.complement().union(ends)) == "0.0.0.0/0 ::/0"
  expect set_of(["all"]).intersection(ends) == ends
}
