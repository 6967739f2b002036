import random
import ./samples { hosts }

fn texts(policy: Str, rules: Str) -> List<Text> {
  of_policy(policy, samples.rules(rules)).map(record => record.text())
}

test "a record may have 450 bytes with its name, and no more" {
  expect texts("example.com", "{hosts(26)} +1.0.0.1").map(text => text.size) == [439]

  [first, second] = texts("example.com", "{hosts(26)} +10.0.0.1") else panic("it isn't two records")
  expect first.size == 434 and first.ends_with(" ip4:192.0.2.124 redirect=_part2.example.com")
  expect second == "v=spf1 ip4:192.0.2.125 ip4:10.0.0.1 -all"
}

test "a record takes one term even if that doesn't fit" {
  long = "a.".repeat(126) + "a"
  expect texts(long, "{long} +::1")
    == ["v=spf1 include:{long} redirect=_part2.{long}", "v=spf1 ip6:::1 -all"]
}

// This goes by the ticket's words, and measures whole texts.
fn model_records(policy: Str, all: [Text]) -> List<(Text, Text)> {
  var found = List<(Text, Text)>(), left = copy all, name: Text = policy
  while name.size + "v=spf1 {left.join(" ")}".size > 450 {
    next = "_part{found.size + 2}.{policy}"
    tries = List.filled_by(left.size, i => "v=spf1 {left[..i + 1].join(" ")} redirect={next}")
    at = tries.find_last_where(text => name.size + text.size <= 450) else 0
    found.push((name, tries[at]))
    left.remove_range(0, at + 1)
    name = next
  }

  found + [(name, "v=spf1 {left.join(" ")}")]
}

test "records are filled as the model says, whatever the names' lengths" (seed: u64) {
  var rng = random.new(seed)
  policy = "a.".repeat(rng.below(126)) + "b".repeat(1 + rng.below(2))
  rules = samples.rules(
    List
      .filled_by(rng.below(40), i => match rng.below(8) {
        0 => "c.".repeat(rng.below(126)) + "d"
        1 => "-::{i}:1-::{i}:{1 + rng.below(99)}"
        else => "+10.0.{i}.{rng.below(256)}"
      })
      .join(" ")
  )

  expected = model_records(policy, terms.of_rules(rules).map(term => term.text()))
  expect of_policy(policy, rules).map(record => (copy record.name, record.text())) == expected
  expect redirects(policy, rules) == expected.size - 1
}
