import random
import ./samples { hosts }

fn texts(published_name: Str, rules: Str) -> List<Text> {
  of_policy(published_name, samples.rules(rules)).map(record => record.text())
}

test "a record may have 450 bytes with its name, and no more" {
  expect texts("example.com", "{hosts(26)} +1.0.0.1").map(text => text.size) == [439]

  [first, second] = texts("example.com", "{hosts(26)} +10.0.0.1") else panic("it isn't two records")
  expect first.size == 434 and first.ends_with(" ip4:192.0.2.124 redirect=_part2.example.com")
  expect second == "v=spf1 ip4:192.0.2.125 ip4:10.0.0.1 -all"
}

test "a record takes one term even if that doesn't fit" {
  long = "a.".repeat(126) + "a"
  expect texts(long, "{long} +::1")
    == ["v=spf1 include:{long} redirect=_part2.{long}", "v=spf1 ip6:::1 -all"]
}

// Each record takes as many terms as fit in 450 bytes with its name and redirect, and at least one.
// This measures whole texts, where the code adds up the sizes of terms.
fn model_records(published_name: Str, all: [Text]) -> List<(Text, Text)> {
  var found = List<(Text, Text)>(), left = copy all, name: Text = published_name
  while name.size + "v=spf1 {left.join(" ")}".size > 450 {
    next = "_part{found.size + 2}.{published_name}"
    tries = List.filled_by(left.size, i => "v=spf1 {left[..i + 1].join(" ")} redirect={next}")
    at = tries.find_last_where(text => name.size + text.size <= 450) else 0
    found.push((name, tries[at]))
    left.remove_range(0, at + 1)
    name = next
  }

  found + [(name, "v=spf1 {left.join(" ")}")]
}

test "records are filled as the model says, whatever the names' lengths" (seed: u64) {
  var rng = random.new(seed)
  published_name = "a.".repeat(rng.below(126)) + "b".repeat(1 + rng.below(2))
  rules = samples.rules(
    List
      .filled_by(rng.below(40), i => match rng.below(8) {
        0 => "c.".repeat(rng.below(126)) + "d"
        1 => "-::{i}:1-::{i}:{1 + rng.below(99)}"
        else => "+10.0.{i}.{rng.below(256)}"
      })
      .join(" ")
  )

  expected = model_records(published_name, terms.of_rules(rules).map(term => term.text()))
  expect of_policy(published_name, rules).map(record => (copy record.name, record.text()))
    == expected
  expect redirects(published_name, rules) == expected.size - 1
}
