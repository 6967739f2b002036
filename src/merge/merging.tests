import random
import ../lists { revised }
import ../policies { Policy }
import ../samples { book_of, hosts, rules }

// Merges into the policy p, which may include a, b and c.
fn merged(base: Str, accepted: Str, proposed: Str) -> List<Rule> {
  current = book_of(["p: {accepted}", "a: +10.0.1.0/24", "b: +10.0.2.0/24", "c: +10.0.3.0/24"])
  copy merge(current, [Rewrite { policy: "p", base: rules(base), proposed: rules(proposed) }])
    .rules("p")
}

test "changes in different places are both kept" {
  expect merged("a b -all", "b -all", "a b c -all") == rules("b c -all")
  expect merged("a -10.0.0.0/8 b", "b a -10.0.0.0/8", "a c -10.0.0.0/8 b")
    == rules("b a c -10.0.0.0/8")
}

test "rules added in the same place merge if their order makes no difference" {
  expect merged("-all", "a -all", "b -all") == rules("a b -all")
  expect merged("", "a", "-10.0.2.0/24") == rules("a -10.0.2.0/24")
  expect merged("b", "a b", "b a") == rules("a b")
}

test "they conflict if it decides an address, even through an include" {
  expect merged("", "a", "-10.0.1.0/25") fails Conflict.order_matters("p", disputed)
    and samples.shown(disputed) == "10.0.1.0/25"

  expect merged("-all", "a -all", "-all a") fails Conflict.order_matters("p", _)
}

test "a rule that's moved by one side and removed by the other is a conflict" {
  (accepted, proposed) = each(("-all a b", "a b"), ("a b", "-all a b"))
  expect merged("a b -all", accepted, proposed) fails Conflict.moved_and_removed("p", :deny(_))
}

test "that holds even if it looks as though the rules that it passed were the ones that moved" {
  (base, accepted, proposed, rule) = each(
    ("a -10.0.1.7", "a", "-10.0.1.7 a", "-10.0.1.7"),
    ("a -10.0.1.7 -10.0.1.8", "a -10.0.1.7", "-10.0.1.7 -10.0.1.8 a", "-10.0.1.8"),
    ("-all a", "-all", "a -all", "a"),
    ("-all a", "a -all", "-all", "a"),
  )

  expect merged(base, accepted, proposed) fails Conflict.moved_and_removed("p", removed)
    and [removed] == rules(rule)
}

test "a rule that was only passed may be removed, if the reordering still does what it did" {
  expect merged("a b -10.0.3.7", "a b", "b -10.0.3.7 a") == rules("b a")
  expect merged("a b -10.0.1.7", "-10.0.1.0/25 a b", "b -10.0.1.7 a") == rules("-10.0.1.0/25 b a")

  // Nothing is reordered here, though each side's removal leaves the other's rule to decide.
  expect merged("-all a", "a", "-all") == rules("")
}

test "`moved_and_removed` comes before `undoes_change`, even if it's in a later policy" {
  expect merged("a -10.0.1.7", "-10.0.1.7 a", "a") fails Conflict.moved_and_removed("p", :deny(_))

  current = book_of(["p: +::/65", "q: +::/64"])
  (p, q) =
    (rewrite_of("p", "+::/64", "+::8000:0:0:0/65"), rewrite_of("q", "+::/64 -::7", "-::7 +::/64"))
  expect merge(current, [p]) fails Conflict.undoes_change("p", _)
  expect merge(current, [p, q]) fails Conflict.moved_and_removed("q", :deny(_))
}

test "every disputed address is named, whichever side shut it out" {
  expect merged(
    "a b c +::/64",
    "+::/65 b c +::/64",
    "+10.0.1.0/25 b c -::1 +::/64",
  ) fails Conflict.undoes_change("p", disputed) and samples.shown(disputed) == "10.0.1.0/25 ::1"
}

test "a block made by reordering is protected, whichever rule was moved" {
  (base, accepted, proposed) = each(
    ("b c a -10.0.1.7", "+10.0.1.0/25 b c a -10.0.1.7", "b c -10.0.1.7 a"),
    (
      "b c a +::1 +::2 -10.0.1.7",
      "+10.0.1.0/25 b c a +::1 +::2 -10.0.1.7",
      "b c -10.0.1.7 a +::1 +::2",
    ),
    ("b a -10.0.1.7 c +::1", "+10.0.1.0/25 b a -10.0.1.7 c +::1", "b -10.0.1.7 c +::1 a"),
  )

  expect merged(base, accepted, proposed) fails Conflict.undoes_change("p", disputed)
    and samples.shown(disputed) == "10.0.1.7"
}

test "an address that the author shuts out by removing its allow isn't blocked" {
  expect merged("b a c -all", "+10.0.1.7 b a c -all", "b -all c") == rules("+10.0.1.7 b -all c")
}

test "an address is disputed if both sides removed what decided it, even an include" {
  expect merged("a b", "+10.0.1.7 b", "b") fails Conflict.undoes_change("p", disputed)
    and samples.shown(disputed) == "10.0.1.7"

  // Here they both remove the include, but it isn't what decided the address.
  expect merged("+10.0.1.0/25 a", "+10.0.1.0/25 +10.0.1.7", "") == rules("+10.0.1.7")
}

test "an address that both sides permit is disputed if either side's rule for it is still there" {
  base = "+10.0.1.0/25 a b"
  (accepted, proposed) = each(("+10.0.1.0/25 a -all b", "b a"), ("b a", "+10.0.1.0/25 a -all b"))
  expect merged(base, accepted, proposed) fails Conflict.undoes_change("p", disputed)
    and samples.shown(disputed) == "10.0.1.0/24"
}

test "addresses that are wrongly shut out are named along with those that are wrongly permitted" {
  expect merged(
    "+::/64 +1::1 a b",
    "+1::1 a -all b",
    "+::7 +1::1 b a",
  ) fails Conflict.undoes_change("p", disputed) and samples.shown(disputed) == "10.0.1.0/24 ::7"
}

test "an author may grant what the base didn't permit, though another edit denies it" {
  expect merged("a", "a -10.0.2.0/24", "b a") == rules("b a -10.0.2.0/24")
}

test "a new deny only protects what it took away in its author's list" {
  // The base didn't permit the address.
  expect merged("a", "b a", "a -10.0.2.7") == rules("b a -10.0.2.7")

  // The author's own allow comes first.
  expect merged("a b", "a b c", "a -10.0.1.7 b") == rules("a -10.0.1.7 b c")

  // A deny from the base comes first.
  expect merged("a -all", "+10.0.1.0/25 a -all", "-all -10.0.1.7")
    == rules("+10.0.1.0/25 -all -10.0.1.7")
}

fn rewrite_of(policy: Str, base: Str, proposed: Str) -> Rewrite {
  Rewrite { policy, base: rules(base), proposed: rules(proposed) }
}

test "a merge changes the rules that it's asked to, and nothing else" {
  current = book_of(["a.com: s", "b.com: s", "s: +::1"])
  expect merge(current, [rewrite_of("a.com", "", "+::2")])
    == book_of(["a.com: s +::2", "b.com: s", "s: +::1"])
}

test "an include stands for what its policy permits after the edit" {
  current = book_of(["p: +::1 -10.0.0.7 +all", "a: +10.0.0.7"])
  including = rewrite_of("p", "+::1 +all", "a +::1 +all")
  expect merge(current, [including]) fails Conflict.undoes_change("p", _)
  expect merge(current, [including, rewrite_of("a", "+10.0.0.7", "")]).rules("p")
    == rules("a +::1 -10.0.0.7 +all")
}

test "a block can still be undone by editing another policy" {
  current = book_of(["p: b -10.0.0.7 a", "a: +10.0.0.7", "b:"])
  widening = [rewrite_of("p", "b a", "b a +::1"), rewrite_of("b", "", "+10.0.0.7")]
  expect expansion.decide(merge(current, widening), "p", samples.address("10.0.0.7")).is_permitted
}

test "the base may include a policy that now includes this one" {
  current = book_of(["p: +::1", "a: p"])
  expect merge(current, [rewrite_of("p", "+::1 a", "-::2 +::1 a")]).rules("p") == rules("-::2 +::1")

  // Through a, the base permits whatever p will, so the author grants nothing.
  expect merge(current, [rewrite_of("p", "+::1 a", "+::2 +::1 a")]) fails Conflict.undoes_change(
    "p",
    disputed,
  ) and samples.shown(disputed) == "::2"
}

test "the edit's first disputed policy is named, unless there's another reason to refuse it" {
  current = book_of(["p: +::/65", "q: +::/65", "r: +::1"])
  (p, q) =
    (rewrite_of("p", "+::/64", "+::8000:0:0:0/65"), rewrite_of("q", "+::/64", "+::8000:0:0:0/65"))
  expect merge(current, [rewrite_of("r", "+::1", ""), q, p]) fails Conflict.undoes_change("q", _)
  expect merge(current, [p, rewrite_of("r", "", "-::1")]) fails Conflict.order_matters("r", _)
  expect merge(current, [p, rewrite_of("r", "+::1", "r")]) fails books.Flaw.inclusion_loop(_)
}

test "a new deny goes ahead of an allow or include that the other side moves up" {
  expect merged("b c +::/64", "+::/64 b c", "b c -::1 +::/64") == rules("-::1 +::/64 b c")
  expect merged("b c a", "b c -10.0.1.7 a", "a b c") == rules("-10.0.1.7 a b c")
}

test "a deny stays ahead of an include that both sides add" {
  expect merged("", "a", "-::1 a") == rules("-::1 a")
}

test "a new deny doesn't pass what its author put ahead of it, if it needn't" {
  (base, one, other, both) = each(
    ("a b", "b a -all", "a -::1 b", "-::1 b a -all"),
    ("b c a", "b c +10.0.1.7 -10.0.1.0/25 a", "a b c", "+10.0.1.7 -10.0.1.0/25 a b c"),
    ("b c a", "a -10.0.1.0/25 b c", "b c -::1 a", "-::1 a -10.0.1.0/25 b c"),
  )

  expect merged(base, one, other) == rules(both) and merged(base, other, one) == rules(both)
}

test "orders that no list can keep clash, even if no result is at stake" {
  (base, accepted, proposed) = each(
    ("a b c", "b a c", "a c b"),
    ("b c a +::1 +::2 -10.0.1.7", "a b c +::1 +::2 -10.0.1.7", "b c -10.0.1.7 a +::1 +::2"),
    ("+10.0.1.0/25 a b c +::1 -all", "+10.0.1.0/25 a b -all c +::1", "b c +::1 a -all"),
  )

  expect merged(base, accepted, proposed) fails Conflict.moves_clash("p")
  expect merged(base, proposed, accepted) fails Conflict.moves_clash("p")
}

test "the edit's first clash is named, unless its rules can't be merged in any order" {
  current = book_of(["p: +::2 +::1 +::3", "q: +::2 +::1 +::3", "r: +::1 +::2"])
  (base, proposed) = ("+::1 +::2 +::3", "+::1 +::3 +::2")
  (p, q) = (rewrite_of("p", base, proposed), rewrite_of("q", base, proposed))
  expect merge(current, [rewrite_of("r", "", "-::1"), q, p]) fails Conflict.moves_clash("q")
  expect merge(current, [p, rewrite_of("r", "", "r")]) fails books.Flaw.inclusion_loop(_)

  (moving, filling) = (rewrite_of("r", base, "+::3 +::1 +::2"), rewrite_of("r", "", hosts(99)))
  expect merge(current, [p, moving]) fails Conflict.moved_and_removed("r", _)
  expect merge(current, [p, filling]) fails Conflict.too_many_rules("r")
}

test "a merge can't pass the limit on rules" {
  expect merged("", hosts(50), hosts(50, "2.2.2")).size == 100
  expect merged("", hosts(50), hosts(51, "2.2.2")) fails Conflict.too_many_rules("p")
}

fn is_permitted_by(list: [Rule], address: Str) -> Bool {
  var world = samples.policies_of(["a: +10.0.1.0/24"])
  world["p"] = Frozen.of(Policy { rules: copy list })
  book = Book.of(world) catch _ { panic("a bad book") }
  expansion.decide(book, "p", samples.address(address)).is_permitted
}

test "if a reordering is merged with a removal, it keeps every result that it changed" (seed: u64) {
  var rng = random.new(seed)
  var pool: List<Text> = ["a", "+10.0.1.0/25", "+10.0.2.7", "-10.0.1.7", "-10.0.0.0/16", "-all"]
  for _ in 0..20 {
    rng.shuffle(edit pool)
    base = copy pool[..2 + rng.below(5)]
    var reordered = copy base, thinned = copy base
    rng.shuffle(edit reordered)
    for _ in 0..=rng.below(2) { _ = thinned.remove(rng.below(thinned.size)) }

    for (accepted, proposed) in [(reordered, thinned), (thinned, reordered)] {
      result = merged(base.join(" "), accepted.join(" "), proposed.join(" ")) catch _ { continue }
      for address in ["10.0.1.7", "10.0.1.8", "10.0.1.200", "10.0.2.7"] {
        is_wanted = is_permitted_by(rules(reordered.join(" ")), address)
        if is_permitted_by(rules(base.join(" ")), address) != is_wanted {
          expect is_permitted_by(result, address) == is_wanted
        }
      }
    }
  }
}

const overlapping: List<Text> = [
  "a", "+10.0.1.0/25", "+10.0.2.7", "+::1", "+::2", "-10.0.1.7", "-all",
]

const tried_addresses: [Str] = ["10.0.1.7", "10.0.1.8", "10.0.1.200", "10.0.2.7", "::1"]

test "whatever a reordering is merged with, what it shuts out stays out" (seed: u64) {
  var rng = random.new(seed), pool = copy overlapping
  for _ in 0..40 {
    rng.shuffle(edit pool)
    base = copy pool[..4 + rng.below(4)]
    (reordered, other) = (revised(edit rng, base, base), revised(edit rng, base, pool))
    for (accepted, proposed) in [(reordered, other), (other, reordered)] {
      result = merged(base.join(" "), accepted.join(" "), proposed.join(" ")) catch _ { continue }
      for address in tried_addresses {
        if is_permitted_by(rules(base.join(" ")), address)
            and not is_permitted_by(rules(reordered.join(" ")), address) {
          expect not is_permitted_by(result, address)
        }
      }
    }
  }
}

test "if neither side removes a rule, what both permit stays permitted" (seed: u64) {
  var rng = random.new(seed), pool = copy overlapping
  for _ in 0..40 {
    rng.shuffle(edit pool)
    base = copy pool[..4 + rng.below(4)]
    (accepted, proposed) = (revised(edit rng, base, pool), revised(edit rng, base, pool))
    result = merged(base.join(" "), accepted.join(" "), proposed.join(" ")) catch _ { continue }
    for address in tried_addresses {
      if is_permitted_by(rules(accepted.join(" ")), address)
          and is_permitted_by(rules(proposed.join(" ")), address) {
        expect is_permitted_by(result, address)
      }
    }
  }
}
