import ./samples { book_of }

// Returns whether the change was saved. Each line adds a policy or replaces one.
fn write(edit registry: Registry, override: Override?, lines: [Str]) -> Bool {
  current = registry.book()
  var revised = copy current.policies
  for name, policy in samples.policies_of(lines) { revised[name] = policy }
  registry.change(current, Book.of(revised), override).is_saved
}

const first_lines: [Str] = ["a.com: s", "s: +10.0.0.0/24", "t:", "u:", "v:"]

fn sample() -> Registry {
  var registry = Registry()
  expect write(edit registry, none, first_lines)
  registry
}

test "cutting off a sender takes an override of the current version" {
  var registry = sample()
  expect not write(edit registry, none, ["s:"])
  expect not write(edit registry, Override { version: each(0, 2) }, ["s:"])
  expect write(edit registry, Override { version: 1 }, ["s:"])
}

test "an override doesn't lift the lookup limit" {
  var registry = sample()
  expect not write(edit registry, Override { version: 1 }, ["s: t u v"])
}

test "each version can be read again" {
  var registry = sample()
  expect write(edit registry, none, ["t: u", "t2: t"])
  expect registry.revision("s") == 1 and registry.revision("t") == 2
  expect registry.book_at(0).policies.is_empty()
  expect registry.book_at(1) == book_of(first_lines)
  expect registry.book_at(2) == registry.book()
  expect registry.book_under("t2") == book_of(["t2: t", "t: u", "u:"])
}

test "a limit that's too low isn't saved, though the count stays the same" {
  var registry = sample(), revised = samples.policies_of(first_lines)
  revised["a.com"] =
    Frozen.of(Policy { rules: samples.rules("s"), domain: policies.Domain { lookup_limit: 0 } })

  expect not registry.change(registry.book(), Book.of(revised), none).is_saved
}

test "a policy's own name and its DNS name are both taken, for every other policy" {
  var registry = Registry()
  expect write(edit registry, none, ["s.net at old.net:", "t.net at t.net:"])
  expect write(edit registry, none, ["s.net at new.net:"])
  for name in ["s.net", "new.net"] {
    expect registry.is_taken(name, "t.net") and not registry.is_taken(name, "s.net")
  }

  expect not registry.is_taken("old.net", "t.net") and not registry.is_taken("t.net", "t.net")
}

test "a policy that has a DNS name isn't published under its own" {
  var registry = Registry()
  expect write(edit registry, none, ["s.net at new.net:", "t.net at t.net:", "u:"])
  expect ["s.net", "new.net", "t.net", "u", "v"].map(name => registry.publishes_at(name))
    == [false, true, true, true, false]
}

test "the store is told to refuse a second policy with either name, whatever a route checks" {
  var registry = Registry()
  expect write(edit registry, none, ["s.net at new.net:", "t.net:"])
  line = each("new.net:", "t.net at new.net:", "t.net at s.net:", "s.net at t.net:")
  expect samples.policies_of([line])
    .all((name, policy) => registry.policies.has_conflict(name, policy))
}
