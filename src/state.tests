// These tests break each rule in `State.rules` on purpose. The routes never do, so nothing else
// would notice if a rule were weakened or removed.
import ./books { Book }
import ./edits { Change, Status }
import ./samples
import ./policies { Domain, Policy }

// Returns the first rule that stops someone with this id and role from making the change.
fn broken_rule(before: State, user_id: Str, role: Int, change: fn(edit State)) -> Text? {
  var after = copy before, tx = saved_state.fake_tx(user_id, Moment.epoch(), role)
  change(edit after)
  saved_state.run_rules(before, after, edit tx)
  tx.broken_rule.map(rule => "{rule.text()}")
}

fn is_allowed(before: State, user_id: Str, role: Int, change: fn(edit State)) -> Bool {
  broken_rule(before, user_id, role, change) is none
}

test "only an administrator changes a team" {
  role = each(0, admin_role)
  seat = Seat { member_name: "ann" }
  expect is_allowed(State {}, "ann", role, state => state.seats.put(("ann", "red"), seat))
    == (role == admin_role)
}

fn put_policy(edit state: State, policy: Policy) {
  book = Book.of(Map.of_pairs([("shared", Frozen.of(policy))])) catch _ { panic("a bad book") }
  _ = state.registry.change(state.registry.book(), book, none)
}

// Saves the edit "e" as accepted, along with the policy that it makes.
fn accept(edit state: State, policy: Policy) {
  put_policy(edit state, policy)
  state.edits.put("e", Edit { ..held_by_ann, status: :accepted(state.registry.version) })
}

const red_policy = Policy { teams: ["red"] }

// Ann is in the team that has the only policy, and Bo is in another.
fn with_teams() -> State {
  var state = State {}
  state.seats.put(("ann", "red"), Seat { member_name: "ann" })
  state.seats.put(("bo", "blue"), Seat { member_name: "bo" })
  put_policy(edit state, red_policy)
  state
}

test "only an administrator adds a policy or changes its settings" {
  role = each(0, admin_role)
  (before, policy) = each(
    (State {}, Policy {}),
    (with_teams(), Policy { teams: ["red", "blue"] }),
    (with_teams(), Policy { ..red_policy, dns_name: "shared.example.com" }),
    (with_teams(), Policy { ..red_policy, domain: Domain { lookup_limit: 1 } }),
  )

  expect is_allowed(before, "ann", role, state => put_policy(edit state, policy))
    == (role == admin_role)
}

test "only a policy's teams and the administrators edit it" {
  (user_id, role, expected) =
    each(("ann", 0, true), ("bo", 0, false), ("", 0, false), ("bo", admin_role, true))
  edited = Policy { ..red_policy, rules: samples.rules("+all") }
  expect is_allowed(with_teams(), user_id, role, state => accept(edit state, edited)) == expected
}

const held_by_ann = Edit {
  author_id: "ann",
  author_name: "ann",
  submitted_at: Moment.epoch(),
  comment: "",
  changes: [Change { policy: "shared", base_revision: 1, rules: [] }],
  status: :held,
}

fn with_edit(status: Status) -> State {
  var state = with_teams()
  state.edits.put("e", Edit { ..held_by_ann, status })
  state
}

test "an edit never changes, except to be closed once" {
  (status, now) = each(
    (Status.held, Edit { ..held_by_ann, comment: "other" }),
    (Status.rejected, held_by_ann),
    (Status.accepted(2), Edit { ..held_by_ann, status: :accepted(3) }),
  )

  (before, rule) = (with_edit(status), "an edit never changes, except to be closed once")
  expect broken_rule(before, "root", admin_role, state => state.edits.put("e", now)) == rule
  expect broken_rule(before, "root", admin_role, state => state.edits.remove("e")) == rule
}

test "only an administrator closes an edit, unless its author withdraws it" {
  (user_id, role, status, expected) = each(
    ("root", admin_role, Status.accepted(2), true),
    ("ann", 0, Status.accepted(2), false),
    ("ann", 0, Status.rejected, true),
    ("bo", 0, Status.rejected, false),
  )

  expect expected == is_allowed(with_edit(:held), user_id, role, state => {
    if status is :accepted(_) { put_policy(edit state, red_policy) }
    state.edits.put("e", Edit { ..held_by_ann, status })
  })
}

test "no policy or domain is deleted" {
  var before = with_teams()
  put_policy(edit before, Policy { ..red_policy, domain: Domain { lookup_limit: 1 } })
  rule = "no policy or domain is deleted"
  expect rule
    == broken_rule(before, "root", admin_role, state => put_policy(edit state, red_policy))
  expect rule == broken_rule(before, "root", admin_role, state => state.registry = Registry())
}

test "changing the policies makes one new version" {
  rule = "changing the policies makes one new version"
  published = Policy { ..red_policy, domain: Domain { lookup_limit: 1 } }
  expect rule == broken_rule(with_teams(), "root", admin_role, state => {
    put_policy(edit state, published)
    accept(edit state, Policy { ..published, rules: samples.rules("+all") })
  })

  // These put another registry in its place, at an earlier version and at the same one.
  var later = with_teams()
  put_policy(edit later, red_policy)
  expect rule
    == broken_rule(later, "root", admin_role, state => state.registry = with_teams().registry)
  expect rule == broken_rule(with_teams(), "root", admin_role, state => {
    state.registry = Registry()
    put_policy(edit state, published)
  })
}

test "only an accepted edit changes rules" {
  edited = Policy { ..red_policy, rules: samples.rules("+all") }
  status = each(Status.held, Status.rejected)
  expect "only an accepted edit changes rules"
    == broken_rule(with_teams(), "root", admin_role, state => {
      put_policy(edit state, edited)
      state.edits.put("e", Edit { ..held_by_ann, status })
    })
}

test "an edit is accepted only as the version that's saved" {
  (saves, version) = each((false, 1), (false, 2), (true, 1), (true, 3))
  rule = "an edit is accepted only as the version that's saved"
  expect rule == broken_rule(with_edit(:held), "root", admin_role, state => {
    if saves { put_policy(edit state, red_policy) }
    state.edits.put("e", Edit { ..held_by_ann, status: :accepted(version) })
  })
}
