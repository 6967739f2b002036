// The stored data, and the rules that every change to it has to pass.
import server/saved_state { Tx }
import server/store
import ./edits { Edit, Status }
import ./registry { Registry }

// The lowest role that counts as an administrator's.
pub const admin_role = 1

// One member's place in one team.
pub data Seat { member_name: Text }

pub data SeatIndexes { team: store.Index<Text> }

pub SeatIndexes is store.Indexes<(Text, Text), Seat> {
  fn add_keys(edit self, key: (Text, Text), _seat: Seat) { @team.add(key.1) }
}

pub data EditIndexes { status: store.Index<Text>, held_by: store.Index<Text> }

pub EditIndexes is store.Indexes<Text, Edit> {
  fn add_keys(edit self, _id: Text, stored: Edit) {
    @status.add(stored.status.word())
    if stored.status is :held { @held_by.add(stored.author_id) }
  }
}

pub type State {
  // By member's id and team.
  pub seats: store.Table<(Text, Text), Seat, store.InMemory, SeatIndexes> = store.Table(),
  pub registry: Registry = Registry(),
  pub edits: store.Table<Text, Edit, store.InMemory, EditIndexes> = store.Table(),
}

pub State is store.Tables

pub const database = saved_state.Database<State>.new()

pub State is saved_state.Stored {
  keeps_members = true

  // Loops, lookup limits and protected senders are judged by `Registry.change`. These are the rules
  // about who may make a change, and how it's recorded. Each is proved for every route, and all but
  // the last are checked on every write too.
  fn rules(before: State, after: State, edit tx: Tx) {
    // A new table won't compile until it's listed here.
    State { seats, registry, edits } = after
    is_admin = tx.role >= admin_role

    seats_by_admin = seats.all_changes(before.seats, (_, _, _) => is_admin)
    kept_seats_by_admin = tx.keeps_rule("only an administrator changes a team", seats_by_admin)
    proved require kept_seats_by_admin

    settings_by_admin = registry.policies.all_changes(before.registry.policies, (_, was, now) => {
      is_admin
        or (was?.teams == now?.teams
          and was?.domain == now?.domain
          and was?.dns_name == now?.dns_name)
    })

    kept_settings_by_admin = tx.keeps_rule(
      "only an administrator adds a policy or changes its settings",
      settings_by_admin,
    )
    proved require kept_settings_by_admin

    edited_by_team = registry.policies.all_old_rows(before.registry.policies, policy => {
      is_admin or policy.teams.any(team => before.seats.has((tx.user_id, team)))
    })

    kept_edited_by_team =
      tx.keeps_rule("only a policy's teams and the administrators edit it", edited_by_team)
    proved require kept_edited_by_team

    only_closed = edits.all_changes(before.edits, (_, was, now) => match (was, now) {
      (none, _) => true
      (some(held), some(closed)) => held == Edit { ..closed, status: :held, closing: none }
      (some(_), none) => false
    })

    kept_only_closed = tx.keeps_rule("an edit never changes, except to be closed once", only_closed)
    proved require kept_only_closed

    closed_by_right = edits.all_changes(before.edits, (_, was, now) => {
      was is none or is_admin or (was?.author_id == tx.user_id and now?.status is some(:rejected))
    })

    kept_closed_by_right = tx.keeps_rule(
      "only an administrator closes an edit, unless its author withdraws it",
      closed_by_right,
    )
    proved require kept_closed_by_right

    still_published = registry.policies.all_changes(before.registry.policies, (_, was, now) => {
      now is some(policy) and (was?.domain is none or policy.domain is not none)
    })

    kept_still_published = tx.keeps_rule("no policy or domain is deleted", still_published)
    proved require kept_still_published

    // One call of `Registry.change` can't alter both rules and settings. This stops a route from
    // doing that with two calls.
    is_new_version = registry.version == before.registry.version + 1
    one_version = is_new_version
      or (registry.version == before.registry.version
        and registry.policies.all_changes(before.registry.policies, (_, _, _) => false))
    kept_one_version = tx.keeps_rule("changing the policies makes one new version", one_version)
    proved require kept_one_version

    this_version = Status.accepted(registry.version)
    accepts_edit = not edits.all_changes(before.edits, (_, _, now) => now?.status != this_version)
    rules_by_edit = accepts_edit
      or registry.policies.all_changes(
        before.registry.policies,
        (_, was, now) => (was?.rules else []) == (now?.rules else []),
      )
    kept_rules_by_edit = tx.keeps_rule("only an accepted edit changes rules", rules_by_edit)
    proved require kept_rules_by_edit

    accepted_as_saved = edits.all_changes(before.edits, (_, _, now) => {
      now?.status is not some(:accepted(_)) or (now?.status == this_version and is_new_version)
    })

    kept_accepted_as_saved =
      tx.keeps_rule("an edit is accepted only as the version that's saved", accepted_as_saved)
    proved require kept_accepted_as_saved

    if not tx.skips_proof {
      // The store checks this one on every write, by the policies' unique index.
      proved require if before.registry.has_distinct_names() { registry.has_distinct_names() }

      // The history stays true, and its past is never rewritten.
      proved require if before.registry.is_sound() {
        registry.is_sound() and registry.continues(before.registry)
      }
    }
  }
}

pub proof fn new_state_is_sound() {
  claim State {}.registry.is_sound() and State {}.registry.has_distinct_names()
}
