// The stored data, and the rules that every change to it has to pass.
import server/saved_state { Tx }
import server/store
import ./names { Name }

// The lowest role that counts as an administrator's.
pub const admin_role = 1

// One member's place in one team.
pub data Seat { added_by: Text }

pub type State {
  pub seats: store.Table<(Text, Name), Seat> = store.Table(),  // by member's id and team
}

pub State is store.Tables

pub const database = saved_state.Database<State>.new()

pub State is saved_state.Stored {
  keeps_members = true

  fn rules(before: State, after: State, edit tx: Tx) {
    // A new table won't compile until it's listed here.
    State { seats } = after
    is_admin = tx.role >= admin_role

    by_admin = seats.all_changes(before.seats, (_, _, _) => is_admin)
    tx.guard_rule("only an administrator changes a team", by_admin)
  }
}
