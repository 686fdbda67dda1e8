// The stored data, and the rules that it follows. Each change is synced to disk before its response
// is sent. One server is one team's, so all of its members see all of the rows.
import server/saved_state { Tx }
import server/store
import ./procedure { Procedure }
import ./timetable { Timetable }

pub data Satellite { timetable: Timetable }

pub type State {
  pub satellites: store.Table<Text, Satellite> = store.Table(),  // by name
  pub procedures: store.Table<Text, Procedure> = store.Table(),
}

pub State is store.Tables

pub const database = saved_state.Database<State>.new()

pub State is saved_state.Stored {
  keeps_members = true

  // This runs after every change, whichever route made it. If a rule is broken, nothing is saved.
  fn rules(before: State, after: State, edit tx: Tx) {
    // A new table won't compile until it's listed here.
    State { satellites, procedures } = after

    none_removed = satellites.all_changes(before.satellites, (_, _, row) => row is not none)
    tx.guard_rule("a satellite is never removed", none_removed)

    tx.guard_rule(
      "a procedure never changes",
      procedures.all_old_rows(before.procedures, _ => false),
    )
  }
}
