// The stored data, and the rules that every change to it has to pass.
import server/saved_state { Tx }
import server/store
import ./access { clerk_role }

pub type State {
  pub technicians: store.Table<Text, Text> = store.Table(),  // names, by account id
}

pub State is store.Tables

pub const database = saved_state.Database<State>.new()

pub State is saved_state.Stored {
  keeps_members = true

  fn rules(before: State, after: State, edit tx: Tx) {
    // A new table won't compile until it's listed here.
    State { technicians } = after

    leaves_clerks_data = technicians.all_changes(before.technicians, (_, _, _) => false)
    tx.guard_rule(
      "only the clerk changes the clerk's data",
      tx.role >= clerk_role or leaves_clerks_data,
    )
  }
}
