// The stored data, and the rules that every change to it has to pass.
import server/saved_state { Tx }
import server/store
import ./forms { Forms }
import ./messages { Messages }
import ./shelters { Shelters }

pub type State {
  pub forms: Forms = store.Table(),
  pub shelters: Shelters = store.Table(),
  pub messages: Messages = store.Table(),
}

pub State is store.Tables

pub const database = saved_state.Database<State>.new()

pub State is saved_state.Stored {
  fn rules(before: State, after: State, edit tx: Tx) {
    // A new table won't compile until it's listed here.
    State { forms: _, shelters: _, messages } = after

    log_is_fixed = messages.all_old_rows(before.messages, _ => false)
    tx.guard_rule("a message is never changed or removed", log_is_fixed)
  }
}
