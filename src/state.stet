// The stored data, and the rules that every change to it has to pass.
import server/saved_state { Tx }
import server/store
import ./conversations { Conversations }
import ./forms { Form, Forms }
import ./messages { Messages }
import ./reports { Report, Reports }
import ./shelters { Shelter, Shelters }

pub type State {
  pub forms: Forms = store.Table(),
  pub shelters: Shelters = store.Table(),
  pub messages: Messages = store.Table(),
  pub reports: Reports = store.Table(),
  pub conversations: Conversations = store.Table(),
}

pub State is store.Tables

pub const database = saved_state.Database<State>.new()

pub fn State.form(self, keyword: Str) -> Form {
  @forms.get(keyword) else panic("a form is never removed")
}

pub fn State.shelter(self, code: Str) -> Shelter {
  @shelters.get(code) else panic("a shelter is never removed")
}

pub fn State.report(self, from: Str, number: Int) -> Report {
  @reports.get((from, number)) else panic("a report is never removed")
}

pub State is saved_state.Stored {
  fn rules(before: State, after: State, edit tx: Tx) {
    // A new table won't compile until it's listed here.
    State { forms, shelters, messages, reports, conversations: _ } = after

    log_is_fixed = messages.all_old_rows(before.messages, _ => false)
    kept_log = tx.keeps_rule("a message is never changed or removed", log_is_fixed)
    proved require kept_log

    forms_stay = forms.all_changes(before.forms, (_, _, form) => form is not none)
    shelters_stay = shelters.all_changes(before.shelters, (_, _, shelter) => shelter is not none)
    reports_stay = reports.all_changes(before.reports, (_, _, report) => report is not none)
    kept_rows = tx.keeps_rule(
      "a form, a shelter or a report is never removed",
      forms_stay and shelters_stay and reports_stay,
    )
    proved require kept_rows
  }
}
