// The stored data, and the rules that every change to it has to pass.
import server/saved_state { Tx }
import server/store
import ./conversations { Conversations }
import ./forms { Form, Forms }
import ./messages { Messages }
import ./reports { Report, Reports, has_any }
import ./shelters { Shelter, Shelters }
import ./values

pub type State {
  pub forms: Forms = store.Table(),
  pub shelters: Shelters = store.Table(),
  pub messages: Messages = store.Table(),
  pub reports: Reports = store.Table(),
  pub conversations: Conversations = store.Table(),
}

pub State is store.Tables

pub const database = saved_state.Database<State>.new()

pub fn State.form(self, keyword: Str) -> Form {
  @forms.get(keyword) else panic("a form is never removed")
}

pub fn State.shelter(self, code: Str) -> Shelter {
  @shelters.get(code) else panic("a shelter is never removed")
}

pub fn State.report(self, from: Str, number: Int) -> Report {
  @reports.get((from, number)) else panic("a report is never removed")
}

// What the rules below ask of a report that takes this key.
pub spec fn State.may_save(self, from: Str, number: Int, now: Report) -> Bool {
  is_accepted = @forms.row(now.form) is some(form) and form.accepts(now.values)
  if @reports.row((from, number)) is some(was) {
    was.form == now.form
      and (was.note is none or now.note is not none)
      and (is_accepted or values.agree_but_for_shelter(was.values, now.values))
      and (now.names_its_shelter() or not was.names_its_shelter())
  } else {
    is_accepted and now.names_its_shelter()
  }
}

// Whether a report that takes this key has any saved note there just as it's written.
pub spec fn State.keeps_wording(self, from: Str, number: Int, now: Report) -> Bool {
  if @reports.row((from, number)) is some(was) and was.note is some(note) {
    now.note is some(kept) and kept.text == note.text
  }
}

pub State is saved_state.Stored {
  fn rules(before: State, after: State, edit tx: Tx) {
    // A new table won't compile until it's listed here.
    State { forms, shelters, messages, reports, conversations: _ } = after

    log_is_fixed = messages.all_old_rows(before.messages, _ => false)
    kept_log = tx.keeps_rule("a message is never changed or removed", log_is_fixed)
    proved require kept_log

    forms_stay = forms.all_changes(before.forms, (_, _, form) => form is not none)
    shelters_stay = shelters.all_changes(before.shelters, (_, _, shelter) => shelter is not none)
    reports_stay = reports.all_changes(before.reports, (_, _, report) => report is not none)
    kept_rows = tx.keeps_rule(
      "a form, a shelter or a report is never removed",
      forms_stay and shelters_stay and reports_stay,
    )
    proved require kept_rows

    only_sound = reports.all_changes(before.reports, (_, was, now) => {
      now is none or (now is some(report) and is_sound(forms, was, report))
    })

    kept_sound = tx.keeps_rule("a report is saved only if its form accepts it", only_sound)
    proved require kept_sound

    well_filed = reports.all_changes(before.reports, (_, was, now) => {
      now?.is_well_filed() != false or was?.is_well_filed() == false
    })

    kept_filing = tx.keeps_rule("a report is filed under the shelter that it names", well_filed)
    proved require kept_filing

    notes_stay = reports.all_changes(before.reports, (_, was, now) => {
      was?.note is none or now?.note is not none
    })

    kept_notes = tx.keeps_rule("a report never loses its note", notes_stay)
    proved require kept_notes

    next = before.messages.size() + 1
    by_sender = reports.all_changes(before.reports, ((from, _), _, _) => {
      not before.messages.has(next)
        and messages.get(next) is some(new)
        and new.incoming.from == from
    })

    kept_sender = tx.keeps_rule("a report changes only by a new message from its phone", by_sender)
    proved require kept_sender

    // Otherwise a correction would drop the fields that its form had lost.
    fields_stay = forms.all_changes(before.forms, (keyword, was, now) => {
      was is none
        or not has_any(before.reports, keyword)
        or (was is some(earlier) and now?.can_replace(earlier) == true)
    })

    kept_fields = tx.keeps_rule("a form that has reports keeps its fields", fields_stay)
    proved require kept_fields

    // The totals only look at the listed shelters.
    is_listed =
      reports.all_new_values(before.reports, report => report.shelter, code => shelters.has(code))
    tx.guard_rule("a report is for a listed shelter", is_listed)
  }
}

// A form may have become stricter since a report was saved. That report can still be resent, or
// moved along with another.
fn is_sound(forms: Forms, was: Report?, now: Report) -> Bool {
  if was is some(before) {
    if before.form != now.form { return false }
    if values.differ_only_in_shelter(before.values, now.values) { return true }
  }

  forms.get(now.form) is some(form) and form.problem(now.values) is none
}
