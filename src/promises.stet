// The terms that the claims about a message use. None of this runs.
part of dialog

// Whether the rules about stored reports allow all that a decision saves.
pub spec fn Turn.is_sound(self, decision: Decision) -> Bool {
  if decision is :save(save) {
    @state.may_save(@from, save.number, save.report) and every (number, report) in save.moved {
      number != save.number and @state.may_save(@from, number, report)
    }
  }
}

spec fn Turn.is_acceptable(self, report: Report) -> Bool {
  @state.forms.row(report.form) is some(form)
    and form.accepts(report.values)
    and report.names_its_shelter()
}

// Whether `draft` is the message's one best reading, with no number in doubt. A message that
// repeats the one that has just been given choices isn't clear, since it gets them again.
pub spec fn Turn.clearly_means(self, draft: Draft) -> Bool {
  @candidates() returns found
    and choosing.best(found) is [only]
    and identical(only, draft)
    and not words.has_doubtful_number(@words)
    and (@conversation.focus is not :choices(_) or not @is_resent())
}

// Whether a draft is a report or a correction that its form accepts.
pub spec fn Turn.is_valid(self, draft: Draft) -> Bool {
  draft.intent is :report | :correction(_)
    and @state.forms.row(draft.form) is some(form)
    and form.accepts(form.own_values(draft.values))
}

// Whether a report has just the values that a draft gives its form's fields.
pub spec fn Turn.is_saved_as(self, draft: Draft, number: Int, report: Report) -> Bool {
  report.form == draft.form
    and (if draft.intent is :correction(meant) { number == meant })
    and @state.forms.row(draft.form) is some(form)
    and every field in form.fields {
      report.values.get(field.name) == draft.values.get(field.name)
    }
}

spec fn Turn.has_reported_on(self, form: Str) -> Bool {
  any number: Int {
    @state.reports.row((@from, number)) is some(saved) and saved.form == form
  }
}

// The only reasons to ask about a valid draft: a report may repeat one of its sender's, and a
// correction of the shelter may uncover one.
pub spec fn Turn.may_count_twice(self, draft: Draft) -> Bool {
  if draft.intent is :correction(number) {
    @state.reports.row((@from, number)) is some(saved)
      and any _, value in draft.values { value is :shelter(code) and code != saved.shelter }
  } else {
    @has_reported_on(draft.form)
  }
}

spec fn Turn.carries_out(self, draft: Draft, decision: Decision) -> Bool {
  match decision {
    :save(save) => @is_saved_as(draft, save.number, save.report)
    :choose(_) => @may_count_twice(draft)
    else => false
  }
}

// Whether these are the sender's saved reports, other than the one with this number.
spec fn Turn.are_others(self, number: Int, all: [Filed]) -> Bool {
  every filed in all {
    filed.number != number
      and @state.reports.row((@from, filed.number)) is some(saved)
      and identical(saved, filed.report)
  }
}
