// Decides how a draft is saved: as a new report, as a correction, or as a resend, which is a saved
// report that has come again.
part of dialog

// Saves a draft whose meaning is clear, unless something is wrong with it or has to be asked first.
// Any choices have yet to go through `Turn.offer`.
fn Turn.settle(self, draft: Draft) -> Decision {
  claim if result is :save(_) {
    @state.forms.row(draft.form) is some(form) and form.accepts(form.own_values(draft.values))
  }

  claim @is_sound(result) and @spares_others(result)
  claim if draft.intent is :new_report | :new_renamed(_) and result is :save(save) {
    save.kind == :new
      and if draft.timing.first_time() == draft.timing.last_time() {
        save.report.stamp == draft.timing.last_time()
      }
  }

  // A report and a correction take different paths, which are much quicker to prove one at a time.
  claim if @is_valid(draft) { @carries_out(draft, result) } by { cases draft.intent }
  claim every number: Int, name: Text {
    if @omits(number, name) and @draft_keeps(draft, number, name) {
      @decision_keeps(result, number, name)
    }
  }

  claim every floor: Stamp {
    if @has_no_figure_before(floor) and is_not_before(draft, floor) {
      @dates_none_before(result, floor)
    }
  }

  form = @state.form(draft.form)
  kept = form.own_values(draft.values)
  if form.problem(kept) is some(problem) {
    return :mend(Draft { ..draft, asked: problem.field() }, problem)
  }

  shelter = values.shelter_in(kept) else panic("every form requires a shelter")
  note = if values.has_note(kept) { draft.note.map(text => @noted(text)) } else { none }
  stamp = draft.timing.date(@rival_count(draft.form, shelter, kept))
  report = Report { form: draft.form, shelter, values: kept, stamp, note }

  // `shelter` is the first that was found, and the form leaves no room for a second.
  prove @is_acceptable(report) by { form.names_one_shelter(report.values, shelter) }

  // The report has all that the draft gives its form's fields.
  prove every field in form.fields {
    report.values.get(field.name) == draft.values.get(field.name)
  }

  prove if gives_figure(report.values) { gives_figure(draft.values) }

  match draft.intent {
    :report => @file(draft, report)
    :renamed(written) => @file(draft, report.renamed_from(written))
    :new_renamed(written) => @add(report.renamed_from(written))
    :new_report => @add_unless_renamed(draft, report)
    :resend(number) => @confirm_again(number)
    :correction(number) => {
      // Moving a report uncovers the one before it. If that's the sender's too, it may be right, or
      // be the same people under the same wrong name.
      if @left_behind(number, shelter).is_empty() {
        return @amend(number, draft, report, along: [])
      }

      topic = Topic.were_others_wrong(@state.report(@from, number).shelter)
      ask(topic, draft, yes: :move(number, true), no: :move(number, false))
    }
    :move(number, takes_others) => @amend(
      number,
      draft,
      report,
      along: if takes_others { @left_behind(number, shelter) } else { [] },
    )
  }
}

// Returns the time of the report that counts for a shelter, if that's another phone's and has other
// values than these.
fn Turn.rival_count(self, form: Str, shelter: Str, said: Values) -> Stamp? {
  counted = try reports.current(@state.reports, form, shelter)
  if counted.from != @from and counted.report.values != said { counted.report.stamp } else { none }
}

// Saves a report, but asks first if that could count the same people twice, undo a correction or
// put an old count in the place of another phone's.
fn Turn.file(self, draft: Draft, report: Report) -> Decision {
  proved require not reports.is_later(report.stamp, draft.timing.last_time())

  claim if @is_acceptable(report) { @is_sound(result) and @spares_others(result) }
  claim if result is :save(save) {
    save.report.form == report.form and save.report.values == report.values
  } else {
    result is :choose(_) and @has_reported_on(report.form)
  }

  claim every floor: Stamp {
    if @has_no_figure_before(floor)
        and is_not_before(draft, floor)
        and report_is_not_before(report, floor)
        and (gives_figure(draft.values) or not gives_figure(report.values)) {
      @dates_none_before(result, floor)
    }
  }

  own = reports.sent_by(@state.reports, @from, report.form)
  if @rival_count(report.form, report.shelter, report.values) is some(rival)
      and rival < draft.timing.last_time()
      and repeats.said_before(report, own) is some(number) {
    return ask_if_resent(draft, number)
  }

  match repeats.likeness(report, own) {
    none => @add_unless_renamed(draft, report)
    some(:same(number)) => {
      saved = @state.report(@from, number)
      prove if @is_acceptable(report) and saved.names_its_shelter() {
        saved.shelter == report.shelter
      }

      resent = Report { ..saved, stamp: max(saved.stamp, report.stamp) }
      :save(Save { kind: :resend, number, report: resent })
    }
    some(:as_before_correction(number)) => ask_if_resent(draft, number)
    some(:same_but_for_shelter(number)) => {
      // If they arrived out of order, it's the saved report that may correct this one.
      saved = @state.report(@from, number)
      if draft.timing.first_time() < saved.stamp { return ask_if_resent(draft, number) }
      yes = Draft {
        ..draft,
        values: values.keeping_note(draft.values, saved.values),
        intent: :correction(number),
      }

      no = Draft { ..draft, intent: draft.intent.as_new() }
      :choose(Choices(:is_correction_of(number), [yes, no]))
    }
  }
}

// Saves a new report, but asks first if a change to its shelter's name may have overtaken it.
fn Turn.add_unless_renamed(self, draft: Draft, report: Report) -> Decision {
  claim if @is_acceptable(report) { @is_sound(result) }
  claim if result is :save(save) {
    save.kind == :new and identical(save.report, report)
  } else {
    result is :choose(_) and @has_reported_on(report.form)
  }

  claim every floor: Stamp {
    if @has_no_figure_before(floor)
        and is_not_before(draft, floor)
        and report_is_not_before(report, floor) {
      @dates_none_before(result, floor)
    }
  }

  if not draft.may_be_renamed { return @add(report) }
  own = reports.sent_by(@state.reports, @from, report.form)
  shelter = repeats.other_name(report, own) else return @add(report)
  as_written = Draft { ..draft, intent: :new_report, may_be_renamed: false }
  renamed = Draft {
    ..as_written,
    values: values.with_shelter(draft.values, shelter),
    intent: :renamed(report.shelter),
  }

  :choose(Choices(:reading, [renamed, as_written]))
}

fn ask_if_resent(draft: Draft, number: Int) -> Decision {
  ask(:is_resend_of(number), draft, yes: :resend(number), no: draft.intent.as_new())
}

fn ask(topic: Topic, draft: Draft, yes: Intent, no: Intent) -> Decision {
  :choose(Choices(topic, [Draft { ..draft, intent: yes }, Draft { ..draft, intent: no }]))
}

fn Turn.add(self, report: Report) -> Decision {
  number = @state.reports.count_under(@from) + 1
  if @state.reports.has((@from, number)) { panic("a phone's reports are numbered without gaps") }
  :save(Save { kind: :new, number, report })
}

// Confirms a report again, as it stands.
fn Turn.confirm_again(self, number: Int) -> Decision {
  :save(Save { kind: :resend, number, report: @state.report(@from, number) })
}

// Returns the sender's other reports for the shelter that this one would leave.
fn Turn.left_behind(self, number: Int, new_shelter: Str) -> List<Filed> {
  claim @are_own(result)

  saved = @state.report(@from, number)
  if saved.shelter == new_shelter { return [] }
  own = reports.sent_by(@state.reports, @from, saved.form)
  own.filter(filed => filed.number != number and filed.report.shelter == saved.shelter)
}

fn Turn.amend(self, number: Int, draft: Draft, report: Report, along: [Filed]) -> Decision {
  require @state.report(@from, number).form == report.form
  proved require @is_acceptable(report) and @are_own(along)

  claim @is_sound(result)
  claim result is :save(save)
    and save.number == number
    and save.report.form == report.form
    and identical(save.report.values, report.values)

  saved = @state.report(@from, number)
  var corrected = @corrected(saved, report.shelter, report.values, report.note?.text)

  // A whole report that's been given the saved one's note would come without it if it were resent.
  is_whole = draft.timing is :of_report(_)
  if is_whole and report.note is none and saved.note is not none {
    corrected = corrected.remembering(values.without_note(report.values))
  }

  moved = along.map(filed => {
    there = values.with_shelter(filed.report.values, report.shelter)
    (filed.number, @corrected(filed.report, report.shelter, there, wording: none))
  })

  :save(Save {
    kind: :correction,
    number,
    report: Report { ..corrected, stamp: report.stamp },
    moved,
  })
}

// A report keeps its note unless it's given another.
fn Turn.corrected(self, saved: Report, shelter: Str, values: Values, wording: Wording?) -> Report {
  corrected = saved.corrected(shelter, values)
  text = (wording else saved.note?.text) else return corrected
  if saved.note?.text == text and saved.shelter == shelter { return corrected }
  Report { ..corrected, note: @noted(text) }
}

fn Turn.noted(self, text: Wording) -> Note {
  Note { text, noted_at: @now, message: @stamp.message }
}
