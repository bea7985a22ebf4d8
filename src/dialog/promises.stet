// The terms that the claims about a message use. None of this runs.
part of dialog

// Whether the rules about stored reports allow all that a decision saves, and the reports that go
// along with it only change their shelter. Only a correction rewords a note.
pub spec fn Turn.is_sound(self, decision: Decision) -> Bool {
  if decision is :save(save) {
    @state.may_save(@from, save.number, save.report)
      and (save.kind == :correction or @state.keeps_wording(@from, save.number, save.report))
      and every (number, report) in save.moved {
        @state.may_save(@from, number, report)
          and @state.keeps_wording(@from, number, report)
          and @state.reports.row((@from, number)) is some(was)
          and values.agree_but_for_shelter(was.values, report.values)
      }
  }
}

// Whether a resend stays behind the report that counts, if that's another phone's and differs.
spec fn Turn.spares_others(self, decision: Decision) -> Bool {
  if decision is :save(save)
      and save.kind == :resend
      and save.report.names_its_shelter()
      and reports.current(@state.reports, save.report.form, save.report.shelter) returns found
      and found is some(counted)
      and counted.from != @from
      and counted.report.values != save.report.values {
    not reports.is_later(save.report.stamp, counted.report.stamp)
  }
}

spec fn Turn.is_acceptable(self, report: Report) -> Bool {
  @state.forms.row(report.form) is some(form)
    and form.accepts(report.values)
    and report.names_its_shelter()
}

// Whether it's the same as the message that has just been given choices, and so gets them again.
spec fn Turn.repeats_question(self) -> Bool {
  @conversation.focus is :choices(_) and @repeats_last()
}

// Whether a reading's number may be doubted. Unless the message has a note, that takes something in
// its words that looks like a decimal or a signed number, however the reading is marked.
spec fn Turn.may_doubt(self, reading: Candidate<Draft>) -> Bool {
  has_note = reading.rank.note_words > 0 and reading.meaning.note is not none
  reading.is_doubtful and (has_note or words.has_doubtful_number(@words))
}

// Whether `draft` is the message's one best reading, with no number in doubt.
pub spec fn Turn.clearly_means(self, draft: Draft) -> Bool {
  @candidates() returns found
    and choosing.best(found) is [only]
    and identical(only, draft)
    and not found.any(each => @may_doubt(each) and each.meaning == draft)
    and not @repeats_question()
}

// Whether a draft is a report or a correction that its form accepts.
pub spec fn Turn.is_valid(self, draft: Draft) -> Bool {
  draft.intent is :report | :correction(_)
    and @state.forms.row(draft.form) is some(form)
    and form.accepts(form.own_values(draft.values))
}

// Whether a report has just the values that a draft gives its form's fields.
pub spec fn Turn.is_saved_as(self, draft: Draft, number: Int, report: Report) -> Bool {
  report.form == draft.form
    and (if draft.intent is :correction(meant) { number == meant })
    and @state.forms.row(draft.form) is some(form)
    and every field in form.fields {
      report.values.get(field.name) == draft.values.get(field.name)
    }
}

spec fn Turn.has_reported_on(self, form: Str) -> Bool {
  any number: Int {
    @state.reports.row((@from, number)) is some(saved) and saved.form == form
  }
}

// The only reasons to ask about a valid draft: a report may repeat one of its sender's, and a
// correction of the shelter may uncover one.
pub spec fn Turn.may_count_twice(self, draft: Draft) -> Bool {
  if draft.intent is :correction(number) {
    @state.reports.row((@from, number)) is some(saved)
      and any _, value in draft.values { value is :shelter(code) and code != saved.shelter }
  } else {
    @has_reported_on(draft.form)
  }
}

spec fn Turn.carries_out(self, draft: Draft, decision: Decision) -> Bool {
  match decision {
    :save(save) => @is_saved_as(draft, save.number, save.report)
    :choose(_) => @may_count_twice(draft)
    else => false
  }
}

spec fn Turn.are_own(self, all: [Filed]) -> Bool {
  every filed in all {
    @state.reports.row((@from, filed.number)) is some(saved) and identical(saved, filed.report)
  }
}

// Whether a draft corrects the report with this number, and leaves the field `name` as it's saved.
spec fn Turn.draft_keeps(self, draft: Draft, number: Int, name: Str) -> Bool {
  draft.intent is :correction(meant) | :move(meant, _)
    and meant == number
    and @state.reports.row((@from, number)) is some(saved)
    and draft.form == saved.form
    and draft.values.get(name) == saved.values.get(name)
    and if saved.values.get(name) is some(:note(_)) { draft.note is none }
}

// Whether `draft_keeps` holds of whatever a phone's next message may go on with.
pub spec fn Turn.focus_keeps(self, focus: Focus, number: Int, name: Str) -> Bool {
  match focus {
    :nothing => true
    :report(meant) => meant == number
    :draft(draft) => @draft_keeps(draft, number, name) and draft.asked != name
    :choices(choices) => every draft in choices.drafts { @draft_keeps(draft, number, name) }
  }
}

spec fn Turn.decision_keeps(self, decision: Decision, number: Int, name: Str) -> Bool {
  match decision {
    :save(save) => save.number == number
      and @state.reports.row((@from, number)) is some(saved)
      and save.report.values.get(name) == saved.values.get(name)
      and if saved.values.get(name) is some(:note(_)) {
        @state.keeps_wording(@from, number, save.report)
      }
    :mend(draft, _) => @focus_keeps(:draft(draft), number, name)
    :choose(choices) => @focus_keeps(:choices(choices), number, name)
    :late(focus) | :bad_correction(focus) | :long_note(focus) => @focus_keeps(focus, number, name)
    :unreadable(_) | :unknown_keyword => true
  }
}

// Whether `filled` is `draft` but for fields that the words label, or that need no label.
spec fn adds_only_named(
  filled: Draft,
  draft: Draft,
  form: Form,
  said: [Word],
  unlabeled: [Text],
) -> Bool {
  filled.form == draft.form and filled.intent == draft.intent and every name: Text {
    unlabeled.has(name)
      or form.is_labeled(name, said)
      or (filled.values.get(name) == draft.values.get(name)
        and if form.is_note(name) { filled.note == draft.note })
  }
}

// Whether it's a FIX that has no number and answers no question about a field, from a phone whose
// reports are for several shelters.
pub spec fn Turn.is_unaimed_fix(self) -> Bool {
  @words.first() is some(first)
    and forms.is_fix_word(first.text)
    and @words.get(1)?.number() is none
    and @conversation.focus is not :draft(_)
    and reports.spans_shelters(@state.reports, @from)
}

// Whether the message has no label for a field of this report, and its form has no cause to ask for
// that field.
spec fn Turn.omits(self, number: Int, name: Str) -> Bool {
  @state.reports.row((@from, number)) is some(saved)
    and @state.forms.row(saved.form) is some(form)
    and form.has_field(name)
    and not form.objects_to(name, saved.values.get(name))
    and not form.is_labeled(name, @words)
}

// Whether the message begins or goes on with a correction of this report, in which the field `name`
// hasn't been named so far.
pub spec fn Turn.corrects_without(self, number: Int, name: Str) -> Bool {
  is_about_it = if @fix() is some(fix) and not @repeats_question() {
    @focus_keeps(fix.focus, number, name)
  } else {
    @focus_keeps(@conversation.focus, number, name)
  }

  is_no_report = @fix() is not none or if @as_report() returns found { found.is_empty() }
  not @is_late() and is_about_it and is_no_report and @omits(number, name)
}

spec fn Turn.says_yes(self) -> Bool {
  @words is [word] and word.text is "yes" | "y" | "হ্যাঁ" | "হ্যা" | "জি"
}

spec fn Turn.says_no(self) -> Bool { @words is [word] and word.text is "no" | "n" | "না" }

// Whether the message is a yes or a no, and no form's keyword.
pub spec fn Turn.is_yes_or_no(self) -> Bool {
  (@says_yes() or @says_no()) and @named_form() is none
}

// Whether the message is the number of the choice at this position, or a word for that number.
spec fn Turn.stands_for(self, choices: Choices, at: Int) -> Bool {
  has_yes_and_no = choices.topic is :is_resend_of(_) | :is_correction_of(_) | :were_others_wrong(_)
  replaced_none =
    choices.is_replacement == false or (choices.is_replacement is none and choices.first == 1)
  (@words is [word] and word.number() == choices.first + at)
    or (replaced_none and at == 0 and @says_yes() and (has_yes_and_no or choices.drafts.size == 1))
    or (replaced_none and at == 1 and @says_no() and has_yes_and_no)
}

// Whether the message has to be taken as the open choice at this position.
pub spec fn Turn.picks(self, choices: Choices, at: Int) -> Bool {
  0 <= at < choices.drafts.size
    and @stands_for(choices, at)
    and @fix() is none
    and @named_form() is none
    and not @is_late()
    and not @repeats_last()
}

// Whether it's what comes of going ahead with the choice at this position, however that was picked.
// Picking it may change its time, and nothing else.
pub spec fn Turn.settles(self, choices: Choices, at: Int, decision: Decision) -> Bool {
  choices.drafts.get(at) is some(choice)
    and identical(
      @go_ahead(Draft { ..choice, timing: choices.once_picked(choice).timing }, is_answer: true),
      decision,
    )
}

// Whether a yes or a no may have been meant for another question, or doesn't say which reading.
pub spec fn Turn.would_be_guess(self, choices: Choices) -> Bool {
  is_list = choices.topic is :reading | :doubtful_number
  @is_late()
    or @repeats_last()
    or choices.is_replacement == true
    or (is_list and (choices.drafts.size > 1 or @says_no()))
}

// Whether any choices that take the place of unanswered ones are marked so, or are those again.
pub spec fn Turn.marks_replacement(self, decision: Decision) -> Bool {
  if @conversation.focus is :choices(open)
      and @is_no_answer()
      and @focus_after(decision) is :choices(next) {
    next.is_replacement == true or is_same_question(next, open)
  }
}

// Whether the message is neither a number nor a yes or a no, and so can't answer any choices.
pub spec fn Turn.is_no_answer(self) -> Bool {
  not (@words is [word] and word.is_number) and not @says_yes() and not @says_no()
}

// Whether they have the same numbers for the same meanings, and take the same words.
pub spec fn is_same_question(a: Choices, b: Choices) -> Bool {
  a.topic == b.topic
    and a.first == b.first
    and a.is_replacement == b.is_replacement
    and a.drafts.size == b.drafts.size
    and every at in 0..a.drafts.size {
      a.drafts[at].values == b.drafts[at].values and a.drafts[at].intent == b.drafts[at].intent
    }
}

// Whether the message has to be taken as a no to "Is this a resend?".
pub spec fn Turn.says_new(self, choices: Choices) -> Bool {
  choices.topic is :is_resend_of(_)
    and @picks(choices, 1)
    and choices.drafts[1].intent is :new_report | :new_renamed(_)
}

// Whether no copy that a draft has recorded was sent later.
pub spec fn is_after_copies(stamp: Stamp, draft: Draft) -> Bool {
  match draft.timing {
    :of_report(sent) =>
      not reports.is_later(sent.first_copy, stamp) and not reports.is_later(sent.last_copy, stamp)
    :of_fix(saved) => not reports.is_later(saved, stamp)
  }
}

spec fn gives_figure(given: Values) -> Bool {
  any _, value in given { value is not (:shelter(_) | :note(_)) }
}

// Whether a draft that has a figure, or is a FIX, can't be dated before `floor`.
spec fn is_not_before(draft: Draft, floor: Stamp) -> Bool {
  match draft.timing {
    :of_report(sent) => if gives_figure(draft.values) {
      not reports.is_later(floor, sent.first_figure else sent.first_copy)
    }
    :of_fix(saved) => not reports.is_later(floor, saved)
  }
}

// Whether a report that has a figure has recorded when it got its first.
spec fn has_dated_figure(draft: Draft) -> Bool {
  if gives_figure(draft.values) and draft.timing is :of_report(sent) {
    sent.first_figure is not none
  }
}

// Whether `is_not_before` holds of whatever a phone's next message may go on with.
pub spec fn focus_is_not_before(focus: Focus, floor: Stamp) -> Bool {
  match focus {
    :nothing | :report(_) => true
    :draft(draft) => is_not_before(draft, floor)
    :choices(choices) => every draft in choices.drafts { is_not_before(draft, floor) }
  }
}

// Whether neither the message nor a figure that's waiting for an answer is from before `floor`. A
// FIX of a saved report is left out, since it has that report's time.
pub spec fn Turn.has_no_figure_before(self, floor: Stamp) -> Bool {
  not reports.is_later(floor, @stamp)
    and focus_is_not_before(@conversation.focus, floor)
    and @fix()?.focus is not some(:report(_))
}

pub spec fn report_is_not_before(report: Report, floor: Stamp) -> Bool {
  if gives_figure(report.values) { not reports.is_later(floor, report.stamp) }
}

spec fn Turn.dates_none_before(self, decision: Decision, floor: Stamp) -> Bool {
  focus_is_not_before(@focus_after(decision), floor)
    and if decision is :save(save) and save.kind == :new {
      report_is_not_before(save.report, floor)
    }
}
