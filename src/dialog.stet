// Decides what a message means, and what to do about it. Nothing here changes the State.
import ./choosing { Candidate }
import ./conversations { Choices, Conversation, Draft, Focus, Intent, Topic }
import ./forms { Form, Problem }
import ./readings { Unreadable }
import ./repeats
import ./reports { Filed, Report, Stamp }
import ./state { State }
import ./values { Values }
import ./words { Word }

pub type Decision =
  | save(Save)
  | mend(Draft, Problem)
  | choose(Choices)
  | unreadable(Unreadable)
  | unknown_keyword
  | late(Focus)            // with the focus that it leaves as it was
  | bad_correction(Focus)  // with what it was meant to correct, if that's known

pub type SaveKind = new | resend | correction

pub data Save {
  kind: SaveKind,
  number: Int,
  report: Report,
  moved: List<(Int, Report)> = [],  // the sender's other reports that go to the same shelter
}

// One message, and all that its meaning depends on.
pub data Turn {
  state: read State,
  from: Str,
  conversation: read Conversation,
  stamp: Stamp,
  words: [Word],
}

// Whether a later message from the same phone has overtaken this one.
pub fn Turn.is_late(self) -> Bool {
  @conversation.last_sent_at is some(last) and @stamp.sent_at < last
}

pub fn Turn.decide(self) -> Decision {
  if @is_late() { return @decide_late() }

  if @conversation.focus is :choices(choices) {
    if @is_resent() { return :choose(choices) }
    if @picked(choices) is some(draft) { return @settle(draft) }
  }

  if @words.first() is some(first) and forms.is_fix_word(first.text) {
    return @correct(@words[1..])
  }

  // One message can be both a report and an answer, if a keyword is also a label or a name.
  // A search that gave up may have missed a rival, so the other kind of reading can't go ahead.
  answers = @as_answer() catch Unreadable(why) {
    if why is :too_many_readings { return :unreadable(why) }
    []
  }

  as_report = @as_report() catch Unreadable(why) {
    if why is :too_many_readings or answers.is_empty() { return :unreadable(why) }
    []
  }

  candidates = as_report + answers
  if candidates.is_empty() { return @reply_again() else :unknown_keyword }
  @weigh(candidates)
}

// A late report can still take its place in time. A late correction or answer was about something
// that may have changed since.
fn Turn.decide_late(self) -> Decision {
  candidates = @as_report() catch Unreadable(why) { return :unreadable(why) }
  if candidates.is_empty() { :late(@conversation.focus) } else { @weigh(candidates) }
}

// Reads what follows FIX: the report's number, unless it's the one in focus, and labeled values.
fn Turn.correct(self, words: [Word]) -> Decision {
  (focus, changes) = if words.size > 1 and words[0].number() is some(number) {
    (Focus.report(number), words[1..])
  } else {
    (@conversation.focus, words)
  }

  draft = match focus {
    :nothing => return :bad_correction(:nothing)
    :choices(choices) => return :choose(choices)
    :draft(open) => open
    :report(number) => {
      saved = @state.reports.get((@from, number)) else return :bad_correction(:nothing)
      Draft {
        form: saved.form,
        values: saved.values,
        stamp: saved.stamp,
        intent: :correction(number),
      }
    }
  }

  if changes.is_empty() { return :bad_correction(focus) }
  candidates = @fill(draft, changes, unlabeled: []) catch Unreadable(_) {
    return :bad_correction(focus)
  }

  @weigh(candidates)
}

// Goes ahead only if one reading is better than all the others.
fn Turn.weigh(self, candidates: [Candidate<Draft>]) -> Decision {
  // If two different readings are both unbeaten, the volunteer is asked.
  claim every a in candidates, b in candidates {
    if a.meaning != b.meaning
        and candidates.all(other => not choosing.beats(other, a) and not choosing.beats(other, b)) {
      result is :choose(_)
    }
  }

  best = choosing.best(candidates)
  if words.has_doubtful_number(@words) { return @offer(:doubtful_number, best) }
  if best.size > 1 { return @offer(:reading, best) }
  @settle(best[0])
}

// The numbers skip any that could arrive as the answer to the question before, late or resent.
fn Turn.offer(self, topic: Topic, drafts: [Draft]) -> Decision {
  var first = if @conversation.focus is :choices(open) { open.first + open.drafts.size } else { 1 }
  if @lone_number() is some(number) and first <= number < first + drafts.size { first = number + 1 }
  :choose(Choices { topic, first, drafts: copy drafts })
}

fn Turn.picked(self, choices: Choices) -> read Draft? {
  choices.drafts.get(try @lone_number() - choices.first)
}

fn Turn.lone_number(self) -> Int? {
  if @words is [word] { word.number() } else { none }
}

// What the next message will be about. A message that wasn't understood may have been a new report,
// so a FIX after it mustn't change the report before.
pub fn Turn.focus_after(self, decision: Decision) -> Focus {
  match decision {
    // After a late report, a FIX could be for the last one sent or the last one confirmed.
    :save(save) => if @is_late() { :nothing } else { :report(save.number) }
    :bad_correction(focus) | :late(focus) => focus
    :mend(draft, _) => :draft(draft)
    :choose(choices) => :choices(choices)
    :unreadable(_) | :unknown_keyword => :nothing
  }
}

// Repeats the open question, or the confirmation of an answer that has been resent.
fn Turn.reply_again(self) -> Decision? {
  match @conversation.focus {
    :nothing => none
    :report(number) => if @is_resent() { @repeat(number) } else { none }
    :draft(draft) => @settle(draft)
    :choices(choices) => :choose(choices)
  }
}

// An answer may label any fields, or give the one that was asked for without its label.
fn Turn.as_answer(self) -> List<Candidate<Draft>> {
  :draft(draft) = @conversation.focus else return []
  asked: List<Text> = match @state.form(draft.form).problem(draft.values) {
    // The same words again may be the answer to the question before, resent.
    some(:missing(name) | :not_allowed(name)) if not @is_resent() => [name]
    else => []
  }

  @fill(draft, @words, asked)
}

fn Turn.is_resent(self) -> Bool { words.join(@words) == @conversation.last_words }

// Returns no readings if the message doesn't begin with a keyword.
fn Turn.as_report(self) -> List<Candidate<Draft>> {
  first = @words.first() else return []
  (keyword, form) = @state.forms.find(it => it.keyword, first.text) else return []
  blank = Draft { form: keyword, values: Values(), stamp: @stamp }
  @fill(blank, @words[1..], form.fields.map(field => "{field.name}"))
}

// Returns each way that `words` could add to `draft`.
fn Turn.fill(self, draft: Draft, words: [Word], unlabeled: [Text]) -> List<Candidate<Draft>> {
  form = @state.form(draft.form)
  readings.find(form, @state.shelters, words, unlabeled).map(reading => {
    var filled = copy draft
    for name, value in reading.values { filled.values[name] = value }

    is_broken = form.problem(filled.values) is some(:not_allowed(_) | :broken(_))
    Candidate { meaning: filled, typos: reading.typos, is_broken }
  })
}

// Saves a draft whose meaning is clear, unless something is wrong with it.
fn Turn.settle(self, draft: Draft) -> Decision {
  claim if result is :save(_) {
    @state.forms.row(draft.form) is some(form) and form.accepts(draft.values)
  }

  form = @state.form(draft.form)
  if form.problem(draft.values) is some(problem) { return :mend(draft, problem) }

  kept = form.own_values(draft.values)
  shelter = values.shelter_in(kept) else panic("every form requires a shelter")
  report = Report { form: draft.form, shelter, values: kept, stamp: draft.stamp }
  match draft.intent {
    :report => @file(draft, report)
    // What was written is remembered, so that another copy of it is known for a resend.
    :renamed(written) =>
      @file(draft, Report { ..report, earlier: [values.with_shelter(kept, written)] })
    :new_report => @add(report)
    :resend(number) => @repeat(number)
    :correction(number) => {
      // Moving a report uncovers the one before it. If that's the sender's too, it may be right, or
      // be the same people under the same wrong name.
      if @left_behind(number, shelter).is_empty() { return @amend(number, report, along: []) }
      topic = Topic.were_others_wrong(@state.report(@from, number).shelter)
      @ask(topic, draft, yes: :move(number, true), no: :move(number, false))
    }
    :move(number, takes_others) =>
      @amend(number, report, along: if takes_others { @left_behind(number, shelter) } else { [] })
  }
}

// Returns the sender's other reports for the shelter that this one would leave.
fn Turn.left_behind(self, number: Int, new_shelter: Str) -> List<Filed> {
  saved = @state.report(@from, number)
  if saved.shelter == new_shelter { return [] }
  own = reports.sent_by(@state.reports, @from, saved.form)
  own.filter(filed => filed.number != number and filed.report.shelter == saved.shelter)
}

fn Turn.amend(self, number: Int, report: Report, along: [Filed]) -> Decision {
  corrected = @state.report(@from, number).corrected(report.shelter, report.values)
  moved = along.map(
    filed => (
      filed.number,
      filed.report.corrected(
        report.shelter,
        values.with_shelter(filed.report.values, report.shelter),
      ),
    )
  )
  :save(Save {
    kind: :correction,
    number,
    report: Report { ..corrected, stamp: report.stamp },
    moved,
  })
}

// Saves a report, but asks first if that could count the same people twice or undo a correction.
fn Turn.file(self, draft: Draft, report: Report) -> Decision {
  own = reports.sent_by(@state.reports, @from, report.form)
  match repeats.likeness(report, own) {
    none => {
      if not @is_late() { return @add(report) }
      shelter = repeats.other_name(report, own) else return @add(report)
      renamed = Draft {
        ..draft,
        values: values.with_shelter(draft.values, shelter),
        intent: :renamed(report.shelter),
      }

      @offer(:reading, [renamed, Draft { ..draft, intent: :new_report }])
    }
    some(:same(number)) => {
      saved = @state.report(@from, number)
      stamp = if saved.stamp < report.stamp { report.stamp } else { saved.stamp }
      :save(Save { kind: :resend, number, report: Report { ..saved, stamp } })
    }
    some(:as_before_correction(number)) => @ask_if_resent(draft, number)
    some(:same_but_for_shelter(number)) => {
      // If they arrived out of order, it's the saved report that may correct this one.
      if draft.stamp < @state.report(@from, number).stamp { return @ask_if_resent(draft, number) }
      @ask(:is_correction_of(number), draft, yes: :correction(number), no: :new_report)
    }
  }
}

fn Turn.ask_if_resent(self, draft: Draft, number: Int) -> Decision {
  @ask(:is_resend_of(number), draft, yes: :resend(number), no: :new_report)
}

fn Turn.ask(self, topic: Topic, draft: Draft, yes: Intent, no: Intent) -> Decision {
  @offer(topic, [Draft { ..draft, intent: yes }, Draft { ..draft, intent: no }])
}

fn Turn.add(self, report: Report) -> Decision {
  :save(Save { kind: :new, number: @state.reports.count_under(@from) + 1, report })
}

// Confirms a report again, as it stands.
fn Turn.repeat(self, number: Int) -> Decision {
  :save(Save { kind: :resend, number, report: @state.report(@from, number) })
}
