// Decides what a message means, and what to do about it. Nothing here changes the State.
part promises

import ./answers
import ./choosing { Candidate }
import ./conversations { Choices, Conversation, Draft, Focus, Intent, Topic }
import ./forms { Form, Problem }
import ./messages { Incoming }
import ./notes { Note, Wording }
import ./ranking
import ./readings { LabelsAfter, Reading, Unreadable }
import ./repeats
import ./reports { Filed, Report, Stamp }
import ./state { State }
import ./values { Values }
import ./words { Word }

pub type Decision =
  | save(Save)
  | mend(Draft, Problem)
  | choose(Choices)
  | unreadable(Unreadable)
  | unknown_keyword
  | late(Focus)            // with the focus that it leaves
  | bad_correction(Focus)  // with what it was meant to correct, if that's known
  | long_note(Focus)       // with the focus that it leaves

pub type SaveKind = new | resend | correction

pub data Save {
  kind: SaveKind,
  number: Int,
  report: Report,
  moved: List<(Int, Report)> = [],  // the sender's other reports that go to the same shelter
}

// One message, and all that its meaning depends on.
pub data Turn {
  state: read State,
  from: Text,
  conversation: Conversation,
  stamp: Stamp,
  now: Moment,
  text: Text,
  words: List<Word>,
}

pub fn Turn.new(state: State, incoming: Incoming, now: Moment) -> Turn {
  // However wrong a gateway's clock is, no message is dated over a year before its arrival.
  claim now - 365 * 24h <= result.stamp.sent_at

  // A time within that year is believed, and any other is taken as now.
  claim if incoming.sent_at is some(given) {
    result.stamp.sent_at == if now - 365 * 24h <= given <= now { given } else { now }
  }

  conversation = state.conversations.get(incoming.from) else Conversation {}
  sent_at = time_sent(incoming, conversation, now)
  stamp = Stamp { sent_at, message: state.messages.size() + 1 }
  Incoming { from, text, .. } = incoming
  Turn { state, from, conversation, stamp, now, text, words: words.split(text) }
}

const longest_delay = 365 * 24h

// A time in the future would keep every later report from counting, and one from a clock that has
// been reset would keep this one from counting, so both are taken as now. Without a time, a message
// is never late, even if the clock has been set back.
fn time_sent(incoming: Incoming, conversation: Conversation, now: Moment) -> Moment {
  if incoming.sent_at is some(given) {
    if now - given > longest_delay { now } else { min(given, now) }
  } else {
    max(now, conversation.last_sent_at else now)
  }
}

// Whether a later message from the same phone has overtaken this one.
pub fn Turn.is_late(self) -> Bool {
  @conversation.last_sent_at is some(last) and @stamp.sent_at < last
}

pub fn Turn.decide(self) -> Decision {
  claim @is_sound(result) and @spares_others(result)
  claim if @candidates() returns found and (choosing.has_tie(found) or choosing.has_doubt(found)) {
    result is :choose(_)
  }

  claim every draft: Draft {
    if @clearly_means(draft) and @is_valid(draft) { @carries_out(draft, result) }
  }

  claim every number: Int, name: Text {
    if @corrects_without(number, name) { @decision_keeps(result, number, name) }
  }

  claim if @is_unaimed_fix() and not @is_late() {
    if @conversation.focus is :choices(open) {
      result is :choose(again) and identical(again, open)
    } else {
      result is :bad_correction(:nothing)
    }
  }

  claim if @conversation.focus is :choices(open) {
    every at: Int {
      if @picks(open, at) { @settles(open, at, result) }
    }
  }

  claim if @conversation.focus is :choices(open) and @is_yes_or_no() and @would_be_guess(open) {
    result is :choose(again) | :late(:choices(again)) and identical(again, open)
  }

  claim @marks_replacement(result)
  claim if @conversation.focus is :choices(open) and @says_new(open) and result is :save(save) {
    save.kind == :new and is_after_copies(save.report.stamp, open.drafts[1])
  }

  claim every floor: Stamp {
    if @has_no_figure_before(floor) { @dates_none_before(result, floor) }
  }

  // This also keeps a resent yes or no from answering the question that it led to.
  if @conversation.focus is :choices(choices) and @is_resent() and not @is_late() {
    original = @open_report() else return :choose(choices)
    if not @has_words_of(original) and not @restates(choices) { return :choose(choices) }
    drafts = choices.drafts.map(draft => if draft.stamp == original.stamp {
      draft.also_sent(@stamp)
    } else {
      draft
    })

    return :choose(Choices { ..choices, drafts })
  }

  candidates = @candidates() catch Unreadable(why) {
    if why is :long_note { return :long_note(@focus_after_long_note()) }
    return if @fix() is some(fix) {
      :bad_correction(@focus_after_refused(fix))
    } else {
      :unreadable(why)
    }
  }

  if not candidates.is_empty() { return @weigh(candidates) }
  if @is_late() { return :late(@focus_after_late()) }
  fix = @fix() else return @follow_up() else :unknown_keyword
  if fix.focus is :choices(choices) {
    :choose(choices)
  } else {
    :bad_correction(@focus_after_refused(fix))
  }
}

fn Turn.focus_after_refused(self, fix: Fix) -> Focus {
  may_retry_short = fix.has_number and not @needs_number()
  if may_retry_short { fix.focus } else { @unless_in_doubt(fix.focus) }
}

// An answer's question stays open, so that it can be sent again with a shorter note.
fn Turn.focus_after_long_note(self) -> Focus {
  if @fix() is some(fix) { return @focus_after_refused(fix) }
  if @named_form() is none { @conversation.focus } else { :nothing }
}

// A FIX may be resent after the next report, or overtake its own, and its text doesn't show that.
fn Turn.needs_number(self) -> Bool { reports.has_several_shelters(@state.reports, @from) }

// A question stays open, unless the late message is a FIX, which would answer it if it were resent.
fn Turn.focus_after_late(self) -> Focus {
  if @conversation.focus is :draft(_) and @fix() is not none { return :nothing }
  @unless_in_doubt(@conversation.focus)
}

// A message that's refused may have been about any of the sender's reports, and they'll try again.
fn Turn.unless_in_doubt(self, focus: Focus) -> Focus {
  if focus is :report(_) and @state.reports.count_under(@from) > 1 { :nothing } else { focus }
}

// Returns every reading of the message, as a report, an answer or a correction.
pub fn Turn.candidates(self) -> List<Candidate<Draft>> {
  claim if succeeds {
    every each in result {
      if each.is_doubtful { @may_doubt(each) }
    }
  }

  // Being readable as a report hides no answer, nor the other way round.
  claim if succeeds
      and not @is_late()
      and @fix() is none
      and @as_report() returns as_report
      and @as_answer() returns as_answer {
    identical(result, as_report + as_answer)
  }

  claim every number: Int, name: Text {
    if succeeds and @corrects_without(number, name) and not @repeats_question() {
      every each in result { @draft_keeps(each.meaning, number, name) }
    }
  }

  claim every floor: Stamp {
    if succeeds and @has_no_figure_before(floor) {
      every each in result { is_not_before(each.meaning, floor) }
    }
  }

  // A late report can still take its place in time. A late correction or answer was about something
  // that may have changed since.
  if @is_late() { return @as_report() }
  if @fix() is some(fix) { return @as_correction(fix) }

  // One message can be both a report and an answer, if a keyword is also a label or a name. A
  // search that gave up may have missed a rival, so the other kind of reading can't go ahead.
  var obstacle: Unreadable? = none
  as_answer = @as_answer() catch Unreadable(why) {
    if why is :too_many_readings { fail why }
    if why.hides_wordy_reading() { obstacle = why }
    []
  }

  as_report = @as_report() catch Unreadable(why) {
    if why is :too_many_readings or as_answer.is_empty() { fail why }
    if why.hides_wordy_reading() { obstacle = why }
    []
  }

  // A wordy reading is no rival to a terse one.
  all = as_report + as_answer
  if obstacle is some(why) and all.all(each => each.is_wordy) { fail why }
  all
}

// What a FIX is meant to correct, and its labeled values.
data Fix { focus: Focus, has_number: Bool, changes: [Word] }

// Reads what follows FIX: the report's number, unless it's the one in focus, and the changes.
fn Turn.fix(self) -> Fix? {
  if not forms.is_fix_word((try @words.first()).text) { return none }
  fix = if @words.size > 2 and @words[1].number() is some(number) {
    Fix { focus: :report(number), has_number: true, changes: @words[2..] }
  } else {
    Fix { focus: @conversation.focus, has_number: false, changes: @words[1..] }
  }

  is_unknown = fix.focus is :report(number)
    and (not @state.reports.has((@from, number)) or (not fix.has_number and @needs_number()))
  if is_unknown { Fix { ..fix, focus: :nothing } } else { fix }
}

fn Turn.as_correction(self, fix: Fix) -> List<Candidate<Draft>> {
  if fix.changes.is_empty() { return [] }
  draft = match fix.focus {
    :nothing | :choices(_) => return []
    :draft(open) => open
    :report(number) => {
      Report { form, values, stamp, .. } = @state.report(@from, number)
      Draft { form, values, stamp, intent: :correction(number) }
    }
  }

  @fill(draft, fix.changes, unlabeled: [], labels_after: :nowhere)
}

// Goes ahead only if one reading is better than all the others.
fn Turn.weigh(self, candidates: [Candidate<Draft>]) -> Decision {
  claim @marks_replacement(result)
  claim if choosing.has_tie(candidates) or choosing.has_doubt(candidates) { result is :choose(_) }
  claim if choosing.best(candidates) is [only]
      and not candidates.any(each => each.is_doubtful and each.meaning == only)
      and @is_valid(only) {
    @carries_out(only, result)
  }

  claim every number: Int, name: Text {
    if @omits(number, name) and candidates.all(each => @draft_keeps(each.meaning, number, name)) {
      @decision_keeps(result, number, name)
    }
  }

  claim every floor: Stamp {
    if @has_no_figure_before(floor) and candidates.all(each => is_not_before(each.meaning, floor)) {
      @dates_none_before(result, floor)
    }
  }

  best = choosing.best(candidates)
  if candidates.any(each => each.is_doubtful and best.has(each.meaning)) {
    return @offer(:doubtful_number, best)
  }

  if best.size > 1 { return @offer(:reading, best) }
  @settle(best[0])
}

// Unless it's the same question again, the numbers skip any that could arrive as the answer to the
// question before, late or resent.
fn Turn.offer(self, topic: Topic, drafts: [Draft]) -> Decision {
  claim @marks_replacement(result)
  claim every number: Int, name: Text {
    if drafts.all(draft => @draft_keeps(draft, number, name)) {
      @decision_keeps(result, number, name)
    }
  }

  claim every floor: Stamp {
    if @has_no_figure_before(floor) and drafts.all(draft => is_not_before(draft, floor)) {
      @dates_none_before(result, floor)
    }
  }

  is_replacement = @skips_question(drafts)
  if is_replacement and @conversation.focus is :choices(open) and open.are_about(topic, drafts) {
    is_report = @fix() is none
    again = List.filled_by(drafts.size, at => {
      if is_report { drafts[at].as_copy_of(open.drafts[at]) } else { drafts[at] }
    })

    return :choose(Choices { ..open, drafts: again })
  }

  var first = if @conversation.focus is :choices(open) { open.first + open.drafts.size } else { 1 }
  if @lone_number() is some(number) and first <= number < first + drafts.size { first = number + 1 }
  :choose(Choices { topic, first, drafts: copy drafts, is_replacement })
}

// Whether a question is open, and the message that has led to `drafts` is no answer to it.
fn Turn.skips_question(self, drafts: [Draft]) -> Bool {
  match @conversation.focus {
    :nothing | :report(_) => false
    :choices(open) => @picked(open) is none

    // An answer changes the open draft, where a report or a FIX with a number begins another.
    :draft(open) => @is_late()
      or @fix()?.has_number == true
      or drafts.any(
        draft => draft == open or draft.stamp != open.stamp or draft.resent != open.resent
      )
  }
}

fn Turn.picked(self, choices: Choices) -> read Draft? {
  if @lone_number() is some(number) { return choices.drafts.get(number - choices.first) }

  // A word that's also a keyword may have been meant to begin a report.
  if @named_form() is not none or not choices.takes_words() { return none }
  choices.drafts.get(try @position_by_word())
}

// Returns the position of the open choice that the message stands for, if it's a yes or a no.
fn Turn.position_by_word(self) -> Int? {
  :choices(choices) = @conversation.focus else return none
  (try answers.of(@words)).position_in(choices)
}

fn Turn.lone_number(self) -> Int? {
  if @words is [word] { word.number() } else { none }
}

// What the next message will be about. A message that wasn't understood may have been a new report,
// so a FIX after it mustn't change the report before.
pub fn Turn.focus_after(self, decision: Decision) -> Focus {
  match decision {
    // After a late report, a FIX could be for the last one sent or the last one confirmed.
    :save(save) => if @is_late() { :nothing } else { :report(save.number) }
    :bad_correction(focus) | :late(focus) | :long_note(focus) => focus
    :mend(draft, _) => :draft(draft)
    :choose(choices) => :choices(choices)
    :unreadable(_) | :unknown_keyword => :nothing
  }
}

// For a message that has no readings. It may pick a choice, and otherwise gets the open question
// again, or the confirmation of an answer that has been resent.
fn Turn.follow_up(self) -> Decision? {
  match @conversation.focus {
    :nothing => none
    :report(number) => if @is_resent() { @repeat(number) } else { none }
    :draft(draft) => match @settle(draft) {
      :mend(open, problem) => :mend(open, problem)
      // Its form has come to accept it, but this message may have been meant to change it.
      else => @offer(:reading, [draft])
    }
    :choices(choices) => if @picked(choices) is some(draft) {
      @settle(choices.once_picked(draft))
    } else {
      :choose(choices)
    }
  }
}

// An answer may label any fields, or give the one that was asked for without its label.
fn Turn.as_answer(self) -> List<Candidate<Draft>> {
  claim every floor: Stamp {
    if succeeds and @has_no_figure_before(floor) {
      every each in result { is_not_before(each.meaning, floor) }
    }
  }

  :draft(draft) = @conversation.focus else return []
  if @words.is_empty() { return [] }

  // The same words again may be the answer to the question before, resent.
  asked: List<Text> = if draft.asked is some(name) and not @is_resent() { [name] } else { [] }
  has_shelter = values.shelter_in(draft.values) is not none
  @fill(draft, @words, asked, if has_shelter { :anywhere } else { :once_shelter_is_named })
}

fn Turn.is_resent(self) -> Bool { @gist() == @conversation.last_words }

// Writes out the message so as to compare it with the next. Where a note may go without its label,
// a comma before any word, or a space after a number, can change how it's read.
pub fn Turn.gist(self) -> Text { @gist_of(@words) }

fn Turn.gist_of(self, said: [Word]) -> Text {
  takes_note = @named_form() is some((_, form)) and form.note_field() is not none
  words.join(said, keeps_all_marks: takes_note)
}

// Returns the report that the open question is about, if the message could be a copy of it.
fn Turn.open_report(self) -> Draft? {
  claim every floor: Stamp {
    if result is some(open) and @has_no_figure_before(floor) { is_not_before(open, floor) }
  }

  if @named_form() is none or @fix() is not none { return none }
  draft = match @conversation.focus {
    :nothing | :report(_) => return none
    :draft(open) => open
    :choices(open) => try open.drafts.first()
  }

  // A FIX has the stamp of the report that it corrects, and is no copy of that.
  if draft.intent is :correction(number) | :move(number, _)
      and @state.report(@from, number).stamp == draft.stamp {
    return none
  }

  draft
}

fn Turn.has_words_of(self, draft: Draft) -> Bool {
  first = @state.messages.get(draft.stamp.message) else panic("a message is never removed")
  @gist_of(words.split(first.incoming.text)) == @gist()
}

// Whether the message can be read as a report that says what one of the choices does.
fn Turn.restates(self, choices: Choices) -> Bool {
  found = @as_report() catch Unreadable(_) { return false }
  found.any(each => choices.drafts.any(draft => {
    draft.form == each.meaning.form and draft.values == each.meaning.values
  }))
}

// Returns the form whose keyword the message begins with.
fn Turn.named_form(self) -> (Text, Form)? {
  @state.forms.find(it => it.keyword, (try @words.first()).text)
}

fn Turn.as_report(self) -> List<Candidate<Draft>> {
  claim every floor: Stamp {
    if succeeds and @has_no_figure_before(floor) {
      every each in result { is_not_before(each.meaning, floor) }
    }
  }

  (keyword, form) = @named_form() else return []

  // A keyword that could also be the answer mustn't end the question, so it's taken as neither.
  if @position_by_word() is not none { return [] }
  blank = Draft { form: keyword, values: Values(), stamp: @stamp, may_be_renamed: @is_late() }
  in_order = form.fields.map(field => "{field.name}")
  found = @fill(blank, @words[1..], in_order, :once_shelter_is_named)
  original = @open_report() else return found
  if not @has_words_of(original) { return found }
  found.map(each => Candidate { ..each, meaning: each.meaning.as_copy_of(original) })
}

// Returns each way that the words `said`, which end the message, could add to `draft`.
fn Turn.fill(
  self,
  draft: Draft,
  said: [Word],
  unlabeled: [Text],
  labels_after: LabelsAfter,
) -> List<Candidate<Draft>> {
  claim if succeeds and @state.forms.row(draft.form) is some(known) {
    every each in result { adds_only_named(each.meaning, draft, known, said, unlabeled) }
  }

  claim if succeeds {
    every each in result {
      if each.is_doubtful { @may_doubt(each) }
    }
  }

  claim every floor: Stamp {
    if succeeds and not reports.is_later(floor, @stamp) and is_not_before(draft, floor) {
      every each in result { is_not_before(each.meaning, floor) }
    }
  }

  form = @state.form(draft.form)
  all = readings.find(form, @state.shelters, said, unlabeled, labels_after)
  found = ranking.contenders(form, draft.values, all)
  note_words = found[0].note_words  // They're all marked with as many.
  has_doubt = words.has_doubtful_number(@words, note_words)
  starts = if note_words > 0 { notes.starts(@text, @words) } else { [] }
  candidates = found.map(each => {
    Candidate { meaning: reading, is_wordy, typos, is_broken, .. } = each
    filled = @with_reading(draft, reading, starts)
    is_doubtful = has_doubt or @has_stray_number(reading) or @has_stray_letters(reading)
    Candidate { meaning: filled, is_wordy, note_words, typos, is_broken, is_doubtful }
  })

  // Such a number is probably the missing field's, after a misspelled label.
  if note_words > 0
      and choosing.best(candidates).all(best => not form.is_complete(best.values))
      and found.all(each => @has_stray_number(each.meaning)) {
    fail Unreadable.unexpected(@words[@words.size - note_words].text)
  }

  candidates
}

// `starts` has the byte at which a note would begin, for each word.
fn Turn.with_reading(self, draft: Draft, reading: Reading, starts: [Int]) -> Draft {
  claim if succeeds {
    result.form == draft.form
      and result.intent == draft.intent
      and (if reading.note is none { result.note == draft.note } else { result.note is not none })
      and every name: Text {
        reading.values.has(name)
          or reading.note?.field == name
          or result.values.get(name) == draft.values.get(name)
      }
  }

  claim every floor: Stamp {
    if succeeds and not reports.is_later(floor, @stamp) and is_not_before(draft, floor) {
      is_not_before(result, floor)
    }
  }

  var filled = copy draft
  for name, value in reading.values {
    if reading.note?.takes?.field != name { filled.values[name] = value }
  }

  if reading.note is some(note) {
    first = @words.size - note.size()
    filled.note = notes.wording(@text, starts[first]) else fail Unreadable.long_note
    filled.values[note.field] = notes.value(@words[first..])
  }

  if draft.awaits_figure() and not filled.awaits_figure() { filled.first_figure = @stamp }
  filled
}

// Whether a reading puts a number in a note that has no label.
fn Turn.has_stray_number(self, reading: Reading) -> Bool {
  reading.note is some(note)
    and not note.is_labeled
    and @words.last_items(note.size()).any(word => word.has_numeral())
}

// Whether a reading begins a note that has no label with what may be the rest of a number.
fn Turn.has_stray_letters(self, reading: Reading) -> Bool {
  reading.note is some(note)
    and not note.is_labeled
    and words.touches_number(@words, @words.size - note.size())
}

// Saves a draft whose meaning is clear, unless something is wrong with it.
fn Turn.settle(self, draft: Draft) -> Decision {
  claim if result is :save(_) {
    @state.forms.row(draft.form) is some(form) and form.accepts(form.own_values(draft.values))
  }

  claim @is_sound(result) and @spares_others(result)
  claim @marks_replacement(result)
  claim if draft.intent is :new_report | :new_renamed(_) and result is :save(save) {
    save.kind == :new and if draft.latest() == draft.stamp { save.report.stamp == draft.stamp }
  }

  // A report and a correction take different paths, which are much quicker to prove one at a time.
  claim if @is_valid(draft) { @carries_out(draft, result) } by { cases draft.intent }
  claim every number: Int, name: Text {
    if @omits(number, name) and @draft_keeps(draft, number, name) {
      @decision_keeps(result, number, name)
    }
  }

  claim every floor: Stamp {
    if @has_no_figure_before(floor) and is_not_before(draft, floor) {
      @dates_none_before(result, floor)
    }
  }

  form = @state.form(draft.form)
  kept = form.own_values(draft.values)
  if form.problem(kept) is some(problem) {
    return :mend(Draft { ..draft, asked: problem.field() }, problem)
  }

  shelter = values.shelter_in(kept) else panic("every form requires a shelter")
  note = if values.has_note(kept) { draft.note.map(text => @noted(text)) } else { none }
  report =
    @dated(Report { form: draft.form, shelter, values: kept, stamp: draft.stamp, note }, draft)

  // `shelter` is the first that was found, and the form leaves no room for a second.
  prove @is_acceptable(report) by { form.names_one_shelter(report.values, shelter) }
  prove every field in form.fields {
    report.values.get(field.name) == draft.values.get(field.name)
  }

  prove if gives_figure(report.values) { gives_figure(draft.values) }

  match draft.intent {
    :report => @file(draft, report)
    :renamed(written) => @file(draft, report.renamed_from(written))
    :new_renamed(written) => @add(report.renamed_from(written))
    :new_report => @add_unless_renamed(draft, report)
    :resend(number) => @repeat(number)
    :correction(number) => {
      // Moving a report uncovers the one before it. If that's the sender's too, it may be right, or
      // be the same people under the same wrong name.
      if @left_behind(number, shelter).is_empty() { return @amend(number, report, along: []) }
      topic = Topic.were_others_wrong(@state.report(@from, number).shelter)
      @ask(topic, draft, yes: :move(number, true), no: :move(number, false))
    }
    :move(number, takes_others) =>
      @amend(number, report, along: if takes_others { @left_behind(number, shelter) } else { [] })
  }
}

// A report takes the time of its latest copy, unless only that would displace another's count.
fn Turn.dated(self, report: Report, draft: Draft) -> Report {
  is_held_back = @would_displace_another(report, draft.latest())
    and not @would_displace_another(report, draft.earliest())
  Report { ..report, stamp: if is_held_back { draft.earliest() } else { draft.latest() } }
}

fn Turn.noted(self, text: Wording) -> Note {
  Note { text, noted_at: @now, message: @stamp.message }
}

// A report keeps its note unless it's given another.
fn Turn.corrected(self, saved: Report, shelter: Str, values: Values, wording: Wording?) -> Report {
  corrected = saved.corrected(shelter, values)
  text = (wording else saved.note?.text) else return corrected
  if saved.note?.text == text and saved.shelter == shelter { return corrected }
  Report { ..corrected, note: @noted(text) }
}

// Returns the sender's other reports for the shelter that this one would leave.
fn Turn.left_behind(self, number: Int, new_shelter: Str) -> List<Filed> {
  claim @are_own(result)

  saved = @state.report(@from, number)
  if saved.shelter == new_shelter { return [] }
  own = reports.sent_by(@state.reports, @from, saved.form)
  own.filter(filed => filed.number != number and filed.report.shelter == saved.shelter)
}

fn Turn.amend(self, number: Int, report: Report, along: [Filed]) -> Decision {
  require @state.report(@from, number).form == report.form
  proved require @is_acceptable(report) and @are_own(along)

  claim @is_sound(result)
  claim result is :save(save)
    and save.number == number
    and save.report.form == report.form
    and identical(save.report.values, report.values)

  saved = @state.report(@from, number)
  var corrected = @corrected(saved, report.shelter, report.values, report.note?.text)

  // A whole report that's been given the saved one's note would come without it if it were resent.
  is_whole = report.stamp != saved.stamp
  if is_whole and report.note is none and saved.note is not none {
    corrected = corrected.remembering(values.without_note(report.values))
  }

  moved = along.map(filed => {
    there = values.with_shelter(filed.report.values, report.shelter)
    (filed.number, @corrected(filed.report, report.shelter, there, wording: none))
  })

  :save(Save {
    kind: :correction,
    number,
    report: Report { ..corrected, stamp: report.stamp },
    moved,
  })
}

// Saves a report, but asks first if that could count the same people twice, undo a correction or
// put an old count in the place of another phone's.
fn Turn.file(self, draft: Draft, report: Report) -> Decision {
  proved require not reports.is_later(report.stamp, draft.latest())

  claim @marks_replacement(result)
  claim if @is_acceptable(report) { @is_sound(result) and @spares_others(result) }
  claim if result is :save(save) {
    save.report.form == report.form and save.report.values == report.values
  } else {
    result is :choose(_) and @has_reported_on(report.form)
  }

  claim every floor: Stamp {
    if @has_no_figure_before(floor)
        and is_not_before(draft, floor)
        and report_is_not_before(report, floor)
        and (gives_figure(draft.values) or not gives_figure(report.values)) {
      @dates_none_before(result, floor)
    }
  }

  own = reports.sent_by(@state.reports, @from, report.form)
  if @would_displace_another(report, draft.latest())
      and repeats.said_before(report, own) is some(number) {
    return @ask_if_resent(draft, number)
  }

  match repeats.likeness(report, own) {
    none => @add_unless_renamed(draft, report)
    some(:same(number)) => {
      saved = @state.report(@from, number)
      prove if @is_acceptable(report) and saved.names_its_shelter() {
        saved.shelter == report.shelter
      }

      stamp = if saved.stamp < report.stamp { report.stamp } else { saved.stamp }
      :save(Save { kind: :resend, number, report: Report { ..saved, stamp } })
    }
    some(:as_before_correction(number)) => @ask_if_resent(draft, number)
    some(:same_but_for_shelter(number)) => {
      // If they arrived out of order, it's the saved report that may correct this one.
      saved = @state.report(@from, number)
      if draft.earliest() < saved.stamp { return @ask_if_resent(draft, number) }
      yes = Draft {
        ..draft,
        values: values.keeping_note(draft.values, saved.values),
        intent: :correction(number),
      }

      @offer(:is_correction_of(number), [yes, Draft { ..draft, intent: draft.intent.as_new() }])
    }
  }
}

// Whether, at this time, it would count in place of another phone's report that has different
// values.
fn Turn.would_displace_another(self, report: Report, stamp: Stamp) -> Bool {
  reports.current(@state.reports, report.form, report.shelter) is some(counted)
    and counted.from != @from
    and counted.report.values != report.values
    and counted.report.stamp < stamp
}

// Saves a new report, but asks first if a change to its shelter's name may have overtaken it.
fn Turn.add_unless_renamed(self, draft: Draft, report: Report) -> Decision {
  claim @marks_replacement(result)
  claim if @is_acceptable(report) { @is_sound(result) }
  claim if result is :save(save) {
    save.kind == :new and identical(save.report, report)
  } else {
    result is :choose(_) and @has_reported_on(report.form)
  }

  claim every floor: Stamp {
    if @has_no_figure_before(floor)
        and is_not_before(draft, floor)
        and report_is_not_before(report, floor) {
      @dates_none_before(result, floor)
    }
  }

  if not draft.may_be_renamed { return @add(report) }
  own = reports.sent_by(@state.reports, @from, report.form)
  shelter = repeats.other_name(report, own) else return @add(report)
  as_written = Draft { ..draft, intent: :new_report, may_be_renamed: false }
  renamed = Draft {
    ..as_written,
    values: values.with_shelter(draft.values, shelter),
    intent: :renamed(report.shelter),
  }

  @offer(:reading, [renamed, as_written])
}

fn Turn.ask_if_resent(self, draft: Draft, number: Int) -> Decision {
  @ask(:is_resend_of(number), draft, yes: :resend(number), no: draft.intent.as_new())
}

fn Turn.ask(self, topic: Topic, draft: Draft, yes: Intent, no: Intent) -> Decision {
  @offer(topic, [Draft { ..draft, intent: yes }, Draft { ..draft, intent: no }])
}

fn Turn.add(self, report: Report) -> Decision {
  number = @state.reports.count_under(@from) + 1
  if @state.reports.has((@from, number)) { panic("a phone's reports are numbered without gaps") }
  :save(Save { kind: :new, number, report })
}

// Confirms a report again, as it stands.
fn Turn.repeat(self, number: Int) -> Decision {
  :save(Save { kind: :resend, number, report: @state.report(@from, number) })
}
