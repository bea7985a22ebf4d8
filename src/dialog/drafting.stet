// Turns a message's words into drafts: of a report, of an answer or of a correction.
part of dialog

// Returns every reading of the message, as a report, an answer or a correction.
pub fn Turn.candidates(self) -> List<Candidate<Draft>> {
  claim if succeeds {
    every each in result {
      if each.is_doubtful { @may_doubt(each) }
    }
  }

  // Being readable as a report hides no answer, nor the other way round.
  claim if succeeds
      and not @is_late()
      and @fix() is none
      and @as_report() returns as_report
      and @as_answer() returns as_answer {
    identical(result, as_report + as_answer)
  }

  claim every number: Int, name: Text {
    if succeeds and @corrects_without(number, name) and not @repeats_question() {
      every each in result { @draft_keeps(each.meaning, number, name) }
    }
  }

  claim every floor: Stamp {
    if succeeds and @has_no_figure_before(floor) {
      every each in result { is_not_before(each.meaning, floor) }
    }
  }

  // A late report can still take its place in time. A late correction or answer was about something
  // that may have changed since.
  if @is_late() { return @as_report() }
  if @fix() is some(fix) { return @as_correction(fix) }

  // One message can be both a report and an answer, if a keyword is also a label or a name. A
  // search that gave up may have missed a rival, so the other kind of reading can't go ahead.
  var obstacle: Unreadable? = none
  as_answer = @as_answer() catch Unreadable(why) {
    if why is :too_many_readings { fail why }
    if why.hides_wordy_reading() { obstacle = why }
    []
  }

  as_report = @as_report() catch Unreadable(why) {
    if why is :too_many_readings or as_answer.is_empty() { fail why }
    if why.hides_wordy_reading() { obstacle = why }
    []
  }

  // A wordy reading is no rival to a terse one.
  all = as_report + as_answer
  if obstacle is some(why) and all.all(each => each.rank.is_wordy) { fail why }
  all
}

fn Turn.as_report(self) -> List<Candidate<Draft>> {
  claim every floor: Stamp {
    if succeeds and @has_no_figure_before(floor) {
      every each in result { is_not_before(each.meaning, floor) }
    }
  }

  (keyword, form) = @named_form() else return []

  // A keyword that could also be the answer mustn't end the question, so it's taken as neither.
  if @position_by_word() is not none { return [] }
  blank = Draft {
    form: keyword,
    values: Values(),
    timing: Timing.begun(@stamp),
    may_be_renamed: @is_late(),
  }

  in_order = form.fields.map(field => "{field.name}")
  @copies_by_words(@fill(blank, @words[1..], in_order, :once_shelter_is_named))
}

// An answer may label any fields, or give the one that was asked for without its label.
fn Turn.as_answer(self) -> List<Candidate<Draft>> {
  claim every floor: Stamp {
    if succeeds and @has_no_figure_before(floor) {
      every each in result { is_not_before(each.meaning, floor) }
    }
  }

  :draft(draft) = @conversation.focus else return []
  if @words.is_empty() { return [] }

  // The same words again may be the answer to the question before, sent twice.
  asked: List<Text> = if draft.asked is some(name) and not @repeats_last() { [name] } else { [] }
  has_shelter = values.shelter_in(draft.values) is not none
  found = @fill(draft, @words, asked, if has_shelter { :anywhere } else { :once_shelter_is_named })
  marked_as_answers(found)
}

fn marked_as_answers(take found: List<Candidate<Draft>>) -> List<Candidate<Draft>> {
  for edit each in found { each.is_answer = true }
  found
}

// What a FIX is meant to correct, and its labeled values.
data Fix { focus: Focus, has_number: Bool, changes: [Word] }

// Reads what follows FIX: the report's number, unless it's the one in focus, and the changes.
fn Turn.fix(self) -> Fix? {
  if not forms.is_fix_word((try @words.first()).text) { return none }
  fix = if @words.size > 2 and @words[1].number() is some(number) {
    Fix { focus: :report(number), has_number: true, changes: @words[2..] }
  } else {
    Fix { focus: @conversation.focus, has_number: false, changes: @words[1..] }
  }

  is_unknown = fix.focus is :report(number)
    and (not @state.reports.has((@from, number)) or (not fix.has_number and @needs_number()))
  if is_unknown { Fix { ..fix, focus: :nothing } } else { fix }
}

// A FIX may come again after the next report, or overtake its own, and its text doesn't show that.
fn Turn.needs_number(self) -> Bool { reports.has_several_shelters(@state.reports, @from) }

fn Turn.as_correction(self, fix: Fix) -> List<Candidate<Draft>> {
  if fix.changes.is_empty() { return [] }
  match fix.focus {
    :nothing | :choices(_) => []
    :draft(open) => marked_as_answers(@fill(open, fix.changes, [], labels_after: :nowhere))
    :report(number) => {
      Report { form, values, stamp, .. } = @state.report(@from, number)
      saved = Draft { form, values, timing: :of_fix(stamp), intent: :correction(number) }
      @fill(saved, fix.changes, [], labels_after: :nowhere)
    }
  }
}

// Returns each way that the words `said`, which end the message, could add to `draft`.
fn Turn.fill(
  self,
  draft: Draft,
  said: [Word],
  unlabeled: [Text],
  labels_after: LabelsAfter,
) -> List<Candidate<Draft>> {
  claim if succeeds and @state.forms.row(draft.form) is some(known) {
    every each in result { adds_only_named(each.meaning, draft, known, said, unlabeled) }
  }

  claim if succeeds {
    every each in result {
      if each.is_doubtful { @may_doubt(each) }
    }
  }

  claim every floor: Stamp {
    if succeeds and not reports.is_later(floor, @stamp) and is_not_before(draft, floor) {
      every each in result { is_not_before(each.meaning, floor) }
    }
  }

  claim if succeeds and has_dated_figure(draft) {
    every each in result { has_dated_figure(each.meaning) }
  }

  form = @state.form(draft.form)
  all = readings.find(form, @state.shelters, said, unlabeled, labels_after)
  Shortlist { note_words, candidates: found } = ranking.shortlist(form, draft.values, all)
  prove every each in found { each.meaning.is_named_by(form, said, unlabeled) }
  has_doubt = words.has_doubtful_number(@words, note_words)
  starts = if note_words > 0 { words.note_starts(@text, @words) } else { [] }
  candidates = found.map(each => Candidate {
    meaning: @with_reading(draft, each.meaning, starts),
    rank: each.rank,
    is_doubtful: has_doubt or @has_stray_number(each.meaning) or @has_stray_letters(each.meaning),
  })

  // Such a number is probably the missing field's, after a misspelled label.
  if note_words > 0
      and choosing.best(candidates).all(best => not form.is_complete(best.values))
      and found.all(each => @has_stray_number(each.meaning)) {
    fail Unreadable.unexpected(@words[@words.size - note_words].text)
  }

  candidates
}

// `starts` has the byte at which a note would begin, for each word.
fn Turn.with_reading(self, draft: Draft, reading: Reading, starts: [Int]) -> Draft {
  claim if succeeds {
    result.form == draft.form
      and result.intent == draft.intent
      and (if reading.note is none { result.note == draft.note } else { result.note is not none })
      and every name: Text {
        reading.values.has(name)
          or reading.note?.field == name
          or result.values.get(name) == draft.values.get(name)
      }
  }

  claim every floor: Stamp {
    if succeeds and not reports.is_later(floor, @stamp) and is_not_before(draft, floor) {
      is_not_before(result, floor)
    }
  }

  claim if succeeds and has_dated_figure(draft) { has_dated_figure(result) }

  var filled = Draft { ..draft, values: reading.laid_over(draft.values) }
  if reading.note is some(note) {
    first = @words.size - note.word_count
    filled.note = notes.wording(@text, starts[first]) else fail Unreadable.long_note
    filled.values[note.field] = notes.value(@words[first..])
  }

  if values.has_figure(filled.values) and not values.has_figure(draft.values) {
    filled.timing = draft.timing.with_first_figure(@stamp)
  }

  filled
}

// Whether a reading puts a number in a note that has no label.
fn Turn.has_stray_number(self, reading: Reading) -> Bool {
  reading.note is some(note)
    and not note.is_labeled
    and @words.last_items(note.word_count).any(word => word.has_numeral())
}

// Whether a reading begins a note that has no label with what may be the rest of a number.
fn Turn.has_stray_letters(self, reading: Reading) -> Bool {
  reading.note is some(note)
    and not note.is_labeled
    and words.touches_number(@words, @words.size - note.word_count)
}
