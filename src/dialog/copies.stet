// Recognizes and records a copy, which is a report that's sent again while a question about it is
// open. It shows at one of three points, which are in order below: before the message is read, once
// it has been read, or once its question is known.
part of dialog

// A message that repeats the last gets the open choices again without being read afresh. That may
// have been a copy of their report, or just the answer that led to them.
fn Turn.choices_for_repeat(self, open: Choices) -> Choices {
  original = @open_report() else return open
  if not @has_words_of(original) and not @restates(open) { return open }

  // Some choices may be about another draft, if the message was also read as an answer.
  drafts = open.drafts.map(draft => {
    if draft.timing.first_copy() != original.timing.first_copy() { return draft }
    Draft { ..draft, timing: draft.timing.with_copies_of(Timing.begun(@stamp)) }
  })

  Choices { ..open, drafts }
}

// Makes the message's readings copies of the open report, if it has that report's words.
fn Turn.copies_by_words(self, take found: List<Candidate<Draft>>) -> List<Candidate<Draft>> {
  original = @open_report() else return found
  if not @has_words_of(original) { return found }
  found.map(each => Candidate { ..each, meaning: each.meaning.as_copy_of(original) })
}

// Returns the open choices, with `new` as a copy of each, if those ask just the same.
fn Turn.copies_by_choices(self, new: Choices) -> Choices? {
  :choices(open) = @conversation.focus else return none
  if not open.are_about(new.topic, new.drafts) { return none }
  drafts = List.filled_by(new.drafts.size, at => new.drafts[at].as_copy_of(open.drafts[at]))
  Choices { ..open, drafts }
}

// Returns the report that the open question is about, if the message could be a copy of it.
fn Turn.open_report(self) -> Draft? {
  claim every floor: Stamp {
    if result is some(open) and @has_no_figure_before(floor) { is_not_before(open, floor) }
  }

  if @named_form() is none or @fix() is not none { return none }
  draft = match @conversation.focus {
    :nothing | :report(_) => return none
    :draft(open) => open
    :choices(open) => try open.drafts.first()
  }

  if draft.timing is :of_fix(_) { none } else { draft }
}

fn Turn.has_words_of(self, original: Draft) -> Bool {
  stamp = original.timing.first_copy() else return false
  first = @state.messages.get(stamp.message) else panic("a message is never removed")
  @gist_of(words.split(first.incoming.text)) == @gist()
}

// Whether the message can be read as a report that says what one of the choices does.
fn Turn.restates(self, choices: Choices) -> Bool {
  found = @as_report() catch Unreadable(_) { return false }
  found.any(each => choices.drafts.any(draft => {
    draft.form == each.meaning.form and draft.values == each.meaning.values
  }))
}
