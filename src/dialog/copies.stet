// Recognizes a copy, which is a report that's sent again while a question about it is open.
part of dialog

// Returns the report that the open question is about, if the message could be a copy of it.
fn Turn.open_report(self) -> Draft? {
  claim every floor: Stamp {
    if result is some(open) and @has_no_figure_before(floor) { is_not_before(open, floor) }
  }

  if @named_form() is none or @fix() is not none { return none }
  draft = match @conversation.focus {
    :nothing | :report(_) => return none
    :draft(open) => open
    :choices(open) => try open.drafts.first()
  }

  if draft.timing is :of_fix(_) { none } else { draft }
}

fn Turn.has_words_of(self, draft: Draft) -> Bool {
  stamp = draft.timing.first_copy() else return false
  first = @state.messages.get(stamp.message) else panic("a message is never removed")
  @gist_of(words.split(first.incoming.text)) == @gist()
}

// Whether the message can be read as a report that says what one of the choices does.
fn Turn.restates(self, choices: Choices) -> Bool {
  found = @as_report() catch Unreadable(_) { return false }
  found.any(each => choices.drafts.any(draft => {
    draft.form == each.meaning.form and draft.values == each.meaning.values
  }))
}
