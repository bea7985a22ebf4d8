// Decides what a phone's next message will be about.
part of dialog

// What the next message will be about. A message that wasn't understood may have been a new report,
// so a FIX after it mustn't change the report before.
pub fn Turn.focus_after(self, decision: Decision) -> Focus {
  match decision {
    // After a late report, a FIX could be for the last one sent or the last one confirmed.
    :save(save) => if @is_late() { :nothing } else { :report(save.number) }
    :bad_correction(focus) | :late(focus) | :long_note(focus) => focus
    :mend(draft, _) => :draft(draft)
    :choose(choices) => :choices(choices)
    :unreadable(_) | :unknown_keyword => :nothing
  }
}

fn Turn.focus_after_refused(self, fix: Fix) -> Focus {
  may_retry_short = fix.has_number and not @needs_number()
  if may_retry_short { fix.focus } else { @unless_in_doubt(fix.focus) }
}

// An answer's question stays open, so that it can be sent again with a shorter note.
fn Turn.focus_after_long_note(self) -> Focus {
  if @fix() is some(fix) { return @focus_after_refused(fix) }
  if @named_form() is none { @conversation.focus } else { :nothing }
}

// A question stays open, unless the late message is a FIX, which would answer it if it were sent
// again.
fn Turn.focus_after_late(self) -> Focus {
  if @conversation.focus is :draft(_) and @fix() is not none { return :nothing }
  @unless_in_doubt(@conversation.focus)
}

// A message that's refused may have been about any of the sender's reports, and they'll try again.
fn Turn.unless_in_doubt(self, focus: Focus) -> Focus {
  if focus is :report(_) and @state.reports.count_under(@from) > 1 { :nothing } else { focus }
}
