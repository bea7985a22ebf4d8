// Offers choices, and works out which of them an answer picks.
part of dialog

// Goes ahead only if one reading is better than all the others.
fn Turn.weigh(self, candidates: [Candidate<Draft>]) -> Decision {
  claim if not candidates.any(each => each.is_answer) { @marks_replacement(result) }
  claim if choosing.has_tie(candidates) or choosing.has_doubt(candidates) { result is :choose(_) }
  claim if choosing.best(candidates) is [only]
      and not candidates.any(each => each.is_doubtful and each.meaning == only)
      and @is_valid(only) {
    @carries_out(only, result)
  }

  claim every number: Int, name: Text {
    if @omits(number, name) and candidates.all(each => @draft_keeps(each.meaning, number, name)) {
      @decision_keeps(result, number, name)
    }
  }

  claim every floor: Stamp {
    if @has_no_figure_before(floor) and candidates.all(each => is_not_before(each.meaning, floor)) {
      @dates_none_before(result, floor)
    }
  }

  best = choosing.best(candidates)
  is_answer = candidates.all(each => each.is_answer or not best.has(each.meaning))
  if candidates.any(each => each.is_doubtful and best.has(each.meaning)) {
    return @offer(Choices(:doubtful_number, best), is_answer)
  }

  if best.size > 1 { return @offer(Choices(:reading, best), is_answer) }
  @go_ahead(best[0], is_answer)
}

// Settles a draft whose meaning is clear, and offers any choices that this leads to.
fn Turn.go_ahead(self, draft: Draft, is_answer: Bool) -> Decision {
  decision = @settle(draft)
  if decision is :choose(choices) { @offer(choices, is_answer) } else { decision }
}

// For a message that has no readings. It may pick a choice, and otherwise gets the open question
// again, or the confirmation of an answer that's repeated.
fn Turn.follow_up(self) -> Decision? {
  match @conversation.focus {
    :nothing => none
    :report(number) => if @repeats_last() { @confirm_again(number) } else { none }
    :draft(draft) => match @settle(draft) {
      :mend(open, problem) => :mend(open, problem)
      // Its form has come to accept it, but this message may have been meant to change it.
      else => @offer(Choices(:reading, [draft]), is_answer: false)
    }
    :choices(choices) => if @picked(choices) is some(draft) {
      @go_ahead(choices.once_picked(draft), is_answer: true)
    } else {
      :choose(choices)
    }
  }
}

// Fits new choices to the conversation. Unless it's the same question again, their numbers skip any
// that could arrive as the answer to the question before, late or repeated.
fn Turn.offer(self, choices: Choices, is_answer: Bool) -> Decision {
  claim if not is_answer { @marks_replacement(result) }
  claim every number: Int, name: Text {
    if @focus_keeps(:choices(choices), number, name) { @decision_keeps(result, number, name) }
  }

  claim every floor: Stamp {
    if @has_no_figure_before(floor) and focus_is_not_before(:choices(choices), floor) {
      @dates_none_before(result, floor)
    }
  }

  is_replacement = @skips_question(choices.drafts, is_answer)
  if is_replacement and @copies_by_choices(choices) is some(again) { return :choose(again) }

  var first = if @conversation.focus is :choices(open) { open.first + open.drafts.size } else { 1 }
  if @lone_number() is some(number) and first <= number < first + choices.drafts.size {
    first = number + 1
  }

  :choose(Choices { ..choices, first, is_replacement })
}

// Whether offering `drafts` leaves an open question unanswered.
fn Turn.skips_question(self, drafts: [Draft], is_answer: Bool) -> Bool {
  match @conversation.focus {
    :nothing | :report(_) => false
    :choices(_) => not is_answer
    :draft(open) => not is_answer or drafts.has(open)  // An answer has to change something.
  }
}

fn Turn.picked(self, choices: Choices) -> read Draft? {
  if @lone_number() is some(number) { return choices.drafts.get(number - choices.first) }

  // A word that's also a keyword may have been meant to begin a report.
  if @named_form() is not none or not choices.takes_words() { return none }
  choices.drafts.get(try @position_by_word())
}

// Returns the position of the open choice that the message stands for, if it's a yes or a no.
fn Turn.position_by_word(self) -> Int? {
  :choices(choices) = @conversation.focus else return none
  (try answers.of(@words)).position_in(choices)
}

fn Turn.lone_number(self) -> Int? {
  if @words is [word] { word.number() } else { none }
}
