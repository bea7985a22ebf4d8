// What `receive` promises about a message, in the order of its claims. None of this runs. A `turn`
// is the message with the state before it, and `after` is the state that it leaves.
part of inbox

// The text is in the log exactly as it came, whether or not it was understood.
spec fn logs_text(incoming: Incoming, after: State, receipt: Receipt) -> Bool {
  after.messages.row(receipt.message) is some(kept)
    and kept.incoming.text == incoming.text
    and kept.incoming.from == incoming.from
}

// This lets `State.rules` be proved.
spec fn saves_only_sound_reports(before: State, after: State) -> Bool {
  every phone: Text, number: Int {
    identical(after.reports.row((phone, number)), before.reports.row((phone, number)))
      or (after.reports.row((phone, number)) is some(report)
        and before.may_save(phone, number, report))
  }
}

spec fn spares_other_phones(from: Str, before: State, after: State) -> Bool {
  every phone: Text, number: Int {
    if phone != from {
      identical(after.reports.row((phone, number)), before.reports.row((phone, number)))
    }
  }
}

// Apart from the report that's confirmed, none is added, and none changes but for its shelter.
spec fn only_moves_other_reports(from: Str, before: State, after: State, receipt: Receipt) -> Bool {
  every number: Int {
    receipt.report == number
      or if before.reports.row((from, number)) is some(was) {
        after.reports.row((from, number)) is some(kept)
          and values.agree_but_for_shelter(was.values, kept.values)
      } else {
        after.reports.row((from, number)) is none
      }
  }
}

// A saved note stays exactly as it's written, unless this message corrects that very report.
spec fn keeps_notes(from: Str, before: State, after: State, receipt: Receipt) -> Bool {
  every number: Int {
    (receipt.outcome == :corrected and receipt.report == number)
      or if after.reports.row((from, number)) is some(kept) {
        before.keeps_wording(from, number, kept)
      }
  }
}

// A resend doesn't overtake the report that counts, if that's another phone's and says otherwise.
spec fn resend_spares_others(from: Str, before: State, after: State, receipt: Receipt) -> Bool {
  if receipt.outcome == :repeated
      and receipt.report is some(number)
      and after.reports.row((from, number)) is some(resent)
      and resent.names_its_shelter()
      and reports.current(before.reports, resent.form, resent.shelter) returns found
      and found is some(counted)
      and counted.from != from
      and counted.report.values != resent.values {
    not reports.is_later(resent.stamp, counted.report.stamp)
  }
}

// A message with two equally good readings saves neither.
spec fn saves_no_tie(turn: Turn, after: State) -> Bool {
  if turn.candidates() returns found and choosing.has_tie(found) {
    identical(after.reports, turn.state.reports)
  }
}

// Nor is one saved before its sender has confirmed a doubtful number, such as one in a note that
// has no label.
spec fn saves_no_doubtful_number(turn: Turn, after: State) -> Bool {
  if turn.candidates() returns found and choosing.has_doubt(found) {
    identical(after.reports, turn.state.reports)
  }
}

// A clear and valid message is saved as it was read, unless that could count people twice.
spec fn saves_what_is_clear(turn: Turn, after: State, receipt: Receipt) -> Bool {
  every draft: Draft {
    if turn.clearly_means(draft) and turn.is_valid(draft) {
      if receipt.report is some(number) {
        after.reports.row((turn.from, number)) is some(saved)
          and turn.is_saved_as(draft, number, saved)
      } else {
        turn.may_count_twice(draft)
      }
    }
  }
}

// A yes or a no changes no report if it's late or repeated, if its question replaced one that
// hadn't been answered, or if it doesn't say which reading.
spec fn takes_no_unsure_word(turn: Turn, after: State) -> Bool {
  if turn.conversation.focus is :choices(open)
      and turn.is_yes_or_no()
      and turn.would_be_guess(open) {
    identical(after.reports, turn.state.reports)
  }
}

// Choices that take the place of unanswered ones are marked so, which `takes_no_unsure_word` goes
// by.
spec fn marks_replacing_choices(turn: Turn, after: State) -> Bool {
  if turn.conversation.focus is :choices(open)
      and turn.is_no_answer()
      and after.conversations.row(turn.from)?.focus is some(:choices(next)) {
    next.is_replacement == true or dialog.is_same_question(next, open)
  }
}

// A choice's number and a word for it both go ahead with that very choice.
spec fn follows_picked_choice(turn: Turn, after: State, receipt: Receipt) -> Bool {
  if turn.conversation.focus is :choices(open) and turn.decide() returns decision {
    every at: Int {
      if turn.picks(open, at) {
        turn.settles(open, at, decision)
          and if decision is :save(save) {
            receipt.report == save.number
              and after.reports.row((turn.from, save.number)) is some(saved)
              and identical(saved, save.report)
          }
      }
    }
  }
}

// A correction leaves each field that it doesn't name as it is, and so does any question that it
// leaves open. So the same goes for the answer, however many messages that takes.
spec fn corrects_only_named_fields(turn: Turn, after: State, receipt: Receipt) -> Bool {
  every number: Int, name: Text {
    if turn.corrects_without(number, name) {
      (receipt.report is none or receipt.report == number)
        and value_of(after, turn.from, number, name)
          == value_of(turn.state, turn.from, number, name)
        and (if value_of(after, turn.from, number, name) is some(:note(_)) {
          after.reports.row((turn.from, number)) is some(kept)
            and turn.state.keeps_wording(turn.from, number, kept)
        })
        and after.conversations.row(turn.from) is some(next)
        and turn.focus_keeps(next.focus, number, name)
    }
  }
}

spec fn value_of(state: State, from: Str, number: Int, name: Str) -> Value? {
  if state.reports.row((from, number)) is some(report) { report.values.get(name) } else { none }
}

// A FIX that could be for several shelters changes no report, and opens no question that could.
spec fn refuses_unaimed_fix(turn: Turn, after: State) -> Bool {
  if turn.is_unaimed_fix() and not turn.is_late() {
    identical(after.reports, turn.state.reports)
      and after.conversations.row(turn.from) is some(next)
      and (next.focus is :nothing or identical(next.focus, turn.conversation.focus))
  }
}

// A new report that has a figure is dated no earlier than this message, unless an open question
// already had a figure that's older. That goes for the question that it leaves open too, and so
// for a report that takes any number of messages.
spec fn dates_from_first_figure(turn: Turn, after: State, receipt: Receipt) -> Bool {
  every floor: Stamp {
    if turn.has_no_figure_before(floor) {
      after.conversations.row(turn.from) is some(next)
        and dialog.focus_is_not_before(next.focus, floor)
        and if receipt.outcome == :saved and receipt.report is some(number) {
          after.reports.row((turn.from, number)) is some(saved)
            and dialog.report_is_not_before(saved, floor)
        }
    }
  }
}

// A report that's said to be new is saved with the time of its latest recorded copy.
spec fn dates_new_by_last_copy(turn: Turn, after: State, receipt: Receipt) -> Bool {
  if turn.conversation.focus is :choices(open)
      and turn.says_new(open)
      and receipt.report is some(number) {
    after.reports.row((turn.from, number)) is some(saved)
      and dialog.is_after_copies(saved.stamp, open.drafts[1])
  }
}
