// Takes in one message: keeps it, carries out what it means, and words the reply.
import json { Json }
import ./choosing
import ./conversations { Conversation, Draft }
import ./dialog { Decision, Turn }
import ./fitting { Limit }
import ./language
import ./messages { Incoming, Message, Outcome }
import ./replies { Notice, Writer }
import ./state { State }
import ./values { Value }
import ./reports { Stamp }

pub data Receipt { message: Int, outcome: Outcome, report: Int?, reply: Text }
pub Receipt is Json { writes_null = true }

spec fn value_of(state: State, from: Str, number: Int, name: Str) -> Value? {
  if state.reports.row((from, number)) is some(report) { report.values.get(name) } else { none }
}

pub fn receive(edit state: State, incoming: Incoming, now: Moment, limit: Limit) -> Receipt {
  claim result.reply.utf16_size() <= limit

  // The text is in the log exactly as it came, whether or not it was understood.
  claim state.messages.row(result.message) is some(kept)
    and kept.incoming.text == incoming.text
    and kept.incoming.from == incoming.from

  // A message that's asked about or refused changes no report.
  claim if result.outcome is :asked | :refused { identical(state.reports, old state.reports) }

  // A retry changes nothing at all, and any other message is the next in the log.
  claim if messages.find_posted((old state).messages, incoming) is not none {
    identical(state, old state)
  } else {
    result.message == (old state).messages.size() + 1
  }

  // No message changes another phone's report.
  claim every phone: Text, number: Int {
    if phone != incoming.from {
      identical(state.reports.row((phone, number)), (old state).reports.row((phone, number)))
    }
  }

  // A message with two equally good readings saves neither.
  claim if Turn(old state, incoming, now).candidates() returns found and choosing.has_tie(found) {
    identical(state.reports, old state.reports)
  }

  // Nor is one saved before its sender has confirmed a doubtful number, such as one in a note that
  // has no label.
  claim if Turn(old state, incoming, now).candidates() returns found and choosing.has_doubt(found) {
    identical(state.reports, old state.reports)
  }

  // A saved note stays exactly as it's written, unless this message corrects that very report.
  claim every number: Int {
    (result.outcome == :corrected and result.report == number)
      or if state.reports.row((incoming.from, number)) is some(kept) {
        (old state).keeps_wording(incoming.from, number, kept)
      }
  }

  // A clear and valid message is saved as it was read, unless that could count people twice.
  claim if Turn(old state, incoming, now) returns asked
      and messages.find_posted((old state).messages, incoming) is none {
    every draft: Draft {
      if asked.clearly_means(draft) and asked.is_valid(draft) {
        if result.report is some(number) {
          state.reports.row((incoming.from, number)) is some(saved)
            and asked.is_saved_as(draft, number, saved)
        } else {
          asked.may_count_twice(draft)
        }
      }
    }
  }

  // A choice's number and a word for it both go ahead with that very choice.
  claim if Turn(old state, incoming, now) returns asked
      and messages.find_posted((old state).messages, incoming) is none
      and asked.conversation.focus is :choices(open)
      and asked.decide() returns decision {
    every at: Int {
      if asked.picks(open, at) {
        asked.settles(open, at, decision)
          and if decision is :save(save) {
            result.report == save.number
              and state.reports.row((incoming.from, save.number)) is some(saved)
              and identical(saved, save.report)
          }
      }
    }
  }

  // A yes or a no changes no report if it's late or repeated, if its question replaced one that
  // hadn't been answered, or if it doesn't say which reading.
  claim if Turn(old state, incoming, now) returns asked
      and asked.conversation.focus is :choices(open)
      and asked.is_yes_or_no()
      and asked.would_be_guess(open) {
    identical(state.reports, old state.reports)
  }

  // Choices that take the place of unanswered ones are marked so, which the claim above goes by.
  claim if Turn(old state, incoming, now) returns asked
      and messages.find_posted((old state).messages, incoming) is none
      and asked.conversation.focus is :choices(open)
      and asked.is_no_answer()
      and state.conversations.row(incoming.from)?.focus is some(:choices(next)) {
    next.is_replacement == true or dialog.is_same_question(next, open)
  }

  // A report that's said to be new is saved with the time of its latest recorded copy.
  claim if Turn(old state, incoming, now) returns asked
      and messages.find_posted((old state).messages, incoming) is none
      and asked.conversation.focus is :choices(open)
      and asked.says_new(open)
      and result.report is some(number) {
    state.reports.row((incoming.from, number)) is some(saved)
      and dialog.is_after_copies(saved.stamp, open.drafts[1])
  }

  // A new report that has a figure is dated no earlier than this message, unless an open question
  // already had a figure that's older. That goes for the question that it leaves open too, and so
  // for a report that takes any number of messages.
  claim if Turn(old state, incoming, now) returns asked
      and messages.find_posted((old state).messages, incoming) is none {
    every floor: Stamp {
      if asked.has_no_figure_before(floor) {
        state.conversations.row(incoming.from) is some(next)
          and dialog.focus_is_not_before(next.focus, floor)
          and if result.outcome == :saved and result.report is some(number) {
            state.reports.row((incoming.from, number)) is some(saved)
              and dialog.report_is_not_before(saved, floor)
          }
      }
    }
  }

  // A resend doesn't overtake the report that counts, if that's another phone's and says otherwise.
  claim if result.outcome == :repeated
      and result.report is some(number)
      and state.reports.row((incoming.from, number)) is some(resent)
      and resent.names_its_shelter()
      and reports.current((old state).reports, resent.form, resent.shelter) returns found
      and found is some(counted)
      and counted.from != incoming.from
      and counted.report.values != resent.values {
    not reports.is_later(resent.stamp, counted.report.stamp)
  }

  // A correction leaves each field that it doesn't name as it is, and so does any question that it
  // leaves open. So the same goes for the answer, however many messages that takes.
  claim if Turn(old state, incoming, now) returns asked
      and messages.find_posted((old state).messages, incoming) is none {
    every number: Int, name: Text {
      if asked.corrects_without(number, name) {
        (result.report is none or result.report == number)
          and value_of(state, incoming.from, number, name)
            == value_of(old state, incoming.from, number, name)
          and (if value_of(state, incoming.from, number, name) is some(:note(_)) {
            state.reports.row((incoming.from, number)) is some(kept)
              and (old state).keeps_wording(incoming.from, number, kept)
          })
          and state.conversations.row(incoming.from) is some(next)
          and asked.focus_keeps(next.focus, number, name)
      }
    }
  }

  // A FIX that could be for several shelters changes no report, and opens no question that could.
  claim if Turn(old state, incoming, now) returns asked
      and messages.find_posted((old state).messages, incoming) is none
      and asked.is_unaimed_fix()
      and not asked.is_late() {
    identical(state.reports, old state.reports)
      and state.conversations.row(incoming.from) is some(next)
      and (next.focus is :nothing or identical(next.focus, asked.conversation.focus))
  }

  // Apart from the report that's confirmed, none is added, and none changes but for its shelter.
  claim every number: Int {
    result.report == number
      or if (old state).reports.row((incoming.from, number)) is some(was) {
        state.reports.row((incoming.from, number)) is some(kept)
          and values.agree_but_for_shelter(was.values, kept.values)
      } else {
        state.reports.row((incoming.from, number)) is none
      }
  }

  // A gateway can't define anything by posting a message.
  claim identical(state.forms, old state.forms) and identical(state.shelters, old state.shelters)

  // This lets `State.rules` be proved.
  claim every phone: Text, number: Int {
    identical(state.reports.row((phone, number)), (old state).reports.row((phone, number)))
      or (state.reports.row((phone, number)) is some(report)
        and (old state).may_save(phone, number, report))
  }

  turn = Turn(state, incoming, now)
  conversation = turn.conversation
  spoken = language.of(incoming.text) else conversation.language
  if messages.find_posted(state.messages, incoming) is some((number, posted)) {
    // The limit may have been lowered since.
    reply = Notice.already_received.after([posted.reply], spoken).fit(limit)
    return Receipt { message: number, outcome: posted.outcome, report: posted.report, reply }
  }

  (number, sent_at) = (turn.stamp.message, turn.stamp.sent_at)
  decision = turn.decide()
  is_passed_over = decision is :late(_) | :long_note(:draft(_))
  var next = Conversation {
    focus: turn.focus_after(decision),
    last_words: if is_passed_over { conversation.last_words } else { turn.gist() },
    last_sent_at: if turn.is_late() { conversation.last_sent_at } else { sent_at },
    language: spoken,
  }

  var report: Int? = none
  if decision is :save(save) {
    for (other, moved) in save.moved {
      invariant every phone: Text, each: Int {
        identical(state.reports.row((phone, each)), (old state).reports.row((phone, each)))
          or (state.reports.row((phone, each)) is some(changed)
            and (old state).may_save(phone, each, changed))
      }

      invariant every each: Int {
        if (old state).reports.row((incoming.from, each)) is some(was) {
          state.reports.row((incoming.from, each)) is some(kept)
            and values.agree_but_for_shelter(was.values, kept.values)
            and (old state).keeps_wording(incoming.from, each, kept)
        } else {
          state.reports.row((incoming.from, each)) is none
        }
      }

      state.reports.put((incoming.from, other), moved)
    }

    state.reports.put((incoming.from, save.number), save.report)
    report = save.number
  }

  var outcome = outcome_of(decision)
  wordings = Writer { state, to: incoming.from, language: spoken, limit }.word(decision)
  reply = wordings.fit(limit)

  // Nobody can pick from choices that they weren't shown.
  if decision is :choose(_) and reply == wordings.last_resort {
    next.focus = :nothing
    outcome = :refused
  }

  state.conversations.put(incoming.from, next)

  state.messages.insert(number, Message { incoming, received_at: now, outcome, report, reply })
  Receipt { message: number, outcome, report, reply }
}

// Logs a post that has a bad field, without reading its text.
pub fn keep_refused(edit state: State, incoming: Incoming, now: Moment) {
  require incoming.bad_field is not none

  claim state.messages.row((old state).messages.size() + 1) is some(kept)
    and kept.incoming == incoming
    and kept.outcome == :refused
    and kept.reply == ""

  claim identical(state, State { ..old state, messages: state.messages })

  message = Message { incoming, received_at: now, outcome: :refused, report: none, reply: "" }
  state.messages.insert(state.messages.size() + 1, message)
}

fn outcome_of(decision: Decision) -> Outcome {
  match decision {
    :save(save) => match save.kind {
      :new => :saved
      :resend => :repeated
      :correction => :corrected
    }
    :mend(_, _) | :choose(_) => :asked
    :unreadable(_) | :unknown_keyword | :bad_correction(_) | :late(_) | :long_note(_) => :refused
  }
}
