// Takes in one message: keeps it, carries out what it means, and words the reply.
part inbox/promises

import json { Json }
import ./choosing
import ./conversations { Conversation, Draft }
import ./dialog { Decision, Turn }
import ./fitting { Limit }
import ./language
import ./messages { Incoming, Message, Outcome }
import ./replies { Notice, Writer }
import ./state { State }
import ./values { Value }
import ./reports { Stamp }

pub data Receipt { message: Int, outcome: Outcome, report: Int?, reply: Text }
pub Receipt is Json { writes_null = true }

pub fn receive(edit state: State, incoming: Incoming, now: Moment, limit: Limit) -> Receipt {
  spec turn = Turn(old state, incoming, now)
  spec is_retry = messages.find_posted((old state).messages, incoming) is not none

  // The reply and the log. A retry changes nothing at all, and any other message is the log's next.
  claim result.reply.utf16_size() <= limit
  claim logs_text(incoming, state, result)
  claim if is_retry {
    identical(state, old state)
  } else {
    result.message == (old state).messages.size() + 1
  }

  // What a message may change.
  claim identical(state.forms, old state.forms) and identical(state.shelters, old state.shelters)
  claim if result.outcome is :asked | :refused { identical(state.reports, old state.reports) }
  claim saves_only_sound_reports(old state, state)
  claim spares_other_phones(incoming.from, old state, state)
  claim only_moves_other_reports(incoming.from, old state, state, result)
  claim keeps_notes(incoming.from, old state, state, result)
  claim resend_spares_others(incoming.from, old state, state, result)

  // Reading it.
  claim saves_no_tie(turn, state)
  claim saves_no_doubtful_number(turn, state)
  claim is_retry or saves_what_is_clear(turn, state, result)

  // Answers to choices.
  claim takes_no_unsure_word(turn, state)
  claim is_retry or marks_replacing_choices(turn, state)
  claim is_retry or follows_picked_choice(turn, state, result)

  // Corrections.
  claim is_retry or corrects_only_named_fields(turn, state, result)
  claim is_retry or refuses_unaimed_fix(turn, state)

  // A report's time.
  claim is_retry or dates_from_first_figure(turn, state, result)
  claim is_retry or dates_new_by_last_copy(turn, state, result)

  turn = Turn(state, incoming, now)
  conversation = turn.conversation
  spoken = language.of(incoming.text) else conversation.language
  if messages.find_posted(state.messages, incoming) is some((number, posted)) {
    // The limit may have been lowered since.
    reply = Notice.already_received.after([posted.reply], spoken).fit(limit)
    return Receipt { message: number, outcome: posted.outcome, report: posted.report, reply }
  }

  (number, sent_at) = (turn.stamp.message, turn.stamp.sent_at)
  decision = turn.decide()
  is_passed_over = decision is :late(_) | :long_note(:draft(_))
  var next = Conversation {
    focus: turn.focus_after(decision),
    last_words: if is_passed_over { conversation.last_words } else { turn.gist() },
    last_sent_at: if turn.is_late() { conversation.last_sent_at } else { sent_at },
    language: spoken,
  }

  var report: Int? = none
  if decision is :save(save) {
    for (other, moved) in save.moved {
      invariant saves_only_sound_reports(old state, state)
      invariant every each: Int {
        if (old state).reports.row((incoming.from, each)) is some(was) {
          state.reports.row((incoming.from, each)) is some(kept)
            and values.agree_but_for_shelter(was.values, kept.values)
            and (old state).keeps_wording(incoming.from, each, kept)
        } else {
          state.reports.row((incoming.from, each)) is none
        }
      }

      state.reports.put((incoming.from, other), moved)
    }

    state.reports.put((incoming.from, save.number), save.report)
    report = save.number
  }

  var outcome = outcome_of(decision)
  wordings = Writer { state, to: incoming.from, language: spoken, limit }.word(decision)
  reply = wordings.fit(limit)

  // Nobody can pick from choices that they weren't shown.
  if decision is :choose(_) and reply == wordings.last_resort {
    next.focus = :nothing
    outcome = :refused
  }

  state.conversations.put(incoming.from, next)

  state.messages.insert(number, Message { incoming, received_at: now, outcome, report, reply })
  Receipt { message: number, outcome, report, reply }
}

// Logs a post that has a bad field, without reading its text.
pub fn keep_refused(edit state: State, incoming: Incoming, now: Moment) {
  require incoming.bad_field is not none

  claim state.messages.row((old state).messages.size() + 1) is some(kept)
    and kept.incoming == incoming
    and kept.outcome == :refused
    and kept.reply == ""

  claim identical(state, State { ..old state, messages: state.messages })

  message = Message { incoming, received_at: now, outcome: :refused, report: none, reply: "" }
  state.messages.insert(state.messages.size() + 1, message)
}

fn outcome_of(decision: Decision) -> Outcome {
  match decision {
    :save(save) => match save.kind {
      :new => :saved
      :resend => :repeated
      :correction => :corrected
    }
    :mend(_, _) | :choose(_) => :asked
    :unreadable(_) | :unknown_keyword | :bad_correction(_) | :late(_) | :long_note(_) => :refused
  }
}
