// Takes in one message: keeps it, carries out what it means, and words the reply.
import json { Json }
import ./conversations { Conversation }
import ./dialog { Decision, Turn }
import ./messages { Incoming, Message, Outcome }
import ./replies { Limit, Writer }
import ./reports { Stamp }
import ./state { State }
import ./words

pub data Receipt { message: Int, outcome: Outcome, report: Int?, reply: Text }
pub Receipt is Json { writes_null = true }

pub fn receive(edit state: State, incoming: Incoming, now: Moment, limit: Limit) -> Receipt {
  number = state.messages.size() + 1
  stamp = Stamp { sent_at: now, message: number }
  said = words.split(incoming.text)
  conversation = state.conversations.get(incoming.from) else Conversation {}
  decision = Turn { state, from: incoming.from, conversation, stamp, words: said }.decide()
  var report: Int? = none
  if decision is :save(save) {
    state.reports.put((incoming.from, save.number), save.report)
    for (other, moved) in save.moved { state.reports.put((incoming.from, other), moved) }
    report = save.number
  }

  var focus = decision.focus(), outcome = outcome_of(decision)

  wordings = Writer { state, to: incoming.from }.word(decision)
  reply = wordings.fit(limit)

  // Nobody can pick from choices that they weren't shown.
  if decision is :choose(_) and reply == wordings.last_resort {
    focus = :nothing
    outcome = :refused
  }

  state.conversations.put(incoming.from, Conversation { focus, last_words: words.join(said) })

  state.messages.insert(number, Message { incoming, received_at: now, outcome, report, reply })
  Receipt { message: number, outcome, report, reply }
}

fn outcome_of(decision: Decision) -> Outcome {
  match decision {
    :save(save) => match save.kind {
      :new => :saved
      :resend => :repeated
      :correction => :corrected
    }
    :mend(_, _) | :choose(_) => :asked
    :unreadable(_) | :unknown_keyword | :bad_correction(_) => :refused
  }
}
