// An inbox with the sample form and shelters, for tests that send it messages.
import ./conversations { Choices }
import ./fitting { Limit }
import ./forms { Field, Label }
import ./inbox { Receipt }
import ./messages { Incoming }
import ./samples { sample_form, sample_shelters, show, with_note }
import ./state { State }
import ./totals
import ./values { Values }

// How a list of choices begins.
pub const menu = "Not saved yet. Reply with the number of what you meant:"

pub data Desk { state: State, now: Moment = Moment.from_seconds(1_800_000_000), limit: Limit = 160 }

pub fn Desk.new() -> Desk {
  var state = State { shelters: sample_shelters() }
  state.forms.put("shelter", sample_form())
  Desk { state }
}

pub fn Desk.taking_notes() -> Desk {
  var desk = Desk()
  desk.state.forms.put("shelter", with_note(sample_form()))
  desk
}

// Gives the sample form other fields and checks.
pub fn Desk.redefine(edit self, fields: [Field], checks: [Text] = []) {
  @state.forms.put("shelter", forms.define("shelter", ["sh"], fields, checks))
}

// Adds a form that has the same fields as the sample.
pub fn Desk.add_form(edit self, keyword: Label) {
  @state.forms.put(keyword, forms.define(keyword, [], @state.form("shelter").fields, []))
}

// Delivers a message a minute after the last.
pub fn Desk.post(edit self, incoming: Incoming) -> Receipt {
  @now += 1m
  inbox.receive(edit @state, incoming, @now, @limit)
}

// Posts a text, and returns just the reply.
pub fn Desk.send(edit self, text: Str, from: Str = "017", sent_at: Moment? = none) -> Text {
  @post(Incoming { via: "modem", from, text, sent_at }).reply
}

// Shows the reports that count.
pub fn Desk.counted(self) -> Text {
  counted = totals.counted(@state, "shelter", since: none)
  counted.map(report => show(@state.form("shelter"), report.values)).join("; ")
}

// Returns the wording of one report's note.
pub fn Desk.note(self, number: Int = 1, from: Str = "017") -> Text? {
  @state.report(from, number).note.map(note => "{note.text}")
}

// Returns the choices that a phone has been asked to pick from.
pub fn Desk.choices(self, from: Str) -> Choices? {
  if @state.conversations.get(from)?.focus is some(:choices(choices)) { choices } else { none }
}

// Returns what the service has taken the last message from 017 to mean.
pub fn Desk.meanings(self) -> List<Values> {
  match @state.conversations.get("017")?.focus else :nothing {
    :nothing => []
    :report(number) => [@state.report("017", number).values]
    :draft(draft) => [draft.values]
    :choices(choices) => choices.drafts.map(draft => draft.values)
  }
}
