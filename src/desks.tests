// An inbox with the sample form and shelters, for tests that send it messages.
import ./conversations { Choices }
import ./fitting { Limit }
import ./inbox { Receipt }
import ./messages { Incoming }
import ./samples { sample_form, sample_shelters, show, with_note }
import ./state { State }
import ./totals

pub data Desk { state: State, now: Moment = Moment.from_seconds(1_800_000_000), limit: Limit = 160 }

pub fn Desk.new() -> Desk {
  var state = State { shelters: sample_shelters() }
  state.forms.put("shelter", sample_form())
  Desk { state }
}

pub fn Desk.taking_notes() -> Desk {
  var desk = Desk()
  desk.state.forms.put("shelter", with_note(sample_form()))
  desk
}

// Returns the wording of one report's note.
pub fn Desk.note(self, number: Int = 1, from: Str = "017") -> Text? {
  @state.report(from, number).note.map(note => "{note.text}")
}

// Sends a message a minute after the last, and returns the reply.
pub fn Desk.send(edit self, text: Str, from: Str = "017") -> Text {
  @now += 1m
  inbox.receive(edit @state, Incoming { via: "modem", from, text }, @now, @limit).reply
}

// Sends a message that the gateway says was sent at another time.
pub fn Desk.send_dated(edit self, text: Str, sent_at: Moment) -> Text {
  @now += 1m
  inbox.receive(
    edit @state,
    Incoming { via: "modem", from: "017", text, sent_at },
    @now,
    @limit,
  ).reply
}

// Shows the reports that count.
pub fn Desk.counted(self) -> Text {
  counted = totals.counted(@state, "shelter", since: none)
  counted.map(report => show(@state.form("shelter"), report.values)).join("; ")
}

// Delivers a message a minute after the last.
pub fn Desk.post(edit self, incoming: Incoming) -> Receipt {
  @now += 1m
  inbox.receive(edit @state, incoming, @now, @limit)
}

// Returns the choices that a phone has been asked to pick from.
pub fn Desk.choices(self, from: Str) -> Choices? {
  if @state.conversations.get(from)?.focus is some(:choices(choices)) { choices } else { none }
}
