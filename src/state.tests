// These tests break each rule in `State.rules` on purpose. The routes never do, so nothing else
// would notice if a rule were weakened.
import ./messages { Incoming, Message }
import ./reports { Report, Stamp }
import ./samples { sample_form, sample_shelters }

fn message(text: Str) -> Message {
  incoming = Incoming { via: "gateway", from: "017", text }
  Message { incoming, received_at: Moment.epoch(), outcome: :refused, report: none, reply: "" }
}

// Returns whether the rules allow this edit of a State that has the samples, a message and a
// report.
fn is_allowed(make_edit: fn(edit State)) -> Bool {
  var before = State { shelters: sample_shelters() }
  before.forms.put("shelter", sample_form())
  before.messages.insert(1, message("hello"))
  stamp = Stamp { sent_at: Moment.epoch(), message: 1 }
  before.reports.put(("017", 1), Report { form: "shelter", shelter: "B1", values: Map(), stamp })
  var after = copy before, tx = saved_state.fake_tx("gateway", Moment.epoch())
  make_edit(edit after)
  saved_state.run_rules(before, after, edit tx)
  tx.broken_rule is none
}

test "a message is never changed or removed" {
  expect is_allowed(state => state.messages.insert(2, message("again")))
  expect not is_allowed(state => state.messages.put(1, message("changed")))
  expect not is_allowed(state => state.messages.remove(1))
}

test "a form, a shelter or a report is never removed" {
  expect not is_allowed(state => state.forms.remove("shelter"))
  expect not is_allowed(state => state.shelters.remove("B1"))
  expect not is_allowed(state => state.reports.remove(("017", 1)))
}
