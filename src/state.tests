// These tests break each rule in `State.rules` on purpose. The routes never do, so nothing else
// would notice if a rule were weakened.
import ./messages { Message }

fn message(text: Str) -> Message {
  Message { via: "gateway", from: "017", text, received_at: Moment.epoch() }
}

// Returns whether the rules allow this edit of a State that has one message.
fn is_allowed(make_edit: fn(edit State)) -> Bool {
  var before = State {}
  before.messages.insert(1, message("hello"))
  var after = copy before, tx = saved_state.fake_tx("gateway", Moment.epoch())
  make_edit(edit after)
  saved_state.run_rules(before, after, edit tx)
  tx.broken_rule is none
}

test "a message is never changed or removed" {
  expect is_allowed(state => state.messages.insert(2, message("again")))
  expect not is_allowed(state => state.messages.put(1, message("changed")))
  expect not is_allowed(state => state.messages.remove(1))
}
