// These tests break each rule in `State.rules` on purpose. The routes never do, so nothing else
// would notice if a rule were weakened.
import ./forms { Field }
import ./messages { Incoming, Message }
import ./notes { Note }
import ./reports { Report, Stamp }
import ./samples { sample_form, sample_shelters }
import ./values { Amount, Values }

fn message(text: Str) -> Message {
  incoming = Incoming { via: "gateway", from: "017", text }
  Message { incoming, received_at: Moment.epoch(), outcome: :refused, report: none, reply: "" }
}

fn report(shelter: Str, people: Amount, children: Amount) -> Report {
  var given = Values()
  given["place"] = :shelter(shelter)
  given["people"] = :number(people)
  given["children"] = :number(children)
  Report {
    form: "shelter",
    shelter,
    values: given,
    stamp: Stamp { sent_at: Moment.epoch(), message: 1 },
  }
}

// Returns whether the rules allow this edit of a State that has the samples, a message and a
// report, which has `note`.
fn is_allowed(make_edit: fn(edit State), note: Note? = none) -> Bool {
  var before = State { shelters: sample_shelters() }
  before.forms.put("shelter", sample_form())
  before.messages.insert(1, message("hello"))
  before.reports.put(("017", 1), Report { ..report("B1", 100, 10), note })
  var after = copy before, tx = saved_state.fake_tx("gateway", Moment.epoch())
  make_edit(edit after)
  saved_state.run_rules(before, after, edit tx)
  tx.broken_rule is none
}

test "a message is never changed or removed" {
  expect is_allowed(state => state.messages.insert(2, message("again")))
  expect not is_allowed(state => state.messages.put(1, message("changed")))
  expect not is_allowed(state => state.messages.remove(1))
}

test "a form, a shelter or a report is never removed" {
  expect not is_allowed(state => state.forms.remove("shelter"))
  expect not is_allowed(state => state.shelters.remove("B1"))
  expect not is_allowed(state => state.reports.remove(("017", 1)))
}

// Saves a report as a message from its phone would.
fn can_save(number: Int, saved: Report, note: Note? = none) -> Bool {
  is_allowed(state => {
    state.messages.insert(2, message("report"))
    state.reports.put(("017", number), saved)
  }, note)
}

test "a report is saved only if its form accepts it" {
  number = each(1, 2)
  expect can_save(number, report("B2", 20, 20))
  expect not can_save(number, each(report("B1", 20, 21), report("B1", 5001, 10)))
  expect not can_save(number, Report { ..report("B1", 100, 10), form: "other" })

  var changed = report("B1", 100, 10)
  changed.values["water"] = :option("maybe")
  expect not can_save(number, changed)
  changed.values.retain((name, _) => name is "place" | "people")
  expect not can_save(number, changed)
}

test "a report is filed under the shelter that it names, which is listed" {
  number = each(1, 2)
  expect not can_save(number, Report { ..report("B1", 100, 10), shelter: "B2" })
  expect not can_save(number, report("Z9", 100, 10))

  var for_two = report("B1", 100, 10)
  for_two.values["site"] = :shelter("B2")
  expect not can_save(number, for_two)
}

test "a report never loses its note" {
  note = Note { text: "need rice", noted_at: Moment.epoch(), message: 1 }
  expect can_save(1, Report { ..report("B1", 50, 5), note }, note)
  expect not can_save(1, report("B1", 50, 5), note)
}

test "a report changes only by a new message from its phone" {
  number = each(1, 2)
  expect not is_allowed(state => state.reports.put(("017", number), report("B1", 50, 5)))
  expect not is_allowed(state => {
    state.messages.insert(2, message("report"))
    state.reports.put(("018", number), report("B1", 50, 5))
  })
}

fn can_redefine(fields: [Field]) -> Bool {
  is_allowed(state => state.forms.put("shelter", forms.define("shelter", [], fields, [])))
}

test "a form that has reports keeps its fields" {
  fields = sample_form().fields
  extra = Field { name: "cattle", kind: :number }
  expect can_redefine(fields + [extra])
  expect not can_redefine(fields[..3])
  expect not can_redefine(fields[..3] + [Field { ..extra, name: "water" }])
  expect not can_redefine(
    fields[..3] + [Field { ..fields[3], options: copy fields[3].options[..1] }]
  )
}
