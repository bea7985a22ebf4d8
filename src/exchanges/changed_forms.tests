// Forms that are redefined while a question is open or after a report is saved.
import ../desks { Desk, menu }
import ../forms { Field }
import ../messages { Incoming }

test "a draft doesn't keep a field that its form has since lost" {
  var desk = Desk()
  _ = desk.send("sh b1 120")
  fields: List<Field> = [
    Field { name: "site", kind: :shelter },
    Field { name: "people", kind: :number },
  ]
  desk.state.forms.put("shelter", forms.define("shelter", [], fields, []))
  expect desk.send("30").contains("Missing site") and desk.send("b2").starts_with("OK")
  expect desk.state.report("017", 1).shelter == "B2" and desk.counted() == "B2 120"
}

fn raise_limits(edit desk: Desk) {
  fields = desk.state.form("shelter").fields
    .map(field => if field.kind == :number { Field { ..field, max: 9000 } } else { field })
  desk.redefine(fields)
}

test "an answer is for the field that was asked about, even if the form has changed since" {
  var desk = Desk()
  expect desk.send("sh b1 6000").contains("Wrong people")
  raise_limits(edit desk)
  expect desk.send("600").contains("people 600. Missing children")
}

test "a message that isn't understood doesn't save a draft that its form has come to accept" {
  var desk = Desk()
  expect desk.send("sh b1 6000 30").contains("Wrong people")
  raise_limits(edit desk)
  expect desk.send(each("60o", "cancel", "?"))
    == "{menu}\n1) SHELTER Char Kukri (B1), people 6000, children 30"
  expect desk.counted() == ""
  expect desk.send("1").starts_with("OK") and desk.counted() == "B1 6000 30 -"
}

data Setup { is_there: Bool, is_required: Bool, is_strict: Bool }

fn define_numbers(edit desk: Desk, setups: [Setup; 3], is_reversed: Bool) {
  var fields = List<Field>()
  for at, name in ["men", "women", "children"] {
    Setup { is_there, is_required, is_strict } = setups[at]
    max = if is_strict { 10 } else { 100 }
    if is_there { fields.push(Field { name, kind: :number, is_required, max }) }
  }

  if is_reversed { fields.reverse() }
  fields.push(Field { name: "place", kind: :shelter })
  desk.redefine(fields)
}

test "however a form is redefined, an answer goes to the field that the reply asked for, or to none" (
  before: [Setup; 3],
  after: [Setup; 3],
  is_reversed: Bool,
) {
  var desk = Desk()
  define_numbers(edit desk, before, is_reversed: false)
  (_, request) =
    desk.send(each("sh place b1", "sh 50 place b1", "sh 50 50 place b1")).cut_text("Reply: ")
  (asked, _) = (request else return).cut(' ')
  define_numbers(edit desk, after, is_reversed)

  receipt = desk.post(Incoming { via: "modem", from: "017", text: "7" })
  [meaning] = desk.meanings() else panic("it has one meaning")
  answered = meaning.filter((_, value) => value == :number(7)).keys()
  if desk.state.form("shelter").field(asked) is none {
    expect answered.is_empty() and receipt.outcome == :asked
  } else {
    expect answered == [asked]
  }
}

test "a form that has become stricter asks about a correction, but lets older reports move along" {
  var desk = Desk()
  _ = desk.send("sh b1 120 30")
  _ = desk.send("sh b1 125 30")
  fields = desk.state.form("shelter").fields.map(field => Field { ..field, is_required: true })
  desk.state.forms.put("shelter", forms.define("shelter", [], fields, []))
  expect desk.send("fix place b2").ends_with("Missing water. Reply: water (yes/no)")
  _ = desk.send("no")
  expect desk.send("1").starts_with("Fixed #2") and desk.counted() == "B2 125 30 no"
}
