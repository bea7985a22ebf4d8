// Questions about a field, and their answers.
import ../desks { Desk }
import ../forms { Field }
import ../shelters { Shelter }

test "what's missing is asked for, one field at a time" {
  var desk = Desk()
  expect desk.send("sh") == "Not saved yet: SHELTER. Missing place. Reply: place (name or code)"
  expect desk.send("manpura")
    == "Not saved yet: SHELTER Monpura (B2). Missing people. Reply: people (0 to 5000)"
  expect desk.send("১২০").contains("Missing children") and desk.counted() == ""
  expect desk.send("c 30").starts_with("OK #1") and desk.counted() == "B2 120 30 -"
}

test "a wrong number is asked about, and the rest is kept" {
  var desk = Desk()
  expect desk.send("sh b2 12000 300 no").ends_with("Wrong people. Reply: people (0 to 5000)")
  expect desk.send("120").contains("people 120, children 300, water no. Need children <= people.")

  // A bare number could be for either side of the check.
  expect desk.send("30").contains("Need children <= people") and desk.counted() == ""
  expect desk.send("children 30").starts_with("OK") and desk.counted() == "B2 120 30 no"
}

test "an answer's label may follow its value, once the shelter is known" {
  var desk = Desk()
  _ = desk.send("sh")
  expect desk.send("120 people")
    == "Not saved yet: SHELTER. Missing place. Reply: place (name or code)"
  expect desk.send("monpura 120 people").contains("Missing children")
  expect desk.send("no water 30c").starts_with("OK") and desk.counted() == "B2 120 30 no"
}

test "a unit may follow its number in a report, an answer or a correction" {
  var desk = Desk()
  expect desk.send("sh b2 120 jon").contains("Missing children")
  expect desk.send("৩০ জন").starts_with("জমা হয়েছে #১")
  expect desk.send("fix people 130 JON").starts_with("Fixed") and desk.counted() == "B2 130 30 -"
}

test "a resent answer isn't taken for the answer to the next question" {
  var desk = Desk()
  _ = desk.send("sh b2")
  for _ in 0..3 { expect desk.send("20").contains("Missing children") }
  expect desk.send("children 20").starts_with("OK") and desk.counted() == "B2 20 20 -"
}

test "a question is for one phone, and its next report ends it" {
  var desk = Desk()
  _ = desk.send("sh b2 120")
  expect desk.send("30", from: "018").starts_with("Not saved. Begin")
  expect desk.send("what?").contains("Missing children")
  _ = desk.send("sh dhaka 50")
  expect desk.send("30").starts_with("Not saved. Begin") and desk.counted() == ""
}

test "a shelter's name or a label may end with either full stop, whichever the volunteer types" {
  var desk = Desk()
  (defined, typed) = (each("।", "\u{9f7}"), each("", "।", "\u{9f7}"))
  fields: List<Field> = [
    Field { name: "place", kind: :shelter },
    Field { name: "লোক{defined}", kind: :number },
  ]
  desk.state.forms.put("shelter", forms.define("shelter", ["sh{defined}"], fields, []))
  desk.state.shelters.put("C1", Shelter("C1", "চর{defined}", []))
  _ = desk.send("sh{typed} চর{typed} লোক{typed} ৫")
  expect desk.counted() == "C1 5"
}
