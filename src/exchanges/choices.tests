// Messages that can be read in several ways, and the numbered choices that they get.
import ../desks { Desk, menu }
import ../forms { Field }
import ../samples { many_numbers_form }
import ../shelters { Shelter }

test "a name that's as close to two shelters is asked about" {
  var desk = Desk()
  expect desk.send("sh rakpur 120 30") == "{menu}\n1) Rampur (B3)\n2) Rajpur (B4)"
  expect desk.send(each("0", "3", "yes", "1 2", "sh rakpur 120 30")).ends_with("2) Rajpur (B4)")
  expect desk.counted() == ""
  expect desk.send("২").starts_with("OK") and desk.counted() == "B4 120 30 -"
}

test "two shelters with one name are told apart by their codes" {
  var desk = Desk()
  desk.state.shelters.put("K9", Shelter("K9", "Monpura", []))
  expect desk.send("sh monpura 9 1") == "{menu}\n1) Monpura (B2)\n2) Monpura (K9)"
}

test "a number that may belong to the name is asked about" {
  var desk = Desk()
  expect desk.send("sh hatiya 2 1")
    == "{menu}\n1) Hatiya (H1), people 2, children 1\n2) Hatiya 2 (H2), people 1, children -"

  // Here one reading fails the check, so they aren't equally good.
  expect desk.send("sh hatiya 2 50").contains("Hatiya 2 (H2), people 50. Missing children")
}

test "an answer to one question can't pick from the next" {
  var desk = Desk()
  _ = desk.send("sh rakpur 120 30")
  expect desk.send("sh hatiya 2 1").contains("3) Hatiya (H1)")
  expect desk.send("1").contains("3) Hatiya (H1)") and desk.counted() == ""
}

test "a number that leads to a question can't also answer it" {
  var desk = Desk()
  _ = desk.send("sh b1 120 1")
  _ = desk.send("sh b2 120")
  expect desk.send("1").ends_with("Reply 2 for yes, 3 for no.")
  _ = desk.send("huh")
  expect desk.send("1").ends_with("Reply 2 for yes, 3 for no.") and desk.counted() == "B1 120 1 -"
}

test "a message that's both an answer and a report is asked about" {
  var desk = Desk()
  desk.state.shelters.put("S1", Shelter("S1", "Shelter Monpura", []))
  _ = desk.send("sh p 120 c 30")
  expect desk.send("shelter monpura").starts_with(menu) and desk.counted() == ""
}

test "choices on different forms say which is which" {
  var desk = Desk()
  desk.add_form("place")
  _ = desk.send("sh p 120 c 30")
  expect desk.send("place b2")
    == "{menu}\n1) PLACE Monpura (B2)\n2) SHELTER Monpura (B2), people 120, children 30"
}

test "a terse answer beats a wordy report" {
  var desk = Desk()
  desk.state.shelters.put("S1", Shelter("S1", "Shelter Monpura 9 People", []))
  _ = desk.send("sh p 120 c 30")
  expect desk.send("shelter monpura 9 people").starts_with("OK") and desk.counted() == "S1 120 30 -"
}

test "a message with too many readings of one kind isn't taken for the other kind" {
  var desk = Desk()

  // As a report it has hundreds of readings, and as an answer it's the name of one shelter.
  text = "many monpura " + "100,".repeat(30)
  desk.state.forms.put("many", many_numbers_form())
  desk.state.shelters.put("M1", Shelter("M1", text, []))
  _ = desk.send("sh p 120 c 30")
  expect desk.send(text).starts_with("Not saved: unclear") and desk.counted() == ""
}

test "an answer with too many readings isn't taken for a report" {
  var desk = Desk(), text = "sh"
  for letter in "abcdefghij".chars { text += " {letter} 1" }

  // As a report it's for the shelter below. As an answer it begins with any of 50 called Sh.
  desk.state.forms.put("many", many_numbers_form(10))
  desk.redefine([Field { name: "place", kind: :shelter }])
  desk.state.shelters.put("M1", Shelter("M1", text[3..], []))
  for n in 1..=50 { desk.state.shelters.put("S{n}", Shelter("S{n}", "Sh", [])) }
  _ = desk.send("many")
  expect desk.send(text).starts_with("Not saved: unclear") and desk.counted() == ""
}

test "too many wordy readings as a report hold up a wordy answer, but not a terse one" {
  var desk = Desk()
  text = "many monpura 1 a " + "100,".repeat(30)
  desk.state.forms.put("many", many_numbers_form())
  desk.state.shelters.put("M1", Shelter("M1", text, []))
  _ = desk.send("sh p 120 c 30")
  (rest, reply) = each(("", "OK #1"), (" no water", "Not saved: unclear"))
  expect desk.send(text + rest).starts_with(reply)
}
