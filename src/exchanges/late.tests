// Messages that a later one has overtaken, and gateways whose clocks are wrong.
import ../desks { Desk, menu }

test "a report that comes late doesn't displace a newer one" {
  var desk = Desk()
  _ = desk.send("sh b1 150 10")
  expect desk.send("sh b1 100 10", sent_at: desk.now - 1h)
    .starts_with("OK #2, but a newer report counts")
  expect desk.send("fix p 160").starts_with("Not changed") and desk.counted() == "B1 150 10 -"
  expect desk.send("fix 1 p 160").starts_with("Fixed #1 ") and desk.counted() == "B1 160 10 -"
}

test "a report that comes after its own correction is asked about" {
  var desk = Desk()
  _ = desk.send("sh b2 100 10")
  expect desk.send("sh b1 100 10", sent_at: desk.now - 1m).starts_with("Is this a resend of #1")
  expect desk.send("1").starts_with("Already have") and desk.counted() == "B2 100 10 -"
}

test "a report that a correction of its shelter overtook is asked about" {
  var desk = Desk()
  _ = desk.send("sh b1 100 10")
  _ = desk.send("fix place b2")
  expect desk.send("sh b1 120 10", sent_at: desk.now - 30s)
    == "{menu}\n1) Monpura (B2)\n2) Char Kukri (B1)"
  expect desk.counted() == "B2 100 10 -"

  (answer, counted) = each(("1", "B2 120 10 -"), ("2", "B1 120 10 -; B2 100 10 -"))
  expect desk.send(answer).starts_with("OK #2") and desk.counted() == counted
}

test "a late report is still asked which shelter it's for after another question" {
  var desk = Desk()
  _ = desk.send("sh b3 100 10")
  _ = desk.send("fix p 110")
  _ = desk.send("fix place b2")
  (text, answer) = each(("sh b3 120", "10"), ("sh rakpur 120 10", "1"), ("sh b3 100 10", "2"))
  _ = desk.send(text, sent_at: desk.now - 30s)
  expect desk.send(answer).contains(") Monpura (B2)\n") and desk.counted() == "B2 110 10 -"
}

test "a second copy of a late report doesn't undo what has been put right since" {
  var desk = Desk()
  _ = desk.send("sh b1 100 10")
  _ = desk.send("fix place b2")
  sent_at = desk.now - 30s
  _ = desk.send("sh b1 120 10", sent_at: sent_at)
  _ = desk.send("1")
  _ = desk.send(each("hello", "fix 2 p 125"))
  expect desk.send("sh b1 120 10", sent_at: sent_at).starts_with("Is this a resend of #2")
}

test "a second copy of a renamed report is known even if the first was said to be no resend" {
  var desk = Desk()
  for text in ["sh b1 100 10", "fix p 120", "fix place b2", "fix place b1"] { _ = desk.send(text) }
  sent_at = desk.now - 30s
  expect desk.send("sh b2 100 10", sent_at: sent_at).contains("1) Char Kukri (B1)")
  expect desk.send("1").starts_with("Is this a resend of #1")
    and desk.send("4").starts_with("OK #2")
  expect desk.send("sh b2 100 10", sent_at: sent_at).starts_with("Is this a resend of #2")
}

test "a late report is asked about if another shelter's once had its numbers" {
  var desk = Desk()
  _ = desk.send("sh b2 100 10")
  _ = desk.send(each("fix p 130", "sh b2 130 10"))
  expect desk.send("sh b1 100 10", sent_at: desk.now - 1h).starts_with(menu)
  expect desk.counted() == "B2 130 10 -"
  expect desk.send("sh b3 50 5", sent_at: desk.now - 1h).starts_with("OK")
}

test "a late report's question can be answered as the one before was" {
  var desk = Desk()
  _ = desk.send("sh rakpur 9 1")
  _ = desk.send("1")
  expect desk.send("sh hatiya 2 1", sent_at: desk.now - 1h).starts_with(menu)
  expect desk.send("1").starts_with("OK #2")
}

test "a late copy of a report that has been asked about gets the same choices" {
  var desk = Desk()
  question = desk.send("sh rakpur 9 1")
  expect desk.send("sh rakpur 9 1", sent_at: desk.now - 1h) == question
  expect desk.send("4") == question and desk.counted() == ""
  expect desk.send("2").starts_with("OK #1") and desk.counted() == "B4 9 1 -"
}

test "a correction that comes late changes nothing" {
  var desk = Desk()
  _ = desk.send("sh b1 100 10")
  _ = desk.send("fix p 130")
  expect desk.send("fix p 120", sent_at: desk.now - 30s).starts_with("A message came late")
  expect desk.send("fix c 1").starts_with("Fixed") and desk.counted() == "B1 130 1 -"
}

test "a correction that came late doesn't go to another report when it's tried again" {
  var desk = Desk()
  _ = desk.send("sh b1 100 10")
  _ = desk.send("sh b2 130 10")
  expect desk.send("fix place b2", sent_at: desk.now - 30s).contains("the report's number")
  expect desk.send("fix place b2").starts_with("Not changed")
  expect desk.send("fix 1 place b2").starts_with("Fixed #1") and desk.counted() == "B2 130 10 -"
}

test "the sender of a late answer isn't told to send it again, to another question" {
  var desk = Desk()
  _ = desk.send("sh b1 120")
  _ = desk.send("sh b2 50")
  expect desk.send("30", sent_at: desk.now - 30s).contains("send the whole report")
  expect desk.send("5").starts_with("OK") and desk.counted() == "B2 50 5 -"
}

test "a late message doesn't hide that an answer was resent" {
  var desk = Desk()
  _ = desk.send("sh b2")
  _ = desk.send("20")
  _ = desk.send("huh", sent_at: desk.now - 1h)
  expect desk.send("20").contains("Missing children")
}

test "a wrong clock doesn't keep later reports from counting" {
  var desk = Desk()
  _ = desk.send("sh b1 100 10", sent_at: desk.now + 9000h)
  _ = desk.send("sh b1 120 10", from: "018")
  expect desk.counted() == "B1 120 10 -"
  desk.now -= 1h
  expect desk.send("sh b1 130 10", from: "018").starts_with("OK #2 ")
    and desk.counted() == "B1 130 10 -"
}

test "a time is believed for 365 days, and no longer" {
  var desk = Desk()
  _ = desk.send("sh b1 100 10", from: "018")
  arrival = desk.now + 1m
  (age, counted) = each((8760h, "B1 100 10 -"), (8760h + 1ms, "B1 120 10 -"))
  _ = desk.send("sh b1 120 10", sent_at: arrival - age)
  expect desk.counted() == counted
}
