// What a FIX changes, and which report it's for.
import ../desks { Desk, menu }
import ../samples { show }
import ../totals

test "a correction changes only the fields that it names" {
  var desk = Desk()
  _ = desk.send("sh b2 120 30 yes")
  (text, reply) = each(
    ("FIX people 130", "Fixed #1"),
    ("fix #1 p130", "Fixed #1"),
    ("সংশোধন লোক ১৩০", "সংশোধন হয়েছে #১"),
  )
  expect desk.send(text).starts_with(reply)
  expect desk.counted() == "B2 130 30 yes" and desk.state.reports.size() == 1
}

test "a correction has to pass the checks, and can be mended too" {
  var desk = Desk()
  _ = desk.send("sh b2 120 30")
  expect desk.send("fix c 130").contains("Need children <= people")
    and desk.counted() == "B2 120 30 -"
  expect desk.send("fix p 200").starts_with("Fixed #1") and desk.counted() == "B2 200 130 -"
}

test "a correction needs labels" {
  var desk = Desk()
  _ = desk.send("sh b2 120 30")
  expect desk.send(each("fix", "fix 130", "fix kukri p 130", "fix peple 130"))
    .starts_with("Not changed")
  expect desk.send("fix c 1").starts_with("Fixed") and desk.counted() == "B2 120 1 -"
}

test "a label can't follow its value in a FIX, even one that answers a question" {
  var desk = Desk()
  _ = desk.send(each("sh b2 120 30", "sh b2 120"))
  expect desk.send(each("fix no water", "fix 1 60 people", "fix 60 people"))
    .starts_with("Not changed")
}

test "a correction that takes several questions changes only what was named" {
  var desk = Desk()
  _ = desk.send("sh b1 100 10 no")
  _ = desk.send("sh b1 120 30 yes")
  for text in ["fix place rakpur p 6000", "2", "huh", "20", "c 15"] {
    expect not desk.send(text).starts_with("Fixed") and desk.counted() == "B1 120 30 yes"
  }

  expect desk.send("2").starts_with("Fixed #2") and desk.counted() == "B1 100 10 no; B4 20 15 yes"
}

test "nobody can correct another phone's report" {
  var desk = Desk()
  _ = desk.send("sh b1 100 10")
  expect desk.send(each("fix p 55", "fix 1 p 55"), from: "018").starts_with("Not changed")
  expect desk.counted() == "B1 100 10 -"
}

test "a corrected report doesn't displace a newer one" {
  var desk = Desk()
  _ = desk.send("sh b1 100 10")
  _ = desk.send("sh b1 150 10", from: "018")
  expect desk.send("fix p 110").starts_with("Fixed #1, but a newer report counts:")
  expect desk.counted() == "B1 150 10 -"
}

test "correcting the shelter moves the report, and the one that it hid counts again" {
  var desk = Desk()
  _ = desk.send("sh b1 100 10", from: "018")
  _ = desk.send("sh b1 50 5")
  expect desk.send("fix place rakpur").starts_with(menu)
  expect desk.send("1").starts_with("Fixed #1") and desk.counted() == "B1 100 10 -; B3 50 5 -"
}

test "moving a report asks about the sender's others for the same shelter" {
  var desk = Desk()
  _ = desk.send("sh b1 120 30")
  _ = desk.send("sh b1 125 30")
  expect desk.send("fix place b2")
    .starts_with("Were your other reports for Char Kukri (B1) also for the wrong shelter?")
  expect desk.counted() == "B1 125 30 -"

  (answer, counted) = each(("1", "B2 125 30 -"), ("2", "B1 120 30 -; B2 125 30 -"))
  expect desk.send(answer).starts_with("Fixed #2") and desk.counted() == counted
}

test "reports on different forms have nothing to do with each other" {
  var desk = Desk()
  desk.add_form("sick")
  _ = desk.send("sh b1 120 30")
  expect desk.send("sick b1 120 30").starts_with("OK #2 SICK")
  expect desk.send("fix place b2 p 5").starts_with("Fixed #2") and desk.counted() == "B1 120 30 -"
}

test "a correction is for the sender's last message, unless it has a number" {
  var desk = Desk()
  _ = desk.send("sh b1 100 10")
  _ = desk.send("sh b1 20 30")
  expect desk.send("fix p 200").starts_with("OK #2")
  expect desk.send("fix 1 peple 110").starts_with("Not changed")
  expect desk.send("fix people 110").starts_with("Fixed #1")
  expect show(desk.state.form("shelter"), desk.state.report("017", 1).values) == "B1 110 10 -"
  expect desk.counted() == "B1 200 30 -"
}

test "after a refused FIX, a phone with several reports for one shelter has to give the number" {
  var desk = Desk()
  _ = desk.send("sh b1 100 10")
  _ = desk.send("sh b1 50 5")
  _ = if each(false, true) {
    desk.send("fix p 110", sent_at: desk.now - 30s)
  } else {
    desk.send("fix 1")
  }

  expect desk.send("fix p 110").contains("the report's number") and desk.counted() == "B1 50 5 -"
}

test "a correction of a message that wasn't understood leaves the report before alone" {
  var desk = Desk()
  _ = desk.send("sh b1 100 10")
  _ = desk.send(each("shltr b2 50 5", "sh dhaka 50 5", "sh rakpur 50 5"))
  expect desk.send("fix people 55").starts_with("Not ") and desk.counted() == "B1 100 10 -"
}

test "a correction that wasn't understood doesn't go to another report when it's tried again" {
  var desk = Desk()
  _ = desk.send("sh b1 100 10")
  _ = desk.send("sh b2 50 5")
  expect desk.send(each("fix kukri people 110", "fix 1")).contains("the report's number")
  expect desk.send("fix people 110").starts_with("Not changed")
  expect desk.counted() == "B1 100 10 -; B2 50 5 -"
}

// They all mean the same, and only the first can be read.
fn ways_to_fix(number: Int) -> List<Text> {
  [
    "fix {number} people 77",
    "fix {number} peple 77",
    "fix {number} 77",
    "fix {number}",
    "fix b{number} people 77",
    "fix people 77 #{number}",
    "fx {number} people 77",
  ]
}

test "after any refusal, a FIX without a number changes the report that was meant, or none" {
  var desk = Desk()
  (meant, way, is_late) = (each(1..=3), each(0..ways_to_fix(1).size), each(false, true))
  for number in 1..=3 { _ = desk.send("sh b{number} {number}0 1") }
  _ = desk.send("fix {each(1..=3)} children 2")
  text = ways_to_fix(meant)[way]

  // A FIX may also be overtaken by a report that leaves a question open.
  if is_late and text.starts_with("fix") and each(false, true) { _ = desk.send("sh b4 people 40") }
  _ = if is_late { desk.send(text, sent_at: desk.now - 30s) } else { desk.send(text) }
  for next in ["fix people 77", "1"] { _ = desk.send(next) }

  for report in desk.state.reports.all().values() {
    expect report.shelter == "B{meant}" or totals.sum([report], "people") != 77
  }

  expect desk.send(ways_to_fix(meant)[0]).starts_with("Fixed #{meant}")
}

test "a phone with several shelters is asked for the number, whatever was wrong with its FIX" {
  var desk = Desk()
  desk.add_form("sick")
  _ = desk.send("sh b1 100 10")
  _ = desk.send(each("sh b2 50 5", "sick b2 50 5"))
  reports = desk.state.reports.all().to_list()
  for text in [each("fix p 55", "fix peple 55", "fix 2 peple 55", "fix place b1"), "fix p 55"] {
    expect desk.send(text) == "Not changed. Send FIX, the report's number, a label and its value."
  }

  expect desk.state.reports.all().to_list() == reports
}

test "a phone keeps the short FIX while its reports are for one shelter, on any form" {
  var desk = Desk()
  desk.add_form("sick")
  _ = desk.send("sh b3 9 1", from: "018")
  _ = desk.send("sh b1 100 10")
  _ = desk.send("sick b2 50 5")
  expect desk.send("fix 2 place b1").starts_with("Fixed #2")
  expect desk.send("fix p 55").starts_with("Fixed #2")
}

test "a FIX without a number goes on with a question, even from a phone with several shelters" {
  var desk = Desk()
  _ = desk.send("sh b1 100 10")
  _ = desk.send("sh b2 50 5")
  expect desk.send("fix 1 c 150").contains("Need children <= people")
  expect desk.send("fix p 200").starts_with("Fixed #1")

  question = desk.send("sh rakpur 7 1")
  expect desk.send("fix p 8") == question and desk.counted() == "B1 200 150 -; B2 50 5 -"
}
