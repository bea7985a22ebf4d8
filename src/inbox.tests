// Whole exchanges with volunteers, without the server around them.
import sim
import ./desks { Desk, menu }
import ./forms { Field, Label, Option }
import ./plain_reader { Noted, Sent, WithNote }
import ./samples {
  confusing_form, confusing_phrases, confusing_shelters, many_numbers_form, show, with_note,
}
import ./shelters { Shelter }
import ./totals
import ./values { Value, Values }
import ./words { Word }

test "a report is saved and read back" {
  var desk = Desk()
  expect desk.send("SH,,kukrii ১২০;30 y")
    == "OK #1 SHELTER Char Kukri (B1), people 120, children 30, water yes"
  expect desk.send("shelter c5 p9 b2") == "OK #2 SHELTER Monpura (B2), people 9, children 5"
  expect desk.send("shelter b2 7 1", from: "018").starts_with("OK #1")
}

test "a message that can't be saved is told why" {
  var desk = Desk()
  expect desk.send(each("", "hello")) == "Not saved. Begin with a keyword: SHELTER"
  expect desk.send("sh dhaka 1 1")
    == `Not saved: no shelter like "dhaka". Send it again with its code.`
  expect desk.send("sh b1 1 kids 1")
    == `Not saved: didn't expect "kids". Send it again with labels.`
  expect desk.state.reports.size() == 0 and desk.state.messages.size() == 3
}

test "a report that's incomplete, wrong or ambiguous isn't saved" {
  var desk = Desk()
  expect desk.send(each("sh b1 120", "sh b1 5001 1", "sh b1 10 11", "sh rakpur 10 1"))
    .starts_with("Not saved")
  expect desk.state.reports.size() == 0
}

test "a reply that's too long is worded more briefly, and never cut" {
  var desk = Desk()
  desk.limit = 70
  for size in [30, 60] {
    desk.state.shelters.put("L{size}", Shelter("L{size}", "a".repeat(size), []))
  }

  expect desk.send("sh L30 1200 300") == "OK #1 {"a".repeat(30)} (L30), 1200, 300, -"
  expect desk.send("sh L60 1300 300") == "OK #2 L60, 1300, 300, -"
  expect desk.send("sh {"z".repeat(90)}")
    == "Not saved: unknown shelter. Send it again with its code."
}

test "what's missing is asked for, one field at a time" {
  var desk = Desk()
  expect desk.send("sh") == "Not saved yet: SHELTER. Missing place. Reply: place (name or code)"
  expect desk.send("manpura")
    == "Not saved yet: SHELTER Monpura (B2). Missing people. Reply: people (0 to 5000)"
  expect desk.send("১২০").contains("Missing children") and desk.counted() == ""
  expect desk.send("c 30").starts_with("OK #1") and desk.counted() == "B2 120 30 -"
}

test "a wrong number is asked about, and the rest is kept" {
  var desk = Desk()
  expect desk.send("sh b2 12000 300 no").ends_with("Wrong people. Reply: people (0 to 5000)")
  expect desk.send("120").contains("people 120, children 300, water no. Need children <= people.")

  // A bare number could be for either side of the check.
  expect desk.send("30").contains("Need children <= people") and desk.counted() == ""
  expect desk.send("children 30").starts_with("OK") and desk.counted() == "B2 120 30 no"
}

test "an answer's label may follow its value, once the shelter is known" {
  var desk = Desk()
  _ = desk.send("sh")
  expect desk.send("120 people")
    == "Not saved yet: SHELTER. Missing place. Reply: place (name or code)"
  expect desk.send("monpura 120 people").contains("Missing children")
  expect desk.send("no water 30c").starts_with("OK") and desk.counted() == "B2 120 30 no"
}

test "a label can't follow its value in a FIX, even one that answers a question" {
  var desk = Desk()
  _ = desk.send(each("sh b2 120 30", "sh b2 120"))
  expect desk.send(each("fix no water", "fix 1 60 people", "fix 60 people"))
    .starts_with("Not changed")
}

test "a unit may follow its number in a report, an answer or a correction" {
  var desk = Desk()
  expect desk.send("sh b2 120 jon").contains("Missing children")
  expect desk.send("৩০ জন").starts_with("জমা হয়েছে #১")
  expect desk.send("fix people 130 JON").starts_with("Fixed") and desk.counted() == "B2 130 30 -"
}

test "a resent answer isn't taken for the answer to the next question" {
  var desk = Desk()
  _ = desk.send("sh b2")
  for _ in 0..3 { expect desk.send("20").contains("Missing children") }
  expect desk.send("children 20").starts_with("OK") and desk.counted() == "B2 20 20 -"
}

test "a question is for one phone, and its next report ends it" {
  var desk = Desk()
  _ = desk.send("sh b2 120")
  expect desk.send("30", from: "018").starts_with("Not saved. Begin")
  expect desk.send("what?").contains("Missing children")
  _ = desk.send("sh dhaka 50")
  expect desk.send("30").starts_with("Not saved. Begin") and desk.counted() == ""
}

test "a name that's as close to two shelters is asked about" {
  var desk = Desk()
  expect desk.send("sh rakpur 120 30") == "{menu}\n1) Rampur (B3)\n2) Rajpur (B4)"
  expect desk.send(each("0", "3", "yes", "1 2", "sh rakpur 120 30")).ends_with("2) Rajpur (B4)")
  expect desk.counted() == ""
  expect desk.send("২").starts_with("OK") and desk.counted() == "B4 120 30 -"
}

test "two shelters with one name are told apart by their codes" {
  var desk = Desk()
  desk.state.shelters.put("K9", Shelter("K9", "Monpura", []))
  expect desk.send("sh monpura 9 1") == "{menu}\n1) Monpura (B2)\n2) Monpura (K9)"
}

test "a number that may belong to the name is asked about" {
  var desk = Desk()
  expect desk.send("sh hatiya 2 1")
    == "{menu}\n1) Hatiya (H1), people 2, children 1\n2) Hatiya 2 (H2), people 1, children -"

  // Here one reading fails the check, so they aren't equally good.
  expect desk.send("sh hatiya 2 50").contains("Hatiya 2 (H2), people 50. Missing children")
}

test "a decimal isn't quietly read as two numbers" {
  var desk = Desk()
  expect desk.send("sh b2 12.5") == "{menu}\n1) SHELTER Monpura (B2), people 12, children 5"
  expect desk.counted() == ""
  expect desk.send("1").starts_with("OK") and desk.counted() == "B2 12 5 -"
}

test "6,000 people aren't saved as 6 because the form stops at 5000" {
  var desk = Desk()
  expect desk.send("sh b2 6,000").contains("people 6000. Wrong people") and desk.counted() == ""
}

type Thousands = Int where 1 <= it <= 999
type Rest = Int where 0 <= it <= 99

// Nobody writes a count of its own as 000 or 050, so the comma before it may well group digits.
test "whatever a field's limit, a round number with a comma is saved whole or not at all" (
  thousands: Thousands,
  rest: Rest,
) {
  var desk = Desk()
  fields: List<Field> = [
    Field { name: "place", kind: :shelter },
    Field { name: "people", kind: :number, max: each(500, 5000, 99_999) },
    Field { name: "children", kind: :number, is_required: false },
  ]
  desk.redefine(fields)

  people = thousands * 1000 + rest
  written = each(people.with_commas(), "{people.with_commas()} 7")
  expect desk.send("sh b1 {written}").contains("{people}")
  expect desk.counted() == "" or desk.counted().starts_with("B1 {people} ")
}

// Writes the last three digits as one group, and those before them in groups of `size`.
fn grouped(digits: Str, size: Int) -> Text {
  var written = ""
  for at, digit in digits.bytes {
    left = digits.size - at
    if at > 0 and left >= 3 and (left - 3) % size == 0 { written += "," }
    written.push_char(Char(digit))
  }

  written
}

type ManyThousands = Int where 1 <= it <= 999_999_999_999

test "a round number that's too large is asked about whole, in lakhs or in thousands" (
  thousands: ManyThousands,
  rest: Rest,
) {
  var desk = Desk()
  max = each(500, 99_999, 999_999_999)
  others = "vwxyz".char_list().map(c => Field { name: "{c}", kind: :number, is_required: false })
  fields: List<Field> = [
    Field { name: "place", kind: :shelter },
    Field { name: "taka", kind: :number, max },
  ]
  desk.redefine(fields + others)

  // Each of these has one digit fewer, down to a number that the field allows.
  var lead = Int(thousands)
  while lead > 0 and lead * 1000 + rest > max {
    written = grouped("{lead * 1000 + rest}", sim.one_of([2, 3]))
    for text in [written, "taka {written}", "{written} taka", "{written} 7"] {
      expect desk.send("sh b1 {text}").contains("Wrong taka") and desk.counted() == ""
      expect desk.meanings() is [only] and only.size == if text.ends_with(" 7") { 3 } else { 2 }
    }

    lead /= 10
  }
}

test "a message that's rewritten with a comma for its point is read afresh" {
  var desk = Desk()
  expect desk.send("sh b2 1.200").starts_with(menu)
  expect desk.send("sh b2 1,200").contains("people 1200. Missing children")
}

test "a report means the same after a question about its words with other separators" {
  gaps = [" ", ",", ", ", ".", " -", "-"]
  var fresh = Desk(), desk = Desk()
  shelter = each("b2", "rakpur")
  _ = desk.send("sh {shelter} 1{each(gaps)}200")

  text = "sh {shelter} 1{each(gaps)}200"
  expect desk.send(text).starts_with(menu) == fresh.send(text).starts_with(menu)
  expect desk.meanings() == fresh.meanings()
}

test "an answer of -5 or .5 isn't quietly read as 5" {
  var desk = Desk()
  _ = desk.send("sh b2 12")
  expect desk.send(each("-5", ".5")) == "{menu}\n1) SHELTER Monpura (B2), people 12, children 5"
  expect desk.counted() == ""
}

test "no report, answer or correction saves a signed or fractional number without a question" {
  var desk = Desk()
  _ = desk.send("sh b1 20 1")
  _ = desk.send("sh b2 12")
  gap = each(" ", "\n", ",", ";", "/", "=", " (", "।")
  opening = each("", gap, "c{gap}", "sh b3 30{gap}", "fix 1 c{gap}")
  mark = each("-", "+", "\u{2212}", "\u{2013}", "\u{2014}", ".", "-.")
  expect desk.send("{opening}{mark}৫").starts_with(menu) and desk.counted() == "B1 20 1 -"
}

test "an answer to one question can't pick from the next" {
  var desk = Desk()
  _ = desk.send("sh rakpur 120 30")
  expect desk.send("sh hatiya 2 1").contains("3) Hatiya (H1)")
  expect desk.send("1").contains("3) Hatiya (H1)") and desk.counted() == ""
}

test "a message that's both an answer and a report is asked about" {
  var desk = Desk()
  desk.state.shelters.put("S1", Shelter("S1", "Shelter Monpura", []))
  _ = desk.send("sh p 120 c 30")
  expect desk.send("shelter monpura").starts_with(menu) and desk.counted() == ""
}

test "choices that don't all fit aren't offered" {
  var desk = Desk()
  desk.limit = 70
  for n in 1..=12 {
    desk.state.shelters.put("S{n}", Shelter("S{n}", "School", []))
  }

  expect desk.send("sh school 9 1").starts_with("Not saved: unclear")
  expect desk.send("1").starts_with("Not saved") and desk.counted() == ""
}

test "a correction changes only the fields that it names" {
  var desk = Desk()
  _ = desk.send("sh b2 120 30 yes")
  (text, reply) = each(
    ("FIX people 130", "Fixed #1"),
    ("fix #1 p130", "Fixed #1"),
    ("সংশোধন লোক ১৩০", "সংশোধন হয়েছে #১"),
  )
  expect desk.send(text).starts_with(reply)
  expect desk.counted() == "B2 130 30 yes" and desk.state.reports.size() == 1
}

test "a correction has to pass the checks, and can be mended too" {
  var desk = Desk()
  _ = desk.send("sh b2 120 30")
  expect desk.send("fix c 130").contains("Need children <= people")
    and desk.counted() == "B2 120 30 -"
  expect desk.send("fix p 200").starts_with("Fixed #1") and desk.counted() == "B2 200 130 -"
}

test "a correction needs labels" {
  var desk = Desk()
  _ = desk.send("sh b2 120 30")
  expect desk.send(each("fix", "fix 130", "fix kukri p 130", "fix peple 130"))
    .starts_with("Not changed")
  expect desk.send("fix c 1").starts_with("Fixed") and desk.counted() == "B2 120 1 -"
}

test "a correction is for the sender's last message, unless it has a number" {
  var desk = Desk()
  _ = desk.send("sh b1 100 10")
  _ = desk.send("sh b1 20 30")
  expect desk.send("fix p 200").starts_with("OK #2")
  expect desk.send("fix 1 peple 110").starts_with("Not changed")
  expect desk.send("fix people 110").starts_with("Fixed #1")
  expect show(desk.state.form("shelter"), desk.state.report("017", 1).values) == "B1 110 10 -"
  expect desk.counted() == "B1 200 30 -"
}

test "after a refused FIX, a phone with several reports for one shelter has to give the number" {
  var desk = Desk()
  _ = desk.send("sh b1 100 10")
  _ = desk.send("sh b1 50 5")
  _ = if each(false, true) {
    desk.send("fix p 110", sent_at: desk.now - 30s)
  } else {
    desk.send("fix 1")
  }

  expect desk.send("fix p 110").contains("the report's number") and desk.counted() == "B1 50 5 -"
}

test "a correction of a message that wasn't understood leaves the report before alone" {
  var desk = Desk()
  _ = desk.send("sh b1 100 10")
  _ = desk.send(each("shltr b2 50 5", "sh dhaka 50 5", "sh rakpur 50 5"))
  expect desk.send("fix people 55").starts_with("Not ") and desk.counted() == "B1 100 10 -"
}

test "a correction that wasn't understood doesn't go to another report when it's tried again" {
  var desk = Desk()
  _ = desk.send("sh b1 100 10")
  _ = desk.send("sh b2 50 5")
  expect desk.send(each("fix kukri people 110", "fix 1")).contains("the report's number")
  expect desk.send("fix people 110").starts_with("Not changed")
  expect desk.counted() == "B1 100 10 -; B2 50 5 -"
}

test "a correction that came late doesn't go to another report when it's tried again" {
  var desk = Desk()
  _ = desk.send("sh b1 100 10")
  _ = desk.send("sh b2 130 10")
  expect desk.send("fix place b2", sent_at: desk.now - 30s).contains("the report's number")
  expect desk.send("fix place b2").starts_with("Not changed")
  expect desk.send("fix 1 place b2").starts_with("Fixed #1") and desk.counted() == "B2 130 10 -"
}

test "the sender of a late answer isn't told to send it again, to another question" {
  var desk = Desk()
  _ = desk.send("sh b1 120")
  _ = desk.send("sh b2 50")
  expect desk.send("30", sent_at: desk.now - 30s).contains("send the whole report")
  expect desk.send("5").starts_with("OK") and desk.counted() == "B2 50 5 -"
}

// They all mean the same, and only the first can be read.
fn ways_to_fix(number: Int) -> List<Text> {
  [
    "fix {number} people 77",
    "fix {number} peple 77",
    "fix {number} 77",
    "fix {number}",
    "fix b{number} people 77",
    "fix people 77 #{number}",
    "fx {number} people 77",
  ]
}

test "after any refusal, a FIX without a number changes the report that was meant, or none" {
  var desk = Desk()
  (meant, way, is_late) = (each(1..=3), each(0..ways_to_fix(1).size), each(false, true))
  for number in 1..=3 { _ = desk.send("sh b{number} {number}0 1") }
  _ = desk.send("fix {each(1..=3)} children 2")
  text = ways_to_fix(meant)[way]

  // A FIX may also be overtaken by a report that leaves a question open.
  if is_late and text.starts_with("fix") and each(false, true) { _ = desk.send("sh b4 people 40") }
  _ = if is_late { desk.send(text, sent_at: desk.now - 30s) } else { desk.send(text) }
  for next in ["fix people 77", "1"] { _ = desk.send(next) }

  for report in desk.state.reports.all().values() {
    expect report.shelter == "B{meant}" or totals.sum([report], "people") != 77
  }

  expect desk.send(ways_to_fix(meant)[0]).starts_with("Fixed #{meant}")
}

test "a phone with several shelters is asked for the number, whatever was wrong with its FIX" {
  var desk = Desk()
  desk.add_form("sick")
  _ = desk.send("sh b1 100 10")
  _ = desk.send(each("sh b2 50 5", "sick b2 50 5"))
  reports = desk.state.reports.all().to_list()
  for text in [each("fix p 55", "fix peple 55", "fix 2 peple 55", "fix place b1"), "fix p 55"] {
    expect desk.send(text) == "Not changed. Send FIX, the report's number, a label and its value."
  }

  expect desk.state.reports.all().to_list() == reports
}

test "a phone keeps the short FIX while its reports are for one shelter, on any form" {
  var desk = Desk()
  desk.add_form("sick")
  _ = desk.send("sh b3 9 1", from: "018")
  _ = desk.send("sh b1 100 10")
  _ = desk.send("sick b2 50 5")
  expect desk.send("fix 2 place b1").starts_with("Fixed #2")
  expect desk.send("fix p 55").starts_with("Fixed #2")
}

test "a FIX without a number goes on with a question, even from a phone with several shelters" {
  var desk = Desk()
  _ = desk.send("sh b1 100 10")
  _ = desk.send("sh b2 50 5")
  expect desk.send("fix 1 c 150").contains("Need children <= people")
  expect desk.send("fix p 200").starts_with("Fixed #1")

  question = desk.send("sh rakpur 7 1")
  expect desk.send("fix p 8") == question and desk.counted() == "B1 200 150 -; B2 50 5 -"
}

test "nobody can correct another phone's report" {
  var desk = Desk()
  _ = desk.send("sh b1 100 10")
  expect desk.send(each("fix p 55", "fix 1 p 55"), from: "018").starts_with("Not changed")
  expect desk.counted() == "B1 100 10 -"
}

test "a corrected report doesn't displace a newer one" {
  var desk = Desk()
  _ = desk.send("sh b1 100 10")
  _ = desk.send("sh b1 150 10", from: "018")
  expect desk.send("fix p 110").starts_with("Fixed #1, but a newer report counts:")
  expect desk.counted() == "B1 150 10 -"
}

test "correcting the shelter moves the report, and the one that it hid counts again" {
  var desk = Desk()
  _ = desk.send("sh b1 100 10", from: "018")
  _ = desk.send("sh b1 50 5")
  expect desk.send("fix place rakpur").starts_with(menu)
  expect desk.send("1").starts_with("Fixed #1") and desk.counted() == "B1 100 10 -; B3 50 5 -"
}

test "a resent report is the same report" {
  var desk = Desk()
  _ = desk.send("sh b1 120 30")
  expect desk.send(each("sh b1 120 30", "shelter kukri c৩০ p১২০")).starts_with("Already have #1")
  _ = desk.send("fix place b2")
  expect desk.counted() == "B2 120 30 -"
}

test "going back to earlier numbers isn't a resend" {
  var desk = Desk()
  for people in [120, 130, 120] { expect desk.send("sh b1 {people} 30").starts_with("OK") }
  expect desk.counted() == "B1 120 30 -"
}

test "going back to earlier numbers is asked about if that would displace another phone's" {
  var desk = Desk()
  for people in [120, 130] { _ = desk.send("sh b1 {people} 30") }
  _ = desk.send("sh b1 500 50", from: "018")
  expect desk.send("sh b1 120 30").starts_with("Is this a resend of #1")

  reports = desk.state.reports.all().to_list()
  expect desk.send("1").starts_with("Already have #1, but a newer report counts")
  expect desk.state.reports.all().to_list() == reports
}

test "a resend needs no question if the other phone said the same" {
  var desk = Desk()
  for from in ["017", "018"] { _ = desk.send("sh b1 120 30", from) }
  expect desk.send("sh b1 120 30").starts_with("Already have #1 SHELTER")
}

test "a resent answer is confirmed again" {
  var desk = Desk()
  _ = desk.send("sh rakpur 120 30")
  expect desk.send("1").starts_with("OK #1") and desk.send("1").starts_with("Already have #1")
}

test "a report that's resent after its correction is asked about" {
  var desk = Desk()
  _ = desk.send("sh b1 120 30")
  _ = desk.send("fix place b2 p 130")
  expect desk.send("sh b1 120 30")
    == "Is this a resend of #1, which is now SHELTER Monpura (B2), people 130, children 30? Reply 1 for yes, 2 for no."
  expect desk.counted() == "B2 130 30 -"

  (answer, counted) = each(("1", "B2 130 30 -"), ("2", "B1 120 30 -; B2 130 30 -"))
  _ = desk.send(answer)
  expect desk.counted() == counted
}

test "the same numbers for another shelter are asked about, unless they're all 0" {
  var desk = Desk()
  _ = desk.send("sh b1 120 30")
  expect desk.send("sh b2 120 30")
    == "#1 has the same numbers for Char Kukri (B1). Was that the wrong shelter? Reply 1 for yes, 2 for no."

  (answer, counted) = each(("1", "B2 120 30 -"), ("2", "B1 120 30 -; B2 120 30 -"))
  _ = desk.send(answer)
  expect desk.counted() == counted
  for code in ["b3", "b4"] { expect desk.send("sh {code} 0 0").starts_with("OK") }
}

test "moving a report asks about the sender's others for the same shelter" {
  var desk = Desk()
  _ = desk.send("sh b1 120 30")
  _ = desk.send("sh b1 125 30")
  expect desk.send("fix place b2")
    .starts_with("Were your other reports for Char Kukri (B1) also for the wrong shelter?")
  expect desk.counted() == "B1 125 30 -"

  (answer, counted) = each(("1", "B2 125 30 -"), ("2", "B1 120 30 -; B2 125 30 -"))
  expect desk.send(answer).starts_with("Fixed #2") and desk.counted() == counted
}

type Place = b1 | b2 | b3
type People = Int where 1 <= it <= 3

type Step =
  | update(People)  // a whole report, under the name that the last confirmation had
  | restate(Place)  // the numbers of the last confirmation, under another name
  | fix_people(People)
  | fix_place(Place)
  | resend(u8)  // any earlier message but an answer

// The volunteer is at one shelter throughout, so the true answer to every question is yes.
test "however one shelter's report is resent or corrected, its people are counted once" (
  steps: List<Step>,
) {
  var desk = Desk(), sent: List<Text> = ["sh b1 1 0"]
  _ = desk.send(sent[0])
  for step in steps {
    [current] = totals.counted(desk.state, "shelter", since: none) else panic("not counted once")
    text = match step {
      :update(people) => "sh {current.shelter} {people} 0"
      :restate(place) => "sh {place.name} {totals.sum([current], "people")} 0"
      :fix_people(people) => "fix people {people}"
      :fix_place(place) => "fix place {place.name}"
      :resend(which) => sent[which % sent.size]
    }

    sent.push(text)
    var reply = desk.send(text)
    while desk.state.conversations.get("017")?.focus is some(:choices(choices)) {
      reply = desk.send("{choices.first}")
    }

    expect not reply.starts_with("Not")
    expect totals.counted(desk.state, "shelter", since: none).size == 1
  }
}

test "a report that comes late doesn't displace a newer one" {
  var desk = Desk()
  _ = desk.send("sh b1 150 10")
  expect desk.send("sh b1 100 10", sent_at: desk.now - 1h)
    .starts_with("OK #2, but a newer report counts")
  expect desk.send("fix p 160").starts_with("Not changed") and desk.counted() == "B1 150 10 -"
  expect desk.send("fix 1 p 160").starts_with("Fixed #1 ") and desk.counted() == "B1 160 10 -"
}

test "a correction that comes late changes nothing" {
  var desk = Desk()
  _ = desk.send("sh b1 100 10")
  _ = desk.send("fix p 130")
  expect desk.send("fix p 120", sent_at: desk.now - 30s).starts_with("A message came late")
  expect desk.send("fix c 1").starts_with("Fixed") and desk.counted() == "B1 130 1 -"
}

test "a report that comes after its own correction is asked about" {
  var desk = Desk()
  _ = desk.send("sh b2 100 10")
  expect desk.send("sh b1 100 10", sent_at: desk.now - 1m).starts_with("Is this a resend of #1")
  expect desk.send("1").starts_with("Already have") and desk.counted() == "B2 100 10 -"
}

test "a report that a correction of its shelter overtook is asked about" {
  var desk = Desk()
  _ = desk.send("sh b1 100 10")
  _ = desk.send("fix place b2")
  expect desk.send("sh b1 120 10", sent_at: desk.now - 30s)
    == "{menu}\n1) Monpura (B2)\n2) Char Kukri (B1)"
  expect desk.counted() == "B2 100 10 -"

  (answer, counted) = each(("1", "B2 120 10 -"), ("2", "B1 120 10 -; B2 100 10 -"))
  expect desk.send(answer).starts_with("OK #2") and desk.counted() == counted
}

test "a late report is still asked which shelter it's for after another question" {
  var desk = Desk()
  _ = desk.send("sh b3 100 10")
  _ = desk.send("fix p 110")
  _ = desk.send("fix place b2")
  (text, answer) = each(("sh b3 120", "10"), ("sh rakpur 120 10", "1"), ("sh b3 100 10", "2"))
  _ = desk.send(text, sent_at: desk.now - 30s)
  expect desk.send(answer).contains(") Monpura (B2)\n") and desk.counted() == "B2 110 10 -"
}

test "a second copy of a late report doesn't undo what has been put right since" {
  var desk = Desk()
  _ = desk.send("sh b1 100 10")
  _ = desk.send("fix place b2")
  sent_at = desk.now - 30s
  _ = desk.send("sh b1 120 10", sent_at: sent_at)
  _ = desk.send("1")
  _ = desk.send(each("hello", "fix 2 p 125"))
  expect desk.send("sh b1 120 10", sent_at: sent_at).starts_with("Is this a resend of #2")
}

test "a second copy of a renamed report is known even if the first was said to be no resend" {
  var desk = Desk()
  for text in ["sh b1 100 10", "fix p 120", "fix place b2", "fix place b1"] { _ = desk.send(text) }
  sent_at = desk.now - 30s
  expect desk.send("sh b2 100 10", sent_at: sent_at).contains("1) Char Kukri (B1)")
  expect desk.send("1").starts_with("Is this a resend of #1")
    and desk.send("4").starts_with("OK #2")
  expect desk.send("sh b2 100 10", sent_at: sent_at).starts_with("Is this a resend of #2")
}

test "a late report is asked about if another shelter's once had its numbers" {
  var desk = Desk()
  _ = desk.send("sh b2 100 10")
  _ = desk.send(each("fix p 130", "sh b2 130 10"))
  expect desk.send("sh b1 100 10", sent_at: desk.now - 1h).starts_with(menu)
  expect desk.counted() == "B2 130 10 -"
  expect desk.send("sh b3 50 5", sent_at: desk.now - 1h).starts_with("OK")
}

test "a wrong clock doesn't keep later reports from counting" {
  var desk = Desk()
  _ = desk.send("sh b1 100 10", sent_at: desk.now + 9000h)
  _ = desk.send("sh b1 120 10", from: "018")
  expect desk.counted() == "B1 120 10 -"
  desk.now -= 1h
  expect desk.send("sh b1 130 10", from: "018").starts_with("OK #2 ")
    and desk.counted() == "B1 130 10 -"
}

test "a time is believed for 365 days, and no longer" {
  var desk = Desk()
  _ = desk.send("sh b1 100 10", from: "018")
  arrival = desk.now + 1m
  (age, counted) = each((8760h, "B1 100 10 -"), (8760h + 1ms, "B1 120 10 -"))
  _ = desk.send("sh b1 120 10", sent_at: arrival - age)
  expect desk.counted() == counted
}

test "a message that's posted again gets its first reply, if that still fits" {
  var desk = Desk()
  first = Incoming { via: "modem", from: "017", id: "7", text: "sh b1 120" }
  receipt = receive(edit desk.state, first, desk.now, 160)
  _ = desk.send("30")
  expect receive(edit desk.state, first, desk.now, 160) == receipt
  expect receive(edit desk.state, first, desk.now, 70).reply == "Already received."
  expect desk.state.messages.size() == 2

  reused_id = Incoming { ..first, text: "fix p 130" }
  expect receive(edit desk.state, reused_id, desk.now, 160).outcome == :corrected
}

test "a late report's question can be answered as the one before was" {
  var desk = Desk()
  _ = desk.send("sh rakpur 9 1")
  _ = desk.send("1")
  expect desk.send("sh hatiya 2 1", sent_at: desk.now - 1h).starts_with(menu)
  expect desk.send("1").starts_with("OK #2")
}

test "a late copy of a report that has been asked about gets the same choices" {
  var desk = Desk()
  question = desk.send("sh rakpur 9 1")
  expect desk.send("sh rakpur 9 1", sent_at: desk.now - 1h) == question
  expect desk.send("4") == question and desk.counted() == ""
  expect desk.send("2").starts_with("OK #1") and desk.counted() == "B4 9 1 -"
}

test "a doubtful number is shown even if the shelter is in doubt too" {
  var desk = Desk()
  expect desk.send("sh rakpur 12.5").ends_with("2) SHELTER Rajpur (B4), people 12, children 5")
}

test "a volunteer who writes Bengali is answered in it" {
  var desk = Desk()
  expect desk.send("আশ্রয় মনপূরা ১২০")
    == "এখনও জমা হয়নি: আশ্রয় মনপুরা (B2), লোক ১২০। শিশু বাকি। লিখুন: শিশু (০ থেকে ৫০০০)"
  expect desk.send("30") == "জমা হয়েছে #১ আশ্রয় মনপুরা (B2), লোক ১২০, শিশু ৩০"
  expect desk.send("fix water no").ends_with("water no")
}

test "a shelter's name or a label may end with either full stop, whichever the volunteer types" {
  var desk = Desk()
  (defined, typed) = (each("।", "\u{9f7}"), each("", "।", "\u{9f7}"))
  fields: List<Field> = [
    Field { name: "place", kind: :shelter },
    Field { name: "লোক{defined}", kind: :number },
  ]
  desk.state.forms.put("shelter", forms.define("shelter", ["sh{defined}"], fields, []))
  desk.state.shelters.put("C1", Shelter("C1", "চর{defined}", []))
  _ = desk.send("sh{typed} চর{typed} লোক{typed} ৫")
  expect desk.counted() == "C1 5"
}

test "at the lowest limit, every question can still be answered in either language" {
  var desk = Desk()
  desk.limit = 70
  (sh, fix) = each(("sh", "fix place"), ("আশ্রয়", "সংশোধন স্থান"))
  desk.state.shelters.put("ABCDEFGHIJ", Shelter("ABCDEFGHIJ", "x".repeat(80), []))
  _ = desk.send("{sh} abcdefghij 8 1")
  _ = desk.send("{sh} abcdefghij 9 1")
  for text in [
    "{fix} b1",
    "{sh} abcdefghij 9 1",
    "{sh} b2 9 1",
    "{sh} rakpur 7 1",
    "{sh} b1 12.5",
  ] {
    expect desk.send(text).utf16_size() <= 70
    expect desk.state.conversations.get("017")?.focus is some(:choices(_))
    _ = desk.send("1")
  }
}

test "however little room there is, a question about a field gives an answer that works" {
  var desk = Desk()
  desk.limit = each(70, 160)
  label = "q".repeat(each(5, 20))
  options = "abcdefghijklmnopqrst".char_list().map(c => Option { name: "{c}".repeat(20) })
  field = each(
    Field { name: label, kind: :choice, options },
    Field { name: label, kind: :number, min: 999_999_998, max: 999_999_999 },
  )
  fields: List<Field> = [Field { name: "place", kind: :shelter }, field]
  desk.state.forms.put("shelter", forms.define("shelter", ["আশ্রয়"], fields, []))

  (keyword, lead) = each(("shelter", "Reply: "), ("আশ্রয়", "লিখুন: "))
  (_, request) = desk.send("{keyword} b1").cut_text(lead)
  [shown_label, value, ..] = words.split(request else "") else panic("it doesn't say what to reply")
  _ = desk.send("{shown_label.text} {value.text}")
  expect desk.counted() == "B1 {value.text}"
}

test "options that don't all fit are shown as far as they do" {
  var desk = Desk()
  desk.limit = 70
  options = ["boat", "cart", "helicopter", "rickshaw", "motorcycle", "ambulance"].map(
    name => Option { name }
  )
  fields: List<Field> = [
    Field { name: "place", kind: :shelter },
    Field { name: "transport", kind: :choice, options },
  ]
  desk.redefine(fields)
  expect desk.send("sh b1") == "Not saved. Reply: transport (boat/cart/helicopter/rickshaw/...)"
}

test "at the lowest limit, a question about a check still says what to reply" {
  var desk = Desk()
  desk.limit = 70
  fields = desk.state.form("shelter").fields
  (check, reply) = each(
    ("children <= people", "Not saved. Need children <= people. Reply: label, right number"),
    (
      "children + children <= people",
      "Need children+children <= people. Reply: label, right number",
    ),
    (
      "children + children + 10000 <= people + 9999",
      "Not saved: the numbers don't agree. Send it again.",
    ),
  )
  desk.redefine(fields, [check])
  expect desk.send("sh b1 10 11") == reply
  expect desk.send(each("people 30", "sh b1 30 11")).starts_with("OK")
}

test "a draft doesn't keep a field that its form has since lost" {
  var desk = Desk()
  _ = desk.send("sh b1 120")
  fields: List<Field> = [
    Field { name: "site", kind: :shelter },
    Field { name: "people", kind: :number },
  ]
  desk.state.forms.put("shelter", forms.define("shelter", [], fields, []))
  expect desk.send("30").contains("Missing site") and desk.send("b2").starts_with("OK")
  expect desk.state.report("017", 1).shelter == "B2" and desk.counted() == "B2 120"
}

fn raise_limits(edit desk: Desk) {
  fields = desk.state.form("shelter").fields
    .map(field => if field.kind == :number { Field { ..field, max: 9000 } } else { field })
  desk.redefine(fields)
}

test "an answer is for the field that was asked about, even if the form has changed since" {
  var desk = Desk()
  expect desk.send("sh b1 6000").contains("Wrong people")
  raise_limits(edit desk)
  expect desk.send("600").contains("people 600. Missing children")
}

test "a message that isn't understood doesn't save a draft that its form has come to accept" {
  var desk = Desk()
  expect desk.send("sh b1 6000 30").contains("Wrong people")
  raise_limits(edit desk)
  expect desk.send(each("60o", "cancel", "?"))
    == "{menu}\n1) SHELTER Char Kukri (B1), people 6000, children 30"
  expect desk.counted() == ""
  expect desk.send("1").starts_with("OK") and desk.counted() == "B1 6000 30 -"
}

data Setup { is_there: Bool, is_required: Bool, is_strict: Bool }

fn define_numbers(edit desk: Desk, setups: [Setup; 3], is_reversed: Bool) {
  var fields = List<Field>()
  for at, name in ["men", "women", "children"] {
    Setup { is_there, is_required, is_strict } = setups[at]
    max = if is_strict { 10 } else { 100 }
    if is_there { fields.push(Field { name, kind: :number, is_required, max }) }
  }

  if is_reversed { fields.reverse() }
  fields.push(Field { name: "place", kind: :shelter })
  desk.redefine(fields)
}

test "however a form is redefined, an answer goes to the field that the reply asked for, or to none" (
  before: [Setup; 3],
  after: [Setup; 3],
  is_reversed: Bool,
) {
  var desk = Desk()
  define_numbers(edit desk, before, is_reversed: false)
  (_, request) =
    desk.send(each("sh place b1", "sh 50 place b1", "sh 50 50 place b1")).cut_text("Reply: ")
  (asked, _) = (request else return).cut(' ')
  define_numbers(edit desk, after, is_reversed)

  receipt = desk.post(Incoming { via: "modem", from: "017", text: "7" })
  [meaning] = desk.meanings() else panic("it has one meaning")
  answered = meaning.filter((_, value) => value == :number(7)).keys()
  if desk.state.form("shelter").field(asked) is none {
    expect answered.is_empty() and receipt.outcome == :asked
  } else {
    expect answered == [asked]
  }
}

const openings: List<Text> = [
  "sh b1", "sh rakpur", "sh hatiya", "আশ্রয় মনপুরা", "sh", "fix", "fix 1", "fix place", "", "",
]

const pieces: List<Text> = ["1", "2", "৩", "200", "6000", "p", "c", "yes", "b2", "rakpur", "huh"]

// Drawn apart from the text, so that most messages make some sense.
data Post { opening: u8, pieces: [u8; 3], piece_count: u8, is_from_other: Bool, is_late: Bool }

fn Post.text(self) -> Text {
  var text = openings[@opening % openings.size]
  for piece in @pieces[..@piece_count % 4] {
    text += sim.one_of([" ", " ", ",", "."]) + pieces[piece % pieces.size]
  }

  text
}

test "whatever is sent, only sound reports are saved, and a saved one is confirmed" (
  posts: List<Post>,
) {
  var desk = Desk()
  for post in posts {
    desk.now += 1m
    from = if post.is_from_other { "018" } else { "017" }
    sent_at = if post.is_late { desk.now - 3m } else { desk.now }
    receipt = receive(
      edit desk.state,
      Incoming { via: "modem", from, text: post.text(), sent_at },
      desk.now,
      70,
    )
    expect (receipt.report is none) == (receipt.outcome is :asked | :refused)
    if receipt.report is some(number) {
      expect receipt.reply.contains(desk.state.report(from, number).shelter)
    }
  }

  for report in desk.state.reports.all().values() {
    (people, children) = (totals.sum([report], "people"), totals.sum([report], "children"))
    expect report.values.has("people")
      and report.values.has("children")
      and children <= people <= 5000
    expect report.values.get("place") == Value.shelter(report.shelter)
  }
}

test "a message with too many readings of one kind isn't taken for the other kind" {
  var desk = Desk()

  // As a report it has hundreds of readings, and as an answer it's the name of one shelter.
  text = "many monpura " + "100,".repeat(30)
  desk.state.forms.put("many", many_numbers_form())
  desk.state.shelters.put("M1", Shelter("M1", text, []))
  _ = desk.send("sh p 120 c 30")
  expect desk.send(text).starts_with("Not saved: unclear") and desk.counted() == ""
}

test "an answer with too many readings isn't taken for a report" {
  var desk = Desk(), text = "sh"
  for letter in "abcdefghij".chars { text += " {letter} 1" }

  // As a report it's for the shelter below. As an answer it begins with any of 50 called Sh.
  desk.state.forms.put("many", many_numbers_form(10))
  desk.redefine([Field { name: "place", kind: :shelter }])
  desk.state.shelters.put("M1", Shelter("M1", text[3..], []))
  for n in 1..=50 { desk.state.shelters.put("S{n}", Shelter("S{n}", "Sh", [])) }
  _ = desk.send("many")
  expect desk.send(text).starts_with("Not saved: unclear") and desk.counted() == ""
}

test "a terse answer beats a wordy report" {
  var desk = Desk()
  desk.state.shelters.put("S1", Shelter("S1", "Shelter Monpura 9 People", []))
  _ = desk.send("sh p 120 c 30")
  expect desk.send("shelter monpura 9 people").starts_with("OK") and desk.counted() == "S1 120 30 -"
}

test "too many wordy readings as a report hold up a wordy answer, but not a terse one" {
  var desk = Desk()
  text = "many monpura 1 a " + "100,".repeat(30)
  desk.state.forms.put("many", many_numbers_form())
  desk.state.shelters.put("M1", Shelter("M1", text, []))
  _ = desk.send("sh p 120 c 30")
  (rest, reply) = each(("", "OK #1"), (" no water", "Not saved: unclear"))
  expect desk.send(text + rest).starts_with(reply)
}

test "a number that leads to a question can't also answer it" {
  var desk = Desk()
  _ = desk.send("sh b1 120 1")
  _ = desk.send("sh b2 120")
  expect desk.send("1").ends_with("Reply 2 for yes, 3 for no.")
  _ = desk.send("huh")
  expect desk.send("1").ends_with("Reply 2 for yes, 3 for no.") and desk.counted() == "B1 120 1 -"
}

test "a late message doesn't hide that an answer was resent" {
  var desk = Desk()
  _ = desk.send("sh b2")
  _ = desk.send("20")
  _ = desk.send("huh", sent_at: desk.now - 1h)
  expect desk.send("20").contains("Missing children")
}

test "a report that's resent 100 corrections later is still asked about" {
  var desk = Desk()
  _ = desk.send("sh b1 120 30")
  _ = desk.send("fix place b2")
  for people in 201..300 { _ = desk.send("fix p {people}") }
  expect desk.send("sh b1 120 30").starts_with("Is this a resend of #1")
}

test "a correction that takes several questions changes only what was named" {
  var desk = Desk()
  _ = desk.send("sh b1 100 10 no")
  _ = desk.send("sh b1 120 30 yes")
  for text in ["fix place rakpur p 6000", "2", "huh", "20", "c 15"] {
    expect not desk.send(text).starts_with("Fixed") and desk.counted() == "B1 120 30 yes"
  }

  expect desk.send("2").starts_with("Fixed #2") and desk.counted() == "B1 100 10 no; B4 20 15 yes"
}

test "a form that has become stricter asks about a correction, but lets older reports move along" {
  var desk = Desk()
  _ = desk.send("sh b1 120 30")
  _ = desk.send("sh b1 125 30")
  fields = desk.state.form("shelter").fields.map(field => Field { ..field, is_required: true })
  desk.state.forms.put("shelter", forms.define("shelter", [], fields, []))
  expect desk.send("fix place b2").ends_with("Missing water. Reply: water (yes/no)")
  _ = desk.send("no")
  expect desk.send("1").starts_with("Fixed #2") and desk.counted() == "B2 125 30 no"
}

test "reports on different forms have nothing to do with each other" {
  var desk = Desk()
  desk.add_form("sick")
  _ = desk.send("sh b1 120 30")
  expect desk.send("sick b1 120 30").starts_with("OK #2 SICK")
  expect desk.send("fix place b2 p 5").starts_with("Fixed #2") and desk.counted() == "B1 120 30 -"
}

test "choices on different forms say which is which" {
  var desk = Desk()
  desk.add_form("place")
  _ = desk.send("sh p 120 c 30")
  expect desk.send("place b2")
    == "{menu}\n1) PLACE Monpura (B2)\n2) SHELTER Monpura (B2), people 120, children 30"
}

// Returns the readings that no other beats, by the rule in NOTES.md and the limits of
// `confusing_form`. Each is `given` with what the text adds.
fn best_readings(desk: Desk, given: Values, text: Str, unlabeled: [Text], sent: Sent) -> Set<Text> {
  form = desk.state.form("shelter")
  all = plain_reader.read(form, desk.state.shelters, words.split(text), unlabeled, sent)
  ranked = all.map(((added, typos)) => {
    filled = joined(given, added)
    ((typos, is_broken(filled)), show(form, filled))
  })

  best = ranked.map(each => each.0).min()
  Set.of(ranked.filter(each => each.0 == best).map(each => each.1))
}

fn joined(given: Values, added: Values) -> Values {
  var filled = copy given
  for name, value in added { filled[name] = value }
  filled
}

fn is_broken(filled: Values) -> Bool {
  (people, children) = (amount_of(filled, "people") else 5000, amount_of(filled, "children") else 0)
  people > 5000 or children > min(people, 1000)
}

fn amount_of(given: Values, name: Str) -> Int? {
  if given.get(name) is some(:number(amount)) { amount } else { none }
}

fn understood(desk: Desk, receipt: Receipt) -> Set<Text> {
  if receipt.outcome == :refused { return Set() }
  Set.of(desk.meanings().map(each => show(desk.state.form("shelter"), each)))
}

test "a report or a correction is saved only with its one best reading, and a tie offers them all" {
  set_time_limit(120s)
  var start = Desk { state: State { shelters: confusing_shelters() }, limit: 1000 }
  form = confusing_form(each(0..4))
  start.state.forms.put("shelter", form)
  is_correction = each(false, true)
  if is_correction { expect start.send("sh at r p 2 c 1 w yes").starts_with("OK") }
  (opening, given, unlabeled, sent): (Text, Values, List<Text>, Sent) = if is_correction {
    ("fix 1", start.state.report("017", 1).values, [], :fix)
  } else {
    ("sh", Values(), form.fields.map(field => "{field.name}"), :report)
  }

  var ties = 0, saves = 0
  for first in confusing_phrases {
    for second in confusing_phrases {
      var desk = copy start
      expected = best_readings(desk, given, first + second, unlabeled, sent)
      receipt = desk.post(Incoming { via: "modem", from: "017", text: opening + first + second })
      expect understood(desk, receipt) == expected
      if receipt.report is not none { saves += 1 }
      if expected.size > 1 {
        expect receipt.outcome == :asked
        ties += 1
      }
    }
  }

  expect ties > 0 and saves > 0
}

fn unbeaten(all: [WithNote], given: Values) -> List<WithNote> {
  ranked = all.map(each => {
    ((-each.noted.start, each.typos, is_broken(joined(given, each.noted.values))), each)
  })

  best = ranked.map(each => each.0).min()
  ranked.filter(each => each.0 == best).map(each => each.1)
}

// Returns the readings with a note that no other beats, and the best that give the last label to
// the value on its other side. Each has what the text adds to `given`.
fn best_notes(
  desk: Desk,
  given: Values,
  said: [Word],
  unlabeled: [Text],
  sent: Sent,
) -> List<Noted> {
  all = plain_reader.read_with_note(
    desk.state.form("shelter"),
    desk.state.shelters,
    said,
    unlabeled,
    sent,
  )
  first = unbeaten(all, given)
  turned = first
    .filter(each => not each.noted.is_labeled and each.noted.values.has("people"))
    .filter_map(each => each.last_label.map(((at, is_after)) => (at, not is_after)))
  others = all.filter(
    each => each.noted.values.has("people") and each.last_label is some(label) and turned.has(label)
  )

  var best = List<Noted>()
  for each in first + unbeaten(others, given) {
    best.push(each.noted)
    if each.or_else is some(other) { best.push(other) }
  }

  best.map(noted => Noted { ..noted, values: joined(given, noted.values) })
}

// Checks one message against the plain reader, and returns what came of it.
fn expect_plain_note(
  start: Desk,
  given: Values,
  opening: Str,
  text: Str,
  unlabeled: [Text],
  sent: Sent,
) -> Outcome {
  var desk = copy start
  (form, said) = (desk.state.form("shelter"), words.split(text))
  receipt = desk.post(Incoming { via: "modem", from: "017", text: opening + text })
  without_note = best_readings(desk, given, text, unlabeled, sent)
  if not without_note.is_empty() {
    expect understood(desk, receipt) == without_note
    return receipt.outcome
  }

  best = best_notes(desk, given, said, unlabeled, sent)
  strays =
    best.filter(noted => not noted.is_labeled and said[noted.start..].any(word => word.is_number))
  if strays.count(noted => not noted.values.has("people")) == best.size {
    // An answer that isn't understood gets its question again.
    expect if sent == :answer { desk.meanings() == [given] } else { receipt.outcome == :refused }
    return :refused
  }

  expected = Set.of(best.map(noted => {
    var all = copy noted.values
    all["note"] = :note(said[noted.start..].map(word => word.text).join(" "))
    show(form, all)
  }))

  expect understood(desk, receipt) == expected
  if expected.size > 1 or not strays.is_empty() {
    expect desk.choices("017") is not none
  } else if best[0].values.has("place")
      and best[0].values.has("people")
      and not is_broken(best[0].values) {
    expect receipt.report is not none
  }

  receipt.outcome
}

const wordy_pieces: List<Text> = [
  " rampur", " 2", " 1", ",200", " r", " p", " c", " w", " yes", " note", " help", ", help",
]

test "a message that may have a note is saved only with its one best reading, or asked about" {
  set_time_limit(120s)
  var start = Desk { state: State { shelters: confusing_shelters() }, limit: 2000 }
  shift = each(0, 1, 3)
  form = confusing_form(shift)
  start.state.forms.put("shelter", with_note(form, at: 4 - shift))
  order = form.fields.map(field => "{field.name}")
  (before, opening, lead, unlabeled, sent): (Text, Text, Text, List<Text>, Sent) = each(
    ("", "sh", " at rakpur", order, :report),
    ("", "sh", " p 2 at rampur", order, :report),
    ("sh at p1", "", "", ["people"], :answer),
    ("sh at p1 p 2", "fix 1", "", [], :fix),
  )
  _ = start.send(before)
  given = start.meanings().first() else Values()

  var outcomes = Set<Text>()
  for first in wordy_pieces {
    for second in wordy_pieces {
      for third in wordy_pieces {
        text = lead + first + second + third
        outcomes.add(expect_plain_note(start, given, opening, text, unlabeled, sent).name)
      }
    }
  }

  // No FIX as short as these needs a question.
  usual: List<Text> = if sent == :fix {
    ["corrected", "refused"]
  } else {
    ["saved", "asked", "refused"]
  }

  expect outcomes == Set.of(usual)
}
