// Reports that say what a saved one says, or once said.
import ../desks { Desk }
import ../inbox { Receipt }
import ../messages { Incoming }
import ../reports
import ../totals

test "a resent report is the same report" {
  var desk = Desk()
  _ = desk.send("sh b1 120 30")
  expect desk.send(each("sh b1 120 30", "shelter kukri c৩০ p১২০")).starts_with("Already have #1")
  _ = desk.send("fix place b2")
  expect desk.counted() == "B2 120 30 -"
}

test "going back to earlier numbers isn't a resend" {
  var desk = Desk()
  for people in [120, 130, 120] { expect desk.send("sh b1 {people} 30").starts_with("OK") }
  expect desk.counted() == "B1 120 30 -"
}

test "going back to earlier numbers is asked about if that would displace another phone's" {
  var desk = Desk()
  for people in [120, 130] { _ = desk.send("sh b1 {people} 30") }
  _ = desk.send("sh b1 500 50", from: "018")
  expect desk.send("sh b1 120 30").starts_with("Is this a resend of #1")

  reports = desk.state.reports.all().to_list()
  expect desk.send("1").starts_with("Already have #1, but a newer report counts")
  expect desk.state.reports.all().to_list() == reports
}

test "a resend needs no question if the other phone said the same" {
  var desk = Desk()
  for from in ["017", "018"] { _ = desk.send("sh b1 120 30", from) }
  expect desk.send("sh b1 120 30").starts_with("Already have #1 SHELTER")
}

test "a resent answer is confirmed again" {
  var desk = Desk()
  _ = desk.send("sh rakpur 120 30")
  expect desk.send("1").starts_with("OK #1") and desk.send("1").starts_with("Already have #1")
}

test "a report that's resent after its correction is asked about" {
  var desk = Desk()
  _ = desk.send("sh b1 120 30")
  _ = desk.send("fix place b2 p 130")
  expect desk.send("sh b1 120 30")
    == "Is this a resend of #1, which is now SHELTER Monpura (B2), people 130, children 30? Reply 1 for yes, 2 for no."
  expect desk.counted() == "B2 130 30 -"

  (answer, counted) = each(("1", "B2 130 30 -"), ("2", "B1 120 30 -; B2 130 30 -"))
  _ = desk.send(answer)
  expect desk.counted() == counted
}

test "the same numbers for another shelter are asked about, unless they're all 0" {
  var desk = Desk()
  _ = desk.send("sh b1 120 30")
  expect desk.send("sh b2 120 30")
    == "#1 has the same numbers for Char Kukri (B1). Was that the wrong shelter? Reply 1 for yes, 2 for no."

  (answer, counted) = each(("1", "B2 120 30 -"), ("2", "B1 120 30 -; B2 120 30 -"))
  _ = desk.send(answer)
  expect desk.counted() == counted
  for code in ["b3", "b4"] { expect desk.send("sh {code} 0 0").starts_with("OK") }
}

test "a report that's resent 100 corrections later is still asked about" {
  var desk = Desk()
  _ = desk.send("sh b1 120 30")
  _ = desk.send("fix place b2")
  for people in 201..300 { _ = desk.send("fix p {people}") }
  expect desk.send("sh b1 120 30").starts_with("Is this a resend of #1")
}

// A report may need its shelter picked or its children asked for, and the network may delay it.
data Visit { phone: Phone, people: People, style: Spelled, delay: Minutes, is_fixed: Bool }
type People = Int where 1 <= it <= 3
type Phone = a | b | c
type Spelled = clearly | ambiguously | incompletely
type Minutes = Int where 0 <= it <= 5

fn Visit.text(self) -> Text {
  match @style {
    :clearly => "sh rampur {@people} 0"
    :ambiguously => "sh rakpur {@people} 0"
    :incompletely => "sh rampur {@people}"
  }
}

// Nobody says that a report is new, since the first answer to "Is this a resend?" is yes.
fn Visit.send(self, edit desk: Desk) -> Receipt {
  from = @phone.name
  var receipt =
    desk.post(Incoming { via: "modem", from, text: @text(), sent_at: desk.now - 1m * @delay })
  for _ in 0..3 {
    if receipt.outcome != :asked { break }
    text = if desk.choices(from) is some(choices) { "{choices.first}" } else { "children 0" }
    receipt = desk.post(Incoming { via: "modem", from, text })
  }

  receipt
}

test "whichever of a phone's reports it sends again, another phone's count stands" (
  visits: List<Visit>,
) {
  var desk = Desk(), said = Set<(Text, Int)>()
  for visit in visits {
    from = visit.phone.name
    before = reports.current(desk.state.reports, "shelter", "B3")
    number = visit.send(edit desk).report else panic("a report is confirmed")
    is_resend = not said.add((from, visit.people))
    if is_resend and before is some(counted) and counted.from != from {
      expect desk.counted() == "B3 {totals.sum([counted.report], "people")} 0 -"
    }

    if visit.is_fixed { _ = desk.send("fix {number} people 9", from) }
  }
}
