// The time that a report gets from its copies and its figures.
import ../desks { Desk }
import ../forms { Field }
import ../inbox { Receipt }
import ../messages { Incoming }
import ../reports { Stamp }
import ../values

type Minutes = Int where 0 <= it <= 5

// Returns when a message was sent, and its receipt.
fn post_at(edit desk: Desk, from: Str, text: Str, delay: Minutes = 0) -> (Stamp, Receipt) {
  sent_at = desk.now - 1m * delay
  receipt = desk.post(Incoming { via: "modem", from, text, id: "{desk.now}", sent_at })
  (Stamp { sent_at, message: receipt.message }, receipt)
}

// A report of 120 people at Rampur that's asked about, and the answers that save it.
table Doubt  | text: Str          | answers: Str {
  resend     | "sh b3 120 30"     | "no"
  misspelled | "sh rakpur 120 30" | "1"
  decimal    | "sh b3 120.30"     | "yes"
  wrong_name | "sh b3 120 30"     | "yes"
  incomplete | "sh b3 120"        | "30"
  two_doubts | "sh rakpur 120"    | "1 30"
}

// What happens while the question is open. The network delays a copy by some minutes.
type Meanwhile = sent_again(Minutes) | retried | other_count | same_count | stray

test "a report takes its latest copy's time, unless that would displace a count unasked" (
  doubt: Doubt,
  events: List<Meanwhile>,
) {
  var desk = Desk(), in_the_way: Stamp? = none
  if doubt == :wrong_name { _ = desk.send("sh b1 120 30") }
  if doubt == :resend { _ = desk.send("sh b3 120 30") }
  _ = desk.send("sh b3 500 50", from: "018")
  desk.now += 1h

  (original, asked) = post_at(edit desk, "017", doubt.text)
  var copies: List<Stamp> = [original]
  for at, event in events {
    match event {
      :sent_again(delay) => {
        (stamp, receipt) = post_at(edit desk, "017", doubt.text, delay)
        copies.push(stamp)

        // There's nothing left to ask if a copy comes late, and even the latest couldn't count.
        if doubt == :resend and receipt.outcome == :repeated {
          expect in_the_way is some(other) and copies.all(each => each < other)
          return
        }

        expect receipt.reply == asked.reply
      }
      :retried => {
        incoming = desk.state.messages.get(original.message)?.incoming else panic("it's logged")
        expect desk.post(incoming) == asked
      }
      :other_count => in_the_way = post_at(edit desk, "018", "sh b3 {501 + at} 50").0
      :same_count => if doubt != :resend {
        _ = desk.send("sh b3 120 30", from: "phone {at}")
        in_the_way = none
      }
      :stray => expect desk.send("huh") == asked.reply
    }
  }

  var number: Int? = none
  for text in doubt.answers.words() { number = post_at(edit desk, "017", text).1.report }
  saved = desk.state.report("017", number else panic("the report is saved"))

  copies.sort()
  (first, latest) = (copies[0], copies[copies.size - 1])
  is_held_back = doubt != :resend and in_the_way is some(other) and first < other < latest
  expect saved.shelter == "B3" and saved.stamp == if is_held_back { first } else { latest }
}

test "whatever its wording, every report that gets the same choices is a copy" (
  doubt: Doubt,
  copies: List<(Bool, Minutes)>,
) {
  // A question about a field has no choices.
  if doubt == :incomplete { return }
  var desk = Desk()
  if doubt == :wrong_name { _ = desk.send("sh b1 120 30") }
  if doubt == :resend { _ = desk.send("sh b3 120 30") }
  _ = desk.send("sh b3 500 50", from: "018")
  desk.now += 1h

  (original, asked) = post_at(edit desk, "017", doubt.text)
  var stamps: List<Stamp> = [original]
  for (is_reworded, delay) in copies {
    text = doubt.text.replace("sh ", if is_reworded { "shelter " } else { "sh " })
    (stamp, receipt) = post_at(edit desk, "017", text, delay)
    expect receipt.reply == asked.reply
    stamps.push(stamp)
  }

  var number: Int? = none
  for text in doubt.answers.words() { number = post_at(edit desk, "017", text).1.report }
  expect desk.state.report("017", number else panic("the report is saved")).stamp == stamps.max()
}

test "a report's copies are remembered when it's sent again after one of its questions" {
  var desk = Desk()
  _ = desk.send("sh rakpur 120")
  _ = desk.send("sh b3 500 50", from: "018")
  expect desk.send("1").contains("Missing children")
  expect desk.send("sh rakpur 120").ends_with("2) Rajpur (B4)")
  _ = desk.send("1")
  expect desk.send("30").starts_with("OK #1, but a newer") and desk.counted() == "B3 500 50 -"
}

test "a report in other words that gets the same question is a copy too" {
  var desk = Desk()
  question = desk.send("sh rakpur 120 30")
  latest = desk.now
  expect desk.send("shelter c30 p120 rakpur", sent_at: latest - 72h) == question
  expect desk.send("1").starts_with("OK #1") and desk.state.report("017", 1).stamp.sent_at == latest
}

test "a copy in other words is recorded each time that it's sent" {
  var desk = Desk()
  _ = desk.send("sh b3 300 30")
  _ = desk.send("sh b3 500 50", from: "018")
  for text in ["sh b3", "300", "30", "sh b3 300 30"] { _ = desk.send(text) }
  _ = desk.send("sh b3 600 50", from: "018")
  expect desk.send("sh b3 300 30").starts_with("Is this a resend")
  expect desk.send("no").starts_with("OK #2") and desk.counted() == "B3 300 30 -"
}

test "an answer that begins with a keyword is no copy of its report if it's resent" {
  var desk = Desk()
  desk.add_form("p")
  _ = desk.send("sh c 30")
  stamp = Stamp { sent_at: desk.now, message: 1 }
  question = desk.send("p 120 rakpur")
  expect desk.send("p 120 rakpur") == question
  drafts = desk.choices("017")?.drafts else panic("the name is asked about")
  expect drafts
    .filter(draft => draft.form == "shelter")
    .all(draft => draft.timing.last_time() == stamp)
  expect drafts.any(draft => draft.form == "shelter")
}

test "a FIX that's sent again still keeps its report's time" {
  var desk = Desk()
  _ = desk.send("sh b1 120 30")
  stamp = desk.state.report("017", 1).stamp
  for text in ["fix 1 place rakpur", "fix 1 place rakpur", "huh", "fix 1 place rakpur"] {
    expect desk.send(text).ends_with("2) Rajpur (B4)")
  }

  expect desk.send("1").starts_with("Fixed #1") and desk.state.report("017", 1).stamp == stamp
}

test "a resend that ends a question about a FIX has its own time" {
  var desk = Desk()
  _ = desk.send("sh b1 120 30")
  _ = desk.send("fix place b2")
  expect desk.send("fix p 6000").contains("Wrong people")
  expect desk.send("sh b1 120 30").starts_with("Is this a resend")
  expect desk.choices("017")?.drafts.all(draft => draft.timing.first_copy()?.sent_at == desk.now)
    == true
}

// What a message may add to a report, apart from its shelter.
table Addition | text: Str          | is_figure: Bool {
  nothing      | ""                 | false
  note         | "note need boat"   | false
  note_number  | "note 3 injured"   | false
  number       | "p 120"            | true
  zero         | "p 0"              | true
  option       | "water no"         | true
  wrong        | "p 6000"           | true
  too_large    | "p 1,00,00,00,000" | true
  doubtful     | "p -120"           | true
}

// Only a report whose shelter is left out can be saved without any figure, since its form is lax.
table Naming | text: Str | last_answer: Str {
  left_out   | ""        | "b3"
  exact      | "b3"      | "p 120 c 30"
  tied       | "rakpur"  | "p 120 c 30"
}

type Move = begin(Addition, Minutes) | answer(Addition) | fix(Addition) | other_count

// The messages that may date the open report: its copies, and those that gave it its first figure.
data Dating { opening: Addition, copies: List<Stamp> = [], figures: List<Stamp> = [] }

fn Dating.begin(edit self, opening: Addition, stamp: Stamp) {
  if opening != @opening { self = Dating { opening } }
  @copies.push(stamp)
  if opening.is_figure { @figures.push(stamp) } else { @figures = [] }
}

fn Dating.answer(edit self, is_figure: Bool, stamp: Stamp) {
  if is_figure and @figures.is_empty() { @figures = [stamp] }
}

fn Dating.expected(self, other_count: Stamp?) -> Stamp {
  stamps = (if @figures.is_empty() { @copies } else { @figures }).sorted()
  (first, latest) = (stamps[0], stamps[stamps.size - 1])
  if other_count is some(other) and first < other < latest { first } else { latest }
}

// Returns when the message was sent, and takes the first of any choices that it gets.
fn post_and_pick(edit desk: Desk, text: Str, delay: Minutes = 0) -> Stamp {
  (stamp, _) = post_at(edit desk, "017", text, delay)
  if desk.choices("017") is some(choices) { _ = post_at(edit desk, "017", "{choices.first}") }

  stamp
}

fn desk_without_required_figures() -> Desk {
  var desk = Desk.taking_notes()
  fields = desk.state.form("shelter").fields
    .map(field => { Field { ..field, is_required: field.kind == :shelter } })

  desk.redefine(fields)
  desk
}

test "a report is dated by its first figure, whatever was sent and abandoned before" (
  naming: Naming,
  opening: Addition,
  moves: List<Move>,
) {
  var desk = if naming == :left_out { desk_without_required_figures() } else { Desk.taking_notes() }
  var dating = Dating { opening }, other_count: Stamp? = none
  for at, move in [Move.begin(opening, 0)] + moves {
    match move {
      :begin(added, delay) =>
        dating.begin(added, post_and_pick(edit desk, "sh {naming.text} {added.text}", delay))
      :answer(added) | :fix(added) => {
        text = "{if move is :fix(_) and added != :nothing { "fix" } else { "" }} {added.text}"
        dating.answer(added.is_figure, post_and_pick(edit desk, text))
      }
      :other_count => other_count = post_at(edit desk, "018", "sh b3 {501 + at} 50").0
    }
  }

  if not dating.figures.is_empty() and naming == :left_out { _ = post_at(edit desk, "017", "p 9") }
  dating.answer(naming != :left_out, post_and_pick(edit desk, naming.last_answer))
  expect desk.state.report("017", 1).stamp == dating.expected(other_count)
}

// Picks the choice that has this shelter.
fn pick(edit desk: Desk, code: Str) {
  choices = desk.choices("017") else panic("the name is asked about")
  at = choices.drafts.find_where(draft => values.shelter_in(draft.values) == code)
  _ = desk.send("{choices.first + (at else panic("it's offered"))}")
}

test "a number is only a figure in the reading that doesn't take it for part of a name" {
  var desk = Desk()
  (abandoned, meant) = (each(none, "H1", "H2"), each("H1", "H2"))
  (first, _) = post_at(edit desk, "017", "sh hatiya 2")
  if abandoned is some(code) { pick(edit desk, code) }
  _ = desk.send("sh {meant} 500 50", from: "018")
  if each(false, true) { _ = desk.send("huh") }
  var latest = post_at(edit desk, "017", "sh hatiya 2").0
  if each(false, true) { latest = post_at(edit desk, "017", "sh hatiya 2").0 }
  pick(edit desk, meant)
  (answered, _) = post_at(edit desk, "017", "p 120 c 30")

  expected = if meant == "H2" { answered } else if abandoned == "H2" { latest } else { first }
  expect desk.state.report("017", 1).stamp == expected
}

test "a report that gets the same choices as an answer is a copy from that answer on" {
  var desk = Desk()
  _ = desk.send("sh")
  _ = desk.send("sh b3 400 40", from: "018")
  (answered, asked) = post_at(edit desk, "017", "rakpur p 120 c 30")
  is_overtaken = each(false, true)
  if is_overtaken { _ = desk.send("sh b3 500 50", from: "018") }
  (copied, again) = post_at(edit desk, "017", "sh rakpur 120 30")
  expect again.reply == asked.reply and desk.send("1").starts_with("OK #1")
  expect desk.state.report("017", 1).stamp == if is_overtaken { answered } else { copied }
}

test "an answer is the latest copy of a late report that gets the same choices" {
  var desk = Desk()
  _ = desk.send("sh")
  desk.now += 1h
  (answered, asked) = post_at(edit desk, "017", "rakpur p 120 c 30")
  expect post_at(edit desk, "017", "sh rakpur 120 30", delay: 5).1.reply == asked.reply
  expect desk.send("1").starts_with("OK #1") and desk.state.report("017", 1).stamp == answered
}

test "a report that began late, but got its figures since, may correct a shelter's name" {
  var desk = Desk()
  _ = desk.send("sh b1 120 30")
  _ = desk.send("sh b2", sent_at: desk.now - 1h)
  (answered, asked) = post_at(edit desk, "017", "p 120 c 30")
  expect asked.reply.contains("Was that the wrong shelter?")
  expect desk.send("yes").starts_with("Fixed #1") and desk.state.report("017", 1).stamp == answered
}

test "a FIX that gives a saved report its first figure keeps its time" {
  var desk = desk_without_required_figures()
  _ = desk.send("sh b3")
  stamp = desk.state.report("017", 1).stamp
  for text in each("fix p 120", "fix p 6000; 120", "fix p -120; yes").split(';') {
    _ = desk.send(text)
  }

  expect desk.counted() == "B3 120 - - -" and desk.state.report("017", 1).stamp == stamp
}

test "a question that follows a report's first figure takes a word" {
  var desk = Desk()
  _ = desk.send("sh b3")
  expect desk.send(each("p -120 c 30", "fix p -120 c 30")).contains("\n1) ")
  expect desk.send("yes").starts_with("OK #1")
}
