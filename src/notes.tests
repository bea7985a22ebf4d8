// Whole exchanges with volunteers, on a form that has a note.
import ./desks { Desk, menu }
import ./forms { Field, Option }
import ./messages { Incoming }
import ./samples { sample_form, show, with_note }

test "everything after the note's label is the note, exactly as it was written" {
  var desk = Desk.taking_notes()
  text = each("৩ Injured,  water 2.5 m!", "people -5\nnote yes", "12", "আশ্র\u{9df}\u{9f7} 🆘")
  expect desk.send("sh b2 120 30 NOTE: {text} \u{a0}\n").contains("B2")
  expect desk.note() == text and desk.counted().starts_with("B2 120 30 - ")
}

const signs: List<Text> = [
  "",
  ".",
  "-",
  "+",
  "<",
  ">",
  "<=",
  "≥",
  "~",
  "±",
  "-.",
  "<.",
  "<-",
  "+/-",
  "< ",
  "> -",
  "৳",
  "\u{2212}",
  "\u{ff0e}",
  ".\u{200e}",
  "<\u{338}",
]

test "a note that begins with a number is saved as it's written, wherever it's given" {
  note = "{each(signs)}{each("5", "৫", "½")} m left"
  for gap in [" ", ": ", ":- ", ", ", " - ", "\n", " = ", "\u{200b}"] {
    for messages in [
      ["sh b2 120 30 note{gap}{note}", "huh"],
      ["sh b2 120 30{gap}{note}", "1"],
      ["sh b2 120", "30 note{gap}{note}"],
      ["sh b2 120 30 note 5 m left", "fix note{gap}{note}"],
    ] {
      var desk = Desk.taking_notes()
      for text in messages { _ = desk.send(text) }
      expect desk.note() == note
    }
  }
}

test "a separator before a note's number is no part of the note" {
  var desk = Desk.taking_notes()
  (gap, kept) = each(
    (".", ""),
    ("-", ""),
    ("\u{2013}", ""),
    ("\u{200d}-", ""),
    (":-", ""),
    ("=", ""),
    ("|", ""),
    ("...", ""),
    (" --", ""),
    (". ", ""),
    ("-.", "."),
    (":-.", "."),
    ("=-", "-"),
    ("+", "+"),
    ("<", "<"),
  )
  _ = desk.send("sh b2 120 30 note{gap}5 boats")
  expect desk.note() == "{kept}5 boats"
}

test "a note that begins with a letter keeps no sign" {
  var desk = Desk.taking_notes()
  _ = desk.send("sh b2 120 30 note {each(signs)}rice")
  expect desk.note() == "rice"
}

test "a report's note may go without its label, after any value but the shelter" {
  var desk = Desk.taking_notes()
  opening = each(
    "sh b2 120 30",
    "sh c30 p120 b2 water no",
    "sh b2 30c 120 jon people",
    "sh b2 120 30 no water",
  )
  expect desk.send("{opening} Need medicine, URGENT!").starts_with("OK")
  expect desk.note() == "Need medicine, URGENT!" and desk.counted().starts_with("B2 120 30 ")
}

test "a note without its label has a letter, and follows no name and begins with no unit" {
  var desk = Desk.taking_notes()
  text = each(
    "sh p80 c10 kukri school",
    "sh kukri, need rice",
    "sh p80 c10 need rice",
    "sh b1 80 10 5",
    "sh b1 80 10 ½",
    "sh b1 80 ti sick",
    "sh b1 80 10 jon jon sick",
  )
  expect desk.send(text).starts_with("Not saved: ") and desk.counted() == ""
}

test "an answer's note needs its label" {
  var desk = Desk.taking_notes()
  _ = desk.send("sh b2 120")
  expect desk.send(each("30 need rice", "30 children need rice")).contains("Missing children")
}

test "a number in a note without a label has to be confirmed" {
  var desk = Desk.taking_notes()
  note = each("3 injured", "need ৩ boats", "½ sack left", "roof gone note 3 hurt")
  expect desk.send("sh b2 120 30 {note}")
    == "{menu}\n1) SHELTER Monpura (B2), people 120, children 30, note {note}"
  expect desk.counted() == ""
  expect desk.send("1").starts_with("OK") and desk.note() == note
}

test "a note's number is shown even if that takes a briefer wording" {
  var desk = Desk.taking_notes()
  note = "the roof has gone and the school next door is flooded with 40"
  expect desk.send("sh b2 120 30 {note}{" more".repeat(20)}").contains(note)
}

test "a space settles that a note is no part of the number before, even straight after the question" {
  var desk = Desk.taking_notes()
  expect desk.send("sh b2 120 30need rice")
    == "{menu}\n1) SHELTER Monpura (B2), people 120, children 30, note need rice"
  expect desk.send("sh b2 120 30 need rice").starts_with("OK")
}

test "with a required field missing, such a number refuses the message, but a labeled one doesn't" {
  var desk = Desk.taking_notes()
  expect desk.send("sh {each("b1", "rakpur")} {each("80", "9000")} chidlren 10")
    == `Not saved: didn't expect "chidlren". Send it again with labels.`
  expect desk.send(each("sh b1 80 note chidlren 10", "sh b1 80 need rice"))
    .contains("Missing children")
}

test "a tie is offered whole if one of its readings is complete" {
  var desk = Desk.taking_notes()
  expect desk.send("sh b2 1,000 need 5 boats")
    .contains("2) SHELTER Monpura (B2), people 1000, note need 5")
  expect desk.send("2").contains("Missing children")
  expect desk.send("200").starts_with("OK") and desk.note() == "need 5 boats"
}

test "a required number is never given up to the note" {
  var desk = Desk.taking_notes()
  expect desk.send("sh b2 120 3 injured").starts_with("OK")
    and desk.counted() == "B2 120 3 - injured"
  expect desk.send("sh b2 120 300 injured").contains("Need children <= people")
}

test "an optional value without a label may be the note's first word" {
  var desk = Desk.taking_notes()
  gap = each(" ", "\u{a0}", "\n ")
  expect desk.send("sh b2 120 30 No{gap}medicine")
    == "{menu}\n1) water no, note medicine\n2) water -, note No medicine"
  expect desk.counted() == ""

  (answer, water, note) = each(("1", "no", "medicine"), ("2", "-", "No{gap}medicine"))
  expect desk.send(answer).starts_with("OK") and desk.note() == note
  expect desk.counted().starts_with("B2 120 30 {water} ")
}

test "a mark or a label settles where the note begins, even straight after the question" {
  var desk = Desk.taking_notes()
  _ = desk.send("sh b2 120 30 no medicine")
  ending = each(
    "no, medicine",
    "no\u{9f7} medicine",
    "no note medicine",
    "water no medicine",
    "no water medicine",
  )
  expect desk.send("sh b2 120 30 {ending}").starts_with("OK")
    and desk.counted() == "B2 120 30 no medicine"
}

fn desk_with(fields: [Field]) -> Desk {
  var desk = Desk()
  form = forms.define("shelter", ["sh"], [Field { name: "place", kind: :shelter }] + fields, [])
  desk.state.forms.put("shelter", with_note(form, at: 1))
  desk
}

const cows = Field { name: "cows", kind: :number, is_required: false, max: 2000, units: ["ti"] }

test "an optional number may begin the note too, with its unit, and even if it's out of range" {
  var desk = desk_with([Field { name: "people", kind: :number }, cows])
  (written, amount) = each(("3 ", 3), ("3", 3), ("3 ti ", 3), ("1,200 ", 1200), ("9000 ", 9000))
  reply = desk.send("sh b2 120 {written}lost")
  expect reply.contains("cows {amount}, note lost\n2) ")
    and reply.ends_with("120, note {written}lost")
  expect desk.send("2").starts_with("OK") and desk.note() == "{written}lost"
}

test "a number's sign is part of the note, and no mark that settles where it begins" {
  var desk = desk_with([Field { name: "people", kind: :number }, cows])
  ending = each("<5 lost", "3 <5 years old")
  expect desk.send("sh b2 120 {ending}").ends_with("120, note {ending}")
  expect desk.send("2").starts_with("OK") and desk.note() == ending
}

test "an optional value may begin the note even straight after the shelter's name" {
  var desk = desk_with([cows])
  expect desk.send("sh b2 3 lost").starts_with(menu) and desk.counted() == ""
  (answer, counted) = each(("1", "B2 lost 3"), ("2", "B2 3 lost -"))
  expect desk.send(answer).starts_with("OK") and desk.counted() == counted
}

// A volunteer may leave a field out, or write it in any of three ways.
type Style = left_out | bare | label_first | label_last

// Returns each field, with the value that the volunteer means it to have.
fn harm_fields() -> List<(Field, Text)> {
  options: List<Option> = [Option { name: "yes" }, Option { name: "no" }]
  [
    (Field { name: "people", kind: :number }, "120"),
    (Field { name: "injured", kind: :number, is_required: false }, "3"),
    (Field { name: "dead", kind: :number, is_required: false }, "0"),
    (Field { name: "food", kind: :choice, is_required: false, options }, "yes"),
    (Field { name: "water", kind: :choice, is_required: false, options }, "yes"),
  ]
}

// Returns a report and the values that it means, or none if NOTES.md rules out those styles.
fn written_report(styles: [Style], is_shelter_last: Bool, gap: Str) -> (Text, Text)? {
  var parts = List<Text>(), meant = List<Text>()
  for at, (field, value) in harm_fields() {
    style = styles[at]
    if style == :bare and (is_shelter_last or meant.has("-")) { return none }
    if (style == :label_last and is_shelter_last) or (style == :left_out and at == 0) {
      return none
    }

    meant.push(if style == :left_out { "-" } else { value })
    match style {
      :left_out => {}
      :bare => parts.push(value)
      :label_first => parts.push("{field.name} {value}")
      :label_last => parts.push("{value} {field.name}")
    }
  }

  parts.insert(if is_shelter_last { parts.size } else { 0 }, "b2")
  ("sh {parts.join(gap)}", meant.join(" "))
}

// Shows the report that's been saved, or else those that are offered.
fn saved_or_offered(desk: Desk) -> List<Text> {
  choices = desk.choices("017") else return if desk.counted() == "" { [] } else { [desk.counted()] }
  choices.drafts.map(draft => show(desk.state.form("shelter"), draft.values))
}

test "however its fields are written, a report with a note is saved as it was meant, or that's offered" {
  set_time_limit(120s)
  var start = desk_with(harm_fields().map(((field, _)) => field))
  start.limit = 1000
  (is_shelter_last, gap) = each((false, " "), (false, ", "), (true, " "))
  note = each("need rice", "40 need rice", "no medicine")
  for ways in 0..4.pow(5) {
    styles = List.filled_by(5, at => Style.all[ways / 4.pow(at) % 4])
    (report, values) = written_report(styles, is_shelter_last, gap) else continue
    var desk = copy start
    _ = desk.send("{report}{gap}{note}")

    // A note that's straight after the shelter's name may be refused instead.
    found = saved_or_offered(desk)
    expect found.has("B2 {note} {values}") or (is_shelter_last and found.is_empty())
  }
}

test "a number that runs into stray letters is never saved without a question" {
  var desk = desk_with(harm_fields().map(((field, _)) => field))
  before = each("b2 ", "b2 people ", "b2 120 ", "b2 120 people dead ", "people 120 b2 ")
  slip = each("3o", "1k", "২শ", "1,2OO", "3\u{200d}o")
  _ = desk.send("sh {before}{slip}{each("", " need rice", ", 5 hurt")}")
  expect desk.counted() == "" and desk.choices("017") is not none
}

test "choices show how their notes begin, however long those are" {
  var desk = Desk.taking_notes()
  desk.limit = 70 + 5 * each(0..=20)
  (opening, no) = each(("sh b2", "no"), ("আশ্রয় মনপুরা", "না"))
  reply = desk.send("{opening} 50 5 {no} {"need rice ".repeat(99)}")
  expect reply.lines() is [_, first, second]
    and first.contains("need rice")
    and second.contains("{no} need")
  expect desk.send("{opening} 50 5 {no} {"x".repeat(997)}").lines().size == 3
  expect desk.choices("017")?.drafts.size == 2
}

test "a message is refused if either way to read it has too long a note" {
  var desk = Desk.taking_notes()
  expect desk.send("sh b2 50 5 no {"x".repeat(998)}") == too_long
}

test "a number before the note is still doubted" {
  var desk = Desk.taking_notes()
  expect desk.send("sh b2 12.5 note rice").contains("1) ") and desk.counted() == ""
  expect desk.send("1").starts_with("OK") and desk.note() == "rice"
}

test "a note outlasts a question, and an answer may give or replace it" {
  var desk = Desk.taking_notes()
  (report, answer) = each(
    ("sh b2 120 note Rice", "30"),
    ("sh b2 120", "30 note Rice"),
    ("sh b2 120 note oil", "fix c 30 note Rice"),
  )
  expect desk.send(report).contains("Missing children")
  expect desk.send(answer).starts_with("OK") and desk.note() == "Rice"
}

test "a note may be anywhere among a form's fields" {
  var desk = Desk()
  desk.state.forms.put("shelter", with_note(sample_form(), at: each(0..=4)))
  expect desk.send("sh b2 120 30 yes")
    == "OK #1 SHELTER Monpura (B2), people 120, children 30, water yes"
  expect desk.send("sh b2 130 30 yes note rice").starts_with("OK #2") and desk.note(2) == "rice"
}

const too_long = "Not saved: the note is too long. Send it again with a shorter note."

test "a note has up to 1,000 characters, and a message with more can be sent again shorter" {
  var desk = Desk.taking_notes()
  (before, opening) = each(("", "sh b2 120 30"), ("sh b2 120", "30"), ("sh b2 120 30", "fix"))
  _ = desk.send(before)
  counted = desk.counted()
  longest = "a" + each("a", "é", "🌀").repeat(999)
  expect desk.send("{opening} note {longest}!") == too_long and desk.counted() == counted
  _ = desk.send("{opening} note {longest}  ")
  expect desk.note() == longest
}

test "a report whose note is too long still ends the question before" {
  var desk = Desk.taking_notes()
  _ = desk.send("sh b2 120")
  expect desk.send("sh b1 50 note {"a".repeat(1001)}") == too_long
  expect desk.send("30").starts_with("Not saved. Begin") and desk.counted() == ""
}

test "a resend has the same words in its note, and keeps the first wording" {
  var desk = Desk.taking_notes()
  _ = desk.send("sh b2 120 30 note Need ৩ boats, NOW!")
  saved = desk.state.report("017", 1).note
  expect desk.send("sh b2 120 30 note need 3 boats now").starts_with("Already have #1")
  expect desk.send(each("sh b2 120 30", "sh b2 120 30 note need 4 boats now")).starts_with("OK #2")
  expect desk.state.report("017", 1).note == saved
}

test "only a FIX with the note's label replaces it" {
  var desk = Desk.taking_notes()
  _ = desk.send("sh b2 120 30 note Need rice")
  for text in ["fix p 130", "fix place b1", "fix need oil", "fix p 140 need oil", "fix note"] {
    _ = desk.send(text)
    expect desk.note() == "Need rice"
  }

  text = each("NEED RICE!", "oil, p 5")
  expect desk.send("fix note {text}").starts_with("Fixed #1")
  expect desk.note() == text and desk.counted().starts_with("B1 130 30 - ")
}

test "a draft doesn't keep a note that its form has since lost" {
  var desk = Desk.taking_notes()
  _ = desk.send("sh b2 120 note rice")
  desk.state.forms.put("shelter", sample_form())
  expect desk.send("30").starts_with("OK") and desk.note() is none
}

test "a confirmation ends with as many of the note's words as fit, and no number is cut" {
  var desk = Desk.taking_notes()
  plain = "OK #1 SHELTER Monpura (B2), people 1200, children 300, water yes"
  (room, ending) = each(
    (32, ", note rice,oil for 1,200 at 2.5"),
    (31, ": rice,oil for 1,200 at 2.5"),
    (26, ": rice,oil for 1,200 at..."),
    (22, ": rice,oil for..."),
    (12, ": rice..."),
    (8, ": ..."),
  )
  desk.limit = plain.size + room
  expect desk.send("sh b2 1200 300 yes note rice,oil for 1,200 at 2.5") == plain + ending
}

test "nothing else in a confirmation is shortened for its note, at any limit" {
  var plain = Desk(), desk = Desk.taking_notes()
  desk.limit = each(70..100)
  plain.limit = desk.limit
  report = each("sh b1 1200 300 yes", "আশ্রয় চর কুকরি ১২০০ ৩০০ হ্যাঁ")
  note = each("need rice ".repeat(50), "x".repeat(1000))
  (without, reply) = (plain.send(report), desk.send("{report} note {note}"))
  expect reply.starts_with(without) and reply.utf16_size() <= desk.limit
  expect if without.utf16_size() + 3 <= desk.limit {
    reply.ends_with("...")
  } else {
    reply == without
  }
}

test "a choice about a number shows its note on one line, and another choice leaves it out" {
  var desk = Desk.taking_notes()
  expect desk.send("sh rakpur 12 5 note rice").ends_with("1) Rampur (B3)\n2) Rajpur (B4)")
  expect desk.send("sh b2 12.5 note rice\n2) oil").ends_with("children 5, note rice 2) oil")
}

test "a report that named the wrong shelter keeps its note, unless the new message has one" {
  var desk = Desk.taking_notes()
  _ = desk.send("sh b1 200 30 yes, Need medicine!")
  (ending, note) = each(("", "Need medicine!"), (" Roof leaks", "Roof leaks"))
  expect desk.send("sh b2 200 30{ending}").contains("Was that the wrong shelter?")
  expect desk.send("1") == "Fixed #1 SHELTER Monpura (B2), people 200, children 30, note {note}"
  expect desk.send("sh b2 200 30 {note}").starts_with("Already have #1")
}

test "a second shelter with the same numbers doesn't get the first one's note" {
  var desk = Desk.taking_notes()
  for text in ["sh b1 200 30 need medicine", "sh b2 200 30", "2"] { _ = desk.send(text) }
  expect desk.counted() == "B1 200 30 - need medicine; B2 200 30 - -" and desk.note(2) is none
}

test "a resend of the message that was given an earlier note doesn't displace another phone's count" {
  var desk = Desk.taking_notes()
  for text in ["sh b1 200 30 need medicine", "sh b2 200 30", "1"] { _ = desk.send(text) }
  _ = desk.send("sh b2 500 50", from: "018")
  expect desk.send("sh b2 200 30").starts_with("Is this a resend of #1")
  expect desk.send("1").starts_with("Already have #1") and desk.counted() == "B2 500 50 - -"
}

const openings: List<Text> = [
  "sh b1 120 30", "sh b1 120 30", "sh b2 120 30", "sh rakpur 120 30", "sh b1 120", "fix", "fix 1",
  "fix 1 place b2", "30", "",
]

const pieces: List<Text> = [" 3", ",000", " no", " c", " jon", " note", " Rice", " oil!", ".৫"]

// A post may pick one of the open choices instead.
data Post { opening: u8, pieces: [u8; 3], piece_count: u8, pick: u8?, is_late: Bool }

fn Post.text(self) -> Text {
  ending = @pieces[..@piece_count % 4].map(piece => pieces[piece % pieces.size]).join("")
  openings[@opening % openings.size] + ending
}

test "whatever is sent, a note is what its sender wrote and meant, until they replace it" (
  posts: List<Post>,
) {
  var desk = Desk.taking_notes(), notes = Map<Int, Text>()

  // The messages since the last that was saved, and the choices that were picked in them.
  var sent = List<Text>(), picked = List<Text>(), reply = ""
  desk.limit = 1000
  for post in posts {
    var text = post.text()
    if desk.choices("017") is some(choices) and post.pick is some(pick) {
      text = "{choices.first + pick % choices.drafts.size}"
      for line in reply.lines() {
        if line.starts_with("{text}) ") { picked.push(line) }
      }
    }

    sent.push(text)
    sent_at = if post.is_late { desk.now - 2m } else { desk.now }
    receipt = desk.post(Incoming { via: "modem", from: "017", text, sent_at })
    if not receipt.reply.starts_with("A message came late") { reply = receipt.reply }
    for number in 1..=desk.state.reports.size() {
      if desk.note(number) == notes.get(number) { continue }
      note = desk.note(number) else panic("a note is lost")
      expect receipt.report == number and receipt.outcome != :repeated
      expect sent.any(each => each.ends_with(note))
      if note.chars.any(c => c is '0'..='9' | '৫') {
        expect sent.any(each => each.cut_text("note").1?.ends_with(note) == true)
          or picked.any(line => line.ends_with("note {note}"))
      }

      notes[number] = note
    }

    if receipt.report is not none {
      sent.clear()
      picked.clear()
    }
  }
}
