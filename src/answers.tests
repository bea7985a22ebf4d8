import ./desks { Desk }
import ./forms

const yes_words: List<Text> = ["yes", "y", "হ্যাঁ", "হ্যা", "জি"]
const no_words: List<Text> = ["no", "n", "না"]

test "a yes or a no is read whatever its case and punctuation" {
  (before, after) = (each("", " ", "("), each("", ".", "!!", "।", "\u{9f7}", "\n"))
  for (answer, spellings) in [(Answer.yes, yes_words), (Answer.no, no_words)] {
    for word in spellings + spellings.map(each => each.upper_ascii()) {
      expect of(words.split(before + word + after)) == answer
    }
  }
}

test "a word that's misspelled, or isn't the whole message, is no answer" {
  text = each("", "?", "yse", "yess", "ye", "noo", "হা", "জী", "yes no", "no water", "y1", "y.e.s")
  expect of(words.split(text)) is none
}

// The second question is whether the other report for Char Kukri moves too.
fn desk_with_two_questions() -> Desk {
  var desk = Desk()
  for text in ["sh b1 100 10", "sh b1 200 30"] { _ = desk.send(text) }
  expect desk.send("sh b2 200 30").contains("Was that the wrong shelter?")
  desk
}

test "a resent yes doesn't answer the next question, whose number still does" {
  var desk = desk_with_two_questions()
  question = desk.send("yes")
  expect question.starts_with("Were your other") and question.ends_with("3 for yes, 4 for no.")
  for text in ["yes", "Yes.", "1"] { expect desk.send(text) == question }
  expect desk.counted() == "B1 200 30 -"
  expect desk.send("3").starts_with("Fixed #2") and desk.counted() == "B2 200 30 -"
}

test "after another message, only its time shows that a yes is a copy of the first" {
  var desk = desk_with_two_questions()
  question = desk.send("yes")
  sent_at = desk.now
  expect desk.send("huh") == question
  expect desk.send_dated("yes", sent_at).starts_with("A message came late")
  expect desk.counted() == "B1 200 30 -" and desk.send("yes").starts_with("Fixed #2")
}

test "two questions in a row can be answered with words that differ" {
  var desk = desk_with_two_questions()
  _ = desk.send(each("yes", "1"))
  (answer, counted) = each(("y", "B2 200 30 -"), ("no", "B1 100 10 -; B2 200 30 -"))
  expect desk.send(answer).starts_with("Fixed #2") and desk.counted() == counted
}

test "a resent no about water doesn't say that a report is new" {
  var desk = Desk()
  fields =
    desk.state.form("shelter").fields.map(field => forms.Field { ..field, is_required: true })
  desk.state.forms.put("shelter", forms.define("shelter", ["sh"], fields, []))
  _ = desk.send("sh b1 300 30 no")
  _ = desk.send("sh b1 500 50 no", from: "018")
  expect desk.send("sh b1 300 30").contains("Missing water")

  question = desk.send("no")
  expect question.starts_with("Is this a resend") and question.ends_with("1 for yes, 2 for no.")
  expect desk.send("no") == question and desk.counted() == "B1 500 50 no"
  expect desk.send("2").starts_with("OK #2") and desk.counted() == "B1 300 30 no"
}

test "a word that has saved a report confirms it again if it's resent" {
  var desk = desk_with_two_questions()
  expect desk.send("no").starts_with("OK #3") and desk.send("no").starts_with("Already have #3")
  expect desk.send("yes").starts_with("Not saved. Begin") and desk.state.reports.size() == 3
}

test "a word that comes late isn't used, and its question stays open" {
  var desk = desk_with_two_questions()
  expect desk.send_dated("no", desk.now - 30s).starts_with("A message came late")
  expect desk.counted() == "B1 200 30 -" and desk.send("no").starts_with("OK #3")
}

test "the reply to a word is in that word's language" {
  var desk = Desk()
  _ = desk.send("sh b1 200 30")
  _ = desk.send(each("sh b2 200 30", "আশ্রয় b2 200 30"))
  (answer, reply) = each(("no", "OK #2"), ("না", "জমা হয়েছে #২"))
  expect desk.send(answer).starts_with(reply)
}

test "a yes confirms a doubtful number, but picks none of several readings" {
  var desk = Desk()
  list = desk.send(each("sh rakpur 12.5", "sh rakpur 12 5"))
  for text in ["yes", "no"] { expect desk.send(text) == list }

  only = desk.send("sh b2 12.5")
  expect desk.send("no") == only and desk.counted() == ""
  expect desk.send("yes").starts_with("OK #1") and desk.counted() == "B2 12 5 -"
}

test "a yes confirms a draft that its form has come to accept, unless it led to that question" {
  var desk = Desk()
  form = desk.state.form("shelter")
  expect desk.send("sh b1 10 20").contains("Need children <= people")
  desk.state.forms.put("shelter", forms.define("shelter", ["sh"], form.fields, []))

  question = desk.send("জি")
  expect desk.send("জি") == question and desk.counted() == ""
  expect desk.send("yes").starts_with("OK #1") and desk.counted() == "B1 10 20 -"
}

fn add_form_called_n(edit desk: Desk) {
  desk.state.forms.put("n", forms.define("n", [], desk.state.form("shelter").fields, []))
}

test "a word that could answer or begin a report does neither, and gets the question again" {
  var desk = Desk()
  add_form_called_n(edit desk)
  _ = desk.send("sh b1 200 30")
  question = desk.send("sh b2 200 30")
  expect desk.send_dated("n", desk.now - 30s).starts_with("A message came late")
  expect desk.send("n") == question and desk.counted() == "B1 200 30 -"
  expect desk.send(each("2", "no")).starts_with("OK #2 SHELTER")
}

test "a keyword that's no answer still begins a report" {
  var desk = Desk()
  add_form_called_n(edit desk)
  _ = desk.send("sh b1 200 30")
  (before, text) =
    each(("", "n"), ("sh b2 12.5", "n"), ("sh rakpur 9 1", "n"), ("sh b2 200 30", "n b3"))
  _ = desk.send(before)
  expect desk.send(text).starts_with("Not saved yet: N")
}
