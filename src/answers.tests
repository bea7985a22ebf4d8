import ./conversations
import ./desks { Desk }
import ./messages { Incoming }
import ./forms

const yes_words: List<Text> = ["yes", "y", "হ্যাঁ", "হ্যা", "জি"]
const no_words: List<Text> = ["no", "n", "না"]

test "a yes or a no is read whatever its case and punctuation" {
  (before, after) = (each("", " ", "("), each("", ".", "!!", "।", "\u{9f7}", "\n"))
  for (answer, spellings) in [(Answer.yes, yes_words), (Answer.no, no_words)] {
    for word in spellings + spellings.map(each => each.upper_ascii()) {
      expect of(words.split(before + word + after)) == answer
    }
  }
}

test "a word that's misspelled, or isn't the whole message, is no answer" {
  text = each("", "?", "yse", "yess", "ye", "noo", "হা", "জী", "yes no", "no water", "y1", "y.e.s")
  expect of(words.split(text)) is none
}

// The second question is whether the other report for Char Kukri moves too.
fn desk_with_two_questions() -> Desk {
  var desk = Desk()
  for text in ["sh b1 100 10", "sh b1 200 30"] { _ = desk.send(text) }
  expect desk.send("sh b2 200 30").contains("Was that the wrong shelter?")
  desk
}

test "a resent yes doesn't answer the next question, whose number still does" {
  var desk = desk_with_two_questions()
  question = desk.send("yes")
  expect question.starts_with("Were your other") and question.ends_with("3 for yes, 4 for no.")
  for text in ["yes", "Yes.", "1"] { expect desk.send(text) == question }
  expect desk.counted() == "B1 200 30 -"
  expect desk.send("3").starts_with("Fixed #2") and desk.counted() == "B2 200 30 -"
}

test "after another message, only its time shows that a yes is a copy of the first" {
  var desk = desk_with_two_questions()
  question = desk.send("yes")
  sent_at = desk.now
  expect desk.send("huh") == question
  expect desk.send("yes", sent_at: sent_at).starts_with("A message came late")
  expect desk.counted() == "B1 200 30 -" and desk.send("yes").starts_with("Fixed #2")
}

test "two questions in a row can be answered with words that differ" {
  var desk = desk_with_two_questions()
  _ = desk.send(each("yes", "1"))
  (answer, counted) = each(("y", "B2 200 30 -"), ("no", "B1 100 10 -; B2 200 30 -"))
  expect desk.send(answer).starts_with("Fixed #2") and desk.counted() == counted
}

test "a resent no about water doesn't say that a report is new" {
  var desk = Desk()
  fields =
    desk.state.form("shelter").fields.map(field => forms.Field { ..field, is_required: true })
  desk.redefine(fields)
  _ = desk.send("sh b1 300 30 no")
  _ = desk.send("sh b1 500 50 no", from: "018")
  expect desk.send("sh b1 300 30").contains("Missing water")

  question = desk.send("no")
  expect question.starts_with("Is this a resend") and question.ends_with("1 for yes, 2 for no.")
  expect desk.send("no") == question and desk.counted() == "B1 500 50 no"
  expect desk.send("2").starts_with("OK #2") and desk.counted() == "B1 300 30 no"
}

test "a word that has saved a report confirms it again if it's resent" {
  var desk = desk_with_two_questions()
  expect desk.send("no").starts_with("OK #3") and desk.send("no").starts_with("Already have #3")
  expect desk.send("yes").starts_with("Not saved. Begin") and desk.state.reports.size() == 3
}

test "a word that comes late isn't used, and its question stays open" {
  var desk = desk_with_two_questions()
  expect desk.send("no", sent_at: desk.now - 30s).starts_with("A message came late")
  expect desk.counted() == "B1 200 30 -" and desk.send("no").starts_with("OK #3")
}

test "the reply to a word is in that word's language" {
  var desk = Desk()
  _ = desk.send("sh b1 200 30")
  _ = desk.send(each("sh b2 200 30", "আশ্রয় b2 200 30"))
  (answer, reply) = each(("no", "OK #2"), ("না", "জমা হয়েছে #২"))
  expect desk.send(answer).starts_with(reply)
}

test "a yes confirms a doubtful number, but picks none of several readings" {
  var desk = Desk()
  list = desk.send(each("sh rakpur 12.5", "sh rakpur 12 5"))
  for text in ["yes", "no"] { expect desk.send(text) == list }

  desk = Desk()
  only = desk.send("sh b2 12.5")
  expect desk.send("no") == only and desk.counted() == ""
  expect desk.send("yes").starts_with("OK #1") and desk.counted() == "B2 12 5 -"
}

test "only its number confirms a draft that its form came to accept while it was asked about" {
  var desk = Desk()
  form = desk.state.form("shelter")
  expect desk.send("sh b1 10 20").contains("Need children <= people")
  desk.redefine(form.fields)

  question = desk.send("জি")
  for word in ["জি", "হ্যাঁ"] { expect desk.send(word) == question and desk.counted() == "" }
  expect desk.send("1").starts_with("জমা হয়েছে #১") and desk.counted() == "B1 10 20 -"
}

test "a word that could answer or begin a report does neither, and gets the question again" {
  var desk = Desk()
  desk.add_form("n")
  _ = desk.send("sh b1 200 30")
  question = desk.send("sh b2 200 30")
  expect desk.send("n", sent_at: desk.now - 30s).starts_with("A message came late")
  expect desk.send("n") == question and desk.counted() == "B1 200 30 -"
  expect desk.send(each("2", "no")).starts_with("OK #2 SHELTER")
}

test "a keyword that's no answer still begins a report" {
  var desk = Desk()
  desk.add_form("n")
  _ = desk.send("sh b1 200 30")
  (before, text) =
    each(("", "n"), ("sh b2 12.5", "n"), ("sh rakpur 9 1", "n"), ("sh b2 200 30", "n b3"))
  _ = desk.send(before)
  expect desk.send(text).starts_with("Not saved yet: N")
}

// Each of these is asked about, whichever of the others came before.
const numbered: List<Text> = [
  "sh b2 200 30",
  "sh b3 300 30",
  "sh b4 9 1 3 injured",
  "fix 2 place b4",
]

const about_a_field: List<Text> = ["sh b4 9", "sh b4 9 10", "fix 1 p 6000"]

fn desk_with_reports() -> Desk {
  var desk = Desk.taking_notes()
  for text in ["sh b1 100 10", "sh b1 200 30", "sh b3 300 30"] { _ = desk.send(text) }
  _ = desk.send("sh b3 500 50", from: "018")
  desk
}

test "whatever question is left unanswered, only its numbers answer the choices that replace it" {
  var desk = desk_with_reports()
  (first, second) = (each(numbered + about_a_field), each(numbered))
  if first == second { return }
  _ = desk.send(first)
  question = desk.send(second)
  reports = desk.state.reports.all().to_list()

  // Sending it again doesn't make a word any clearer.
  for text in ["yes", "no", second, "y", second, second, "n"] {
    expect desk.send(text) == question and desk.state.reports.all().to_list() == reports
  }

  choices = desk.choices("017") else panic("the question is still open")
  last = "{choices.first + choices.drafts.size - 1}"
  expect desk.post(Incoming { via: "modem", from: "017", text: last }).report is not none
}

test "a question whose note differs only in a sign still replaces the one before" {
  var desk = Desk.taking_notes()
  _ = desk.send("sh b2 120 30 5 m of water")
  question = desk.send("sh b2 120 30 .5 m of water")
  expect desk.send("yes") == question and desk.send("1") == question
  expect desk.send("2").starts_with("OK") and desk.note() == ".5 m of water"
}

test "a question that follows an answer takes a word, even if an earlier one was skipped" {
  var desk = desk_with_reports()
  _ = desk.send("sh b4 9 1 3 injured")
  (report, answer) = each(("sh b2 200.30", "2"), ("sh b2 200", "30"), ("sh b2 200", "fix c 30"))
  _ = desk.send(report)
  expect desk.send(answer).contains("Was that the wrong shelter?")
  expect desk.send("no").starts_with("OK #4")
}

test "a question takes a word after an answer that begins with a keyword" {
  var desk = desk_with_reports()
  desk.add_form("c")
  _ = desk.send("sh b2 200")
  expect desk.send("c 30").contains("Was that the wrong shelter?")
  expect desk.send("no").starts_with("OK #4")
}

test "a question about a field takes a word, whatever it replaced" {
  var desk = Desk()
  fields =
    desk.state.form("shelter").fields.map(field => forms.Field { ..field, is_required: true })
  desk.redefine(fields)
  _ = desk.send(each("sh b1 12.5 no", "sh b1 12"))
  expect desk.send("sh b2 9 1").contains("Missing water") and desk.send("yes").starts_with("OK #1")
}

test "choices that an older release saved take a word only if they're numbered from 1" {
  var desk = desk_with_reports()
  is_second = each(false, true)
  if is_second { _ = desk.send("sh b4 9 1 3 injured") }
  _ = desk.send("sh b2 200 30")
  choices = desk.choices("017") else panic("it's asked about")
  older = conversations.Conversation {
    focus: :choices(Choices { ..choices, is_replacement: none }),
  }

  desk.state.conversations.put("017", older)
  expect desk.send("no").starts_with("OK #4") != is_second
}

test "a message that's sent again and gets the same question replaces nothing" {
  var desk = desk_with_reports()
  text = each(numbered)
  question = desk.send(text)
  if each(false, true) { expect desk.send("huh") == question }
  expect desk.send(text) == question
  var twin = copy desk
  expect desk.send("yes") == twin.send("1")
}

// Between them these lead to every kind of question, and to one after another.
const texts: List<Text> = [
  "sh b1 200 30",
  "sh b1 100 10",
  "sh b2 200 30 need rice",
  "আশ্রয় b3 200 30",
  "sh rakpur 200 30",
  "sh b3 200.30",
  "sh b1 200 30 3 injured",
  "sh b2 100.10 no medicine",
  "sh b2 200.",
  "30",
  "fix 1 place b2",
  "fix 2 place b3",
  "fix 2 p 100",
  "huh",
]

// Each of `answers` is sent if choices are open, and picks one of all the words.
data Step { text: u8, is_from_other: Bool, is_late: Bool, answers: [u8; 3], answer_count: u8 }

// Returns the number that a reply gives for yes or for no, going by its wording alone.
fn number_for(reply: Str, is_yes: Bool) -> Int? {
  lines = reply.lines()
  if lines.size > 1 {
    return if is_yes and lines.size == 2 { words.split(lines[1])[0].number() } else { none }
  }

  numbers = words.split(reply).filter_map(word => word.number()).last_items(2)
  numbers[if is_yes { 0 } else { 1 }]
}

test "a word does just what the number in its question would have done, or gets it again" (
  steps: List<Step>,
) {
  var desk = Desk.taking_notes(), last = Map<Text, Text>()

  // Whether each phone's choices took the place of a question that it hadn't answered.
  var has_skipped = Map<Text, Bool>()
  desk.limit = each(70, 160)
  for step in steps {
    from = if step.is_from_other { "018" } else { "017" }
    text = texts[step.text % texts.size]
    sent_at = if step.is_late { desk.now - 3m } else { desk.now }
    was_asked = desk.state.conversations.get(from)?.focus is some(:draft(_) | :choices(_))
    first = desk.choices(from)?.first
    receipt = desk.post(Incoming { via: "modem", from, text, sent_at })
    if desk.choices(from)?.first != first { has_skipped[from] = was_asked and text != "30" }

    // A message that's refused as late doesn't hide that a word was resent.
    if receipt.outcome != :refused { last[from] = text }
    for pick in step.answers[..step.answer_count % 4] {
      open = desk.choices(from) else break
      word = (yes_words + no_words)[pick % 8]

      // The twin has been shown the question again in the word's language, and sends the number.
      var twin = copy desk, reminded = copy desk
      question = reminded.send(if word.is_ascii() { "eh" } else { "কী" }, from)
      twin.state.conversations = reminded.state.conversations

      is_unsure = word == last[from] or has_skipped[from]
      number = if is_unsure { none } else { number_for(question, yes_words.has(word)) }
      reply = desk.send(word, from)
      if number is some(meant) {
        expect reply == twin.send("{meant}", from) and desk.choices(from) != open
        has_skipped[from] = false
      } else {
        expect reply == question
      }

      expect desk.state.reports.all().to_list() == twin.state.reports.all().to_list()
      expect desk.state.conversations.get(from)?.focus == twin.state.conversations.get(from)?.focus
      last[from] = word
    }
  }
}
