// Numbers with commas, points and signs, which mustn't be quietly read as other numbers.
import sim
import ../desks { Desk, menu }
import ../forms { Field }

test "a decimal isn't quietly read as two numbers" {
  var desk = Desk()
  expect desk.send("sh b2 12.5") == "{menu}\n1) SHELTER Monpura (B2), people 12, children 5"
  expect desk.counted() == ""
  expect desk.send("1").starts_with("OK") and desk.counted() == "B2 12 5 -"
}

test "an answer of -5 or .5 isn't quietly read as 5" {
  var desk = Desk()
  _ = desk.send("sh b2 12")
  expect desk.send(each("-5", ".5")) == "{menu}\n1) SHELTER Monpura (B2), people 12, children 5"
  expect desk.counted() == ""
}

test "no report, answer or correction saves a signed or fractional number without a question" {
  var desk = Desk()
  _ = desk.send("sh b1 20 1")
  _ = desk.send("sh b2 12")
  gap = each(" ", "\n", ",", ";", "/", "=", " (", "।")
  opening = each("", gap, "c{gap}", "sh b3 30{gap}", "fix 1 c{gap}")
  mark = each("-", "+", "\u{2212}", "\u{2013}", "\u{2014}", ".", "-.")
  expect desk.send("{opening}{mark}৫").starts_with(menu) and desk.counted() == "B1 20 1 -"
}

test "a doubtful number is shown even if the shelter is in doubt too" {
  var desk = Desk()
  expect desk.send("sh rakpur 12.5").ends_with("2) SHELTER Rajpur (B4), people 12, children 5")
}

test "6,000 people aren't saved as 6 because the form stops at 5000" {
  var desk = Desk()
  expect desk.send("sh b2 6,000").contains("people 6000. Wrong people") and desk.counted() == ""
}

type Thousands = Int where 1 <= it <= 999
type Rest = Int where 0 <= it <= 99

// Nobody writes a count of its own as 000 or 050, so the comma before it may well group digits.
test "whatever a field's limit, a round number with a comma is saved whole or not at all" (
  thousands: Thousands,
  rest: Rest,
) {
  var desk = Desk()
  fields: List<Field> = [
    Field { name: "place", kind: :shelter },
    Field { name: "people", kind: :number, max: each(500, 5000, 99_999) },
    Field { name: "children", kind: :number, is_required: false },
  ]
  desk.redefine(fields)

  people = thousands * 1000 + rest
  written = each(people.with_commas(), "{people.with_commas()} 7")
  expect desk.send("sh b1 {written}").contains("{people}")
  expect desk.counted() == "" or desk.counted().starts_with("B1 {people} ")
}

// Writes the last three digits as one group, and those before them in groups of `size`.
fn grouped(digits: Str, size: Int) -> Text {
  var written = ""
  for at, digit in digits.bytes {
    left = digits.size - at
    if at > 0 and left >= 3 and (left - 3) % size == 0 { written += "," }
    written.push_char(Char(digit))
  }

  written
}

type ManyThousands = Int where 1 <= it <= 999_999_999_999

test "a round number that's too large is asked about whole, in lakhs or in thousands" (
  thousands: ManyThousands,
  rest: Rest,
) {
  var desk = Desk()
  max = each(500, 99_999, 999_999_999)
  others = "vwxyz".char_list().map(c => Field { name: "{c}", kind: :number, is_required: false })
  fields: List<Field> = [
    Field { name: "place", kind: :shelter },
    Field { name: "taka", kind: :number, max },
  ]
  desk.redefine(fields + others)

  // Each of these has one digit fewer, down to a number that the field allows.
  var lead = Int(thousands)
  while lead > 0 and lead * 1000 + rest > max {
    written = grouped("{lead * 1000 + rest}", sim.one_of([2, 3]))
    for text in [written, "taka {written}", "{written} taka", "{written} 7"] {
      expect desk.send("sh b1 {text}").contains("Wrong taka") and desk.counted() == ""
      expect desk.meanings() is [only] and only.size == if text.ends_with(" 7") { 3 } else { 2 }
    }

    lead /= 10
  }
}

test "a message that's rewritten with a comma for its point is read afresh" {
  var desk = Desk()
  expect desk.send("sh b2 1.200").starts_with(menu)
  expect desk.send("sh b2 1,200").contains("people 1200. Missing children")
}

test "a report means the same after a question about its words with other separators" {
  gaps = [" ", ",", ", ", ".", " -", "-"]
  var fresh = Desk(), desk = Desk()
  shelter = each("b2", "rakpur")
  _ = desk.send("sh {shelter} 1{each(gaps)}200")

  text = "sh {shelter} 1{each(gaps)}200"
  expect desk.send(text).starts_with(menu) == fresh.send(text).starts_with(menu)
  expect desk.meanings() == fresh.meanings()
}
