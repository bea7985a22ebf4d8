import sim
import ./plain_reader { Sent }
import ./samples {
  confusing_form, confusing_phrases, confusing_pieces, confusing_shelters, many_numbers_form,
  sample_form, sample_shelters, show,
}

fn read_as(form: Form, text: Str) -> Text {
  order = form.fields.map(field => "{field.name}")
  find(form, sample_shelters(), words.split(text), order, :once_shelter_is_named)
    .map(each => show(form, each.values))
    .join(" or ")
}

fn read(text: Str) -> Text { read_as(sample_form(), text) }

test "fields are in order, or labeled, or both" {
  text = each(
    "monpura 120 30 yes",
    "water y c30 place manpura p=120",
    "monpura 120 water yes c 30",
    "monpura people 120 30 yes",
    "c 30 p 120 monpura yes",
    "মনপুরা, লোক ১২০; শিশু ৩০। পানি হ্যাঁ",
  )
  expect read(text) == "B2 120 30 yes"
}

test "a label may follow its number or option, once the shelter is named" {
  text = each(
    "monpura 120 people 30 children no water",
    "monpura no water 30c 120p",
    "p120 monpura 30c no",
  )
  expect read(text) == "B2 120 30 no"
  expect read("monpura 120 children") == "B2 - 120 -"
  expect read(each("120 people monpura", "monpura place 120")) fails Unreadable(_)
}

test "one of a field's units may follow its number" {
  text = each("monpura 120 jon 30 ti", "p 120jon c 30 jon monpura", "মনপুরা ৩০ জন শিশু ১২০ জন লোক")
  expect read(text) == "B2 120 30 -"
  expect read("monpura 1,200 jon") == "B2 1 200 - or B2 1200 - -"
  wrong = each("monpura 120 ti", "monpura 120 jon jon", "monpura jon 120", "monpura 120 people jon")
  expect read(wrong) fails Unreadable.unexpected(_)
}

test "units don't use up the lookups" {
  var fields: List<Field> = [Field { name: "place", kind: :shelter }], text = ""
  for letter in "abcdefg".chars {
    fields.push(Field { name: "{letter}", kind: :number, units: ["kg"] })
    text += "{letter} 1 kg "
  }

  expect read_as(forms.define("many", [], fields, []), text + "monpura") == "B2 1 1 1 1 1 1 1"
}

test "a message that has a terse reading has no other" {
  expect read("monpura 120 children 30") == "B2 120 30 -"
  expect read("hatiya 2 children 30") == "H1 2 30 - or H2 - 30 -"
}

test "a reading may leave fields out" {
  expect read("") == "- - - -"
  expect read("monpura c 30") == "B2 - 30 -"
}

test "no word is ignored" {
  expect read("monpura 120 30 yes 4") fails Unreadable.unexpected("4")
  expect read("monpura 120 kids 30") fails Unreadable.unexpected("kids")
  expect read("monpura 120 30 water") fails Unreadable.unexpected("water")
  expect read("monpura p 120 p 130") fails Unreadable.unexpected("p")
  expect read("monpura 1000000000") fails Unreadable.unexpected("1000000000")
  expect read("dhaka 120 30") fails Unreadable.unknown_shelter("dhaka")
}

test "a bare number isn't given to a field that a label skipped" {
  expect read("monpura c 30 120") fails Unreadable.unexpected("120")
}

test "all the readings are found" {
  expect read("rakpur 120 30") == "B3 120 30 - or B4 120 30 -"
  expect read("hatiya 2 1") == "H1 2 1 - or H2 1 - -"
  expect read("monpura 1,200") == "B2 1 200 - or B2 1200 - -"
}

test "a comma groups digits only where it could" {
  expect read("monpura 1,200 300") == "B2 1200 300 -"
  expect read("monpura 120,100") == "B2 120 100 -"
  expect read("monpura 1, 200") == "B2 1 200 -" and read("monpura 12,30") == "B2 12 30 -"

  place = Field { name: "place", kind: :shelter }
  stock =
    forms.define("stock", [], [place, Field { name: "rice", kind: :number, max: 9_999_999 }], [])
  expect read_as(stock, each("monpura ১২,৩৪,৫৬৭", "monpura 1,234,567")) == "B2 1234567"
}

test "a round number that's too large isn't also read as two" {
  expect read("monpura 6,000") == "B2 6000 - -" and read("monpura 100,6,050") == "B2 100 6050 -"
  expect read("monpura 1,20,000") == "B2 120000 - -"
  expect read("monpura 100,00,000") == "B2 10000000 - -"
  expect read("monpura 1,00,00,00,000") == "B2 ? - -"
  expect read("monpura 1,000") == "B2 1 0 - or B2 1000 - -"
}

test "groups that are neither lakhs nor thousands may still be two numbers" {
  expect read("monpura 500,12,000") == "B2 500 12000 - or B2 50012000 - -"
  expect read("monpura 1,200,12,000") == "B2 1 20012000 - or B2 1200 12000 - or B2 120012000 - -"
}

test "digits and commas have just the readings that the plain reader finds" {
  (form, shelters) = (confusing_form(0), confusing_shelters())
  groups = ["", ",00", ",20", ",000", ",200"]
  opening = "p1 {each("1", "120")}{each(groups)}{each(groups)}"
  for third in groups {
    for fourth in groups {
      order = form.fields.map(field => "{field.name}")
      expect_plain_readings(form, shelters, opening + third + fourth, order, :report)
    }
  }
}

test "a search with too many readings gives up" {
  form = many_numbers_form()
  expect read_as(form, "monpura " + "100,".repeat(30)) fails Unreadable.too_many_readings
}

type Count = Int where 0 <= it <= 5000

test "what the volunteer meant is always one of the readings" (people: Count, children: Count) {
  (code, name) =
    sim.one_of([("H1", "Hatiya"), ("H2", "hatia 2"), ("B3", "Rakpur"), ("B1", "চরকুকরি")])
  gap = sim.one_of([" ", ",", ".", " ; "])
  written = sim.one_of(["{people}", people.with_commas(), "p{people}"])
  expect read("{name}{gap}{written}{gap}{children}").contains("{code} {people} {children} -")
}

test "a search that needs too many lookups gives up" {
  // The shelter could begin after any word, since its label is also every field's option.
  var fields = List<Field>()
  for letter in "abcdefghijklmnopqrs".chars {
    fields.push(Field { name: "{letter}", kind: :choice, options: [forms.Option { name: "at" }] })
  }

  form = forms.define("many", [], fields + [Field { name: "at", kind: :shelter }], [])
  expect read_as(form, "at ".repeat(8) + "monpura").ends_with("B2")
  expect read_as(form, "at ".repeat(9) + "monpura") fails Unreadable.too_many_readings
}

fn expect_plain_readings(form: Form, shelters: Shelters, text: Str, unlabeled: [Text], sent: Sent) {
  said = words.split(text)
  labels_after: LabelsAfter = match sent {
    :report | :early_answer => :once_shelter_is_named
    :answer => :anywhere
    :fix => :nowhere
  }

  expected = plain_reader.read(form, shelters, said, unlabeled, sent)
    .map(((values, typos)) => "{text}: {show(form, values)} with {typos} typos")
  found = find(form, shelters, said, unlabeled, labels_after) catch Unreadable(_) { [] }
  expect found.map(each => "{text}: {show(form, each.values)} with {each.typos} typos").sorted()
    == expected.sorted()
}

test "every short message has just the readings that the plain reader finds" {
  set_time_limit(120s)
  (form, shelters) = (confusing_form(each(0..4)), confusing_shelters())
  order = form.fields.map(field => "{field.name}")
  var texts: List<Text> = [""]
  for _ in 0..3 {
    texts = texts.flat_map(text => confusing_pieces.map(piece => text + piece))
    for text in texts { expect_plain_readings(form, shelters, text, order, :report) }
  }
}

type Phrases = List<u8> where it.size <= 4

test "a report, an answer or a correction has just the readings that the plain reader finds" (
  shift: u8,
  drawn: Phrases,
) {
  (form, shelters) = (confusing_form(shift), confusing_shelters())
  text = drawn.map(at => confusing_phrases[at % confusing_phrases.size]).join("")
  order = form.fields.map(field => "{field.name}")
  expect_plain_readings(form, shelters, text, order, :report)
  for asked in order {
    for sent in [Sent.early_answer, Sent.answer] {
      expect_plain_readings(form, shelters, text, [asked], sent)
    }
  }

  expect_plain_readings(form, shelters, text, [], :fix)
}
