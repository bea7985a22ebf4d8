// How a reply is worded, in the volunteer's language and in the room that there is.
import ../desks { Desk }
import ../forms { Field, Option }
import ../shelters { Shelter }
import ../words

test "a reply that's too long is worded more briefly, and never cut" {
  var desk = Desk()
  desk.limit = 70
  for size in [30, 60] {
    desk.state.shelters.put("L{size}", Shelter("L{size}", "a".repeat(size), []))
  }

  expect desk.send("sh L30 1200 300") == "OK #1 {"a".repeat(30)} (L30), 1200, 300, -"
  expect desk.send("sh L60 1300 300") == "OK #2 L60, 1300, 300, -"
  expect desk.send("sh {"z".repeat(90)}")
    == "Not saved: unknown shelter. Send it again with its code."
}

test "a volunteer who writes Bengali is answered in it" {
  var desk = Desk()
  expect desk.send("আশ্রয় মনপূরা ১২০")
    == "এখনও জমা হয়নি: আশ্রয় মনপুরা (B2), লোক ১২০। শিশু বাকি। লিখুন: শিশু (০ থেকে ৫০০০)"
  expect desk.send("30") == "জমা হয়েছে #১ আশ্রয় মনপুরা (B2), লোক ১২০, শিশু ৩০"
  expect desk.send("fix water no").ends_with("water no")
}

test "at the lowest limit, every question can still be answered in either language" {
  var desk = Desk()
  desk.limit = 70
  (sh, fix) = each(("sh", "fix place"), ("আশ্রয়", "সংশোধন স্থান"))
  desk.state.shelters.put("ABCDEFGHIJ", Shelter("ABCDEFGHIJ", "x".repeat(80), []))
  _ = desk.send("{sh} abcdefghij 8 1")
  _ = desk.send("{sh} abcdefghij 9 1")
  for text in [
    "{fix} b1",
    "{sh} abcdefghij 9 1",
    "{sh} b2 9 1",
    "{sh} rakpur 7 1",
    "{sh} b1 12.5",
  ] {
    expect desk.send(text).utf16_size() <= 70
    expect desk.state.conversations.get("017")?.focus is some(:choices(_))
    _ = desk.send("1")
  }
}

test "however little room there is, a question about a field gives an answer that works" {
  var desk = Desk()
  desk.limit = each(70, 160)
  label = "q".repeat(each(5, 20))
  options = "abcdefghijklmnopqrst".char_list().map(c => Option { name: "{c}".repeat(20) })
  field = each(
    Field { name: label, kind: :choice, options },
    Field { name: label, kind: :number, min: 999_999_998, max: 999_999_999 },
  )
  fields: List<Field> = [Field { name: "place", kind: :shelter }, field]
  desk.state.forms.put("shelter", forms.define("shelter", ["আশ্রয়"], fields, []))

  (keyword, lead) = each(("shelter", "Reply: "), ("আশ্রয়", "লিখুন: "))
  (_, request) = desk.send("{keyword} b1").cut_text(lead)
  [shown_label, value, ..] = words.split(request else "") else panic("it doesn't say what to reply")
  _ = desk.send("{shown_label.text} {value.text}")
  expect desk.counted() == "B1 {value.text}"
}

test "options that don't all fit are shown as far as they do" {
  var desk = Desk()
  desk.limit = 70
  options = ["boat", "cart", "helicopter", "rickshaw", "motorcycle", "ambulance"].map(
    name => Option { name }
  )
  fields: List<Field> = [
    Field { name: "place", kind: :shelter },
    Field { name: "transport", kind: :choice, options },
  ]
  desk.redefine(fields)
  expect desk.send("sh b1") == "Not saved. Reply: transport (boat/cart/helicopter/rickshaw/...)"
}

test "at the lowest limit, a question about a check still says what to reply" {
  var desk = Desk()
  desk.limit = 70
  fields = desk.state.form("shelter").fields
  (check, reply) = each(
    ("children <= people", "Not saved. Need children <= people. Reply: label, right number"),
    (
      "children + children <= people",
      "Need children+children <= people. Reply: label, right number",
    ),
    (
      "children + children + 10000 <= people + 9999",
      "Not saved: the numbers don't agree. Send it again.",
    ),
  )
  desk.redefine(fields, [check])
  expect desk.send("sh b1 10 11") == reply
  expect desk.send(each("people 30", "sh b1 30 11")).starts_with("OK")
}

test "choices that don't all fit aren't offered" {
  var desk = Desk()
  desk.limit = 70
  for n in 1..=12 {
    desk.state.shelters.put("S{n}", Shelter("S{n}", "School", []))
  }

  expect desk.send("sh school 9 1").starts_with("Not saved: unclear")
  expect desk.send("1").starts_with("Not saved") and desk.counted() == ""
}
