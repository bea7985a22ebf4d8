// How the server reads the fields of a report, and where it takes its note to begin.
import server/scenarios { start }
import ../scenes {
  FieldJson, FormJson, coordinator, listed, listed_for, note_field, notes, outcome, people,
  place_field, plain_form, put_form, readme_form, send, values_at, water_field, with_samples,
}

with scenarios

// Defines a form that has `fields` after the shelter.
fn define_form(keyword: Str, fields: [FieldJson]) {
  expect put_form(keyword, FormJson { fields: [place_field] + fields }).status() == 201
}

fn number_field(name: Str, required: Bool = false) -> FieldJson {
  FieldJson { name, kind: "number", required }
}

fn with_harm_and_aid(scene: fn()) {
  with_samples(readme_form, () => {
    count = number_field("people", required: true)
    define_form("harm", [count, number_field("injured"), number_field("dead"), note_field])
    define_form("aid", [count, FieldJson { ..water_field, name: "food" }, water_field, note_field])
    scene()
  })
}

test "reports in ordinary words are saved, but a FIX needs its label first" {
  with_samples(readme_form, () => {
    expect outcome("A", "SH Rampur 120 people, 30 children, no water") == "saved"
    expect values_at("B3") == `{"place":"B3","people":120,"children":30,"water":"no"}`
    expect outcome("B", "আশ্রয় রামপুর ১৪০ জন লোক ৩৫ জন শিশু") == "saved"
    expect values_at("B3") == `{"place":"B3","people":140,"children":35}`
    expect outcome("C", "SH Hatia 9c 50p") == "saved"
    expect values_at("H1") == `{"place":"H1","children":9,"people":50}`
    expect listed(notes()).is_empty() and people() == 190

    expect outcome("C", "FIX 60 people") == "refused"
    expect outcome("C", "FIX 1 people 60 jon") == "corrected" and people() == 200
  })
}

test "a report may end its numbers with the sign that looks like a Bengali full stop" {
  with_samples(plain_form, () => {
    text = "আশ্রয় রামপুর ১২০\u{9f7} ৩০\u{9f7}"
    expect outcome("A", text) == "saved"
    expect values_at("B3") == `{"place":"B3","people":120,"children":30}`
    expect coordinator().get("/messages").text_at("messages.0.text") == text
  })
}

test "a number in lakhs that's too large is asked about as one number" {
  with_samples(readme_form, () => {
    cash: List<FieldJson> = [number_field("taka", required: true), number_field("families")]
    define_form("cash", cash)
    define_form("relief", cash + [number_field("tents")])
    for text in [
      "cash Rampur 1,50,000",
      "cash Rampur taka 1,50,000",
      "cash Rampur ১,৫০,০০০",
      "relief Rampur 1,20,000",
      "relief Rampur 1,00,000",
      "relief Rampur 1,000,000",
    ] {
      asked = send("A", text)
      expect asked.text_at("outcome") == "asked" and asked.text_at("reply").contains("Wrong taka")
      expect listed_for("B3", "report", text.cut(' ').0) == "null"
    }

    expect outcome("A", "relief Rampur 900,50,20") == "saved"
    expect values_at("B3", "relief") == `{"place":"B3","taka":900,"families":50,"tents":20}`
  })
}

test "a number goes into a note only after its label or a confirmation" {
  with_samples(readme_form, () => {
    expect outcome("A", "SH Rampur 120 30 3 injured") == "asked" and outcome("A", "1") == "saved"
    expect values_at("B3") == `{"place":"B3","people":120,"children":30,"note":"3 injured"}`
    expect outcome("B", "SH Hatia 50 5 note ৩ injured, water 2.5 m") == "saved"
    expect values_at("H1")
      == `{"place":"H1","people":50,"children":5,"note":"৩ injured, water 2.5 m"}`
    for text in ["SH Kukri 80 chidlren 10", "SH Kukri 80 10 5", "SH p80 c10 Kukri School"] {
      expect outcome("C", text) == "refused"
    }

    expect people() == 170
  })
}

test "letters that touch a number begin a note only once that's confirmed" {
  with_samples(readme_form, () => {
    (text, saved) = each(
      ("SH Rampur 120 3o", `"people":120,"children":3,"note":"o"}`),
      ("SH Rampur 1200 1k", `"people":1200,"children":1,"note":"k"}`),
    )
    expect outcome("A", text) == "asked" and people() == 0
    expect outcome("A", "1") == "saved" and values_at("B3") == `{"place":"B3",` + saved
  })
}

test "a label, a unit or a comma between a number and a note needs no question" {
  with_samples(readme_form, () => {
    children = each("30c ", "30jon ", "30,", "children 30 ")
    expect outcome("A", "SH Rampur 120 {children}need rice") == "saved"
    expect values_at("B3") == `{"place":"B3","people":120,"children":30,"note":"need rice"}`
  })
}

test "no medicine isn't saved as no water without a question" {
  with_samples(readme_form, () => {
    asked = send("A", "SH Rampur 120 30 no medicine")
    expect asked.text_at("outcome") == "asked" and people() == 0 and listed(notes()).is_empty()
    expect asked.text_at("reply")
      .ends_with("\n1) water no, note medicine\n2) water -, note no medicine")
    expect outcome("A", "2") == "saved"
    expect values_at("B3") == `{"place":"B3","people":120,"children":30,"note":"no medicine"}`

    expect outcome("B", "SH Hatia 50 5 yes, roof leaks") == "saved"
    expect values_at("H1")
      == `{"place":"H1","people":50,"children":5,"water":"yes","note":"roof leaks"}`
  })
}

test "no medicine isn't saved as no water when it follows the shelter's name either" {
  with_samples(readme_form, () => {
    expect outcome("A", "SH p120 c30 Rampur no medicine") == "asked" and people() == 0
    (answer, saved) = each(("1", `"water":"no","note":"medicine"}`), ("2", `"note":"no medicine"}`))
    expect outcome("A", answer) == "saved"
    expect values_at("B3") == `{"people":120,"children":30,"place":"B3",` + saved
  })
}

test "a label before a note is asked about if it could belong to the value on either side" {
  with_harm_and_aid(() => {
    (harm, aid) =
      ("harm Rampur 120 people, 0 dead, 40 need food", "aid Rampur 120 yes water, no medicine")
    (text, answer, saved) = each(
      (harm, "1", `"injured":0,"dead":40,"note":"need food"}`),
      (harm, "2", `"dead":0,"note":"40 need food"}`),
      (aid, "1", `"food":"yes","water":"no","note":"medicine"}`),
      (aid, "2", `"water":"yes","note":"no medicine"}`),
    )
    (keyword, _) = text.cut(' ')
    expect outcome("A", text) == "asked" and listed_for("B3", "report", keyword) == "null"
    expect outcome("A", answer) == "saved"
    expect values_at("B3", keyword) == `{"place":"B3","people":120,` + saved
  })
}

test "a label before a note needs no question if only one way is complete" {
  with_harm_and_aid(() => {
    (text, saved) = each(
      ("harm Rampur people 120 dead 2 need food", `"dead":2`),
      ("harm Rampur 120 dead 2 need food", `"dead":2`),
      ("harm Rampur 120 people, 2 dead, 3 injured, need food", `"dead":2,"injured":3`),
    )
    expect outcome("A", text) == "saved"
    expect values_at("B3", "harm") == `{"place":"B3","people":120,` + saved + `,"note":"need food"}`
  })
}

test "a note keeps the point or the sign of the number that it begins with" {
  with_samples(readme_form, () => {
    (ending, note) = each(
      ("note .5 m of water", ".5 m of water"),
      ("note:.5 m of water", ".5 m of water"),
      ("note <5 bags left", "<5 bags left"),
      ("note -2 degrees", "-2 degrees"),
      ("note-5 boats", "5 boats"),
      ("note:-5 boats", "5 boats"),
      ("note - 5 boats", "5 boats"),
    )
    expect outcome("A", "SH Rampur 120 30 {ending}") == "saved"
    expect listed(notes()) == ["Rampur: {note}"]
  })
}

test "half a meter is offered and saved as half a meter, without the note's label" {
  with_samples(readme_form, () => {
    asked = send("A", "SH Rampur 120 30 .5 m of water")
    expect asked.text_at("outcome") == "asked"
    expect asked.text_at("reply").ends_with("children 30, note .5 m of water")
    expect outcome("A", "1") == "saved" and listed(notes()) == ["Rampur: .5 m of water"]
  })
}

test "a note outlasts a choice and a question" {
  with_samples(readme_form, () => {
    expect send("A", "SH Rampur 1,000 need help")
      .text_at("reply")
      .ends_with("\n1) people 1, children 0\n2) people 1000, children -")
    expect send("A", "2").text_at("reply").contains("Missing children")
    expect outcome("A", "200 children") == "saved"
    expect values_at("B3") == `{"place":"B3","people":1000,"note":"need help","children":200}`
  })
}

test "a long note is saved whole at the shortest reply length, and too long a one is only logged" {
  with_samples(readme_form, () => {
    start(["REPLY_LENGTH=70"])
    long = List.filled(50, "need rice").join(" ")
    saved = send("A", "SH Rampur 120 30 {long}")
    expect saved.text_at("outcome") == "saved" and listed(notes()) == ["Rampur: {long}"]
    expect saved.text_at("reply")
      == "OK #1 SHELTER Rampur (B3), people 120, children 30: need rice need..."

    asked = send("B", "SH Hatia 50 5 no {long}")
    expect asked.text_at("outcome") == "asked"
    expect asked.text_at("reply")
      == "Which?\n1) water no, note need rice...\n2) water -, note no need..."

    text = "SH Kukri 80 10 note {"a".repeat(1001)}"
    refused = send("C", text)
    expect refused.text_at("outcome") == "refused" and refused.text_at("reply").contains("shorter")
    expect coordinator().get("/messages?from=C").text_at("messages.0.text") == text
  })
}
