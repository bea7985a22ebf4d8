// Answering the server with a yes or a no.
import server/scenarios { start }
import ../scenes {
  FieldJson, ago, listed, notes, outcome, people, people_today, plain_form, put_form, readme_form,
  restart, send, values_at, water_field, with_samples,
}

with scenarios

test "yes says that a report named the wrong shelter" {
  with_samples(readme_form, () => {
    _ = send("A", "SH Hatia 200 30 need rice")
    expect outcome("A", "SH Kukri 200 30") == "asked" and outcome("A", "Yes.") == "corrected"
    expect people() == 200 and listed(notes()) == ["Kukri: need rice"]
    expect values_at("B1") == `{"place":"B1","people":200,"children":30,"note":"need rice"}`
  })
}

test "a question in Bengali is answered with a word, at the shortest reply length" {
  with_samples(readme_form, () => {
    start(["REPLY_LENGTH=70"])
    _ = send("A", "আশ্রয় Hatia ২০০ ৩০")
    expect outcome("A", "আশ্রয় রামপুর ২০০ ৩০") == "asked"

    (answer, expected, reply, total) =
      each(("না।", "saved", "জমা হয়েছে #২", 400), ("হ্যাঁ", "corrected", "সংশোধন হয়েছে #১", 200))
    answered = send("A", answer)
    expect answered.text_at("outcome") == expected and answered.text_at("reply").starts_with(reply)
    expect people() == total
  })
}

test "a word says whether a report is a resend, even after a restart" {
  with_samples(readme_form, () => {
    _ = send("A", "SH Rampur 300 30")
    _ = send("B", "SH Rampur 500 50")
    expect outcome("A", "SH Rampur 300 30") == "asked"
    restart()
    (answer, expected, total) = each(("y", "repeated", 500), ("N", "saved", 300))
    expect outcome("A", answer) == expected and people() == total
  })
}

test "a word says whether the sender's other reports move too" {
  with_samples(readme_form, () => {
    for text in ["SH Hatia 100 10", "SH Hatia 200 30"] { _ = send("A", text) }
    expect outcome("A", "FIX place Kukri") == "asked"
    (answer, total) = each(("জি", 200), ("no", 300))
    expect outcome("A", answer) == "corrected" and people() == total
  })
}

test "what isn't just a yes or a no gets the question again, and the number still works" {
  with_samples(readme_form, () => {
    for text in ["SH Hatia 200 30", "SH Kukri 200 30"] { _ = send("A", text) }
    for text in ["yes no", "no water", "yse"] {
      expect outcome("A", text) == "asked" and people() == 200
    }

    expect outcome("A", "2") == "saved" and people() == 400
  })
}

test "when a field is asked about, a yes or a no has to be one of its options" {
  with_samples(plain_form, () => {
    form = readme_form.replacing("water", FieldJson { ..water_field, required: true })
    expect put_form("shelter", form).status() == 200
    expect send("A", "SH Rampur 120 30").text_at("reply").contains("Missing water")
    expect outcome("A", "না") == "asked" and outcome("A", "no") == "saved"
    expect values_at("B3") == `{"place":"B3","people":120,"children":30,"water":"no"}`
  })
}

test "a yes takes the only choice, and a no is no answer there" {
  with_samples(readme_form, () => {
    expect outcome("A", "SH Rampur 120 30 3 injured") == "asked"
    expect outcome("A", "no") == "asked" and people() == 0
    expect outcome("A", "YES") == "saved"
    expect values_at("B3") == `{"place":"B3","people":120,"children":30,"note":"3 injured"}`
  })
}

test "neither word picks from two readings, or means anything without a question" {
  with_samples(readme_form, () => {
    expect send("A", "SH Rampur 120 30 no medicine").text_at("reply").contains("\n2) ")
    for text in ["no", "yes"] { expect outcome("A", text) == "asked" and people() == 0 }
    expect outcome("B", "yes") == "refused" and outcome("A", "2") == "saved"
    expect values_at("B3") == `{"place":"B3","people":120,"children":30,"note":"no medicine"}`
  })
}

test "a yes that's meant for the injured doesn't move another shelter's people" {
  with_samples(readme_form, () => {
    expect outcome("A", "SH Hatia 200 30") == "saved"
    expect outcome("A", "SH Rampur 50 5 3 injured") == "asked"
    question = send("A", "SH Kukri 200 30").text_at("reply")
    expect question.ends_with("Reply 2 for yes, 3 for no.")

    again = send("A", "yes")
    expect again.text_at("outcome") == "asked" and again.text_at("reply") == question
    expect values_at("H1") == `{"place":"H1","people":200,"children":30}`
    expect outcome("A", "3") == "saved" and people() == 400
  })
}

test "a no that's meant for the question before doesn't displace another phone's count" {
  with_samples(readme_form, () => {
    _ = send("A", "SH Rampur 300 30")
    _ = send("B", "SH Rampur 500 50")
    _ = send("A", "SH Hatia 200 30")
    expect outcome("A", "SH Kukri 200 30") == "asked"
    expect send("A", "SH Rampur 300 30").text_at("reply").ends_with("Reply 3 for yes, 4 for no.")
    restart()
    expect outcome("A", "no") == "asked" and people() == 700
    expect outcome("A", "3") == "repeated" and people() == 700
  })
}

test "a yes in Bengali says that an old report was resent, and leaves it out of today's totals" {
  with_samples(readme_form, () => {
    text = "আশ্রয় রামপুর ১২০ ৩০"
    _ = send("A", text, sent_at: ago(72h))
    _ = send("B", "SH Rampur 500 50", sent_at: ago(48h))
    asked = send("A", text)
    expect asked.text_at("outcome") == "asked"
    expect asked.text_at("reply")
      == "#১ এখন: আশ্রয় রামপুর (B3), লোক ১২০, শিশু ৩০। এটাই কি আবার পাঠিয়েছেন? হ্যাঁ হলে ১, না হলে ২ লিখুন।"

    answered = send("A", "জি")
    expect answered.text_at("outcome") == "repeated"
    expect answered.text_at("reply")
      == "আগেই জমা আছে #১, তবে আরও নতুন রিপোর্ট গণ্য হবে: আশ্রয় রামপুর (B3), লোক ১২০, শিশু ৩০"
    expect people() == 500 and people_today() == 0
  })
}

test "a no leaves the sender's other reports where they are, at the shortest reply length" {
  with_samples(readme_form, () => {
    start(["REPLY_LENGTH=70"])
    for text in ["SH Rampur 100 10", "SH Rampur 120 30"] { _ = send("A", text) }
    expect send("A", "FIX 2 place Rajpur").text_at("reply")
      == "Move your other B3 reports too? Reply 1 for yes, 2 for no."
    expect outcome("A", "no") == "corrected" and people() == 220
  })
}
