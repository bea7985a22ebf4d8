// The time that the server gives a report, and so whether it counts and is in today's totals.
import json
import server/scenarios { wait }
import ../scenes {
  ago, coordinator, listed, listed_for, notes, outcome, people, people_today, plain_form,
  readme_form, restart, send, values_at, with_samples,
}

with scenarios

fn expect_asked(texts: [Str]) {
  for text in texts { expect outcome("A", text) == "asked" }
}

fn expect_saved(text: Str, counts: Bool) {
  receipt = send("A", text)
  expect receipt.text_at("outcome") == "saved"
  expect receipt.text_at("reply").contains("a newer report counts") != counts
}

test "a question outlasts a crash, and the gateway's time is the report's" {
  with_samples(plain_form, () => {
    asked = send("017", "sh rakpur 9 1", sent_at: "2027-03-01T12:00:00+06:00")
    expect asked.text_at("outcome") == "asked"
    restart()
    expect send("017", "2").int_at("report") == 1
    expect listed_for("B4", "report.sent_at") == `"2027-03-01T06:00:00.000Z"`
  })
}

test "a modem whose clock has been reset doesn't freeze the count" {
  with_samples(plain_form, () => {
    _ = send("A", "SH Rampur 120 30")
    _ = send("A", "SH Rampur 480 90", sent_at: "2000-01-01T00:00:07Z")
    recent = coordinator().get("/forms/shelter/totals?since={Clock.now() - 1h}")
    expect people() == 480 and recent.int_at("numbers.people") == 480
    expect coordinator().get("/messages").text_at("messages.0.sent_at")
      == "2000-01-01T00:00:07.000Z"

    fixed = send("A", "FIX people 490", sent_at: "2000-01-01T00:01:07Z")
    expect fixed.text_at("outcome") == "corrected"
    _ = send("B", "SH Rampur 10 1", sent_at: ago(364 * 24h))
    expect people() == 490
  })
}

test "a report that's sent again and called new counts over another phone's from in between" {
  with_samples(readme_form, () => {
    _ = send("A", "SH Rampur 300 30")
    _ = send("B", "SH Rampur 500 50")
    question = send("A", "SH Rampur 300 30").text_at("reply")
    _ = send("B", "SH Rampur 600 50")
    wait(24h)
    expect send("A", "SH Rampur 300 30").text_at("reply") == question and people() == 600

    (answer, expected, total) = each(("no", "saved", 300), ("yes", "repeated", 600))
    expect outcome("A", answer) == expected and people() == total
  })
}

test "a report that's sent again is in today's totals, unless another phone's count is in the way" {
  with_samples(readme_form, () => {
    question = send("A", "SH Rakpur 120 30", sent_at: ago(72h)).text_at("reply")
    expect question.ends_with("1) Rampur (B3)\n2) Rajpur (B4)")
    is_in_the_way = each(false, true)
    if is_in_the_way { _ = send("B", "SH Rampur 500 50", sent_at: ago(48h)) }

    expect send("A", "SH Rakpur 120 30", sent_at: ago(5m)).text_at("reply") == question

    answered = send("A", "1")
    expect answered.text_at("outcome") == "saved"
    expect answered.text_at("reply").contains("a newer report counts") == is_in_the_way
    expect (people_today(), people()) == if is_in_the_way { (0, 500) } else { (120, 120) }
  })
}

test "a keyword that was left unanswered a month ago doesn't hold back today's figures" {
  with_samples(readme_form, () => {
    _ = send("A", "SH", sent_at: ago(30 * 24h))
    _ = send("B", "SH Rampur 0 0", sent_at: ago(48h))
    expect_asked(["SH", "Rampur", "800"])
    if each(false, true) { restart() }

    expect_saved("200", counts: true)
    expect people() == 800 and people_today() == 800
  })
}

test "today's figures are today's, even if they answer an old question" {
  with_samples(readme_form, () => {
    _ = send("A", "SH Rampur", sent_at: ago(72h))
    _ = send("B", "SH Rampur 100 10", sent_at: ago(48h))
    if each(false, true) { expect_asked(["SH Rampur"]) }
    last = each("200", "FIX people 800 children 200")
    if last == "200" { expect_asked(["800"]) }
    expect_saved(last, counts: true)
    expect people() == 800 and people_today() == 800
  })
}

test "a figure is today's even if an abandoned report had the same one" {
  with_samples(readme_form, () => {
    for text in ["SH", "Hatia", "90"] { _ = send("A", text, sent_at: ago(72h)) }
    _ = send("B", "SH Rampur 100 10", sent_at: ago(48h))
    expect_asked(["SH", "Rampur", "90"])
    expect_saved("20", counts: true)
    expect people() == 90 and people_today() == 90
    expect listed_for("H1", "report") == "null"
  })
}

test "neither a note nor the number of a choice is a figure" {
  with_samples(readme_form, () => {
    question = send("A", "SH Rakpur note need boat", sent_at: ago(72h)).text_at("reply")
    expect question.ends_with("1) Rampur (B3)\n2) Rajpur (B4)")
    _ = send("B", "SH Rampur 100 10", sent_at: ago(48h))
    expect send("A", "SH Rakpur note need boat").text_at("reply") == question
    expect_asked(["1", "800"])
    expect_saved("200", counts: true)
    expect people() == 800 and people_today() == 800 and listed(notes()) == ["Rampur: need boat"]
  })
}

test "a report has the time of its first figure, and not of its last" {
  with_samples(readme_form, () => {
    _ = send("A", "SH Rampur", sent_at: ago(72h))
    figured_at = ago(60h)
    _ = send("A", "800", sent_at: figured_at)
    is_overtaken = each(false, true)
    if is_overtaken { _ = send("B", "SH Rampur 500 50", sent_at: ago(48h)) }

    expect_saved("200", counts: not is_overtaken)
    expect people() == (if is_overtaken { 500 } else { 800 }) and people_today() == 0
    expect is_overtaken or listed_for("B3", "report.sent_at") == json.encode(figured_at)
  })
}

test "a report that has a figure, even a wrong one, still yields to another phone's count" {
  with_samples(readme_form, () => {
    (text, answer) = each(("SH Rampur 120", "30"), ("SH Rampur 6000 30", "600"))
    _ = send("A", text, sent_at: ago(72h))
    _ = send("B", "SH Rampur 500 50", sent_at: ago(48h))
    if each(false, true) { expect_asked([text]) }
    expect_saved(answer, counts: false)
    expect people() == 500
  })
}

test "today's figures are asked about if they match a saved report and would displace a count" {
  with_samples(readme_form, () => {
    _ = send("A", "SH Rampur 300 30", sent_at: ago(72h))
    _ = send("A", "SH Rampur", sent_at: ago(60h))
    _ = send("B", "SH Rampur 500 50", sent_at: ago(48h))
    expect_asked(["300"])
    expect send("A", "30").text_at("reply").starts_with("Is this a resend of #1")

    (answer, expected, totals) = each(("yes", "repeated", (500, 0)), ("no", "saved", (300, 300)))
    expect outcome("A", answer) == expected and (people(), people_today()) == totals
  })
}

test "an old report that gets its figures today is today's, even between restarts" {
  with_samples(readme_form, () => {
    _ = send("A", "SH Rakpur note need boat", sent_at: ago(72h))
    _ = send("A", "1", sent_at: ago(71h))
    restart()
    _ = send("B", "SH Rampur 100 10", sent_at: ago(48h))
    expect_asked(["১,২০০ জন"])
    restart()
    expect send("A", "300").text_at("reply")
      == "জমা হয়েছে #১ আশ্রয় রামপুর (B3), লোক ১২০০, শিশু ৩০০, মন্তব্য need boat"
    expect people() == 1200 and people_today() == 1200
  })
}

test "a copy that gets the same choices makes an old report today's, even after a restart" {
  with_samples(readme_form, () => {
    text = "SH Rampur 120 30 no medicine"
    question = send("A", text, sent_at: ago(72h)).text_at("reply")
    expect question.ends_with("\n1) water no, note medicine\n2) water -, note no medicine")
    expect send("A", text).text_at("reply") == question
    restart()
    expect_saved("2", counts: true)
    expect values_at("B3") == `{"place":"B3","people":120,"children":30,"note":"no medicine"}`
    expect people() == 120 and people_today() == 120
  })
}
