// Reports and corrections that reach the server again, or under the right name this time.
import tasks
import server/scenarios
import ../scenes { ago, listed_for, outcome, people, plain_form, send, values_at, with_samples }

with scenarios

test "a report that's sent again with the right shelter and one more choice is counted once" {
  with_samples(plain_form, () => {
    _ = send("A", "SH Hatia 200 30")
    expect outcome("A", "SH Kukri 200 30 yes") == "asked" and people() == 200
    expect send("A", "1").int_at("report") == 1 and people() == 200
    expect listed_for("H1", "name") == `"Hatia"` and listed_for("H1", "report") == "null"
    expect values_at("B1") == `{"place":"B1","people":200,"children":30,"water":"yes"}`
  })
}

test "two shelters may have the same numbers, and empty ones aren't asked about" {
  with_samples(plain_form, () => {
    _ = send("A", "SH Hatia 200 30 yes")
    expect outcome("A", "SH Kukri 200 30 no") == "asked"
    expect outcome("A", "2") == "saved" and people() == 400
    for text in ["SH Hatia 0 0", "SH Rampur 0 0 yes"] { expect outcome("B", text) == "saved" }
  })
}

test "a resend doesn't wipe out a colleague's newer count, unless it's said to be a new one" {
  with_samples(plain_form, () => {
    _ = send("A", "SH Rampur 300 30")
    _ = send("B", "SH Rampur 500 50")
    asked = send("A", "SH Rampur 300 30")
    expect asked.text_at("outcome") == "asked" and people() == 500
    expect asked.text_at("reply")
      == "Is this a resend of #1, which is now SHELTER Rampur (B3), people 300, children 30? Reply 1 for yes, 2 for no."

    (answer, expected, reply, total) = each(
      ("1", "repeated", "Already have #1, but a newer report counts:", 500),
      ("2", "saved", "OK #2 SHELTER", 300),
    )
    answered = send("A", answer)
    expect answered.text_at("outcome") == expected and answered.text_at("reply").starts_with(reply)
    expect people() == total
  })
}

test "a resend that was sent before a colleague's count needs no question" {
  with_samples(plain_form, () => {
    _ = send("A", "SH Rampur 300 30", sent_at: ago(30m))
    _ = send("B", "SH Rampur 500 50", sent_at: ago(10m))
    expect send("A", "SH Rampur 300 30", sent_at: ago(20m)).text_at("outcome") == "repeated"
    expect people() == 500
  })
}

test "a report, its resend, a retry and a colleague's report may all arrive at once" {
  with_samples(plain_form, () => {
    posts = [(1, "017"), (1, "017"), (2, "017"), (3, "018")]
    replies = simulate(
      only: [],
      () => tasks.map_index(4, i => send(posts[i].1, "sh b1 100 10", id: "m{posts[i].0}")),
    )
    expect replies[0].body == replies[1].body
    expect replies[1..].count(reply => reply.text_at("outcome") == "repeated") == 1
    expect people() == 100
  })
}

test "a resent FIX doesn't change the next shelter's report" {
  with_samples(plain_form, () => {
    _ = send("A", "SH Hatia 200 30")
    expect outcome("A", "FIX people 210") == "corrected"
    _ = send("A", "SH Kukri 80 10")
    refused = send("A", "FIX people 210")
    expect refused.text_at("outcome") == "refused" and people() == 290
    expect refused.text_at("reply").contains("the report's number")
    expect outcome("A", "FIX 2 people 85") == "corrected" and people() == 295

    expect send("A", "SH Rampur 60").text_at("reply").contains("Missing children")
    answered = send("A", "FIX children 5")
    expect answered.text_at("outcome") == "saved" and answered.int_at("report") == 3
    expect people() == 355
  })
}
