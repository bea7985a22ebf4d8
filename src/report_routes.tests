// The coordinators' totals, and their lists of reports and of notes.
import tasks
import server/scenarios { wait }
import ./scenes {
  FormJson, ago, coordinator, gateway, listed, listed_for, notes, outcome, people, plain_form,
  put_form, readme_form, restart, send, values_at, with_samples,
}

with scenarios

test "the totals count each shelter's last report" {
  with_samples(plain_form, () => {
    _ = send("017", "sh char kukri 100 10 no")
    _ = send("017", "sh rampur 50 5 no")
    _ = send("018", "sh b1 120 30 yes")
    expect coordinator().get("/forms/SH/totals").body
      == `{"shelters":4,"shelters_reporting":2,"numbers":{"people":170,"children":35},"choices":{"water":{"yes":1,"no":1}}}`

    expect listed_for("B1", "report.from") == `"018"`
    expect values_at("B1") == `{"place":"B1","people":120,"children":30,"water":"yes"}`

    // The list is in the order of the codes, and has the shelters that haven't reported.
    expect coordinator().get("/forms/shelter/reports").json_at("shelters.2")
      == `{"code":"B4","name":"Rajpur","report":null}`

    path = each("totals", "reports", "notes")
    expect gateway().get("/forms/shelter/{path}").status() == 403
    expect coordinator().get("/forms/other/{path}").status() == 404
  })
}

test "an earlier storm's reports can be left out" {
  with_samples(plain_form, () => {
    _ = send("017", "sh b1 100 10")
    wait(48h)
    _ = send("018", "sh b3 50 5")
    since = "since=2027-03-02T00:00:00Z"
    expect coordinator().get("/forms/shelter/totals?{since}").int_at("numbers.people") == 50
    expect listed_for("B1", "report", query: "?{since}") == "null"
    expect people() == 150
  })
}

test "a note is listed as it was first written, even once a newer report counts" {
  with_samples(readme_form, () => {
    expect outcome("A", "SH Rampur 120 30 Need medicine, URGENT!") == "saved"
    noted_at = coordinator().get("/messages").text_at("messages.0.received_at")
    entry = `{"code":"B3","name":"Rampur","from":"A","number":1,"note":"Need medicine, URGENT!",`
      + `"counts":true,"noted_at":"`
      + noted_at
      + `"}`
    wait(1m)
    expect outcome("A", "sh rampur 120 30 need medicine urgent") == "repeated"
    expect notes().body == `{"notes":[` + entry + `],"next":null}`
    expect values_at("B3")
      == `{"place":"B3","people":120,"children":30,"note":"Need medicine, URGENT!"}`
    expect not coordinator().get("/forms/shelter/totals").body.contains("note")

    _ = send("B", "SH Rampur 150 40")
    for _ in 0..2 {
      expect people() == 150 and notes().json_at("notes") == "[{entry.replace("true", "false")}]"
      restart()
    }
  })
}

test "a note moves up the list when it or its shelter is changed" {
  with_samples(readme_form, () => {
    _ = send("A", "SH Hatia 200 30 need medicine")
    _ = send("B", "SH Rampur 10 1 roof leaks")
    expect outcome("A", "SH Kukri 200 30") == "asked" and outcome("A", "1") == "corrected"
    expect listed(notes()) == ["Kukri: need medicine", "Rampur: roof leaks"]

    wait(1m)
    between = Clock.now()
    wait(1m)
    expect outcome("B", "FIX মন্তব্য ডাক্তার দরকার") == "corrected" and people() == 210
    expect outcome("A", "FIX children 31") == "corrected"
    expect listed(notes()) == ["Rampur: ডাক্তার দরকার", "Kukri: need medicine"]
    expect listed(notes("?since={between}")) == ["Rampur: ডাক্তার দরকার"]
  })
}

test "the notes are paged by when they arrived, and each form has its own" {
  with_samples(readme_form, () => {
    for keyword in ["a", "z"] {
      expect put_form(keyword, FormJson { ..readme_form, aliases: [] }).status() == 201
      expect outcome("C", "{keyword} Hatia 5 1 other") == "saved"
    }

    for at, note in ["one", "two", "three", "four"] {
      _ = send("{9 - at}", "SH Hatia 5 1 {note}", sent_at: ago(1h * at))
      wait(1s)
    }

    since = "since={notes().text_at("notes.2.noted_at")}"
    first = notes("?{since}&limit=2")
    expect listed(first) == ["Hatia: four", "Hatia: three"] and notes().int_at("notes.size") == 4
    rest = notes("?{since}&limit=2&cursor={first.text_at("next")}")
    expect listed(rest) == ["Hatia: two"] and rest.json_at("next") == "null"
    expect coordinator().get("/forms/other/notes").status() == 404
  })
}

test "whatever fails while notes arrive at once, an acknowledged one is listed, and only once" {
  with_samples(readme_form, () => {
    texts = ["SH Rampur 100 10 Need rice!", "SH Rampur 50 5 note ৩ injured"]
    replies = simulate(() => tasks.map_index(4, i => send("01{i % 2}", texts[i % 2], id: "m{i}")))
    for i, reply in replies {
      note = ["Rampur: Need rice!", "Rampur: ৩ injured"][i % 2]
      if reply.end is :status(200) { expect listed(notes()).count(each => each == note) == 1 }
    }
  })
}
