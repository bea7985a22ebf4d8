// These tests run the real server on a simulated network, disk and clock.
import json
import tasks
import server/access_test { Customer }
import server/request_search
import server/scenarios { anonymous, start, wait }
import server/two_worlds
import ./scenes {
  Definition, Field, Option, Post, ago, children_field, coordinator, define, define_samples,
  gateway, gateway_token, listed, listed_for, note_field, notes, outcome, people, people_field,
  people_today, place_field, plain_form, readme_form, restart, send, values_at, water_field,
  with_samples, with_server,
}

with scenarios

test "messages are numbered as they arrive, and outlast a crash" {
  with_server(() => {
    expect send("017", "hello").int_at("message") == 1
    restart()
    expect send("017", "again").int_at("message") == 2
  })
}

test "a stranger can't post a message" {
  with_server(() => {
    expect anonymous().post("/messages", `{"from":"017","text":"hello"}`).status() == 401
  })
}

test "only a coordinator can read the messages, which are exactly as they were sent" {
  with_server(() => {
    texts: List<Text> = ["  আশ্রয়,, ১২০\n", "", "\u{0}\"<b>🌀"]
    for text in texts { _ = send("017", text) }
    _ = send("018", "another phone")

    log = coordinator().get("/messages?from=017")
    expect log.int_at("messages.size") == 3
    for at, text in texts { expect log.text_at("messages.{2 - at}.text") == text }

    first = coordinator().get("/messages?limit=3")
    rest = coordinator().get("/messages?cursor={first.text_at("next")}")
    expect first.int_at("messages.0.message") == 4 and rest.int_at("messages.0.message") == 1
    expect gateway().get("/messages").status() == 403
  })
}

test "a message that was cut inside an emoji is still read and kept" {
  with_samples(plain_form, () => {
    body = `{"from":"017","text":"sh b1 100 10 \ud83c"}`
    expect gateway().post("/messages", body).status() == 200 and people() == 100
    expect coordinator().get("/messages").text_at("messages.0.text") == "sh b1 100 10 \u{fffd}"
  })
}

test "a post needs a text" {
  with_server(() => {
    rest = each("", `,"text":null`, `,"text":5`, `,"text":["a"]`)
    reply = gateway().post("/messages", `{"from":"017"` + rest + `}`)
    expect reply.status() == 400 and reply.text_at("field") == "text"
  })
}

test "only a coordinator can add or rename a shelter" {
  with_server(() => {
    expect coordinator().put("/shelters/b1", `{"name":"Kukri"}`).status() == 201
    expect coordinator().put("/shelters/B1", `{"name":"Char Kukri","aliases":["কুকরি"]}`).status()
      == 200
    expect coordinator().get("/shelters").json_at("shelters")
      == `[{"code":"B1","name":"Char Kukri","aliases":["কুকরি"]}]`

    expect coordinator().put("/shelters/B-2", `{"name":"Monpura"}`).text_at("field") == "code"
    expect coordinator().put("/shelters/B2", `{"name":" - "}`).text_at("field") == "name"
    expect gateway().put("/shelters/B2", `{"name":"Monpura"}`).status() == 403
    expect gateway().get("/shelters").status() == 403
  })
}

test "only a coordinator can define a form, and its keywords are its own" {
  with_server(() => {
    expect define("SHELTER", plain_form).status() == 201
    expect define("shelter", plain_form).status() == 200
    expect coordinator().get("/forms").text_at("forms.0.fields.1.name") == "people"
    expect coordinator().get("/forms").text_at("forms.0.checks.0") == "children <= people"

    expect define("other", plain_form).text_at("error") == "keyword_taken"
    expect define("form2", plain_form).text_at("field") == "keyword"
    expect coordinator().put("/forms/other", `{"fields":[]}`).text_at("field") == "fields"
    expect gateway().put("/forms/shelter", json.encode(plain_form)).status() == 403
    expect gateway().get("/forms").status() == 403
  })
}

test "a field is required unless it says otherwise or is a note, and only its limits may be null" {
  with_server(() => {
    place = `{"fields":[{"name":"at","type":"shelter"},`
    defined = coordinator().put(
      "/forms/a",
      place + `{"name":"n","type":"number","max":null},{"name":"m","type":"note"}]}`,
    )
    expect defined.json_at("fields.1.required") == "true"
      and defined.json_at("fields.2.required") == "false"
    expect coordinator().put("/forms/a", `{"fields":` + defined.json_at("fields") + `}`).body
      == defined.body
    expect coordinator()
        .put("/forms/a", place + `{"name":"n","type":"number","required":null}]}`)
        .status()
      == 400
  })
}

test "a reply fits the length that's configured" {
  with_samples(plain_form, () => {
    expect send("017", "hello").text_at("outcome") == "refused"
    text = "sh {"z".repeat(30)}"
    expect send("017", text).text_at("reply").contains("zzz")
    start(["REPLY_LENGTH=70"])
    expect send("017", text).text_at("reply")
      == "Not saved: unknown shelter. Send it again with its code."
    expect send("017", "sh rampur 5 1").text_at("outcome") == "saved"
  })
}

test "a reply has up to 160 units by default" {
  with_samples(plain_form, () => {
    // The reply that quotes the word has 59 more.
    expect send("017", "sh {"z".repeat(101)}").text_at("reply").size == 160
    expect send("017", "sh {"z".repeat(102)}").text_at("reply").contains("unknown shelter")
  })
}

test "the totals count each shelter's last report" {
  with_samples(plain_form, () => {
    _ = send("017", "sh char kukri 100 10 no")
    _ = send("017", "sh rampur 50 5 no")
    _ = send("018", "sh b1 120 30 yes")
    expect coordinator().get("/forms/SH/totals").body
      == `{"shelters":4,"shelters_reporting":2,"numbers":{"people":170,"children":35},"choices":{"water":{"yes":1,"no":1}}}`

    expect listed_for("B1", "report.from") == `"018"`
    expect values_at("B1") == `{"place":"B1","people":120,"children":30,"water":"yes"}`

    // The list is in the order of the codes, and has the shelters that haven't reported.
    expect coordinator().get("/forms/shelter/reports").json_at("shelters.2")
      == `{"code":"B4","name":"Rajpur","report":null}`

    path = each("totals", "reports", "notes")
    expect gateway().get("/forms/shelter/{path}").status() == 403
    expect coordinator().get("/forms/other/{path}").status() == 404
  })
}

test "an earlier storm's reports can be left out" {
  with_samples(plain_form, () => {
    _ = send("017", "sh b1 100 10")
    wait(48h)
    _ = send("018", "sh b3 50 5")
    since = "since=2027-03-02T00:00:00Z"
    expect coordinator().get("/forms/shelter/totals?{since}").int_at("numbers.people") == 50
    expect listed_for("B1", "report", query: "?{since}") == "null"
    expect people() == 150
  })
}

test "a form that has reports can't lose what they say" {
  with_samples(plain_form, () => {
    changed = plain_form.replacing(
      "water",
      each(
        Field { ..water_field, name: "food" },
        Field { ..water_field, options: [Option { name: "ok" }, Option { name: "no" }] },
      ),
    )
    expect define("shelter", changed).status() == 200
    expect define("shelter", plain_form).status() == 200
    _ = send("017", "sh b1 100 10")
    expect define("shelter", changed).text_at("error") == "form_in_use"

    raised = plain_form.fields.map(field => Field { ..field, max: field.max.map(_ => 9000) })
    expect define("shelter", Definition { ..plain_form, fields: raised }).status() == 200
  })
}

test "whatever fails, an acknowledged message is kept, and a retry isn't counted again" {
  with_samples(plain_form, () => {
    texts = ["sh b1 100 10", "sh b3 50 5"]
    replies = simulate(() => tasks.map_index(2, i => send("01{i}", texts[i], id: "m{i}")))

    log = coordinator().get("/messages")
    for i, reply in replies {
      if reply.end is :status(200) { expect log.contains(texts[i]) }
    }

    for i, text in texts {
      expect send("01{i}", text, id: "m{i}").text_at("reply").starts_with("OK #1")
    }

    expect coordinator().get("/messages").int_at("messages.size") == 2 and people() == 150
  })
}

test "a report, its resend, a retry and a colleague's report may all arrive at once" {
  with_samples(plain_form, () => {
    posts = [(1, "017"), (1, "017"), (2, "017"), (3, "018")]
    replies = simulate(
      only: [],
      () => tasks.map_index(4, i => send(posts[i].1, "sh b1 100 10", id: "m{posts[i].0}")),
    )
    expect replies[0].body == replies[1].body
    expect replies[1..].count(reply => reply.text_at("outcome") == "repeated") == 1
    expect people() == 100
  })
}

test "a question outlasts a crash, and the gateway's time is the report's" {
  with_samples(plain_form, () => {
    asked = send("017", "sh rakpur 9 1", sent_at: "2027-03-01T12:00:00+06:00")
    expect asked.text_at("outcome") == "asked"
    restart()
    expect send("017", "2").int_at("report") == 1
    expect listed_for("B4", "report.sent_at") == `"2027-03-01T06:00:00.000Z"`
  })
}

fn set_up(_name: Str) -> Customer {
  _ = define("shelter", readme_form)
  _ = coordinator().put("/shelters/B1", `{"name":"Char Kukri"}`)
  for text in ["sh b1 120", "30", "fix people 130", "fix note need rice"] { _ = send("017", text) }
  Customer { people: [coordinator(), gateway()] }
}

test "no sequence of requests breaks a rule or gets a 500" (seed: request_search.Seed) {
  request_search.run(with_server, seed, set_up)
}

test "a coordinator can list the messages that weren't understood" {
  with_samples(plain_form, () => {
    for text in ["roof gone send help", "sh b1 100 10"] { _ = send("017", text) }
    log = coordinator().get("/messages?outcome=refused{each("", "&from=017")}")
    expect log.int_at("messages.size") == 1
      and log.text_at("messages.0.text") == "roof gone send help"
  })
}

test "a token that's in both lists is only a gateway's, and an unknown one is nobody's" {
  with_server(() => {
    start(["COORDINATOR_TOKENS=rina:{gateway_token}"])
    expect gateway().get("/messages").status() == 403 and send("017", "hello").status() == 200
    expect coordinator().get("/messages").status() == 401
    expect coordinator().post("/messages", `{"from":"017","text":"hello"}`).status() == 401
  })
}

test "the log says who posted a message, whatever the post says" {
  with_server(() => {
    body = `{"from":"017","text":"hello","id":"1","via":"other"}`
    expect coordinator().post("/messages", body).int_at("message") == 1
    expect gateway().post("/messages", body).int_at("message") == 2
    log = coordinator().get("/messages")
    expect log.text_at("messages.0.via") == "modem" and log.text_at("messages.1.via") == "rina"
  })
}

// A gateway speaks for every phone, and gets that phone's replies. So it only posts for another.
test "neither a stranger nor another phone can tell what a message said" {
  set_time_limit(120s)
  other = each("sh b1 777 66 yes", "sh rakpur 777 66", "roof gone")
  two_worlds.run(
    with_server,
    worlds => {
      define_samples(plain_form)
      _ = worlds.secretly_either(
        owner: coordinator(),
        outsiders: [gateway(), anonymous()],
        () => Post { from: "019", text: "sh b1 100 10" }.by(coordinator()),
        () => Post { from: "019", text: other }.by(coordinator()),
      )

      wait(1m)
      for text in ["1", "fix 1 p 5", "sh b1 100 10", "sh b3 100 10", "1", "fix p 777", "huh"] {
        _ = send("017", text)
      }
    },
    except: ["POST /messages"],
  )
}

test "a report that's sent again with the right shelter and one more choice is counted once" {
  with_samples(plain_form, () => {
    _ = send("A", "SH Hatia 200 30")
    expect outcome("A", "SH Kukri 200 30 yes") == "asked" and people() == 200
    expect send("A", "1").int_at("report") == 1 and people() == 200
    expect listed_for("H1", "name") == `"Hatia"` and listed_for("H1", "report") == "null"
    expect values_at("B1") == `{"place":"B1","people":200,"children":30,"water":"yes"}`
  })
}

test "two shelters may have the same numbers, and empty ones aren't asked about" {
  with_samples(plain_form, () => {
    _ = send("A", "SH Hatia 200 30 yes")
    expect outcome("A", "SH Kukri 200 30 no") == "asked"
    expect outcome("A", "2") == "saved" and people() == 400
    for text in ["SH Hatia 0 0", "SH Rampur 0 0 yes"] { expect outcome("B", text) == "saved" }
  })
}

test "a resend doesn't wipe out a colleague's newer count, unless it's said to be a new one" {
  with_samples(plain_form, () => {
    _ = send("A", "SH Rampur 300 30")
    _ = send("B", "SH Rampur 500 50")
    asked = send("A", "SH Rampur 300 30")
    expect asked.text_at("outcome") == "asked" and people() == 500
    expect asked.text_at("reply")
      == "Is this a resend of #1, which is now SHELTER Rampur (B3), people 300, children 30? Reply 1 for yes, 2 for no."

    (answer, expected, reply, total) = each(
      ("1", "repeated", "Already have #1, but a newer report counts:", 500),
      ("2", "saved", "OK #2 SHELTER", 300),
    )
    answered = send("A", answer)
    expect answered.text_at("outcome") == expected and answered.text_at("reply").starts_with(reply)
    expect people() == total
  })
}

test "a resend that was sent before a colleague's count needs no question" {
  with_samples(plain_form, () => {
    _ = send("A", "SH Rampur 300 30", sent_at: ago(30m))
    _ = send("B", "SH Rampur 500 50", sent_at: ago(10m))
    expect send("A", "SH Rampur 300 30", sent_at: ago(20m)).text_at("outcome") == "repeated"
    expect people() == 500
  })
}

test "a resent FIX doesn't change the next shelter's report" {
  with_samples(plain_form, () => {
    _ = send("A", "SH Hatia 200 30")
    expect outcome("A", "FIX people 210") == "corrected"
    _ = send("A", "SH Kukri 80 10")
    refused = send("A", "FIX people 210")
    expect refused.text_at("outcome") == "refused" and people() == 290
    expect refused.text_at("reply").contains("the report's number")
    expect outcome("A", "FIX 2 people 85") == "corrected" and people() == 295

    expect send("A", "SH Rampur 60").text_at("reply").contains("Missing children")
    answered = send("A", "FIX children 5")
    expect answered.text_at("outcome") == "saved" and answered.int_at("report") == 3
    expect people() == 355
  })
}

test "a post with a bad sent_at is kept, and leaves the conversation as it was" {
  with_samples(plain_form, () => {
    expect outcome("A", "SH Rampur 120") == "asked"
    post = `{"from":"A","text":"SH Hatia 5 1","id":"m2"`
    refused = gateway().post("/messages", post + `,"sent_at":"2027-01-07 08:00"}`)
    expect refused.status() == 400 and refused.text_at("field") == "sent_at"

    restart()
    log = coordinator().get("/messages?outcome=refused")
    expect log.int_at("messages.size") == 1 and log.text_at("messages.0.text") == "SH Hatia 5 1"
    expect log.text_at("messages.0.bad_field") == "sent_at" and log.text_at("messages.0.id") == "m2"

    expect send("A", "30").text_at("reply") == "OK #1 SHELTER Rampur (B3), people 120, children 30"
    expect gateway().post("/messages", post + `}`).text_at("outcome") == "saved" and people() == 125
  })
}

// Members of a post, each with whether it's good.
const ids: List<(Text, Bool)> = [
  ("", true),
  (`"id":null,`, true),
  (`"id":"m1",`, true),
  (`"id":"",`, false),
  (`"id":7,`, false),
  (`"id":["m1"],`, false),
  (`"id":"\ud83c",`, false),
  (`"id":"m1","id":"m2",`, false),
  (`"id":"` + "m".repeat(201) + `",`, false),
]

const times: List<(Text, Bool)> = [
  ("", true),
  (`"sent_at":null,`, true),
  (`"sent_at":"2027-03-01T09:00:00Z",`, true),
  (`"sent_at":"",`, false),
  (`"sent_at":"2027-02-30T09:00:00Z",`, false),
  (`"sent_at":1803891600,`, false),
  (`"sent_at":{},`, false),
  (`"sent_at":null,"sent_at":null,`, false),
]

test "every post's text is kept, whatever its id and sent_at, and a bad one changes nothing else" {
  with_samples(plain_form, () => {
    expect outcome("A", "SH Rampur 120") == "asked"
    var logged = 1
    for (id, is_good_id) in ids {
      for (time, is_good_time) in times {
        is_good = is_good_id and is_good_time
        for _ in 0..2 {
          logged += 1
          (from, text) = if is_good { ("B", "hi {logged}") } else { ("A", "আশ্রয় Hatia 5 1") }
          body = `{` + id + time + `"from":"` + from + `","text":"` + text + `"}`
          reply = gateway().post("/messages", body)
          log = coordinator().get("/messages?limit=1")
          expect log.int_at("messages.0.message") == logged
            and log.text_at("messages.0.text") == text
          expect log.text_at("messages.0.from") == from and log.text_at("messages.0.via") == "modem"
          if is_good {
            expect reply.status() == 200 and not log.contains("bad_field")
            continue
          }

          bad_field = if is_good_id { "sent_at" } else { "id" }
          expect reply.status() == 400 and reply.text_at("field") == bad_field
          expect log.text_at("messages.0.bad_field") == bad_field
          expect log.text_at("messages.0.outcome") == "refused"
          expect log.text_at("messages.0.reply") == ""
        }
      }
    }

    expect send("A", "30").text_at("reply").starts_with("OK #1") and people() == 120
  })
}

test "a bad post is kept if it begins with a byte-order mark and is cut inside an emoji" {
  with_server(() => {
    body = "\u{feff}" + `{"id":"","from":"A","text":"hi \ud83c","sent_at":"2027-03-01T08:00:00Z"}`
    expect gateway().post("/messages", body).status() == 400
    log = coordinator().get("/messages")
    expect log.text_at("messages.0.text") == "hi \u{fffd}"
    expect log.text_at("messages.0.sent_at") == "2027-03-01T08:00:00.000Z"
  })
}

test "bad posts and good ones may arrive at once, and a 400 means that the text is kept" {
  with_server(() => {
    replies = simulate(() => tasks.map_index(4, i => {
      id = if i % 2 == 0 { "" } else { "m{i}" }
      send("A", "text {i}", id)
    }))

    log = coordinator().get("/messages")
    for i, reply in replies {
      if reply.end is :status(200 | 400) { expect log.contains("text {i}") }
    }
  })
}

test "a post isn't kept without a token, JSON, a phone and a text" {
  with_server(() => {
    bad = each(`{"id":"",`, `{"sent_at":"",`)
    rest =
      each(`"from":"A"}`, `"from":"A","text":5}`, `"from":"","text":"a"}`, `"from":"A","text":"a"`)
    expect gateway().post("/messages", bad + rest).status() == 400
    expect anonymous().post("/messages", bad + `"from":"A","text":"a"}`).status() == 401
    expect coordinator().get("/messages").int_at("messages.size") == 0
  })
}

test "a modem whose clock has been reset doesn't freeze the count" {
  with_samples(plain_form, () => {
    _ = send("A", "SH Rampur 120 30")
    _ = send("A", "SH Rampur 480 90", sent_at: "2000-01-01T00:00:07Z")
    recent = coordinator().get("/forms/shelter/totals?since={Clock.now() - 1h}")
    expect people() == 480 and recent.int_at("numbers.people") == 480
    expect coordinator().get("/messages").text_at("messages.0.sent_at")
      == "2000-01-01T00:00:07.000Z"

    fixed = send("A", "FIX people 490", sent_at: "2000-01-01T00:01:07Z")
    expect fixed.text_at("outcome") == "corrected"
    _ = send("B", "SH Rampur 10 1", sent_at: ago(364 * 24h))
    expect people() == 490
  })
}

test "a report may end its numbers with the sign that looks like a Bengali full stop" {
  with_samples(plain_form, () => {
    text = "আশ্রয় রামপুর ১২০\u{9f7} ৩০\u{9f7}"
    expect outcome("A", text) == "saved"
    expect values_at("B3") == `{"place":"B3","people":120,"children":30}`
    expect coordinator().get("/messages").text_at("messages.0.text") == text
  })
}

test "a note is listed as it was first written, even once a newer report counts" {
  with_samples(readme_form, () => {
    expect outcome("A", "SH Rampur 120 30 Need medicine, URGENT!") == "saved"
    noted_at = coordinator().get("/messages").text_at("messages.0.received_at")
    entry = `{"code":"B3","name":"Rampur","from":"A","number":1,"note":"Need medicine, URGENT!",`
      + `"counts":true,"noted_at":"`
      + noted_at
      + `"}`
    wait(1m)
    expect outcome("A", "sh rampur 120 30 need medicine urgent") == "repeated"
    expect notes().body == `{"notes":[` + entry + `],"next":null}`
    expect values_at("B3")
      == `{"place":"B3","people":120,"children":30,"note":"Need medicine, URGENT!"}`
    expect not coordinator().get("/forms/shelter/totals").body.contains("note")

    _ = send("B", "SH Rampur 150 40")
    for _ in 0..2 {
      expect people() == 150 and notes().json_at("notes") == "[{entry.replace("true", "false")}]"
      restart()
    }
  })
}

test "a note moves up the list when it or its shelter is changed" {
  with_samples(readme_form, () => {
    _ = send("A", "SH Hatia 200 30 need medicine")
    _ = send("B", "SH Rampur 10 1 roof leaks")
    expect outcome("A", "SH Kukri 200 30") == "asked" and outcome("A", "1") == "corrected"
    expect listed(notes()) == ["Kukri: need medicine", "Rampur: roof leaks"]

    wait(1m)
    between = Clock.now()
    wait(1m)
    expect outcome("B", "FIX মন্তব্য ডাক্তার দরকার") == "corrected" and people() == 210
    expect outcome("A", "FIX children 31") == "corrected"
    expect listed(notes()) == ["Rampur: ডাক্তার দরকার", "Kukri: need medicine"]
    expect listed(notes("?since={between}")) == ["Rampur: ডাক্তার দরকার"]
  })
}

test "the notes are paged by when they arrived, and each form has its own" {
  with_samples(readme_form, () => {
    for keyword in ["a", "z"] {
      expect define(keyword, Definition { ..readme_form, aliases: [] }).status() == 201
      expect outcome("C", "{keyword} Hatia 5 1 other") == "saved"
    }

    for at, note in ["one", "two", "three", "four"] {
      _ = send("{9 - at}", "SH Hatia 5 1 {note}", sent_at: ago(1h * at))
      wait(1s)
    }

    since = "since={notes().text_at("notes.2.noted_at")}"
    first = notes("?{since}&limit=2")
    expect listed(first) == ["Hatia: four", "Hatia: three"] and notes().int_at("notes.size") == 4
    rest = notes("?{since}&limit=2&cursor={first.text_at("next")}")
    expect listed(rest) == ["Hatia: two"] and rest.json_at("next") == "null"
    expect coordinator().get("/forms/other/notes").status() == 404
  })
}

test "whatever fails while notes arrive at once, an acknowledged one is listed, and only once" {
  with_samples(readme_form, () => {
    texts = ["SH Rampur 100 10 Need rice!", "SH Rampur 50 5 note ৩ injured"]
    replies = simulate(() => tasks.map_index(4, i => send("01{i % 2}", texts[i % 2], id: "m{i}")))
    for i, reply in replies {
      note = ["Rampur: Need rice!", "Rampur: ৩ injured"][i % 2]
      if reply.end is :status(200) { expect listed(notes()).count(each => each == note) == 1 }
    }
  })
}

test "reports in ordinary words are saved, but a FIX needs its label first" {
  with_samples(readme_form, () => {
    expect outcome("A", "SH Rampur 120 people, 30 children, no water") == "saved"
    expect values_at("B3") == `{"place":"B3","people":120,"children":30,"water":"no"}`
    expect outcome("B", "আশ্রয় রামপুর ১৪০ জন লোক ৩৫ জন শিশু") == "saved"
    expect values_at("B3") == `{"place":"B3","people":140,"children":35}`
    expect outcome("C", "SH Hatia 9c 50p") == "saved"
    expect values_at("H1") == `{"place":"H1","children":9,"people":50}`
    expect listed(notes()).is_empty() and people() == 190

    expect outcome("C", "FIX 60 people") == "refused"
    expect outcome("C", "FIX 1 people 60 jon") == "corrected" and people() == 200
  })
}

test "no medicine isn't saved as no water without a question" {
  with_samples(readme_form, () => {
    asked = send("A", "SH Rampur 120 30 no medicine")
    expect asked.text_at("outcome") == "asked" and people() == 0 and listed(notes()).is_empty()
    expect asked.text_at("reply")
      .ends_with("\n1) water no, note medicine\n2) water -, note no medicine")
    expect outcome("A", "2") == "saved"
    expect values_at("B3") == `{"place":"B3","people":120,"children":30,"note":"no medicine"}`

    expect outcome("B", "SH Hatia 50 5 yes, roof leaks") == "saved"
    expect values_at("H1")
      == `{"place":"H1","people":50,"children":5,"water":"yes","note":"roof leaks"}`
  })
}

test "a number goes into a note only after its label or a confirmation" {
  with_samples(readme_form, () => {
    expect outcome("A", "SH Rampur 120 30 3 injured") == "asked" and outcome("A", "1") == "saved"
    expect values_at("B3") == `{"place":"B3","people":120,"children":30,"note":"3 injured"}`
    expect outcome("B", "SH Hatia 50 5 note ৩ injured, water 2.5 m") == "saved"
    expect values_at("H1")
      == `{"place":"H1","people":50,"children":5,"note":"৩ injured, water 2.5 m"}`
    for text in ["SH Kukri 80 chidlren 10", "SH Kukri 80 10 5", "SH p80 c10 Kukri School"] {
      expect outcome("C", text) == "refused"
    }

    expect people() == 170
  })
}

test "a note outlasts a choice and a question" {
  with_samples(readme_form, () => {
    expect send("A", "SH Rampur 1,000 need help")
      .text_at("reply")
      .ends_with("\n1) people 1, children 0\n2) people 1000, children -")
    expect send("A", "2").text_at("reply").contains("Missing children")
    expect outcome("A", "200 children") == "saved"
    expect values_at("B3") == `{"place":"B3","people":1000,"note":"need help","children":200}`
  })
}

test "a long note is saved whole at the shortest reply length, and too long a one is only logged" {
  with_samples(readme_form, () => {
    start(["REPLY_LENGTH=70"])
    long = List.filled(50, "need rice").join(" ")
    saved = send("A", "SH Rampur 120 30 {long}")
    expect saved.text_at("outcome") == "saved" and listed(notes()) == ["Rampur: {long}"]
    expect saved.text_at("reply")
      == "OK #1 SHELTER Rampur (B3), people 120, children 30: need rice need..."

    asked = send("B", "SH Hatia 50 5 no {long}")
    expect asked.text_at("outcome") == "asked"
    expect asked.text_at("reply")
      == "Which?\n1) water no, note need rice...\n2) water -, note no need..."

    text = "SH Kukri 80 10 note {"a".repeat(1001)}"
    refused = send("C", text)
    expect refused.text_at("outcome") == "refused" and refused.text_at("reply").contains("shorter")
    expect coordinator().get("/messages?from=C").text_at("messages.0.text") == text
  })
}

test "a definition that breaks the rules about units or the note gets a 400" {
  with_server(() => {
    eleven_units = "abdefghijk".char_list().map(c => "{c}") + ["জন"]
    bad = each(
      Definition {
        ..readme_form,
        fields: readme_form.fields + [Field { name: "other", kind: "note" }],
      },
      readme_form.replacing("note", Field { ..note_field, required: true }),
      readme_form.replacing("water", Field { ..water_field, units: ["litre"] }),
      readme_form.replacing("people", Field { ..people_field, units: ["p"] }),
      readme_form.replacing("people", Field { ..people_field, units: ["two words"] }),
      readme_form.replacing("people", Field { ..people_field, units: eleven_units }),
    )
    expect define("shelter", bad).status() == 400
    expect define("shelter", readme_form).status() == 201
  })
}

test "a form that has reports may gain units and a note, but can't lose the note" {
  with_samples(plain_form, () => {
    expect outcome("A", "SH Rampur 120 people 30 children") == "saved"
    expect outcome("B", "SH Hatia 50 5 need rice") == "refused" and listed(notes()).is_empty()
    expect define("shelter", readme_form).status() == 200
    expect outcome("B", "SH Hatia 50 5 need rice") == "saved" and people() == 170
    expect gateway().get("/forms/shelter/notes").status() == 403
    expect define("shelter", plain_form).text_at("error") == "form_in_use"
  })
}

test "yes says that a report named the wrong shelter" {
  with_samples(readme_form, () => {
    _ = send("A", "SH Hatia 200 30 need rice")
    expect outcome("A", "SH Kukri 200 30") == "asked" and outcome("A", "Yes.") == "corrected"
    expect people() == 200 and listed(notes()) == ["Kukri: need rice"]
    expect values_at("B1") == `{"place":"B1","people":200,"children":30,"note":"need rice"}`
  })
}

test "a question in Bengali is answered with a word, at the shortest reply length" {
  with_samples(readme_form, () => {
    start(["REPLY_LENGTH=70"])
    _ = send("A", "আশ্রয় Hatia ২০০ ৩০")
    expect outcome("A", "আশ্রয় রামপুর ২০০ ৩০") == "asked"

    (answer, expected, reply, total) =
      each(("না।", "saved", "জমা হয়েছে #২", 400), ("হ্যাঁ", "corrected", "সংশোধন হয়েছে #১", 200))
    answered = send("A", answer)
    expect answered.text_at("outcome") == expected and answered.text_at("reply").starts_with(reply)
    expect people() == total
  })
}

test "a word says whether a report is a resend, even after a restart" {
  with_samples(readme_form, () => {
    _ = send("A", "SH Rampur 300 30")
    _ = send("B", "SH Rampur 500 50")
    expect outcome("A", "SH Rampur 300 30") == "asked"
    restart()
    (answer, expected, total) = each(("y", "repeated", 500), ("N", "saved", 300))
    expect outcome("A", answer) == expected and people() == total
  })
}

test "a word says whether the sender's other reports move too" {
  with_samples(readme_form, () => {
    for text in ["SH Hatia 100 10", "SH Hatia 200 30"] { _ = send("A", text) }
    expect outcome("A", "FIX place Kukri") == "asked"
    (answer, total) = each(("জি", 200), ("no", 300))
    expect outcome("A", answer) == "corrected" and people() == total
  })
}

test "what isn't just a yes or a no gets the question again, and the number still works" {
  with_samples(readme_form, () => {
    for text in ["SH Hatia 200 30", "SH Kukri 200 30"] { _ = send("A", text) }
    for text in ["yes no", "no water", "yse"] {
      expect outcome("A", text) == "asked" and people() == 200
    }

    expect outcome("A", "2") == "saved" and people() == 400
  })
}

test "when a field is asked about, a yes or a no has to be one of its options" {
  with_samples(plain_form, () => {
    form = readme_form.replacing("water", Field { ..water_field, required: true })
    expect define("shelter", form).status() == 200
    expect send("A", "SH Rampur 120 30").text_at("reply").contains("Missing water")
    expect outcome("A", "না") == "asked" and outcome("A", "no") == "saved"
    expect values_at("B3") == `{"place":"B3","people":120,"children":30,"water":"no"}`
  })
}

test "a yes takes the only choice, and a no is no answer there" {
  with_samples(readme_form, () => {
    expect outcome("A", "SH Rampur 120 30 3 injured") == "asked"
    expect outcome("A", "no") == "asked" and people() == 0
    expect outcome("A", "YES") == "saved"
    expect values_at("B3") == `{"place":"B3","people":120,"children":30,"note":"3 injured"}`
  })
}

test "neither word picks from two readings, or means anything without a question" {
  with_samples(readme_form, () => {
    expect send("A", "SH Rampur 120 30 no medicine").text_at("reply").contains("\n2) ")
    for text in ["no", "yes"] { expect outcome("A", text) == "asked" and people() == 0 }
    expect outcome("B", "yes") == "refused" and outcome("A", "2") == "saved"
    expect values_at("B3") == `{"place":"B3","people":120,"children":30,"note":"no medicine"}`
  })
}

// Defines a form that has `fields` after the shelter.
fn define_form(keyword: Str, fields: [Field]) {
  expect define(keyword, Definition { fields: [place_field] + fields }).status() == 201
}

fn number_field(name: Str, required: Bool = false) -> Field {
  Field { name, kind: "number", required }
}

fn with_harm_and_aid(scene: fn()) {
  with_samples(readme_form, () => {
    count = number_field("people", required: true)
    define_form("harm", [count, number_field("injured"), number_field("dead"), note_field])
    define_form("aid", [count, Field { ..water_field, name: "food" }, water_field, note_field])
    scene()
  })
}

test "a label before a note is asked about if it could belong to the value on either side" {
  with_harm_and_aid(() => {
    (harm, aid) =
      ("harm Rampur 120 people, 0 dead, 40 need food", "aid Rampur 120 yes water, no medicine")
    (text, answer, saved) = each(
      (harm, "1", `"injured":0,"dead":40,"note":"need food"}`),
      (harm, "2", `"dead":0,"note":"40 need food"}`),
      (aid, "1", `"food":"yes","water":"no","note":"medicine"}`),
      (aid, "2", `"water":"yes","note":"no medicine"}`),
    )
    (keyword, _) = text.cut(' ')
    expect outcome("A", text) == "asked" and listed_for("B3", "report", keyword) == "null"
    expect outcome("A", answer) == "saved"
    expect values_at("B3", keyword) == `{"place":"B3","people":120,` + saved
  })
}

test "a label before a note needs no question if only one way is complete" {
  with_harm_and_aid(() => {
    (text, saved) = each(
      ("harm Rampur people 120 dead 2 need food", `"dead":2`),
      ("harm Rampur 120 dead 2 need food", `"dead":2`),
      ("harm Rampur 120 people, 2 dead, 3 injured, need food", `"dead":2,"injured":3`),
    )
    expect outcome("A", text) == "saved"
    expect values_at("B3", "harm") == `{"place":"B3","people":120,` + saved + `,"note":"need food"}`
  })
}

test "no medicine isn't saved as no water when it follows the shelter's name either" {
  with_samples(readme_form, () => {
    expect outcome("A", "SH p120 c30 Rampur no medicine") == "asked" and people() == 0
    (answer, saved) = each(("1", `"water":"no","note":"medicine"}`), ("2", `"note":"no medicine"}`))
    expect outcome("A", answer) == "saved"
    expect values_at("B3") == `{"people":120,"children":30,"place":"B3",` + saved
  })
}

test "letters that touch a number begin a note only once that's confirmed" {
  with_samples(readme_form, () => {
    (text, saved) = each(
      ("SH Rampur 120 3o", `"people":120,"children":3,"note":"o"}`),
      ("SH Rampur 1200 1k", `"people":1200,"children":1,"note":"k"}`),
    )
    expect outcome("A", text) == "asked" and people() == 0
    expect outcome("A", "1") == "saved" and values_at("B3") == `{"place":"B3",` + saved
  })
}

test "a label, a unit or a comma between a number and a note needs no question" {
  with_samples(readme_form, () => {
    children = each("30c ", "30jon ", "30,", "children 30 ")
    expect outcome("A", "SH Rampur 120 {children}need rice") == "saved"
    expect values_at("B3") == `{"place":"B3","people":120,"children":30,"note":"need rice"}`
  })
}

test "a yes that's meant for the injured doesn't move another shelter's people" {
  with_samples(readme_form, () => {
    expect outcome("A", "SH Hatia 200 30") == "saved"
    expect outcome("A", "SH Rampur 50 5 3 injured") == "asked"
    question = send("A", "SH Kukri 200 30").text_at("reply")
    expect question.ends_with("Reply 2 for yes, 3 for no.")

    again = send("A", "yes")
    expect again.text_at("outcome") == "asked" and again.text_at("reply") == question
    expect values_at("H1") == `{"place":"H1","people":200,"children":30}`
    expect outcome("A", "3") == "saved" and people() == 400
  })
}

test "a no that's meant for the question before doesn't displace another phone's count" {
  with_samples(readme_form, () => {
    _ = send("A", "SH Rampur 300 30")
    _ = send("B", "SH Rampur 500 50")
    _ = send("A", "SH Hatia 200 30")
    expect outcome("A", "SH Kukri 200 30") == "asked"
    expect send("A", "SH Rampur 300 30").text_at("reply").ends_with("Reply 3 for yes, 4 for no.")
    restart()
    expect outcome("A", "no") == "asked" and people() == 700
    expect outcome("A", "3") == "repeated" and people() == 700
  })
}

test "a report that's sent again and called new counts over another phone's from in between" {
  with_samples(readme_form, () => {
    _ = send("A", "SH Rampur 300 30")
    _ = send("B", "SH Rampur 500 50")
    question = send("A", "SH Rampur 300 30").text_at("reply")
    _ = send("B", "SH Rampur 600 50")
    wait(24h)
    expect send("A", "SH Rampur 300 30").text_at("reply") == question and people() == 600

    (answer, expected, total) = each(("no", "saved", 300), ("yes", "repeated", 600))
    expect outcome("A", answer) == expected and people() == total
  })
}

test "a report that's sent again is in today's totals, unless another phone's count is in the way" {
  with_samples(readme_form, () => {
    question = send("A", "SH Rakpur 120 30", sent_at: ago(72h)).text_at("reply")
    expect question.ends_with("1) Rampur (B3)\n2) Rajpur (B4)")
    is_in_the_way = each(false, true)
    if is_in_the_way { _ = send("B", "SH Rampur 500 50", sent_at: ago(48h)) }

    expect send("A", "SH Rakpur 120 30", sent_at: ago(5m)).text_at("reply") == question

    answered = send("A", "1")
    expect answered.text_at("outcome") == "saved"
    expect answered.text_at("reply").contains("a newer report counts") == is_in_the_way
    expect (people_today(), people()) == if is_in_the_way { (0, 500) } else { (120, 120) }
  })
}

test "a number in lakhs that's too large is asked about as one number" {
  with_samples(readme_form, () => {
    cash: List<Field> = [number_field("taka", required: true), number_field("families")]
    define_form("cash", cash)
    define_form("relief", cash + [number_field("tents")])
    for text in [
      "cash Rampur 1,50,000",
      "cash Rampur taka 1,50,000",
      "cash Rampur ১,৫০,০০০",
      "relief Rampur 1,20,000",
      "relief Rampur 1,00,000",
      "relief Rampur 1,000,000",
    ] {
      asked = send("A", text)
      expect asked.text_at("outcome") == "asked" and asked.text_at("reply").contains("Wrong taka")
      expect listed_for("B3", "report", text.cut(' ').0) == "null"
    }

    expect outcome("A", "relief Rampur 900,50,20") == "saved"
    expect values_at("B3", "relief") == `{"place":"B3","taka":900,"families":50,"tents":20}`
  })
}

test "a note keeps the point or the sign of the number that it begins with" {
  with_samples(readme_form, () => {
    (ending, note) = each(
      ("note .5 m of water", ".5 m of water"),
      ("note:.5 m of water", ".5 m of water"),
      ("note <5 bags left", "<5 bags left"),
      ("note -2 degrees", "-2 degrees"),
      ("note-5 boats", "5 boats"),
      ("note:-5 boats", "5 boats"),
      ("note - 5 boats", "5 boats"),
    )
    expect outcome("A", "SH Rampur 120 30 {ending}") == "saved"
    expect listed(notes()) == ["Rampur: {note}"]
  })
}

test "half a meter is offered and saved as half a meter, without the note's label" {
  with_samples(readme_form, () => {
    asked = send("A", "SH Rampur 120 30 .5 m of water")
    expect asked.text_at("outcome") == "asked"
    expect asked.text_at("reply").ends_with("children 30, note .5 m of water")
    expect outcome("A", "1") == "saved" and listed(notes()) == ["Rampur: .5 m of water"]
  })
}

fn expect_asked(texts: [Str]) {
  for text in texts { expect outcome("A", text) == "asked" }
}

fn expect_saved(text: Str, counts: Bool) {
  receipt = send("A", text)
  expect receipt.text_at("outcome") == "saved"
  expect receipt.text_at("reply").contains("a newer report counts") != counts
}

test "a keyword that was left unanswered a month ago doesn't hold back today's figures" {
  with_samples(readme_form, () => {
    _ = send("A", "SH", sent_at: ago(30 * 24h))
    _ = send("B", "SH Rampur 0 0", sent_at: ago(48h))
    expect_asked(["SH", "Rampur", "800"])
    if each(false, true) { restart() }

    expect_saved("200", counts: true)
    expect people() == 800 and people_today() == 800
  })
}

test "today's figures are today's, even if they answer an old question" {
  with_samples(readme_form, () => {
    _ = send("A", "SH Rampur", sent_at: ago(72h))
    _ = send("B", "SH Rampur 100 10", sent_at: ago(48h))
    if each(false, true) { expect_asked(["SH Rampur"]) }
    last = each("200", "FIX people 800 children 200")
    if last == "200" { expect_asked(["800"]) }
    expect_saved(last, counts: true)
    expect people() == 800 and people_today() == 800
  })
}

test "a figure is today's even if an abandoned report had the same one" {
  with_samples(readme_form, () => {
    for text in ["SH", "Hatia", "90"] { _ = send("A", text, sent_at: ago(72h)) }
    _ = send("B", "SH Rampur 100 10", sent_at: ago(48h))
    expect_asked(["SH", "Rampur", "90"])
    expect_saved("20", counts: true)
    expect people() == 90 and people_today() == 90
    expect listed_for("H1", "report") == "null"
  })
}

test "neither a note nor the number of a choice is a figure" {
  with_samples(readme_form, () => {
    question = send("A", "SH Rakpur note need boat", sent_at: ago(72h)).text_at("reply")
    expect question.ends_with("1) Rampur (B3)\n2) Rajpur (B4)")
    _ = send("B", "SH Rampur 100 10", sent_at: ago(48h))
    expect send("A", "SH Rakpur note need boat").text_at("reply") == question
    expect_asked(["1", "800"])
    expect_saved("200", counts: true)
    expect people() == 800 and people_today() == 800 and listed(notes()) == ["Rampur: need boat"]
  })
}

test "a report has the time of its first figure, and not of its last" {
  with_samples(readme_form, () => {
    _ = send("A", "SH Rampur", sent_at: ago(72h))
    figured_at = ago(60h)
    _ = send("A", "800", sent_at: figured_at)
    is_overtaken = each(false, true)
    if is_overtaken { _ = send("B", "SH Rampur 500 50", sent_at: ago(48h)) }

    expect_saved("200", counts: not is_overtaken)
    expect people() == (if is_overtaken { 500 } else { 800 }) and people_today() == 0
    expect is_overtaken or listed_for("B3", "report.sent_at") == json.encode(figured_at)
  })
}

test "a report that has a figure, even a wrong one, still yields to another phone's count" {
  with_samples(readme_form, () => {
    (text, answer) = each(("SH Rampur 120", "30"), ("SH Rampur 6000 30", "600"))
    _ = send("A", text, sent_at: ago(72h))
    _ = send("B", "SH Rampur 500 50", sent_at: ago(48h))
    if each(false, true) { expect_asked([text]) }
    expect_saved(answer, counts: false)
    expect people() == 500
  })
}

test "today's figures are asked about if they match a saved report and would displace a count" {
  with_samples(readme_form, () => {
    _ = send("A", "SH Rampur 300 30", sent_at: ago(72h))
    _ = send("A", "SH Rampur", sent_at: ago(60h))
    _ = send("B", "SH Rampur 500 50", sent_at: ago(48h))
    expect_asked(["300"])
    expect send("A", "30").text_at("reply").starts_with("Is this a resend of #1")

    (answer, expected, totals) = each(("yes", "repeated", (500, 0)), ("no", "saved", (300, 300)))
    expect outcome("A", answer) == expected and (people(), people_today()) == totals
  })
}
