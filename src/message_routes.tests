// Posting messages, and the log that keeps them.
import tasks
import server/scenarios { anonymous }
import ./scenes {
  coordinator, gateway, outcome, people, plain_form, restart, send, with_samples, with_server,
}

with scenarios

test "messages are numbered as they arrive, and outlast a crash" {
  with_server(() => {
    expect send("017", "hello").int_at("message") == 1
    restart()
    expect send("017", "again").int_at("message") == 2
  })
}

test "only a coordinator can read the messages, which are exactly as they were sent" {
  with_server(() => {
    texts: List<Text> = ["  আশ্রয়,, ১২০\n", "", "\u{0}\"<b>🌀"]
    for text in texts { _ = send("017", text) }
    _ = send("018", "another phone")

    log = coordinator().get("/messages?from=017")
    expect log.int_at("messages.size") == 3
    for at, text in texts { expect log.text_at("messages.{2 - at}.text") == text }

    first = coordinator().get("/messages?limit=3")
    rest = coordinator().get("/messages?cursor={first.text_at("next")}")
    expect first.int_at("messages.0.message") == 4 and rest.int_at("messages.0.message") == 1
    expect gateway().get("/messages").status() == 403
  })
}

test "a coordinator can list the messages that weren't understood" {
  with_samples(plain_form, () => {
    for text in ["roof gone send help", "sh b1 100 10"] { _ = send("017", text) }
    log = coordinator().get("/messages?outcome=refused{each("", "&from=017")}")
    expect log.int_at("messages.size") == 1
      and log.text_at("messages.0.text") == "roof gone send help"
  })
}

test "the log says who posted a message, whatever the post says" {
  with_server(() => {
    body = `{"from":"017","text":"hello","id":"1","via":"other"}`
    expect coordinator().post("/messages", body).int_at("message") == 1
    expect gateway().post("/messages", body).int_at("message") == 2
    log = coordinator().get("/messages")
    expect log.text_at("messages.0.via") == "modem" and log.text_at("messages.1.via") == "rina"
  })
}

test "a message that was cut inside an emoji is still read and kept" {
  with_samples(plain_form, () => {
    body = `{"from":"017","text":"sh b1 100 10 \ud83c"}`
    expect gateway().post("/messages", body).status() == 200 and people() == 100
    expect coordinator().get("/messages").text_at("messages.0.text") == "sh b1 100 10 \u{fffd}"
  })
}

test "whatever fails, an acknowledged message is kept, and a retry isn't counted again" {
  with_samples(plain_form, () => {
    texts = ["sh b1 100 10", "sh b3 50 5"]
    replies = simulate(() => tasks.map_index(2, i => send("01{i}", texts[i], id: "m{i}")))

    log = coordinator().get("/messages")
    for i, reply in replies {
      if reply.end is :status(200) { expect log.contains(texts[i]) }
    }

    for i, text in texts {
      expect send("01{i}", text, id: "m{i}").text_at("reply").starts_with("OK #1")
    }

    expect coordinator().get("/messages").int_at("messages.size") == 2 and people() == 150
  })
}

test "a post needs a text" {
  with_server(() => {
    rest = each("", `,"text":null`, `,"text":5`, `,"text":["a"]`)
    reply = gateway().post("/messages", `{"from":"017"` + rest + `}`)
    expect reply.status() == 400 and reply.text_at("field") == "text"
  })
}

test "a post isn't kept without a token, JSON, a phone and a text" {
  with_server(() => {
    bad = each(`{"id":"",`, `{"sent_at":"",`)
    rest =
      each(`"from":"A"}`, `"from":"A","text":5}`, `"from":"","text":"a"}`, `"from":"A","text":"a"`)
    expect gateway().post("/messages", bad + rest).status() == 400
    expect anonymous().post("/messages", bad + `"from":"A","text":"a"}`).status() == 401
    expect coordinator().get("/messages").int_at("messages.size") == 0
  })
}

test "a post with a bad sent_at is kept, and leaves the conversation as it was" {
  with_samples(plain_form, () => {
    expect outcome("A", "SH Rampur 120") == "asked"
    post = `{"from":"A","text":"SH Hatia 5 1","id":"m2"`
    refused = gateway().post("/messages", post + `,"sent_at":"2027-01-07 08:00"}`)
    expect refused.status() == 400 and refused.text_at("field") == "sent_at"

    restart()
    log = coordinator().get("/messages?outcome=refused")
    expect log.int_at("messages.size") == 1 and log.text_at("messages.0.text") == "SH Hatia 5 1"
    expect log.text_at("messages.0.bad_field") == "sent_at" and log.text_at("messages.0.id") == "m2"

    expect send("A", "30").text_at("reply") == "OK #1 SHELTER Rampur (B3), people 120, children 30"
    expect gateway().post("/messages", post + `}`).text_at("outcome") == "saved" and people() == 125
  })
}

// Members of a post, each with whether it's good.
const ids: List<(Text, Bool)> = [
  ("", true),
  (`"id":null,`, true),
  (`"id":"m1",`, true),
  (`"id":"",`, false),
  (`"id":7,`, false),
  (`"id":["m1"],`, false),
  (`"id":"\ud83c",`, false),
  (`"id":"m1","id":"m2",`, false),
  (`"id":"` + "m".repeat(201) + `",`, false),
]

const times: List<(Text, Bool)> = [
  ("", true),
  (`"sent_at":null,`, true),
  (`"sent_at":"2027-03-01T09:00:00Z",`, true),
  (`"sent_at":"",`, false),
  (`"sent_at":"2027-02-30T09:00:00Z",`, false),
  (`"sent_at":1803891600,`, false),
  (`"sent_at":{},`, false),
  (`"sent_at":null,"sent_at":null,`, false),
]

test "every post's text is kept, whatever its id and sent_at, and a bad one changes nothing else" {
  with_samples(plain_form, () => {
    expect outcome("A", "SH Rampur 120") == "asked"
    var logged = 1
    for (id, is_good_id) in ids {
      for (time, is_good_time) in times {
        is_good = is_good_id and is_good_time
        for _ in 0..2 {
          logged += 1
          (from, text) = if is_good { ("B", "hi {logged}") } else { ("A", "আশ্রয় Hatia 5 1") }
          body = `{` + id + time + `"from":"` + from + `","text":"` + text + `"}`
          reply = gateway().post("/messages", body)
          log = coordinator().get("/messages?limit=1")
          expect log.int_at("messages.0.message") == logged
            and log.text_at("messages.0.text") == text
          expect log.text_at("messages.0.from") == from and log.text_at("messages.0.via") == "modem"
          if is_good {
            expect reply.status() == 200 and not log.contains("bad_field")
            continue
          }

          bad_field = if is_good_id { "sent_at" } else { "id" }
          expect reply.status() == 400 and reply.text_at("field") == bad_field
          expect log.text_at("messages.0.bad_field") == bad_field
          expect log.text_at("messages.0.outcome") == "refused"
          expect log.text_at("messages.0.reply") == ""
        }
      }
    }

    expect send("A", "30").text_at("reply").starts_with("OK #1") and people() == 120
  })
}

test "a bad post is kept if it begins with a byte-order mark and is cut inside an emoji" {
  with_server(() => {
    body = "\u{feff}" + `{"id":"","from":"A","text":"hi \ud83c","sent_at":"2027-03-01T08:00:00Z"}`
    expect gateway().post("/messages", body).status() == 400
    log = coordinator().get("/messages")
    expect log.text_at("messages.0.text") == "hi \u{fffd}"
    expect log.text_at("messages.0.sent_at") == "2027-03-01T08:00:00.000Z"
  })
}

test "bad posts and good ones may arrive at once, and a 400 means that the text is kept" {
  with_server(() => {
    replies = simulate(() => tasks.map_index(4, i => {
      id = if i % 2 == 0 { "" } else { "m{i}" }
      send("A", "text {i}", id)
    }))

    log = coordinator().get("/messages")
    for i, reply in replies {
      if reply.end is :status(200 | 400) { expect log.contains("text {i}") }
    }
  })
}
