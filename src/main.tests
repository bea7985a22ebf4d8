// The server's settings, and who may call it.
import server/access_test { Customer }
import server/request_search
import server/scenarios { anonymous, start, wait }
import server/two_worlds
import ./scenes {
  Post, coordinator, define_samples, gateway, gateway_token, plain_form, put_form, readme_form,
  send, with_samples, with_server,
}

with scenarios

test "a reply fits the length that's configured" {
  with_samples(plain_form, () => {
    expect send("017", "hello").text_at("outcome") == "refused"
    text = "sh {"z".repeat(30)}"
    expect send("017", text).text_at("reply").contains("zzz")
    start(["REPLY_LENGTH=70"])
    expect send("017", text).text_at("reply")
      == "Not saved: unknown shelter. Send it again with its code."
    expect send("017", "sh rampur 5 1").text_at("outcome") == "saved"
  })
}

test "a reply has up to 160 units by default" {
  with_samples(plain_form, () => {
    // The reply that quotes the word has 59 more.
    expect send("017", "sh {"z".repeat(101)}").text_at("reply").size == 160
    expect send("017", "sh {"z".repeat(102)}").text_at("reply").contains("unknown shelter")
  })
}

test "a stranger can't post a message" {
  with_server(() => {
    expect anonymous().post("/messages", `{"from":"017","text":"hello"}`).status() == 401
  })
}

test "a token that's in both lists is only a gateway's, and an unknown one is nobody's" {
  with_server(() => {
    start(["COORDINATOR_TOKENS=rina:{gateway_token}"])
    expect gateway().get("/messages").status() == 403 and send("017", "hello").status() == 200
    expect coordinator().get("/messages").status() == 401
    expect coordinator().post("/messages", `{"from":"017","text":"hello"}`).status() == 401
  })
}

// A gateway speaks for every phone, and gets that phone's replies. So it only posts for another.
test "neither a stranger nor another phone can tell what a message said" {
  set_time_limit(120s)
  other = each("sh b1 777 66 yes", "sh rakpur 777 66", "roof gone")
  two_worlds.run(
    with_server,
    worlds => {
      define_samples(plain_form)
      _ = worlds.secretly_either(
        owner: coordinator(),
        outsiders: [gateway(), anonymous()],
        () => Post { from: "019", text: "sh b1 100 10" }.by(coordinator()),
        () => Post { from: "019", text: other }.by(coordinator()),
      )

      wait(1m)
      for text in ["1", "fix 1 p 5", "sh b1 100 10", "sh b3 100 10", "1", "fix p 777", "huh"] {
        _ = send("017", text)
      }
    },
    except: ["POST /messages"],
  )
}

fn set_up(_name: Str) -> Customer {
  _ = put_form("shelter", readme_form)
  _ = coordinator().put("/shelters/B1", `{"name":"Char Kukri"}`)
  for text in ["sh b1 120", "30", "fix people 130", "fix note need rice"] { _ = send("017", text) }
  Customer { people: [coordinator(), gateway()] }
}

test "no sequence of requests breaks a rule or gets a 500" (seed: request_search.Seed) {
  request_search.run(with_server, seed, set_up)
}
