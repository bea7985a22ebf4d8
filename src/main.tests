// These tests run the real server on a simulated network, disk and clock.
import json
import server/scenarios { Reply, TestClient, anonymous, as_user, kill, start }

with scenarios

const coordinator_token = "coordinator-test-token"
const gateway_token = "gateway-test-token"

fn with_server(scene: fn()) {
  tokens: List<Text> = [
    "COORDINATOR_TOKENS=rina:{coordinator_token}",
    "GATEWAY_TOKENS=modem:{gateway_token}",
  ]

  scenarios.run(main, settings: tokens, scene)
}

fn gateway() -> TestClient {
  as_user("modem").with_header("authorization", "Bearer {gateway_token}")
}

fn send(from: Str, text: Str) -> Reply {
  gateway().post("/messages", json.object().put("from", from).put("text", text).finish())
}

test "messages are numbered as they arrive, and outlast a crash" {
  with_server(() => {
    expect send("017", "hello").int_at("message") == 1
    kill()
    start([])
    expect send("017", "again").int_at("message") == 2
  })
}

test "a stranger can't post a message" {
  with_server(() => {
    expect anonymous().post("/messages", `{"from":"017","text":"hello"}`).status() == 401
  })
}
