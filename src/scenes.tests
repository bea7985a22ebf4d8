// What the tests against the real server share: its callers, its sample forms and shelters, and
// ways to post and to read. The server runs on a simulated network, disk and clock.
import json { Json }
import server/scenarios { Reply, TestClient, as_user, kill, start }
import ./main

const coordinator_token = "coordinator-test-token"
pub const gateway_token = "gateway-test-token"

pub fn gateway() -> TestClient {
  as_user("modem").with_header("authorization", "Bearer {gateway_token}")
}

pub fn coordinator() -> TestClient {
  as_user("rina").with_header("authorization", "Bearer {coordinator_token}")
}

// A form as a coordinator sends it. It isn't the server's own type, so it can also be a wrong one.
pub data FormJson { aliases: List<Text> = [], fields: List<FieldJson>, checks: List<Text> = [] }
pub FormJson is Json { omits_defaults = true }

pub data FieldJson {
  name: Text,
  kind: Text,
  aliases: List<Text> = [],
  required: Bool? = none,
  max: Int? = none,
  units: List<Text> = [],
  options: List<OptionJson> = [],
}

pub FieldJson is Json {
  kind as "type"
  omits_defaults = true
}

pub data OptionJson { name: Text, aliases: List<Text> = [] }
pub OptionJson is Json { omits_defaults = true }

pub const place_field = FieldJson { name: "place", kind: "shelter", aliases: ["স্থান"] }
pub const note_field = FieldJson { name: "note", kind: "note", aliases: ["মন্তব্য"] }

pub const people_field = FieldJson {
  name: "people",
  kind: "number",
  aliases: ["p", "লোক"],
  max: 5000,
  units: ["jon", "জন"],
}

pub const children_field = FieldJson { ..people_field, name: "children", aliases: ["c", "শিশু"] }

pub const water_field = FieldJson {
  name: "water",
  kind: "choice",
  required: false,
  options: [OptionJson { name: "yes", aliases: ["y"] }, OptionJson { name: "no" }],
}

pub const readme_form = FormJson {
  aliases: ["SH", "আশ্রয়"],
  fields: [place_field, people_field, children_field, water_field, note_field],
  checks: ["children <= people"],
}

// README.md's form without its units and its note.
pub const plain_form = FormJson {
  ..readme_form,
  fields: readme_form.fields
    .filter(field => field.kind != "note")
    .map(field => FieldJson { ..field, units: [] }),
}

// Puts `field` in the place of the one that has this name.
pub fn FormJson.replacing(self, name: Str, field: FieldJson) -> FormJson {
  FormJson { ..self, fields: @fields.map(each => if each.name == name { field } else { each }) }
}

pub fn put_form(keyword: Str, form: FormJson) -> Reply {
  coordinator().put("/forms/{keyword}", json.encode(form))
}

// Starts a server that has no forms or shelters.
pub fn with_server(scene: fn()) {
  tokens: List<Text> = [
    "COORDINATOR_TOKENS=rina:{coordinator_token}",
    "GATEWAY_TOKENS=modem:{gateway_token}",
  ]

  scenarios.run(main.main, settings: tokens, scene)
}

// Defines `form` under the keyword "shelter", and four shelters.
pub fn define_samples(form: FormJson) {
  expect put_form("shelter", form).status() == 201
  for (code, body) in [
    ("B1", `{"name":"Kukri","aliases":["Char Kukri"]}`),
    ("B3", `{"name":"Rampur","aliases":["রামপুর"]}`),
    ("B4", `{"name":"Rajpur"}`),
    ("H1", `{"name":"Hatia"}`),
  ] {
    expect coordinator().put("/shelters/{code}", body).status() == 201
  }
}

pub fn with_samples(form: FormJson, scene: fn()) {
  with_server(() => {
    define_samples(form)
    scene()
  })
}

pub fn restart() {
  kill()
  start([])
}

// `network` stands for the fields of its own that a gateway may add.
pub data Post {
  from: Text,
  text: Text,
  id: Text? = none,
  sent_at: Text? = none,
  network: Text = "gp",
}

pub Post is Json

pub fn Post.by(self, caller: TestClient) -> Reply { caller.post("/messages", json.encode(self)) }

pub fn send(from: Str, text: Str, id: Text? = none, sent_at: Text? = none) -> Reply {
  Post { from, text, id, sent_at }.by(gateway())
}

pub fn outcome(from: Str, text: Str) -> Text { send(from, text).text_at("outcome") }

// Returns the time that long before now, as a post or a query gives it.
pub fn ago(age: Duration) -> Text { "{Clock.now() - age}" }

pub fn people() -> Int {
  coordinator().get("/forms/shelter/totals").int_at("numbers.people")
}

pub fn people_today() -> Int {
  coordinator().get("/forms/shelter/totals?since={ago(24h)}").int_at("numbers.people")
}

// Returns the JSON at `path` in a shelter's entry on a form's list of reports.
pub fn listed_for(code: Str, path: Str, keyword: Str = "shelter", query: Str = "") -> Text {
  page = coordinator().get("/forms/{keyword}/reports{query}")
  for at in 0..page.int_at("shelters.size") {
    if page.text_at("shelters.{at}.code") == code { return page.json_at("shelters.{at}.{path}") }
  }

  panic("the shelter is listed")
}

// Returns the values that count for a shelter, as JSON.
pub fn values_at(code: Str, keyword: Str = "shelter") -> Text {
  listed_for(code, "report.values", keyword)
}

pub fn notes(query: Str = "") -> Reply { coordinator().get("/forms/shelter/notes{query}") }

// Shows each entry's shelter and note.
pub fn listed(page: Reply) -> List<Text> {
  List.filled_by(
    page.int_at("notes.size"),
    at => "{page.text_at("notes.{at}.name")}: {page.text_at("notes.{at}.note")}",
  )
}
