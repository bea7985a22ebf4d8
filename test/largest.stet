// Runs the built server with as many shelters and names as it allows, sends it the messages that
// take longest to read, and checks that they're on the disk after a kill.
import exec
import json { Json }
import random
import settings
import tasks
import web

const token: Literal = "a-token-for-this-test-only"
const shelter_count = 20_000

data Field { name: Text, kind: Text, required: Bool, max: Int?, units: List<Text> = [] }
Field is Json { kind as "type" }

data Posted is Json { from: Text, text: Text }
data Receipt is Json { outcome: Text, reply: Text }
data Log is Json { messages: List<Posted> }
data Note is Json { note: Text }
data Notes is Json { notes: List<Note> }
data Totals is Json { shelters: Int, numbers: Map<Text, Int> }

// Starts the server, and waits until it says that it's ready.
fn start() -> exec.Child {
  program = settings.program("PROGRAM") else panic("PROGRAM isn't set")
  options = exec.Start {
    output: :pipe,
    error: :inherit,
    overrides: exec.any_environment(),
    settings: [
      exec.EnvVar { name: "COORDINATOR_TOKENS", value: "rina:{token}" },
      exec.EnvVar { name: "GATEWAY_TOKENS", value: "modem:{token}-gateway" },
    ],
  }

  :started(server) = exec.start(program, options) else panic("the server didn't start")
  if Exec.stream(server, :output)?.next() is none { panic("the server didn't start") }
  server
}

fn made_up_name(seed: Int) -> Text {
  var rng = random.new(seed), name = ""
  for _ in 0..12 { name.push(u8('a' + rng.below(26))) }
  name
}

fn put(api: web.Client, path: Url, body: json.Whole) {
  _ = api.request(path, web.Request { method: "PUT", body: :json(body) })
}

fn define(api: web.Client) {
  var fields = List<Field>()
  for letter in "abcdefghijklmnopqrs".chars {
    fields.push(Field { name: "{letter}", kind: "number", required: false, max: 999_999_999 })
  }

  fields.push(Field { name: "at", kind: "shelter", required: true, max: none })
  put(api, "/forms/big", json.object().put("fields", fields).finish())

  // The same, but with units and a note, and its shelter first.
  numbers = fields[..18].map(field => Field { ..field, units: ["jon"] })
  note = Field { name: "note", kind: "note", required: false, max: none }
  put(api, "/forms/aid", json.object().put("fields", [fields[19]] + numbers + [note]).finish())
  _ = tasks.map_index(16, worker => {
    for n in worker..shelter_count by 16 {
      aliases = List.filled_by(10, i => made_up_name(n * 11 + i + 1))
      body = json.object().put("name", made_up_name(n * 11)).put("aliases", aliases).finish()
      put(api, "/shelters/S{n}", body)
    }
  })
}

fn main() {
  url = settings.url("URL") else panic("URL isn't set")
  api = web.Client { site: web.site(url), auth: web.bearer_from_secret(token, url) }
  var server = start()
  define(api)

  longest_note = "ক🌀".repeat(500)
  cases: List<(Text, Text)> = [
    ("big {"999999999 ".repeat(19)}{made_up_name(77)[1..]}", "saved"),
    ("big {"100,".repeat(24)}{"a ".repeat(80)}", "refused"),
    ("big at {"a ".repeat(130_000)}", "refused"),
    ("big at {"ক ".repeat(65_000)}", "refused"),
    ("aid s1 {"999999999 jon ".repeat(18)}{",".repeat(250_000)}{longest_note}", "saved"),
    ("aid {"abcd".char_list().map(c => "{c} 1 jon ").join("")}{"x ".repeat(130_000)}", "refused"),
    ("aid s1 {"100,".repeat(8)}1{" ".repeat(250_000)}help", "refused"),
    ("aid s1 {"100,".repeat(8)}{"a ".repeat(130_000)}", "refused"),
    ("aid s1 {"100,".repeat(6)}1 {"+-".repeat(125_000)}5 hurt", "refused"),
    ("aid s1 {"100,".repeat(6)}1{" ".repeat(250_000)}<5 hurt", "refused"),
    ("aid s1 note {"-5 ".repeat(85_000)}", "refused"),
    ("aid s1 1{",00".repeat(7)},000{",".repeat(250_000)}", "asked"),
    ("aid s1 1{",000".repeat(62_000)}", "refused"),
    ("aid s1 {"1 ".repeat(16)}2 r{" ".repeat(250_000)}3 {longest_note.first_bytes(3000)}", "asked"),
  ]

  for at, (text, outcome) in cases {
    receipt = api.post_json<Receipt>("/messages", json.encode(Posted { from: "01{at}", text }))
    if receipt.outcome != outcome { panic("message {at} had the wrong outcome") }
    if receipt.reply.utf16_size() > 160 { panic("reply {at} is too long") }
  }

  // The report's copies, in two wordings, and the yes have all the punctuation that fits a post.
  padded = "aid s3 {",".repeat(260_000)}5"
  for (text, outcome) in [
    ("aid s2 5", "saved"),
    (padded, "asked"),
    (padded, "asked"),
    ("y ".repeat(130_000), "asked"),
    (padded, "asked"),
    (padded.replace("s3", "at s3 a"), "asked"),
    (padded.replace("s3", "at s3 a"), "asked"),
    ("{"!".repeat(130_000)}yes{".".repeat(130_000)}", "corrected"),
  ] {
    receipt = api.post_json<Receipt>("/messages", json.encode(Posted { from: "020", text }))
    if receipt.outcome != outcome { panic("a message about a question wasn't {outcome}") }
  }

  _ = exec.stop(server, :kill, 0s)
  server = start()
  for at, (text, _) in cases {
    log = api.get_json<Log>("/messages?from=01{at}")
    if log.messages != [Posted { from: "01{at}", text }] { panic("message {at} is lost") }
  }

  if api.get_json<Notes>("/forms/aid/notes").notes != [Note { note: longest_note }] {
    panic("the note is lost")
  }

  totals = api.get_json<Totals>("/forms/big/totals")
  if totals.shelters != shelter_count or totals.numbers["s"] != 999_999_999 {
    panic("the totals are wrong")
  }

  if exec.stop(server, :term, 10s) is not :exited(0) { panic("the server didn't stop cleanly") }
}
