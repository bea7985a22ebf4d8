// The routes for text messages.
import error
import json { Json, RawJson }
import settings
import server/http { Request, Response, SignedIn, Staff }
import server/verbs { Verbs }
import ./fitting { Limit }
import ./inbox
import ./messages { BadField, GatewayId, Incoming, Message, Outcome, Phone }
import ./pages { PageQuery }
import ./state { database }

pub fn add_routes(edit router: http.Router<Text>) {
  // A gateway may send fields of its own, and may not retry.
  for_gateways = http.Options { ignores_unknown_names: true, slow: :finish }
  router.with(for_gateways, group => group.write("POST /messages", receive))
  router.read("GET /messages", list)
}

// A Text would refuse half of a surrogate pair, which is what's left when a phone cuts an emoji.
// Decoding it later makes that U+FFFD.
data Posted is Json { from: Phone, text: RawJson, id: GatewayId?, sent_at: Moment? }
pub data ReplyLength { limit: Limit }

fn receive(
  caller: SignedIn<Text>,
  request: Request,
  body: http.Body,
  post: http.Later<Posted>,
) -> Response {
  posted = post.read() catch refusal {
    if BadField.from_name(error.field_of(refusal)) is some(bad_field) {
      keep_refused(caller, body.bytes, bad_field)
    }

    fail refusal
  }

  limit = settings.Given<ReplyLength>.get().limit
  text = error.check_field("text", json.try_decode<Text>(posted.text.text()), "must be a string")
  database.write(request, caller, (state, tx) => {
    Posted { from, id, sent_at, text: _ } = posted
    incoming = Incoming { via: tx.user_id, from, text, id, sent_at }
    http.json_of(200, inbox.receive(edit state, incoming, tx.now, limit))
  })
}

// The parts of a post, each of which can be read however bad the others are.
data TextPart is Json { from: Phone, text: Text }
data IdPart is Json { id: GatewayId? }
data TimePart is Json { sent_at: Moment? }

// Logs what can be read of a post, if that includes its phone and its text. It's a change of its
// own, since a write is undone when its request is refused.
fn keep_refused(caller: SignedIn<Text>, body: [u8], bad_field: BadField) {
  TextPart { from, text } = json.decode<TextPart>(body) catch _ { return }
  id = json.decode<IdPart>(body).id catch _ { none }
  sent_at = json.decode<TimePart>(body).sent_at catch _ { none }
  database.change(caller, (state, tx) => {
    incoming = Incoming { via: tx.user_id, from, text, id, sent_at, bad_field }
    inbox.keep_refused(edit state, incoming, tx.now)
  })
}

data Filter is http.Query { from: Phone?, outcome: Outcome? }

data MessageView {
  message: Int,
  via: Text,
  from: Text,
  text: Text,
  id: GatewayId?,
  sent_at: Moment?,
  bad_field: BadField?,
  received_at: Moment,
  outcome: Outcome,
  report: Int?,
  reply: Text,
}

data MessagePage { messages: List<MessageView>, next: Text? }
MessagePage is Json { writes_null = true }

fn view(number: Int, message: Message) -> MessageView {
  Message { incoming, received_at, outcome, report, reply } = message
  Incoming { via, from, text, id, sent_at, bad_field } = incoming
  MessageView {
    message: number,
    via,
    from,
    text,
    id,
    sent_at,
    bad_field,
    received_at,
    outcome,
    report,
    reply,
  }
}

fn Filter.view(self, number: Int, message: Message) -> MessageView? {
  if @outcome is none or @outcome == message.outcome { view(number, message) } else { none }
}

// Lists messages, newest first.
fn list(_: Staff<Text>, request: Request, filter: Filter, query: PageQuery) -> MessagePage {
  database.read(request, state => {
    page = if filter.from is some(from) {
      rows = state.messages.all_with_key(it => it.from, from).reversed()
      rows.page(query.cursor, query.limit, (number, message) => filter.view(number, message))
    } else {
      rows = state.messages.all().reversed()
      rows.page(query.cursor, query.limit, (number, message) => filter.view(number, message))
    }

    MessagePage { messages: page.items, next: page.next }
  })
}
