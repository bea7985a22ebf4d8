// The routes for text messages.
import error
import json { Json, RawJson }
import settings
import server/http { Request, Response, SignedIn, Staff }
import server/verbs { Verbs }
import ./fitting { Limit }
import ./inbox
import ./messages { GatewayId, Incoming, Message, Outcome, Phone }
import ./pages { PageQuery }
import ./state { database }

pub fn add_routes(edit router: http.Router<Text>) {
  // A gateway may send fields of its own, and may not retry.
  for_gateways = http.Options { ignores_unknown_names: true, slow: :finish }
  router.with(for_gateways, group => group.write("POST /messages", receive))
  router.read("GET /messages", list)
}

// A Text would refuse half of a surrogate pair, which is what's left when a phone cuts an emoji.
// Decoding it later makes that U+FFFD.
data Posted is Json { from: Phone, text: RawJson, id: GatewayId?, sent_at: Moment? }
pub data ReplyLength { limit: Limit }

fn receive(caller: SignedIn<Text>, request: Request, posted: Posted) -> Response {
  limit = settings.Given<ReplyLength>.get().limit
  text = error.check_field("text", json.try_decode<Text>(posted.text.text()), "must be a string")
  database.write(request, caller, (state, tx) => {
    Posted { from, id, sent_at, text: _ } = posted
    incoming = Incoming { via: tx.user_id, from, text, id, sent_at }
    http.json_of(200, inbox.receive(edit state, incoming, tx.now, limit))
  })
}

data Filter is http.Query { from: Phone?, outcome: Outcome? }

data MessageView {
  message: Int,
  via: Text,
  from: Text,
  text: Text,
  id: GatewayId?,
  sent_at: Moment?,
  received_at: Moment,
  outcome: Outcome,
  report: Int?,
  reply: Text,
}

data MessagePage { messages: List<MessageView>, next: Text? }
MessagePage is Json { writes_null = true }

fn view(number: Int, message: Message) -> MessageView {
  Message { incoming, received_at, outcome, report, reply } = message
  Incoming { via, from, text, id, sent_at } = incoming
  MessageView { message: number, via, from, text, id, sent_at, received_at, outcome, report, reply }
}

fn Filter.view(self, number: Int, message: Message) -> MessageView? {
  if @outcome is none or @outcome == message.outcome { view(number, message) } else { none }
}

// Lists messages, newest first.
fn list(_: Staff<Text>, request: Request, filter: Filter, query: PageQuery) -> MessagePage {
  database.read(request, state => {
    page = if filter.from is some(from) {
      rows = state.messages.all_with_key(it => it.from, from).reversed()
      rows.page(query.cursor, query.limit, (number, message) => filter.view(number, message))
    } else {
      rows = state.messages.all().reversed()
      rows.page(query.cursor, query.limit, (number, message) => filter.view(number, message))
    }

    MessagePage { messages: page.items, next: page.next }
  })
}
