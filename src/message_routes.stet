// The routes for text messages.
import json { Json }
import server/http { Request, Response, SignedIn, Staff }
import server/verbs { Verbs }
import ./messages { Message, Phone }
import ./pages { PageQuery }
import ./state { database }

pub fn add_routes(edit router: http.Router<Text>) {
  // A gateway may send fields of its own, and may not retry.
  for_gateways = http.Options { ignores_unknown_names: true, slow: :finish }
  router.with(for_gateways, group => group.write("POST /messages", receive))
  router.read("GET /messages", list)
}

data Posted is Json { from: Phone, text: Text }
data Receipt is Json { message: Int }

fn receive(caller: SignedIn<Text>, request: Request, posted: Posted) -> Response {
  database.write(request, caller, (state, tx) => {
    number = state.messages.size() + 1
    message = Message { via: tx.user_id, from: posted.from, text: posted.text, received_at: tx.now }
    state.messages.insert(number, message)
    http.json_of(200, Receipt { message: number })
  })
}

data Filter is http.Query { from: Phone? }

data MessageView { message: Int, via: Text, from: Text, text: Text, received_at: Moment }
data MessagePage { messages: List<MessageView>, next: Text? }
MessagePage is Json { writes_null = true }

fn view(number: Int, message: Message) -> MessageView {
  Message { via, from, text, received_at } = message
  MessageView { message: number, via, from, text, received_at }
}

// Lists messages, newest first.
fn list(_: Staff<Text>, request: Request, filter: Filter, query: PageQuery) -> MessagePage {
  database.read(request, state => {
    page = if filter.from is some(from) {
      state.messages
        .all_with_key(it => it.from, from)
        .reversed()
        .page(query.cursor, query.limit, (number, message) => some(view(number, message)))
    } else {
      state.messages.all()
        .reversed()
        .page(query.cursor, query.limit, (number, message) => some(view(number, message)))
    }

    MessagePage { messages: page.items, next: page.next }
  })
}
