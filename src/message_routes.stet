// The routes for text messages.
import json { Json }
import server/http { Request, Response, SignedIn }
import server/verbs { Verbs }
import ./messages { Message, Phone }
import ./state { database }

pub fn add_routes(edit router: http.Router<Text>) {
  // A gateway may send fields of its own, and may not retry.
  for_gateways = http.Options { ignores_unknown_names: true, slow: :finish }
  router.with(for_gateways, group => group.write("POST /messages", receive))
}

data Posted is Json { from: Phone, text: Text }
data Receipt is Json { message: Int }

fn receive(caller: SignedIn<Text>, request: Request, posted: Posted) -> Response {
  database.write(request, caller, (state, tx) => {
    number = state.messages.size() + 1
    message = Message { via: tx.user_id, from: posted.from, text: posted.text, received_at: tx.now }
    state.messages.insert(number, message)
    http.json_of(200, Receipt { message: number })
  })
}
