// A service where coordinators define report forms, and volunteers fill them in by text message.
// NOTES.md lists the rules that must always hold.

import cores
import settings
import system
import server/auth
import server/config
import server/http
import server/saved_state
import ./fitting
import ./form_routes
import ./message_routes { ReplyLength }
import ./report_routes
import ./shelter_routes
import ./state { database }

const gateway_role = 0
const coordinator_role = 1

data Callers { coordinators: config.Tokens, gateways: config.Tokens }

fn add_routes(edit router: http.Router<Text>) {
  // Every route is for coordinators, apart from posting a message, which still takes a token, and
  // the health check.
  claim before http.Router.adds(_, route, _) {
    route.entry is :staff
      or (route.text == "POST /messages" and route.entry is :credential)
      or (route.text == "GET /healthz" and not route.writes)
  }

  form_routes.add_routes(edit router)
  message_routes.add_routes(edit router)
  report_routes.add_routes(edit router)
  shelter_routes.add_routes(edit router)
  router.health("/healthz", () => true)
}

fn sign_in(callers: Callers, request: http.SignInRequest) -> auth.SignIn<Text> {
  // Gateways come first, so that a token that's in both lists gets the lesser role.
  if auth.verify_token(request.bearer(), callers.gateways) is some(proof) {
    return auth.by_proof(proof, gateway_role)
  }

  auth.by_proof(auth.verify_token(request.bearer(), callers.coordinators), coordinator_role)
}

fn main() {
  system.private_file_modes()  // so that this machine's other users can't read what it saves
  host = settings.host("HOST") else "127.0.0.1"
  port = settings.port("PORT") else 8080
  callers = Callers {
    coordinators: config.tokens_from_env("COORDINATOR_TOKENS"),
    gateways: config.tokens_from_env("GATEWAY_TOKENS"),
  }

  limit = settings.int("REPLY_LENGTH", min: fitting.lowest_limit) else 160

  // A body has room for the longest text message, of 255 parts, with every character escaped.
  http_config = http.Config { max_body: 256 << 10, staff_role: coordinator_role }

  // Check the settings first, since opening the data may upgrade it, and that can't be undone.
  http_config.validate(host)
  with saved_state.Store = database.open(), settings.Given = settings.give(ReplyLength { limit }) {
    cores.each(config.core_count(port), _ => {
      http.serve(
        host,
        port,
        http_config,
        request => sign_in(callers, request),
        http.coded_errors,
        add_routes,
        store: database.upkeep(),
      )
    })
  }
}
