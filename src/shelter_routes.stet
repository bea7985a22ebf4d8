// The routes with which coordinators list the shelters.
import error
import json { Json }
import server/http { Request, Response, Staff }
import server/verbs { Verbs }
import ./pages { PageQuery }
import ./shelters { Aliases, Code, Name, Shelter }
import ./state { database }

pub fn add_routes(edit router: http.Router<Text>) {
  router.write("PUT /shelters/:code", define)
  router.read("GET /shelters", list)
}

const most_shelters = 20_000

data Definition is Json { name: Name, aliases: Aliases = [] }
data ShelterView is Json { code: Text, name: Text, aliases: List<Text> }
data ShelterPage { shelters: List<ShelterView>, next: Text? }
ShelterPage is Json { writes_null = true }

fn view(code: Str, shelter: Shelter) -> ShelterView {
  ShelterView { code, name: shelter.name, aliases: shelter.aliases }
}

fn define(caller: Staff<Text>, request: Request, code: Str, definition: Definition) -> Response {
  key = error.check_field(
    "code",
    Code.of(code.upper_ascii()),
    "must be 1 to 10 letters from A to Z or digits",
  )
  shelter = Shelter(key, definition.name, definition.aliases)
  database.write(request, caller, (state, _) => {
    is_new = not state.shelters.has(key)
    if is_new and state.shelters.size() >= most_shelters {
      fail error.conflict("there can't be more than 20,000 shelters", code: "too_many_shelters")
    }

    state.shelters.put(key, copy shelter)
    http.json_of(if is_new { 201 } else { 200 }, view(key, shelter))
  })
}

fn list(_: Staff<Text>, request: Request, query: PageQuery) -> ShelterPage {
  database.read(request, state => {
    page = state.shelters.all()
      .page(query.cursor, query.limit, (code, shelter) => some(view(code, shelter)))
    ShelterPage { shelters: page.items, next: page.next }
  })
}
