// Adding and renaming shelters.
import server/scenarios
import ./scenes { coordinator, gateway, with_server }

with scenarios

test "only a coordinator can add or rename a shelter" {
  with_server(() => {
    expect coordinator().put("/shelters/b1", `{"name":"Kukri"}`).status() == 201
    expect coordinator().put("/shelters/B1", `{"name":"Char Kukri","aliases":["কুকরি"]}`).status()
      == 200
    expect coordinator().get("/shelters").json_at("shelters")
      == `[{"code":"B1","name":"Char Kukri","aliases":["কুকরি"]}]`

    expect coordinator().put("/shelters/B-2", `{"name":"Monpura"}`).text_at("field") == "code"
    expect coordinator().put("/shelters/B2", `{"name":" - "}`).text_at("field") == "name"
    expect gateway().put("/shelters/B2", `{"name":"Monpura"}`).status() == 403
    expect gateway().get("/shelters").status() == 403
  })
}
