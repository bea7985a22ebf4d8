// Defining and redefining forms.
import json
import server/scenarios
import ./scenes {
  FieldJson, FormJson, OptionJson, coordinator, gateway, listed, note_field, notes, outcome, people,
  people_field, plain_form, put_form, readme_form, send, water_field, with_samples, with_server,
}

with scenarios

test "only a coordinator can define a form, and its keywords are its own" {
  with_server(() => {
    expect put_form("SHELTER", plain_form).status() == 201
    expect put_form("shelter", plain_form).status() == 200
    expect coordinator().get("/forms").text_at("forms.0.fields.1.name") == "people"
    expect coordinator().get("/forms").text_at("forms.0.checks.0") == "children <= people"

    expect put_form("other", plain_form).text_at("error") == "keyword_taken"
    expect put_form("form2", plain_form).text_at("field") == "keyword"
    expect coordinator().put("/forms/other", `{"fields":[]}`).text_at("field") == "fields"
    expect gateway().put("/forms/shelter", json.encode(plain_form)).status() == 403
    expect gateway().get("/forms").status() == 403
  })
}

test "a field is required unless it says otherwise or is a note, and only its limits may be null" {
  with_server(() => {
    place = `{"fields":[{"name":"at","type":"shelter"},`
    defined = coordinator().put(
      "/forms/a",
      place + `{"name":"n","type":"number","max":null},{"name":"m","type":"note"}]}`,
    )
    expect defined.json_at("fields.1.required") == "true"
      and defined.json_at("fields.2.required") == "false"
    expect coordinator().put("/forms/a", `{"fields":` + defined.json_at("fields") + `}`).body
      == defined.body
    expect coordinator()
        .put("/forms/a", place + `{"name":"n","type":"number","required":null}]}`)
        .status()
      == 400
  })
}

test "a definition that breaks the rules about units or the note gets a 400" {
  with_server(() => {
    eleven_units = "abdefghijk".char_list().map(c => "{c}") + ["জন"]
    bad = each(
      FormJson {
        ..readme_form,
        fields: readme_form.fields + [FieldJson { name: "other", kind: "note" }],
      },
      readme_form.replacing("note", FieldJson { ..note_field, required: true }),
      readme_form.replacing("water", FieldJson { ..water_field, units: ["litre"] }),
      readme_form.replacing("people", FieldJson { ..people_field, units: ["p"] }),
      readme_form.replacing("people", FieldJson { ..people_field, units: ["two words"] }),
      readme_form.replacing("people", FieldJson { ..people_field, units: eleven_units }),
    )
    expect put_form("shelter", bad).status() == 400
    expect put_form("shelter", readme_form).status() == 201
  })
}

test "a form that has reports can't lose what they say" {
  with_samples(plain_form, () => {
    changed = plain_form.replacing(
      "water",
      each(
        FieldJson { ..water_field, name: "food" },
        FieldJson {
          ..water_field,
          options: [OptionJson { name: "ok" }, OptionJson { name: "no" }],
        },
      ),
    )
    expect put_form("shelter", changed).status() == 200
    expect put_form("shelter", plain_form).status() == 200
    _ = send("017", "sh b1 100 10")
    expect put_form("shelter", changed).text_at("error") == "form_in_use"

    raised = plain_form.fields.map(field => FieldJson { ..field, max: field.max.map(_ => 9000) })
    expect put_form("shelter", FormJson { ..plain_form, fields: raised }).status() == 200
  })
}

test "a form that has reports may gain units and a note, but can't lose the note" {
  with_samples(plain_form, () => {
    expect outcome("A", "SH Rampur 120 people 30 children") == "saved"
    expect outcome("B", "SH Hatia 50 5 need rice") == "refused" and listed(notes()).is_empty()
    expect put_form("shelter", readme_form).status() == 200
    expect outcome("B", "SH Hatia 50 5 need rice") == "saved" and people() == 170
    expect gateway().get("/forms/shelter/notes").status() == 403
    expect put_form("shelter", plain_form).text_at("error") == "form_in_use"
  })
}
