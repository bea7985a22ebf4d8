// Some of the known limits that README.md describes, so that it's noticed if one goes away.
import server/scenarios
import ../scenes {
  FieldJson, coordinator, listed, notes, outcome, people_field, readme_form, send, values_at,
  with_samples,
}

with scenarios

test "an unlisted name that's two typos from a listed one is taken for it" {
  with_samples(readme_form, () => {
    expect coordinator().put("/shelters/H1", `{"name":"North Hatia"}`).status() == 200
    saved = send("A", "SH South Hatia 120 30")
    expect saved.text_at("outcome") == "saved"
    expect saved.text_at("reply") == "OK #1 SHELTER North Hatia (H1), people 120, children 30"
  })
}

test "a number is judged by the field that it begins in" {
  with_samples(readme_form.replacing("people", FieldJson { ..people_field, max: 10_000 }), () => {
    expect outcome("A", "SH Rampur 6,000 children") == "saved"
    expect values_at("B3") == `{"place":"B3","people":6,"children":0}`
  })
}

test "a report whose note differs only in a sign is a resend, but a FIX rewords it" {
  with_samples(readme_form, () => {
    _ = send("A", "SH Rampur 120 30 note 5 m")
    again = send("A", "SH Rampur 120 30 note .5 m")
    expect again.text_at("outcome") == "repeated" and again.text_at("reply").ends_with("note 5 m")
    expect outcome("A", "FIX note .5 m") == "corrected" and listed(notes()) == ["Rampur: .5 m"]
  })
}
