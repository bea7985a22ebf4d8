const place = Field { name: "place", kind: :shelter }
const people = Field { name: "people", kind: :number }

fn mistake_in(fields: [Field]) -> Mistake? {
  _ = define("shelter", [], fields, []) catch BadForm(bad) { return bad.mistake }
  none
}

test "a form's words are saved as a message's are read" {
  water = Field {
    name: "Water",
    aliases: [" W "],
    kind: :choice,
    options: [Option { name: "YES", aliases: ["১"] }],
  }

  form = define("Shelter", ["SH"], [place, water], [])
  expect form.aliases == ["sh"]
  expect form.fields[1].labels() == ["water", "w"]
    and form.fields[1].options[0].words() == ["yes", "1"]
}

test "a label is one word of letters" {
  expect Label.of("লোক") is not none
  expect Label.of(each("", "under5", "two words", "12", "abcdefghijklmnopqrstu")) is none
}

test "a form is about exactly one shelter" {
  expect mistake_in([place, people]) is none
  expect mistake_in([]) == :field_count
  expect mistake_in([people]) == :no_single_shelter
  expect mistake_in([place, Field { ..place, name: "other" }]) == :no_single_shelter
  expect mistake_in([Field { ..place, is_required: false }]) == :no_single_shelter
}

test "no word means two things" {
  expect mistake_in([Field { ..place, aliases: ["p"] }, Field { ..people, aliases: ["P"] }])
    == :repeated_word
  options: List<Option> = [Option { name: "yes", aliases: ["1"] }, Option { name: "১" }]
  expect mistake_in([place, Field { name: "water", kind: :choice, options }]) == :repeated_word
  expect define("shelter", ["SHELTER"], [place], []) fails BadForm { path: "aliases", .. }
}

test "a field's settings have to suit its type" {
  expect mistake_in([Field { ..place, max: 5 }]) == :not_a_number
  expect mistake_in([place, Field { ..people, min: 6, max: 5 }]) == :empty_range
  expect mistake_in([place, Field { ..people, kind: :choice }]) == :option_count
  expect mistake_in([place, Field { ..people, options: [Option { name: "many" }] }])
    == :option_count
}

test "only numbers have units, which they may share, but not with a label or an option" {
  water = Field { name: "water", kind: :choice, options: [Option { name: "yes", aliases: ["y"] }] }
  counted = Field { ..people, aliases: ["p"], units: ["jon"] }
  expect mistake_in([place, counted, Field { ..counted, name: "men", aliases: [] }]) is none
  expect mistake_in([place, Field { ..water, units: ["litre"] }]) == :not_a_number

  taken = Field { ..counted, units: ["jon", each("P", "place", "water", "yes", "Y")] }
  expect mistake_in([place, taken, water]) == :unit_in_use
}

test "a form may have one note, which isn't required" {
  note = Field { name: "note", kind: :note, is_required: false }
  expect mistake_in([place, note]) is none
  expect mistake_in([place, note, Field { ..note, name: "other" }]) == :bad_note
  expect mistake_in([place, Field { ..note, is_required: true }]) == :bad_note
}

test "a check can only name the form's number fields" {
  check = each("place <= people", "people <= capacity")
  expect define("shelter", [], [place, people], [check]) fails BadForm {
    path: "checks[0]",
    mistake: :unknown_field,
  }
}

test "a report needs its required fields, in range and passing the checks" {
  children = Field { ..people, name: "children", is_required: false }
  form = define(
    "shelter",
    [],
    [place, Field { ..people, min: 1, max: 500 }, children],
    ["children <= people"],
  )
  var given = Values()
  given["people"] = :number(each(0, 501))
  expect form.problem(given) == :not_allowed("people")
  given["people"] = :number(each(1, 500))
  expect form.problem(given) == :missing("place")
  given["place"] = :shelter("B1")
  expect form.problem(given) is none
  given["children"] = :number(501)
  expect form.problem(given) is some(:broken(_))
}

test "FIX isn't any form's keyword" {
  expect define("Fix", [], [place], []) fails BadForm { mistake: :reserved_word, .. }
  expect define("shelter", ["সংশোধন"], [place], []) fails BadForm { mistake: :reserved_word, .. }
}

test "a word that an earlier release saved with U+09F7 can still be read" {
  word = each("ক\u{9f7}খ", "\u{9f7}", "ক\u{9f7}")
  expect Label.of(word) is not none and OptionWord.of(word) is not none
}
