// The sample data that several tests share.
import ./forms { Field, Form, Option }
import ./shelters { Shelter, Shelters }
import ./values { Values }

pub fn sample_form() -> Form {
  yes_or_no: List<Option> = [
    Option { name: "yes", aliases: ["y", "হ্যাঁ"] },
    Option { name: "no", aliases: ["না"] },
  ]
  fields: List<Field> = [
    Field { name: "place", aliases: ["স্থান"], kind: :shelter },
    Field { name: "people", aliases: ["p", "লোক"], kind: :number, max: 5000, units: ["jon", "জন"] },
    Field {
      name: "children",
      aliases: ["c", "শিশু"],
      kind: :number,
      max: 5000,
      units: ["jon", "জন", "ti"],
    },
    Field {
      name: "water",
      aliases: ["পানি"],
      kind: :choice,
      is_required: false,
      options: yes_or_no,
    },
  ]

  forms.define("shelter", ["sh", "আশ্রয়"], fields, ["children <= people"])
}

// Adds a note to a form's fields, at the position `at`.
pub fn with_note(form: Form, at: Int = 4) -> Form {
  note = Field { name: "note", aliases: ["মন্তব্য"], kind: :note, is_required: false }
  fields = form.fields[..at] + [note] + form.fields[at..]
  forms.define("shelter", form.aliases, fields, form.checks.map(check => check.text()))
}

// Has a shelter and then `count` numbers, named from a on, that allow any amount. So digits with
// commas between them have a great many readings.
pub fn many_numbers_form(count: Int = 19) -> Form {
  numbers = "abcdefghijklmnopqrs"[..count].char_list()
    .map(letter => Field { name: "{letter}", kind: :number, max: 999_999_999 })
  forms.define("many", [], [Field { name: "place", kind: :shelter }] + numbers, [])
}

// Shows values in the order of the form's fields, with a - for each that's left out.
pub fn show(form: Form, values: Values) -> Text {
  shown = form.fields.map(field => match values.get(field.name) {
    some(:shelter(text) | :option(text) | :note(text)) => text
    some(:number(amount)) => "{amount}"
    some(:too_large) => "?"
    none => "-"
  })

  shown.join(" ")
}

pub fn sample_shelters() -> Shelters {
  var shelters = Shelters()
  shelters.put("B1", Shelter("B1", "Char Kukri", ["Kukri", "চর কুকরি"]))
  shelters.put("B2", Shelter("B2", "Monpura", ["মনপুরা"]))
  shelters.put("B3", Shelter("B3", "Rampur", []))
  shelters.put("B4", Shelter("B4", "Rajpur", []))
  shelters.put("H1", Shelter("H1", "Hatiya", []))
  shelters.put("H2", Shelter("H2", "Hatiya 2", []))
  shelters
}

// Its words can be mistaken for each other: a label is also an option or a shelter's code, a unit
// is a code, and an option is also a number. The fields are turned round by `shift` places.
pub fn confusing_form(shift: Size) -> Form {
  options: List<Option> = [Option { name: "yes", aliases: ["1"] }, Option { name: "c" }]
  fields: List<Field> = [
    Field { name: "place", aliases: ["at"], kind: :shelter },
    Field { name: "people", aliases: ["p"], kind: :number, max: 5000, units: ["r"] },
    Field { name: "children", aliases: ["c"], kind: :number, is_required: false, max: 1000 },
    Field { name: "water", aliases: ["w"], kind: :choice, is_required: false, options },
  ]

  forms.define("shelter", ["sh"], fields[shift % 4..] + fields[..shift % 4], ["children <= people"])
}

pub fn confusing_shelters() -> Shelters {
  var shelters = Shelters()
  shelters.put("P1", Shelter("P1", "Rampur", []))
  shelters.put("C", Shelter("C", "Rajpur", []))
  shelters.put("2", Shelter("2", "Rampur 2", []))
  shelters.put("R", Shelter("R", "Rampur C", ["At Rajpur"]))

  shelters
}

// What a message for those is made of. Each begins with its separator.
pub const confusing_pieces: List<Text> = [
  " rakpur", " rampur", " 1", " 2", ",200", ",000", " p", " c", " w", " at", " yes", " r",
]

// These are whole fields, so that most of the longer messages can be read.
pub const confusing_phrases: List<Text> = [
  " rakpur", " rampur 2", " rampur c", " at rajpur", " at rakpur", " p1", " c", " 1", " 2",
  " 1,200", ",200", " p 2", " c 1", " c 1,200", " w 1", " w c", " yes", " 2p", " 1 w", " 2 r",
  " r p",
]
