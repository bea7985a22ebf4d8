// The report forms that coordinators define.
import error
import json { Json }
import server/store
import ./checks { Check }
import ./values { Amount, Value, Values }
import ./words { Word }

// A keyword, a field's name, an alias of one or a unit. It's short so that a question about it fits
// a reply.
pub type Label = Text
  where it.size <= 200
      and words.only_word(it) is some(word)
      and not word.is_number
      and word.text.utf16_size() <= 20, "must be one word of 1 to 20 letters"

// An option of a choice, which may also be a number, as in 1 for yes.
pub type OptionWord = Text
  where it.size <= 200 and words.only_word(it) is some(word) and word.text.utf16_size() <= 20,
    "must be one word or number of 1 to 20 characters"

pub type Labels = List<Label> where it.size <= 10, "can't have more than 10 words"
pub type OptionWords = List<OptionWord> where it.size <= 10, "can't have more than 10 words"

// A low default keeps "120,100" from also being read as 120100.
const default_max = 99_999

// These begin a correction, so no form can have one as its keyword.
pub fn is_fix_word(word: Str) -> Bool { word is "fix" | "সংশোধন" }

pub type Kind = shelter | number | choice | note

pub data Option is Json { name: OptionWord, aliases: OptionWords = [] }

pub data Field {
  name: Label,
  aliases: Labels = [],
  kind: Kind,
  is_required: Bool = true,
  min: Amount? = none,
  max: Amount? = none,
  options: List<Option> = [],
  units: Labels = [],  // words that may follow its number, and change nothing
}

pub Field is Json {
  kind as "type"
  is_required as "required"
}

// Its words are as `words.split` writes them. Only `define` makes one, so it has exactly one
// shelter field, at most one note, and no two fields that share a label.
pub type Form {
  pub readonly aliases: List<Label>,
  pub readonly fields: List<Field>,  // in the order that they're written without labels
  pub readonly checks: List<Check>,
}
  // allow(slow-guard): A form has 20 fields at most.
  claim every i in 0..@fields.size, j in 0..i {
    @fields[i].kind != :shelter or @fields[j].kind != :shelter
  }

  // allow(slow-guard): A form has 20 fields at most.
  claim every i in 0..@fields.size, j in 0..i {
    @fields[i].kind != :note or @fields[j].kind != :note
  }

pub Form is store.Row

pub data FormIndexes { keyword: store.Index<Text> }

pub FormIndexes is store.Indexes<Text, Form> {
  fn add_keys(edit self, keyword: Text, form: Form) {
    @keyword.add_unique(keyword)
    for alias in form.aliases { @keyword.add_unique(alias) }
  }
}

pub type Forms = store.Table<Text, Form, store.InMemory, FormIndexes>  // by keyword

// `path` says which part of the definition is wrong.
pub data BadForm { path: Text, mistake: Mistake }

pub table Mistake   | reason: error.Sentence {
  field_count       | "must have 1 to 20 fields"
  no_single_shelter | "must have exactly one field of type shelter, which is required"
  bad_note          | "can have only one field of type note, which can't be required"
  repeated_word     | "has a word that's used twice"
  reserved_word     | "can't be a word that begins a correction"
  not_a_number      | "has a min, a max or units, but isn't a number"
  unit_in_use       | "has a unit that's also a label or an option"
  empty_range       | "has a min that's over its max"
  option_count      | "must have 1 to 20 options if it's a choice, and otherwise none"
  check_count       | "can't have more than 20 checks"
  bad_check         | "must compare two sums by <=, >= or =, as in men + women <= people"
  unknown_field     | "has a name that isn't one of the form's number fields"
}

pub fn define(keyword: Label, aliases: [Label], fields: [Field], written_checks: [Text]) -> Form {
  var form = Form {
    checks: [],
    aliases: aliases.map(normal_label),
    fields: fields.map(field => field.normal()),
  }

  if is_fix_word(normal_label(keyword)) {
    fail BadForm { path: "keyword", mistake: :reserved_word }
  }

  if form.aliases.any(alias => is_fix_word(alias)) {
    fail BadForm { path: "aliases", mistake: :reserved_word }
  }

  if has_repeat([normal_label(keyword)] + form.aliases) {
    fail BadForm { path: "aliases", mistake: :repeated_word }
  }

  if not (1 <= fields.size <= 20) { fail BadForm { path: "fields", mistake: :field_count } }

  shelter_fields = fields.filter(field => field.kind == :shelter)
  if shelter_fields.size != 1 or not shelter_fields[0].is_required {
    fail BadForm { path: "fields", mistake: :no_single_shelter }
  }

  note_fields = fields.filter(field => field.kind == :note)
  if note_fields.size > 1 or note_fields.any(field => field.is_required) {
    fail BadForm { path: "fields", mistake: :bad_note }
  }

  if has_repeat(form.fields.flat_map(field => field.labels())) {
    fail BadForm { path: "fields", mistake: :repeated_word }
  }

  in_use = form.fields.flat_map(field => field.labels() + field.options.flat_map(it => it.words()))
  for at, field in form.fields {
    path = "fields[{at}]"
    if field.mistake() is some(mistake) { fail BadForm { path, mistake } }
    if in_use.any(word => field.has_unit(word)) { fail BadForm { path, mistake: :unit_in_use } }
  }

  if written_checks.size > 20 { fail BadForm { path: "checks", mistake: :check_count } }
  for at, text in written_checks {
    path = "checks[{at}]"
    check = checks.parse(text) else fail BadForm { path, mistake: :bad_check }
    for term in check.left + check.right {
      if term is :field(name) and form.field(name)?.kind != :number {
        fail BadForm { path, mistake: :unknown_field }
      }
    }

    form.checks.push(check)
  }

  form
}

fn Field.mistake(self) -> Mistake? {
  is_for_numbers = @min is not none or @max is not none or not @units.is_empty()
  if is_for_numbers and @kind != :number { return :not_a_number }
  if @lowest() > @highest() { return :empty_range }
  if (@kind == :choice) == @options.is_empty() or @options.size > 20 { return :option_count }
  if has_repeat(@options.flat_map(option => option.words())) { return :repeated_word }
  none
}

fn has_repeat(all: [Text]) -> Bool { Set.of(all).size < all.size }

// Writes a word as it's read in a message. Only U+09F7 can make that more or less than one word.
fn normal_word(text: Str) -> Text {
  if words.split(text) is [as_read] { return as_read.text }
  word = words.only_word(text) else panic("a label or an option is one word")
  word.text
}

pub fn normal_label(label: Label) -> Label { normal_word(label) }

fn Field.normal(self) -> Field {
  options = @options.map(option => Option {
    name: normal_word(option.name),
    aliases: option.aliases.map<OptionWord>(alias => normal_word(alias)),
  })

  Field {
    ..self,
    name: normal_label(@name),
    aliases: @aliases.map(normal_label),
    options,
    units: @units.map(normal_label),
  }
}

pub fn Field.lowest(self) -> Amount { @min else 0 }
pub fn Field.highest(self) -> Amount { @max else default_max }

// Its name, and then its aliases.
pub fn Field.labels(self) -> List<Text> {
  claim every label in result { @has_label(label) }

  ["{@name}"] + @aliases.map(alias => "{alias}")
}

pub fn Field.has_unit(self, word: Str) -> Bool { @units.any(unit => unit == word) }

pub fn Option.words(self) -> List<Text> { ["{@name}"] + @aliases.map(alias => "{alias}") }

pub fn Form.field(self, name: Str) -> read Field? {
  @fields.first_where(field => field.name == name)
}

pub fn Form.note_field(self) -> read Field? { @fields.first_where(field => field.kind == :note) }

pub fn Form.is_unit(self, word: Str) -> Bool { @fields.any(field => field.has_unit(word)) }

pub fn Form.is_complete(self, values: Values) -> Bool {
  @fields.all(field => not field.is_required or values.has(field.name))
}

// Why a report can't be saved yet. A field is given by its name.
pub type Problem = not_allowed(Text) | broken(Check) | missing(Text)

pub fn Problem.field(self) -> Text? {
  match self {
    :not_allowed(name) | :missing(name) => name
    :broken(_) => none
  }
}

pub spec fn Form.has_field(self, name: Str) -> Bool {
  any field in @fields { field.name == name }
}

pub spec fn Form.is_note(self, name: Str) -> Bool {
  any field in @fields { field.name == name and field.kind == :note }
}

pub spec fn Field.accepts(self, value: Value?) -> Bool {
  match value {
    none => not @is_required
    some(:shelter(_)) => @kind == :shelter
    some(:number(amount)) => @kind == :number and (@min else 0) <= amount <= (@max else 99_999)
    some(:option(name)) => any option in @options { option.name == name }
    some(:note(_)) => @kind == :note
    some(:too_large) => false
  }
}

pub spec fn Form.accepts(self, values: Values) -> Bool {
  @checks.all(check => check.passes(values))
    and @fields.all(field => field.accepts(values.get(field.name)))
}

// Whether the field with this name is missing or has a value that it doesn't allow.
pub spec fn Form.objects_to(self, name: Str, value: Value?) -> Bool {
  any field in @fields { field.name == name and not field.accepts(value) }
}

// Whether one of the words is a label of the field with this name.
pub spec fn Form.is_labeled(self, name: Str, said: [Word]) -> Bool {
  any field in @fields, word in said { field.name == name and field.has_label(word.text) }
}

pub spec fn Field.has_label(self, word: Str) -> Bool {
  @name == word or any alias in @aliases { alias == word }
}

// Returns the first thing that's wrong with a report. What's missing comes last, so that it's only
// asked for once the rest makes sense.
pub fn Form.problem(self, values: Values) -> Problem? {
  claim (result is none) == @accepts(values)
  claim if result is some(:missing(name) | :not_allowed(name)) {
    @objects_to(name, values.get(name))
  }

  for field in @fields {
    if values.get(field.name) is some(value) and not field.allows(value) {
      return :not_allowed(field.name)
    }
  }

  for check in @checks {
    if check.is_broken_by(values) { return :broken(check) }
  }

  for field in @fields {
    if field.is_required and not values.has(field.name) { return :missing(field.name) }
  }

  none
}

pub fn Field.allows(self, value: Value) -> Bool {
  match value {
    :shelter(_) => @kind == :shelter
    :number(amount) => @kind == :number and @lowest() <= amount <= @highest()
    :option(name) => @options.any(option => option.name == name)
    :note(_) => @kind == :note
    :too_large => false
  }
}

// Whether reports that were saved under `earlier` mean the same under this form.
pub fn Form.can_replace(self, earlier: Form) -> Bool {
  earlier.fields.all(
    was => @field(was.name) is some(now)
      and now.kind == was.kind
      and was.options.all(option => now.allows(:option(option.name)))
  )
}

// Leaves out the values of any fields that the form has lost since they were read.
pub fn Form.own_values(self, values: Values) -> Values {
  claim every name: Text {
    if @has_field(name) { result.get(name) == values.get(name) } else { not result.has(name) }
  }

  var kept = copy values
  kept.retain((name, _) => @field(name) is not none)
  kept
}

// A form has one field that takes a shelter, so a report that it accepts can't name two.
pub proof fn Form.names_one_shelter(self, values: Values, shelter: Str) {
  require @accepts(values), every name, _ in values { @has_field(name) }
  require any _, value in values { value is :shelter(code) and code == shelter }

  claim every _, value in values {
    if value is :shelter(code) { code == shelter }
  }
}
