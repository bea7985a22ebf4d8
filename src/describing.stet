// Writes out what a report says, for a reply. The note is left out, since it gets what room is
// left.
import ./conversations { Draft }
import ./forms { Field }
import ./language { Language }
import ./state { State }
import ./values { Value, Values }

pub table Detail | has_labels: Bool | has_name: Bool {
  full           | true             | true
  unlabeled      | false            | true
  coded          | false            | false
}

pub data Describer { state: read State, language: Language, detail: Detail }

pub fn Describer.summary(self, keyword: Str, values: Values) -> Text {
  fields = @state.form(keyword).fields
  if not @detail.has_labels { return @list(fields, values) }
  given = fields.filter(field => values.has(field.name))
  "{@keyword(keyword)} {@list(given, values)}".trim_end()
}

// Shows what sets a draft apart from the others.
pub fn Describer.difference(self, draft: Draft, all: [Draft]) -> Text {
  if all.any(other => other.form != draft.form) {
    return Describer { ..self, detail: :full }.summary(draft.form, draft.values)
  }

  fields = @state.form(draft.form).fields
    .filter(field => field.kind != :note)
    .filter(field => all.any(other => other.values.get(field.name) != draft.values.get(field.name)))
  if fields.is_empty() { @summary(draft.form, draft.values) } else { @list(fields, draft.values) }
}

fn Describer.list(self, fields: [Field], values: Values) -> Text {
  parts = fields.filter(field => field.kind != :note).map(field => {
    value: Text = if values.get(field.name) is some(given) { @value(field, given) } else { "-" }
    if @detail.has_labels and field.kind != :shelter {
      "{@language.pick(field.labels())} {value}"
    } else {
      value
    }
  })

  parts.join(", ")
}

fn Describer.value(self, field: Field, value: Value) -> Text {
  match value {
    :shelter(code) => @shelter(code)
    :number(amount) => @language.digits(amount)
    :option(name) => {
      // The form may have lost the option since a draft was begun.
      option = field.options.first_where(each => each.name == name) else return name
      @language.pick(option.words())
    }
    :note(_) => "-"  // The field has changed its type since a draft was begun.
    :too_large => "?"
  }
}

// What goes between the other values and the note.
pub fn Describer.before_note(self, keyword: Str) -> Text {
  field = @state.form(keyword).note_field() else return ": "
  if @detail.has_labels { ", {@language.pick(field.labels())} " } else { ": " }
}

pub fn Describer.keyword(self, keyword: Str) -> Text {
  @language.pick(["{keyword}"] + @state.form(keyword).aliases.map(alias => "{alias}")).upper_ascii()
}

// Two shelters may have one name, so the code is always there.
pub fn Describer.shelter(self, code: Str) -> Text {
  if not @detail.has_name { return code }
  shelter = @state.shelter(code)
  "{@language.pick([shelter.name] + shelter.aliases)} ({code})"
}
