// The routes with which coordinators define forms.
import error
import json { Json }
import server/http { Request, Response, Staff }
import server/verbs { Verbs }
import ./forms { BadForm, Field, Form, Kind, Label, Labels, Option }
import ./pages { PageQuery }
import ./reports
import ./state { database }
import ./values { Amount }

pub fn add_routes(edit router: http.Router<Text>) {
  router.write("PUT /forms/:keyword", define)
  router.read("GET /forms", list)
}

type CheckText = Text where it.size <= 1000

data Definition is Json {
  aliases: Labels = [],
  fields: List<FieldDefinition>,
  checks: List<CheckText> = [],
}

// It isn't a Field, because what `required` is by default depends on the type.
data FieldDefinition {
  name: Label,
  aliases: Labels = [],
  kind: Kind,
  required: Bool?,
  min: Amount??,
  max: Amount??,
  options: List<Option> = [],
  units: Labels = [],
}

FieldDefinition is Json {
  kind as "type"
  null_is_none = false
}

fn FieldDefinition.field(self) -> Field {
  FieldDefinition { name, aliases, kind, required, min, max, options, units } = self
  is_required = required else (kind != :note)
  Field { name, aliases, kind, is_required, min: min else none, max: max else none, options, units }
}

data FormView is Json {
  keyword: Text,
  aliases: List<Label>,
  fields: List<Field>,
  checks: List<Text>,
}

data FormPage { forms: List<FormView>, next: Text? }
FormPage is Json { writes_null = true }

fn view(keyword: Str, form: Form) -> FormView {
  checks = form.checks.map(check => check.text())
  FormView { keyword, aliases: form.aliases, fields: form.fields, checks }
}

fn define(caller: Staff<Text>, request: Request, keyword: Str, definition: Definition) -> Response {
  label = error.check_field("keyword", Label.of(keyword), "must be one word of 1 to 20 letters")
  key = forms.normal_label(label)
  checks = definition.checks.map(check => "{check}")
  fields = definition.fields.map(written => written.field())
  form = forms.define(label, definition.aliases, fields, checks) catch BadForm(bad) {
    fail error.with_field(error.bad_request(bad.mistake.reason), bad.path)
  }

  database.write(request, caller, (state, _) => {
    if state.forms.has_conflict(key, form) {
      fail error.conflict("another form has that keyword or alias", code: "keyword_taken")
    }

    if state.forms.get(key) is some(earlier)
        and reports.has_any(state.reports, key)
        and not form.can_replace(earlier) {
      fail error.conflict(
        "a form that has reports has to keep its fields, their types and their options",
        code: "form_in_use",
      )
    }

    is_new = not state.forms.has(key)
    state.forms.put(key, copy form)
    http.json_of(if is_new { 201 } else { 200 }, view(key, form))
  })
}

fn list(_: Staff<Text>, request: Request, query: PageQuery) -> FormPage {
  database.read(request, state => {
    page = state.forms.all()
      .page(query.cursor, query.limit, (keyword, form) => some(view(keyword, form)))
    FormPage { forms: page.items, next: page.next }
  })
}
