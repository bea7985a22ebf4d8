// Words the replies. A reply is never cut to fit, since half a number reads as another number. Each
// has several wordings instead, and the first that fits is sent.
import ./conversations { Choices, Draft }
import ./dialog { Decision, Save }
import ./forms { Field, Form, Problem }
import ./state { State }
import ./reports { Report }
import ./values { Value, Values }

// Lengths are in UTF-16 units, as a text message in Bengali counts them. One such message holds 70.
pub const lowest_limit = 70
pub type Limit = Int where lowest_limit <= it
pub type Brief = Text where it.utf16_size() <= lowest_limit

pub data Wordings { preferred: List<Text> = [], last_resort: Brief }

pub fn Wordings.fit(self, limit: Limit) -> Text {
  for wording in @preferred {
    if wording.utf16_size() <= limit { return wording }
  }

  @last_resort
}

// How much a wording says about a report.
table Detail | has_labels: Bool | has_name: Bool {
  full       | true             | true
  unlabeled  | false            | true
  coded      | false            | false
}

const unclear: Brief = "Not saved: unclear. Send it again with the shelter's code and labels."

pub data Writer { state: read State, to: Str }

pub fn Writer.word(self, decision: Decision) -> Wordings {
  match decision {
    :save(save) => @confirmation(save)
    :mend(draft, problem) => @question(draft, problem)
    :choose(choices) => match choices.topic {
      :reading => @menu(choices, (draft, detail) => @difference(draft, choices.drafts, detail))
      :doubtful_number =>
        @menu(choices, (draft, detail) => @summary(draft.form, draft.values, detail))
      :were_others_wrong(code) => @yes_or_no(
        choices,
        detail => "Were your other reports for {@shelter(code, detail)} also for the wrong shelter?",
        "Move your other {code} reports too?",
      )
      :is_resend_of(number) => @yes_or_no(
        choices,
        detail => "Is this a resend of #{number}, which is now {@saved(number, detail)}?",
        "Is this a resend of #{number}?",
      )
      :is_correction_of(number) => @yes_or_no(
        choices,
        detail => "#{number} has the same numbers for {@shelter(@state.report(@to, number).shelter, detail)}. Was that the wrong shelter?",
        "Was #{number} for the wrong shelter?",
      )
    }
    :unreadable(:too_many_readings) => Wordings { last_resort: unclear }
    :unreadable(:unknown_shelter(word)) => Wordings {
      preferred: ["Not saved: no shelter like \"{word}\". Send it again with its code."],
      last_resort: "Not saved: unknown shelter. Send it again with its code.",
    }
    :unreadable(:unexpected(word)) => Wordings {
      preferred: ["Not saved: didn't expect \"{word}\". Send it again with labels."],
      last_resort: "Not saved: not understood. Send it again with labels.",
    }
    :bad_correction(:nothing) => Wordings {
      last_resort: "Not changed. Send FIX, the report's number, a label and its value.",
    }
    :bad_correction(_) => Wordings {
      last_resort: "Not changed: not understood. Send FIX, a label and its value.",
    }
    :late(_) => Wordings {
      last_resort: "A message came late and wasn't used. Send it again if it's still true.",
    }
    :unknown_keyword => {
      keywords = @state.forms.all().limit(10).keys().map(keyword => keyword.upper_ascii())
      Wordings {
        preferred: if keywords.is_empty() {
          []
        } else {
          ["Not saved. Begin with a keyword: {keywords.join(", ")}"]
        },
        last_resort: "Not saved. Begin with the form's keyword.",
      }
    }
  }
}

fn Writer.confirmation(self, save: Save) -> Wordings {
  Report { form, shelter, values, .. } = save.report
  done = match save.kind {
    :new => "OK"
    :resend => "Already have"
    :correction => "Fixed"
  }

  is_current = reports.current(@state.reports, form, shelter) is some(filed)
    and filed.from == @to
    and filed.number == save.number
  status = if is_current {
    "{done} #{save.number}"
  } else {
    "{done} #{save.number}, but a newer report counts:"
  }

  whole = Detail.all.map(detail => "{status} {@summary(form, values, detail)}")
  bare = [Detail.full, Detail.coded].map(detail => "{status} {@shelter(shelter, detail)}")
  Wordings { preferred: whole + bare, last_resort: "OK" }
}

fn Writer.question(self, draft: Draft, problem: Problem) -> Wordings {
  form = @state.form(draft.form)
  (reason, request) = match problem {
    :missing(name) => ("Missing {name}.", "Reply: {name} {@expected(form, name)}")
    :not_allowed(name) => ("Wrong {name}.", "Reply: {name} {@expected(form, name)}")
    :broken(check) => ("Need {check.text()}.", "Reply with a label and its right number")
  }

  var preferred = Detail.all.map(
    detail => "Not saved yet: {@summary(draft.form, draft.values, detail)}. {reason} {request}"
  )
  preferred += ["Not saved. {reason} {request}", "Not saved. {reason}"]
  Wordings { preferred, last_resort: "Not saved: the numbers don't agree. Send it again." }
}

fn Writer.expected(self, form: Form, name: Str) -> Text {
  field = form.field(name) else panic("a problem names one of the form's fields")
  match field.kind {
    :shelter => "(name or code)"
    :number => "({field.lowest()} to {field.highest()})"
    :choice => "({field.options.map(option => "{option.name}").join("/")})"
  }
}

// Either every choice is shown, or none is.
fn Writer.menu(self, choices: Choices, show: fn(Draft, Detail) -> Text) -> Wordings {
  var preferred = List<Text>()
  for detail in Detail.all {
    var lines = ""
    for at, draft in choices.drafts { lines.add("\n{choices.first + at}) {show(draft, detail)}") }

    preferred += ["Not saved yet. Reply with the number of what you meant:{lines}", "Which?{lines}"]
  }

  Wordings { preferred, last_resort: unclear }
}

fn Writer.yes_or_no(
  self,
  choices: Choices,
  question: fn(Detail) -> Text,
  briefly: Str,
) -> Wordings {
  questions = Detail.all.map(detail => question(detail)) + ["{briefly}"]
  preferred =
    questions.map(each => "{each} Reply {choices.first} for yes, {choices.first + 1} for no.")
  Wordings { preferred, last_resort: unclear }
}

fn Writer.saved(self, number: Int, detail: Detail) -> Text {
  report = @state.report(@to, number)
  @summary(report.form, report.values, detail)
}

// Shows what sets a draft apart from the others.
fn Writer.difference(self, draft: Draft, all: [Draft], detail: Detail) -> Text {
  if all.any(other => other.form != draft.form) { return @summary(draft.form, draft.values, :full) }
  fields = @state.form(draft.form).fields
    .filter(field => all.any(other => other.values.get(field.name) != draft.values.get(field.name)))
  if fields.is_empty() {
    @summary(draft.form, draft.values, detail)
  } else {
    @list(fields, draft.values, detail)
  }
}

fn Writer.summary(self, keyword: Str, values: Values, detail: Detail) -> Text {
  fields = @state.form(keyword).fields
  if not detail.has_labels { return @list(fields, values, detail) }
  given = fields.filter(field => values.has(field.name))
  "{keyword.upper_ascii()} {@list(given, values, detail)}".trim_end()
}

fn Writer.list(self, fields: [Field], values: Values, detail: Detail) -> Text {
  parts = fields.map(field => {
    value: Text = if values.get(field.name) is some(given) { @value(given, detail) } else { "-" }
    if detail.has_labels and field.kind != :shelter { "{field.name} {value}" } else { value }
  })

  parts.join(", ")
}

fn Writer.value(self, value: Value, detail: Detail) -> Text {
  match value {
    :shelter(code) => @shelter(code, detail)
    :number(amount) => "{amount}"
    :option(name) => name
  }
}

// Two shelters may have one name, so the code is always there.
fn Writer.shelter(self, code: Str, detail: Detail) -> Text {
  if detail.has_name { "{@state.shelter(code).name} ({code})" } else { code }
}
