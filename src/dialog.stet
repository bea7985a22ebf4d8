// Decides what a message means, and what to do about it. Nothing here changes the State.
import ./choosing { Candidate }
import ./forms { Form, Problem }
import ./readings { Unreadable }
import ./reports { Report, Stamp }
import ./state { State }
import ./values { Values }
import ./words { Word }

// A report that isn't saved yet.
pub data Draft { form: Text, values: Values, stamp: Stamp }

pub type Decision =
  | save(Save)
  | mend(Draft, Problem)
  | unclear
  | unreadable(Unreadable)
  | unknown_keyword

pub data Save { number: Int, report: Report }

// One message, and all that its meaning depends on.
pub data Turn { state: read State, from: Str, stamp: Stamp, words: [Word] }

pub fn Turn.decide(self) -> Decision {
  candidates = @as_report() catch Unreadable(why) { return :unreadable(why) }
  match choosing.best(candidates) {
    [] => :unknown_keyword
    [draft] => @settle(draft)
    else => :unclear
  }
}

// Returns no readings if the message doesn't begin with a keyword.
fn Turn.as_report(self) -> List<Candidate<Draft>> {
  first = @words.first() else return []
  (keyword, form) = @state.forms.find(it => it.keyword, first.text) else return []
  blank = Draft { form: keyword, values: Values(), stamp: @stamp }
  @fill(blank, @words[1..], form.fields.map(field => "{field.name}"))
}

// Returns each way that `words` could add to `draft`.
fn Turn.fill(self, draft: Draft, words: [Word], unlabeled: [Text]) -> List<Candidate<Draft>> {
  form = @state.form(draft.form)
  readings.find(form, @state.shelters, words, unlabeled).map(reading => {
    var filled = copy draft
    for name, value in reading.values { filled.values[name] = value }
    is_broken = form.problem(filled.values) is some(:not_allowed(_) | :broken(_))
    Candidate { meaning: filled, typos: reading.typos, is_broken }
  })
}

// Saves a draft whose meaning is clear, unless something is wrong with it.
fn Turn.settle(self, draft: Draft) -> Decision {
  if @state.form(draft.form).problem(draft.values) is some(problem) { return :mend(draft, problem) }

  shelter = values.shelter_in(draft.values) else panic("every form requires a shelter")
  report = Report { form: draft.form, shelter, values: draft.values, stamp: draft.stamp }
  :save(Save { number: @state.reports.count_under(@from) + 1, report })
}
