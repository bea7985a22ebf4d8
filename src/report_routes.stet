// The routes with which coordinators read the reports.
import error
import json { Json, RawJson }
import server/http { Request, Staff }
import server/verbs { Verbs }
import ./forms { Form }
import ./pages { PageQuery }
import ./reports { Filed }
import ./state { database, State }
import ./totals { Totals }
import ./words

pub fn add_routes(edit router: http.Router<Text>) {
  router.read("GET /forms/:keyword/totals", show_totals)
  router.read("GET /forms/:keyword/reports", list)
  router.read("GET /forms/:keyword/notes", list_notes)
}

fn find_form(state: State, keyword: Str) -> (Text, Form) {
  word = error.found(words.only_word(keyword))
  error.found(state.forms.find(it => it.keyword, word.text))
}

// `since` leaves out an earlier storm's reports.
data Period is http.Query { since: Moment? }

fn show_totals(_: Staff<Text>, request: Request, keyword: Str, period: Period) -> Totals {
  database.read(request, state => {
    (key, form) = find_form(state, keyword)
    totals.add_up(state, key, form, period.since)
  })
}

data ReportView { from: Text, number: Int, sent_at: Moment, values: Map<Text, RawJson> }
data ShelterReport { code: Text, name: Text, report: ReportView? }
ShelterReport is Json { writes_null = true }
data ReportPage { shelters: List<ShelterReport>, next: Text? }
ReportPage is Json { writes_null = true }

fn view(filed: Filed) -> ReportView {
  var values = Map<Text, RawJson>()
  for name, value in filed.report.values {
    values[name] = match value {
      :shelter(text) | :option(text) => json.encode_raw(text)
      :number(amount) => json.encode_raw(amount)
      :note(_) => json.encode_raw(filed.report.note?.text else panic("a note has its wording"))
      :too_large => panic("no form accepts such a number")
    }
  }

  ReportView { from: filed.from, number: filed.number, sent_at: filed.report.stamp.sent_at, values }
}

// Lists every shelter with the report that counts for it, so that a silent one stands out.
fn list(
  _: Staff<Text>,
  request: Request,
  keyword: Str,
  period: Period,
  query: PageQuery,
) -> ReportPage {
  database.read(request, state => {
    (key, _) = find_form(state, keyword)
    page = state.shelters.all().page(query.cursor, query.limit, (code, shelter) => {
      report = reports.current(state.reports, key, code, period.since).map(filed => view(filed))
      some(ShelterReport { code, name: shelter.name, report })
    })

    ReportPage { shelters: page.items, next: page.next }
  })
}

data NoteView {
  code: Text,
  name: Text,
  from: Text,
  number: Int,
  note: Text,
  counts: Bool,
  noted_at: Moment,
}

data NotePage { notes: List<NoteView>, next: Text? }
NotePage is Json { writes_null = true }

// Lists every report's note, newest first, since a newer count doesn't answer a call for help.
fn list_notes(
  _: Staff<Text>,
  request: Request,
  keyword: Str,
  period: Period,
  query: PageQuery,
) -> NotePage {
  database.read(request, state => {
    (key, _) = find_form(state, keyword)
    var rows = state.reports.all_by(it => it.noted).under(key)
    if period.since is some(start) { rows = rows.from((key, start)) }
    page = rows.reversed().page(query.cursor, query.limit, ((from, number), report) => {
      note = report.note else panic("only a report with a note is in the index")
      some(NoteView {
        code: report.shelter,
        name: state.shelter(report.shelter).name,
        from,
        number,
        note: note.text,
        counts: reports.counts(state.reports, from, number, report),
        noted_at: note.noted_at,
      })
    })

    NotePage { notes: page.items, next: page.next }
  })
}
