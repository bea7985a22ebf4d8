// Adds up a form's reports. No total is stored, so a resend or a correction has none to get wrong.
import ./reports { Report }
import ./state { State }

spec fn is_latest(state: State, form: Str, report: Report) -> Bool {
  report.form == form and every key: (Text, Int) {
    if state.reports.row(key) is some(other)
        and other.form == form
        and other.shelter == report.shelter {
      other.stamp.sent_at <= report.stamp.sent_at
    }
  }
}

// Returns each shelter's current report, leaving out those that were sent before `since`.
pub fn counted(state: State, form: Str, since: Moment?) -> List<Report> {
  // No shelter is counted twice.
  claim every i in 0..result.size, j in 0..i { result[i].shelter != result[j].shelter }

  // Nor is a report that a later one has replaced.
  claim every report in result { is_latest(state, form, report) }

  codes = state.shelters.all().keys()
  var found = List<Report>()
  for done, code in codes {
    invariant every i in 0..found.size, later in done..codes.size {
      found[i].shelter != codes[later]
    }

    filed = reports.current(state.reports, form, code, since) else continue
    found.push(filed.report)
  }

  found
}

pub fn sum(counted: [Report], field: Str) -> Int {
  counted.sum(report => if report.values.get(field) is some(:number(amount)) {
    Int(amount)
  } else {
    0
  })
}

pub fn count_choosing(counted: [Report], field: Str, option: Str) -> Int {
  counted.count(report => report.values.get(field) is some(:option(name)) and name == option)
}
