// Adds up a form's reports. No total is stored, so a resend or a correction has none to get wrong.
import ./reports { Report }
import ./state { State }

// Returns each shelter's current report, leaving out those that were sent before `since`.
pub fn counted(state: State, form: Str, since: Moment?) -> List<Report> {
  // No shelter is counted twice.
  claim every i in 0..result.size, j in 0..i { result[i].shelter != result[j].shelter }

  codes = state.shelters.all().keys()
  var found = List<Report>()
  for done, code in codes {
    invariant every i in 0..found.size, later in done..codes.size {
      found[i].shelter != codes[later]
    }

    invariant every i in 0..found.size, j in 0..i { found[i].shelter != found[j].shelter }

    filed = reports.current(state.reports, form, code, since) else continue
    found.push(filed.report)
  }

  found
}

pub fn sum(counted: [Report], field: Str) -> Int {
  counted.sum(report => if report.values.get(field) is some(:number(amount)) {
    Int(amount)
  } else {
    0
  })
}

pub fn count_choosing(counted: [Report], field: Str, option: Str) -> Int {
  counted.count(report => report.values.get(field) is some(:option(name)) and name == option)
}
