// Adds up a form's reports. No total is stored, so a resend or a correction has none to get wrong.
import json { Json }
import ./forms { Field, Form }
import ./reports { Report, is_in_period }
import ./state { State }

spec fn is_latest(state: State, form: Str, report: Report) -> Bool {
  report.form == form and every key: (Text, Int) {
    if state.reports.row(key) is some(other)
        and other.form == form
        and other.shelter == report.shelter {
      not reports.is_later(other.stamp, report.stamp)
    }
  }
}

spec fn is_saved(state: State, report: Report) -> Bool {
  any key: (Text, Int) {
    state.reports.row(key) is some(saved) and identical(saved, report)
  }
}

spec fn has_reported(state: State, form: Str, shelter: Str, since: Moment?) -> Bool {
  any key: (Text, Int) {
    state.reports.row(key) is some(saved)
      and saved.form == form
      and saved.shelter == shelter
      and is_in_period(saved, since)
  }
}

spec fn is_among(shelter: Str, all: [Report]) -> Bool {
  all.any(report => report.shelter == shelter)
}

// Returns each shelter's current report, leaving out those that were sent before `since`.
pub fn counted(state: State, form: Str, since: Moment?) -> List<Report> {
  // No shelter is counted twice.
  claim every i in 0..result.size, j in 0..i { result[i].shelter != result[j].shelter }

  // Nor is a report that a later one has replaced.
  claim every report in result { is_latest(state, form, report) }

  // Nothing is counted but saved reports from the period.
  claim every report in result { is_saved(state, report) and is_in_period(report, since) }

  // No listed shelter that has such a report is left out.
  claim every code: Text {
    if state.shelters.has(code) and has_reported(state, form, code, since) {
      is_among(code, result)
    }
  }

  codes = state.shelters.all().keys()
  var found = List<Report>()
  for done, code in codes {
    invariant every i in 0..found.size, later in done..codes.size {
      found[i].shelter != codes[later]
    }

    filed = reports.current(state.reports, form, code, since) else continue
    found.push(filed.report)
  }

  found
}

pub data Totals {
  shelters: Int,
  shelters_reporting: Int,
  numbers: Map<Text, Int>,
  choices: Map<Text, Map<Text, Int>>,  // how many shelters chose each option
}

pub Totals is Json

spec fn added_up(all: [Report], field: Str) -> Int {
  all.sum(report => if report.values.get(field) is some(:number(n)) { Int(n) } else { 0 })
}

spec fn times_chosen(all: [Report], field: Str, option: Str) -> Int {
  all.count(report => report.values.get(field) is some(:option(name)) and name == option)
}

// Whether each figure is the total of just these reports.
spec fn Totals.is_of(self, all: [Report]) -> Bool {
  @shelters_reporting == all.size
    and (every field, total in @numbers { total == added_up(all, field) })
    and every field, counts in @choices {
      every option, count in counts { count == times_chosen(all, field, option) }
    }
}

pub fn add_up(state: State, keyword: Str, form: Form, since: Moment?) -> Totals {
  claim if counted(state, keyword, since) returns all { result.is_of(all) }

  // No number or choice of the form is left out.
  claim every field in form.fields {
    match field.kind {
      :shelter | :note => true
      :number => result.numbers.has(field.name)
      :choice => result.choices.has(field.name)
    }
  }

  all = counted(state, keyword, since)
  var numbers = Map<Text, Int>(), choices = Map<Text, Map<Text, Int>>()
  for field in form.fields {
    match field.kind {
      :shelter | :note => {}
      :number => numbers[field.name] = sum(all, field.name)
      :choice => choices[field.name] = tally(all, field)
    }
  }

  Totals { shelters: state.shelters.size(), shelters_reporting: all.size, numbers, choices }
}

fn tally(all: [Report], field: Field) -> Map<Text, Int> {
  claim every option, count in result { count == times_chosen(all, field.name, option) }
  claim every option in field.options { result.has(option.name) }

  var counts = Map<Text, Int>()
  for option in field.options {
    counts[option.name] = count_choosing(all, field.name, option.name)
  }

  counts
}

pub fn sum(counted: [Report], field: Str) -> Int {
  claim result == added_up(counted, field)

  counted.sum(report => if report.values.get(field) is some(:number(amount)) {
    Int(amount)
  } else {
    0
  })
}

pub fn count_choosing(counted: [Report], field: Str, option: Str) -> Int {
  claim result == times_chosen(counted, field, option)

  counted.count(report => report.values.get(field) is some(:option(name)) and name == option)
}
