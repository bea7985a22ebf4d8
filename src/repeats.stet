// Recognizes a report that may be about people whom its sender has already reported.
import ./reports { Filed, Report }
import ./values { Values }

// How a report is like an earlier one, which is given by its number.
pub type Likeness =
  | same(Int)  // It says just what the sender last said about that shelter.
  | as_before_correction(Int)
  | same_but_for_shelter(Int)  // It may be a second shelter's, or correct the first one's name.

// `own` has the sender's reports on the same form, newest first.
pub fn likeness(report: Report, own: [Filed]) -> Likeness? {
  claim if own.is_empty() { result is none }

  // Only a report that says the same is taken for a resend without a question.
  claim if result is some(:same(number)) {
    any filed in own {
      filed.number == number and filed.report.values == report.values
    }
  }

  claim if result is some(:same_but_for_shelter(_)) { values.has_figure(report.values) }

  var seen = Set<Text>(), latest = Set<Int>()
  for filed in own {
    if seen.add(filed.report.shelter) { latest.add(filed.number) }
  }

  for filed in own {
    if latest.has(filed.number) and filed.report.values == report.values {
      return :same(filed.number)
    }
  }

  for filed in own {
    is_moved = filed.report.shelter != report.shelter
    if (is_moved or latest.has(filed.number)) and filed.report.earlier.has(report.values) {
      return :as_before_correction(filed.number)
    }
  }

  for filed in own {
    if filed.report.shelter == report.shelter { continue }
    if latest.has(filed.number) and have_same_numbers(filed.report.values, report.values) {
      return :same_but_for_shelter(filed.number)
    }
  }

  none
}

// Returns the newest of the sender's reports for the same shelter that says this, or once did.
pub fn said_before(report: Report, own: [Filed]) -> Int? {
  claim if result is some(number) {
    any filed in own { filed.number == number }
  } else {
    every filed in own {
      filed.report.shelter != report.shelter or filed.report.values != report.values
    }
  }

  for filed in own {
    says_it = filed.report.values == report.values or filed.report.earlier.has(report.values)
    if says_it and filed.report.shelter == report.shelter { return filed.number }
  }

  none
}

// A late report may have been overtaken by a change to its shelter's name. Returns the other
// shelter of a report that has at some time had this one's shelter, or its numbers.
pub fn other_name(late: Report, own: [Filed]) -> Text? {
  claim if own.is_empty() { result is none }

  for filed in own {
    if filed.report.shelter == late.shelter { continue }
    for version in filed.report.earlier + [filed.report.values] {
      if have_same_numbers(version, late.values) or values.shelter_in(version) == late.shelter {
        return filed.report.shelter
      }
    }
  }

  none
}

// Whether every number that both give is the same, and one of those is above 0. Many shelters are
// empty before a storm, and then there's nobody to count twice.
fn have_same_numbers(a: Values, b: Values) -> Bool {
  var counts_anyone = false
  for name, value in a {
    if value is :number(amount) and b.get(name) is some(:number(other)) {
      if amount != other { return false }
      if amount > 0 { counts_anyone = true }
    }
  }

  counts_anyone
}
