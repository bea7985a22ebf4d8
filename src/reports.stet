// The saved reports.
import server/store
import ./notes { Note }
import ./values { Values }

// Messages are delayed and overtake each other, so they're ordered by when they were sent. The
// number that a message got on arrival breaks a tie.
pub data Stamp { sent_at: Moment, message: Int }
pub Stamp is Ordered

pub data Report {
  form: Text,
  shelter: Text,
  values: Values,
  stamp: Stamp,
  earlier: List<Values> = [],  // what it said before each correction, to recognize a late resend
  note: Note? = none,
}

pub spec fn Report.names_its_shelter(self) -> Bool {
  (any _, value in @values { value is :shelter(_) }) and every _, value in @values {
    if value is :shelter(code) { code == @shelter }
  }
}

// Whether its values name the shelter that it's counted for, and no other.
pub fn Report.is_well_filed(self) -> Bool {
  claim result == @names_its_shelter()

  @values.any((_, value) => value is :shelter(_))
    and not @values.any((_, value) => value is :shelter(code) and code != @shelter)
}

// A report is saved whole at each correction, so it can't grow forever.
const most_remembered = 100

pub fn Report.remembering(take self, said: Values) -> Report {
  earlier = @earlier.filter(version => version != said) + [said]
  Report { ..self, earlier: copy earlier.last_items(most_remembered) }
}

pub fn Report.corrected(self, shelter: Str, values: Values) -> Report {
  Report { ..@remembering(@values), shelter, values }
}

// Remembers the shelter that a new report first named, so that another copy is known for a resend.
pub fn Report.renamed_from(self, written: Str) -> Report {
  Report { ..self, earlier: [values.with_shelter(@values, written)] }
}

pub data ReportIndexes {
  shelter: store.Index<(Text, Text, Stamp)>,
  noted: store.Index<(Text, Moment, Int)>,
}

pub ReportIndexes is store.Indexes<(Text, Int), Report> {
  fn add_keys(edit self, _key: (Text, Int), report: Report) {
    @shelter.add((report.form, report.shelter, report.stamp))
    if report.note is some(note) { @noted.add((report.form, note.noted_at, note.message)) }
  }
}

// A report's key is its sender's phone and a number. Each phone's are numbered from 1, so that the
// number is short enough to type.
pub type Reports = store.Table<(Text, Int), Report, store.InMemory, ReportIndexes>

pub data Filed { from: Text, number: Int, report: Report }

pub spec fn is_later(a: Stamp, b: Stamp) -> Bool {
  a.sent_at > b.sent_at or (a.sent_at == b.sent_at and a.message > b.message)
}

pub spec fn is_in_period(report: Report, since: Moment?) -> Bool {
  if since is some(start) { start <= report.stamp.sent_at }
}

// Returns the one report that counts for a shelter, which is the last that was sent. If even that
// was sent before `since`, none counts.
pub fn current(reports: Reports, form: Str, shelter: Str, since: Moment? = none) -> Filed? {
  claim if result is some(filed) {
    filed.report.form == form
      and filed.report.shelter == shelter
      and reports.row((filed.from, filed.number)) is some(saved)
      and identical(saved, filed.report)
      and is_in_period(filed.report, since)
  }

  // No report for the shelter was sent later, and none is overlooked.
  claim every key: (Text, Int) {
    if reports.row(key) is some(other) and other.form == form and other.shelter == shelter {
      if result is some(filed) {
        not is_later(other.stamp, filed.report.stamp)
      } else {
        not is_in_period(other, since)
      }
    }
  }

  latest = reports.all_by(it => it.shelter).under((form, shelter)).reversed().limit(1).to_list()
  ((from, number), report) = try latest.first()
  if since is some(start) and report.stamp.sent_at < start { return none }
  Filed { from, number, report }
}

pub fn counts(reports: Reports, from: Str, number: Int, report: Report) -> Bool {
  current(reports, report.form, report.shelter) is some(filed)
    and filed.from == from
    and filed.number == number
}

pub fn has_any(reports: Reports, form: Str) -> Bool {
  not reports.all_by(it => it.shelter).under(form).limit(1).keys().is_empty()
}

pub spec fn spans_shelters(reports: Reports, from: Str) -> Bool {
  any a: Int, b: Int {
    reports.row((from, a)) is some(one)
      and reports.row((from, b)) is some(other)
      and one.shelter != other.shelter
  }
}

// Whether one phone's reports, on any form, are now for more than one shelter.
pub fn has_several_shelters(reports: Reports, from: Str) -> Bool {
  claim result == spans_shelters(reports, from)

  var first: Text? = none
  for row in reports.all().under(from) {
    invariant if first is some(code) {
      any number: Int { reports.row((from, number))?.shelter == code }
    }

    invariant every number: Int {
      if reports.row((from, number)) is some(saved) {
        _rest.rows_left().has((from, number)) or first == saved.shelter
      }
    }

    if first is none { first = row.value().shelter }
    if first != row.value().shelter { return true }
  }

  false
}

// Returns one phone's reports on a form, from the last that was sent to the first.
pub fn sent_by(reports: Reports, from: Str, form: Str) -> List<Filed> {
  claim every filed in result {
    filed.report.form == form
      and reports.row((from, filed.number)) is some(saved)
      and identical(saved, filed.report)
  }

  // None is overlooked, or a resend of it would be taken for a new report.
  claim every number: Int {
    if reports.row((from, number))?.form == form {
      any filed in result { filed.number == number }
    }
  }

  var own = List<Filed>()
  for row in reports.all().under(from) {
    invariant every filed in own {
      filed.report.form == form
        and reports.row((from, filed.number)) is some(saved)
        and identical(saved, filed.report)
    }

    invariant every number: Int {
      if reports.row((from, number))?.form == form {
        _rest.rows_left().has((from, number)) or any filed in own { filed.number == number }
      }
    }

    if row.value().form == form {
      own.push(Filed { from, number: row.key().1, report: row.value() })
    }
  }

  own.sort_by(filed => (filed.report.stamp.sent_at, filed.report.stamp.message))
  own.reverse()
  own
}
