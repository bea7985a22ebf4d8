// The saved reports.
import server/store
import ./values { Values }

// Messages are delayed and overtake each other, so they're ordered by when they were sent. The
// number that a message got on arrival breaks a tie.
pub data Stamp { sent_at: Moment, message: Int }
pub Stamp is Ordered

pub data Report { form: Text, shelter: Text, values: Values, stamp: Stamp }

pub data ReportIndexes { shelter: store.Index<(Text, Text, Stamp)> }

pub ReportIndexes is store.Indexes<(Text, Int), Report> {
  fn add_keys(edit self, _key: (Text, Int), report: Report) {
    @shelter.add((report.form, report.shelter, report.stamp))
  }
}

// A report's key is its sender's phone and a number. Each phone's are numbered from 1, so that the
// number is short enough to type.
pub type Reports = store.Table<(Text, Int), Report, store.InMemory, ReportIndexes>
