// Dates a draft. "A report's time" in NOTES.md has the rules.
import ./reports { Stamp }

pub type Timing =
  | of_report(Sendings)
  | of_fix(Stamp)  // that of the saved report, which a FIX doesn't change

// The messages that may date a report. The one that began it counts as a copy.
pub data Sendings { first_copy: Stamp, last_copy: Stamp, first_figure: Stamp? = none }
  where first_copy <= last_copy

pub fn Timing.begun(stamp: Stamp) -> Timing {
  :of_report(Sendings { first_copy: stamp, last_copy: stamp })
}

// Returns the message that began a report, or none for a FIX.
pub fn Timing.first_copy(self) -> Stamp? {
  if self is :of_report(sent) { sent.first_copy } else { none }
}

// The earlier of the two times that a draft may get.
pub fn Timing.first_time(self) -> Stamp {
  match self {
    :of_report(sent) => sent.first_figure else sent.first_copy
    :of_fix(stamp) => stamp
  }
}

pub fn Timing.last_time(self) -> Stamp {
  match self {
    :of_report(sent) => max(@first_time(), sent.last_copy)
    :of_fix(stamp) => stamp
  }
}

// A draft gets its last time, unless only that would displace `rival`, which is the time of another
// phone's different count.
pub fn Timing.date(self, rival: Stamp?) -> Stamp {
  is_held_back = rival is some(other) and @first_time() <= other < @last_time()
  if is_held_back { @first_time() } else { @last_time() }
}

pub fn Timing.with_first_figure(self, stamp: Stamp) -> Timing {
  :of_report(sent) = self else return self
  :of_report(Sendings { ..sent, first_figure: stamp })
}

// Adds the copies that `other` has, which may have been sent before its own or after.
pub fn Timing.with_copies_of(self, other: Timing) -> Timing {
  claim result.last_time() >= @last_time()
  claim if self is :of_report(_) and other is :of_report(added) {
    result.last_time() >= added.last_copy
  }

  (:of_report(own), :of_report(theirs)) = (self, other) else return self
  :of_report(Sendings {
    ..own,
    first_copy: min(own.first_copy, theirs.first_copy),
    last_copy: max(own.last_copy, theirs.last_copy),
  })
}

// The same where both have a figure. The earlier figure is then the first, and the message that
// gave `other` its own is one more copy, even if that was an answer.
pub fn Timing.with_figure_of(self, other: Timing) -> Timing {
  @with_copies_of(other)
    .with_copies_of(Timing.begun(other.first_time()))
    .with_first_figure(min(@first_time(), other.first_time()))
}

// For a report that's said to be new, which no rival can hold back.
pub fn Timing.begun_anew(self) -> Timing { Timing.begun(@last_time()) }
