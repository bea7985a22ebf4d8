// Decides which of a message's readings are the best, and never breaks a tie.

// `is_broken` is true if a value is out of range or fails a check. Leaving out a field doesn't
// count against a reading, or "Hatiya 2 50" would be filed under Hatiya whenever a number was
// forgotten.
pub data Rank { is_wordy: Bool = false, note_words: Int = 0, typos: Int, is_broken: Bool }

// Only its rank makes it better or worse than another.
pub data Candidate<T> {
  meaning: T,
  rank: Rank,
  is_doubtful: Bool = false,  // It has a number that the sender has to confirm.
  is_answer: Bool = false,    // It answers the open question.
}

// Spelling comes before the checks, so that a mistake in the numbers never moves a report to
// another shelter.
fn Rank.is_better_than(self, other: Rank) -> Bool {
  (@is_wordy, @note_words, @typos, @is_broken)
    < (other.is_wordy, other.note_words, other.typos, other.is_broken)
}

pub spec fn beats<T>(one: Candidate<T>, other: Candidate<T>) -> Bool {
  (a, b) = (one.rank, other.rank)
  if a.is_wordy != b.is_wordy { return b.is_wordy }
  if a.note_words != b.note_words { return a.note_words < b.note_words }
  if a.typos != b.typos { a.typos < b.typos } else { b.is_broken and not a.is_broken }
}

pub spec fn is_unbeaten<T>(candidate: Candidate<T>, all: [Candidate<T>]) -> Bool {
  every other in all { not beats(other, candidate) }
}

// Whether two different readings are equally good, and none is better.
pub spec fn has_tie<T: Equal>(all: [Candidate<T>]) -> Bool {
  any a in all, b in all {
    a.meaning != b.meaning and is_unbeaten(a, all) and is_unbeaten(b, all)
  }
}

// Whether one of the best readings has a number that the sender has to confirm.
pub spec fn has_doubt<T>(all: [Candidate<T>]) -> Bool {
  any each in all { each.is_doubtful and is_unbeaten(each, all) }
}

// Returns each meaning that no reading beats, once.
pub fn best<T: Equal + Copy + Owned>(candidates: [Candidate<T>]) -> List<T> {
  claim every candidate in candidates {
    result.has(candidate.meaning) or any other in candidates { beats(other, candidate) }
  }

  claim every meaning in result {
    any candidate in candidates {
      identical(candidate.meaning, meaning)
        and every other in candidates { not beats(other, candidate) }
    }
  }

  var meanings = List<T>()
  for candidate in candidates {
    is_beaten = candidates.any(other => other.rank.is_better_than(candidate.rank))
    if not is_beaten and not meanings.has(candidate.meaning) { meanings.push(candidate.meaning) }
  }

  meanings
}
