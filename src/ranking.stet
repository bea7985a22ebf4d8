// Ranks the readings of a message, for choosing.stet to compare.
import ./choosing { Candidate, Rank }
import ./forms { Form }
import ./readings { Reading }
import ./values { Values }

// The readings that have the shortest note, which has `note_words`, and their rivals. A rival has
// a longer note, but is as likely to be what the sender meant.
pub data Shortlist { note_words: Int, candidates: List<Candidate<Reading>> }

// `earlier` has the values that the readings add to.
pub fn shortlist(form: Form, earlier: Values, found: [Reading]) -> Shortlist {
  claim every each in result.candidates {
    (any reading in found { each.meaning.is_within(reading) })
      and each.rank.note_words == result.note_words
      and (result.note_words > 0) == (each.meaning.note is not none)
  }

  all = found.map(meaning => Candidate { meaning, rank: rank(form, earlier, meaning) })
  best = choosing.best(all)
  top = all.first_where(each => each.meaning == best[0]) else panic("the best is one of them")
  note_words = top.rank.note_words

  // One kind of rival gives the last label to the value on its other side.
  turned = all.filter(each => best.any(reading => turns_last_label(form, each.meaning, reading)))
  listed = all.filter(each => each.rank.note_words == note_words)
    + choosing.best(turned).map(rival => tied_with(top, rival))

  prove every each in listed {
    any reading in found { identical(reading, each.meaning) }
  }

  prove every each in listed {
    each.rank.note_words == note_words and (note_words > 0) == (each.meaning.note is not none)
  }

  Shortlist { note_words, candidates: with_loose_rivals(listed) }
}

// The other kind begins its note with the optional value before it.
fn with_loose_rivals(listed: [Candidate<Reading>]) -> List<Candidate<Reading>> {
  claim every each in result {
    any rivaled in listed {
      each.rank == rivaled.rank and each.meaning.is_within(rivaled.meaning)
    }
  }

  var all = List<Candidate<Reading>>()
  for each in listed {
    all.push(each)
    if each.meaning.with_loose_in_note() is some(rival) { all.push(tied_with(each, rival)) }
  }

  all
}

// A rival is offered just when the reading that it rivals is, so it shares that one's rank.
fn tied_with(rivaled: Candidate<Reading>, take rival: Reading) -> Candidate<Reading> {
  Candidate { meaning: rival, rank: rivaled.rank }
}

fn rank(form: Form, earlier: Values, reading: Reading) -> Rank {
  Reading { is_wordy, typos, .. } = reading
  is_broken = form.problem(reading.laid_over(earlier)) is some(:not_allowed(_) | :broken(_))
  Rank { is_wordy, note_words: reading.note_words(), typos, is_broken }
}

// Whether `other` gives the last label before an unlabeled note to the value on its other side, as
// in "0 dead, 40 need food", and both ways are complete.
fn turns_last_label(form: Form, other: Reading, best: Reading) -> Bool {
  best.note?.is_labeled == false
    and other.note is not none
    and best.last_label is some(one)
    and other.last_label is some(another)
    and one.at == another.at
    and one.is_after != another.is_after
    and form.is_complete(best.values)
    and form.is_complete(other.values)
}
