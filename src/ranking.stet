// Marks how good each reading of a message is, for choosing.stet to compare.
import ./choosing { Candidate }
import ./forms { Form }
import ./readings { Reading }
import ./values { Values }

// Returns the readings that have the shortest note, and then any rivals of the best of those. A
// rival is marked as the best are, so that it ties with them. `earlier` has the values that the
// readings add to.
pub fn contenders(form: Form, earlier: Values, found: [Reading]) -> List<Candidate<Reading>> {
  claim every each in result {
    (any reading in found { identical(reading, each.meaning) })
      and each.note_words == result[0].note_words
      and (each.note_words > 0) == (each.meaning.note is not none)
  }

  all = found.map(reading => marked(form, earlier, reading))
  best = choosing.best(all)
  top = all.first_where(each => each.meaning == best[0]) else panic("the best is one of them")
  rivals = all.filter(each => best.any(reading => is_rival(form, each.meaning, reading)))
  all.filter(each => each.note_words == top.note_words)
    + choosing.best(rivals).map(meaning => Candidate { ..top, meaning })
}

fn marked(form: Form, earlier: Values, reading: Reading) -> Candidate<Reading> {
  Reading { is_wordy, typos, .. } = reading
  is_broken = form.problem(reading.laid_over(earlier)) is some(:not_allowed(_) | :broken(_))
  Candidate { meaning: reading, is_wordy, note_words: reading.note_words(), typos, is_broken }
}

// Whether `other` gives the last label before an unlabeled note to the value on its other side, as
// in "0 dead, 40 need food", and both ways are complete.
fn is_rival(form: Form, other: Reading, best: Reading) -> Bool {
  best.note?.is_labeled == false
    and other.note is not none
    and best.last_label is some(one)
    and other.last_label is some(another)
    and one.at == another.at
    and one.is_after != another.is_after
    and form.is_complete(best.values)
    and form.is_complete(other.values)
}
