// The free text that a report may end with. Its words are one of the report's values, so that two
// reports are compared without regard to its case or punctuation. Its wording is kept beside them.
import unicode
import ./values { Value }
import ./words { Word }

pub type Wording = Text where it.size <= 4000 and it.char_count() <= 1000

pub data Note {
  text: Wording,
  noted_at: Moment,  // when the service saved it, or last changed it or its shelter
  message: Int,      // the number of the message that did so, which breaks a tie
}

// Returns a message from the byte `start` on, or none if that's too long for a note.
pub fn wording(message: Str, start: Int) -> Wording? { Wording.of(unicode.trim(message[start..])) }

pub fn value(said: [Word]) -> Value { :note(said.map(word => word.text).join(" ")) }
