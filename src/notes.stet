// The free text that a report may end with. Its words are one of the report's values, so that two
// reports are compared without regard to its case or punctuation. Its wording is kept beside them.
import unicode
import ./values { Value }
import ./words { Word }

pub type Wording = Text where it.size <= 4000 and it.char_count() <= 1000

pub data Note {
  text: Wording,
  noted_at: Moment,  // when the service saved it, or last changed it or its shelter
  message: Int,      // the number of the message that did so, which breaks a tie
}

// Returns a message from the byte `start` on, or none if that's too long for a note.
pub fn wording(message: Str, start: Int) -> Wording? { Wording.of(unicode.trim(message[start..])) }

pub fn value(said: [Word]) -> Value { :note(said.map(word => word.text).join(" ")) }

// Returns the places where a note may be cut without cutting a number, such as 2.5 or 1,200.
fn cuts(note: Str) -> List<Int> {
  var found = List<Int>(), last: Char = ' '
  for (at, c) in unicode.char_indices(note) {
    is_stop = c is ',' | ';' | '.' | '।' | '\u{9f7}' and not unicode.is_digit(last)
    if (c.is_space() and not last.is_space()) or (is_stop and not words.is_separator(last)) {
      found.push(at)
    }

    last = c
  }

  found
}

// Returns `lead` and as many of a note's words as fit in `room`, with ... for the rest. The first
// `least` are there even if they don't fit.
pub fn excerpt(lead: Str, note: Str, room: Int, least: Int = 0) -> Text {
  (whole, ends) = (lead + note, cuts(note))
  if whole.utf16_size() <= room or least > ends.size { return whole }

  wordless: List<Text> = ["{lead}...", " ...", "..."]
  var shown: Text = wordless.first_where(each => each.utf16_size() <= room) else ""
  for done, end in ends {
    longer = "{lead}{note[..end]}..."
    if done >= least and longer.utf16_size() > room { break }
    shown = longer
  }

  shown
}

// Returns how many words an excerpt needs to show a note's first number, or 0 if it has none.
pub fn words_to_number(note: Str) -> Int {
  (before, rest) = unicode.split_prefix_where(note, c => not unicode.is_digit(c))
  if rest.is_empty() { 0 } else { cuts(before).size + 1 }
}
