// The languages that replies are written in.
import unicode

pub type Language = english | bengali

// Returns none for a text with no letters. Any Bengali letter shows that the phone can display it.
pub fn of(text: Str) -> Language? {
  letters = text.char_list().filter(c => unicode.is_letter(c))
  if letters.is_empty() { return none }
  if letters.any(c => unicode.script(c) == :bengali) { :bengali } else { :english }
}

pub fn Language.digits(self, number: Int) -> Text {
  if self == :english { return "{number}" }
  bengali = "০১২৩৪৫৬৭৮৯".char_list()
  var written = ""
  for c in "{number}".chars {
    written.push_char(if c.to_digit(10) is some(digit) { bengali[digit] } else { c })
  }

  written
}

// Returns the first of something's names that's in this language, or else its main one.
pub fn Language.pick(self, names: [Text]) -> Text {
  require not names.is_empty()

  names.first_where(name => of(name) == self) else names[0]
}
