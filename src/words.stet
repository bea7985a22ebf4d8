// Splits a message into words and numbers, and removes the differences that don't change its
// meaning: case, the script of its digits, invisible characters and the choice of separators.
import unicode
import ./signs

// A run of letters in lower case, or a run of digits written as 0 to 9.
pub data Word {
  text: Text,
  is_number: Bool,
  gap: Text,  // the separators between this word and the one before
}

type CharKind = letter | digit | separator

fn kind_of(c: Char) -> CharKind {
  match unicode.category(c) {
    :decimal_number => :digit
    // Bengali vowel signs are marks. Signs such as ½ stay in a word, so that they aren't ignored.
    :nonspacing_mark | :spacing_mark | :enclosing_mark | :letter_number | :other_number => :letter
    else => if unicode.is_letter(c) { :letter } else { :separator }
  }
}

// Some phones type this currency sign for the Bengali full stop, which looks the same.
const false_stop: Char = '\u{9f7}'

pub fn is_separator(c: Char) -> Bool { c == false_stop or kind_of(c) == :separator }

// Phones differ in how they encode one Bengali letter, and in where they put invisible joiners.
fn normalize(text: Str) -> Text {
  var visible = ""
  for c in text.replace("ত্\u{200d}", "ৎ").chars {
    if c == '\u{200b}' {
      visible.push(' ')  // A zero-width space still keeps two numbers apart.
    } else if not unicode.is_default_ignorable(c) {
      visible.push_char(c)
    }
  }

  unicode.name_key(visible)
}

// A word ends at a separator, and where letters meet digits, as in "people120".
pub fn split(text: Str) -> List<Word> { split_as_written(text.replace("{false_stop}", "।")) }

fn split_as_written(text: Str) -> List<Word> {
  var words = List<Word>(), gap = "", previous = CharKind.separator
  for c in normalize(text).chars {
    kind = kind_of(c)
    if kind == :separator {
      gap.push_char(c)
    } else {
      if kind != previous {
        words.push(Word { text: "", is_number: kind == :digit, gap: replace(edit gap, "") })
      }

      edit word = words[words.size - 1]
      if unicode.digit_value(c) is some(digit) {
        word.text.add_int(digit)
      } else {
        word.text.push_char(c)
      }
    }

    previous = kind
  }

  words
}

// Returns, for each of the words that `split` made of `text`, the byte at which a note that began
// with it would begin. `split` can't tell, since it normalizes the whole text first. Having it keep
// count would slow every message down, and only one that has a note needs this.
pub fn note_starts(text: Str, said: [Word]) -> List<Int> {
  var found = List<Int>(), gap = List<Int>(), last: Char = ' ', previous = CharKind.separator
  for (at, written) in unicode.char_indices(text) {
    if written != '\u{200b}' and unicode.is_default_ignorable(written) { continue }
    if is_separator(written) { gap.push(at) }

    // A mark may join the sign before it, as a slash makes ≠ of =, and then begins no word.
    for c in unicode.nfc("{last}{written}").chars {
      kind = if is_separator(c) { CharKind.separator } else { kind_of(c) }
      if kind != :separator and kind != previous {
        (_, kept) = said[found.size].split_gap()
        found.push(gap.last_items(kept.char_count()).first() else at)
        gap.clear()
      }

      last = c
      previous = kind
    }
  }

  found
}

// Returns the word that `text` is, or none if it's several words or has none. It takes a
// `false_stop` for a letter, since a saved form whose words didn't pass this couldn't be opened.
pub fn only_word(text: Str) -> Word? {
  words = split_as_written(text)
  if words.size == 1 { words[0] } else { none }
}

// Writes out a message so as to compare it with another. What's before a number is kept, since it
// can change how that's read.
pub fn join(words: [Word], keeps_all_marks: Bool) -> Text {
  var joined = ""
  for at, word in words {
    if at > 0 and not (keeps_all_marks and touches_number(words, at)) { joined += " " }
    if (word.is_number or keeps_all_marks) and not word.gap.is_blank() { joined += word.gap }
    joined += word.text
  }

  joined
}

// Whether nothing is between the word at `at` and a number before it, as in "3o".
pub fn touches_number(words: [Word], at: Int) -> Bool {
  at > 0 and words[at - 1].is_number and words[at].gap.is_empty()
}

// Returns none for a word of letters, or a number too large for an Int.
pub fn Word.number(self) -> Int? {
  if @is_number { @text.to_int() } else { none }
}

pub fn Word.has_letter(self) -> Bool { @text.chars.any(c => unicode.is_letter(c)) }

// Unlike `is_number`, this counts signs such as ½.
pub fn Word.has_numeral(self) -> Bool { @text.chars.any(is_numeral) }

fn is_numeral(c: Char) -> Bool {
  unicode.category(c) is :decimal_number | :letter_number | :other_number
}

// Whether some digits may be a decimal or have a sign, as in "12.5", ".5" or "people -5". Fields
// hold neither, but reading the point or the sign as a separator would be a guess. The last
// `note_words` are kept as they're written, so they aren't doubted.
pub fn has_doubtful_number(words: [Word], note_words: Int = 0) -> Bool {
  for at, word in words[..words.size - note_words] {
    if not word.is_number { continue }
    if signs.doubts_field(word.gap, is_first: at == 0) { return true }

    // More points beside it show that they're separators.
    is_fraction = word.gap is "." | "\u{ff0e}" and at > 0 and words[at - 1].is_number
    if is_fraction and words[at - 1].gap != word.gap and words.get(at + 1)?.gap != word.gap {
      return true
    }
  }

  false
}

// Splits a word's gap into what separates it from the word before, and the point and signs that a
// note keeps if it begins with this word. Only a number has any.
pub fn Word.split_gap(self) -> (Str, Str) {
  if unicode.split_prefix_where(@text, is_numeral).0.is_empty() { return (@gap, "") }
  kept = signs.kept_by_note(@gap)
  (@gap[..@gap.size - kept.size], kept)
}
