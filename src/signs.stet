// Decides whether the point or signs at the end of a gap belong to the number that follows it, or
// just separate two words. There are two rules, since a mistake costs something different in each.
//
// A field holds a whole number and no sign, so the sender has to confirm one that may have had
// more. That costs them a message, so `doubts_field` only counts a point, a plus or a minus, and
// lets off the usual separators, as in "people+5".
//
// A note is kept as it's written. A sign too many there does no harm, but one too few turns "<5" or
// "৳ 500" into something else, so `kept_by_note` keeps whatever isn't plainly a separator.
import unicode

// A mark that's alone between two words is a separator, and so are a run of them and the ":-" that
// follows a label. `is_first` says that no word comes before the gap.
pub fn doubts_field(gap: Str, is_first: Bool) -> Bool {
  match gap.char_list().last_items(2) {
    [mark] => is_first and is_mark(mark)
    [before, mark] => is_mark(mark) and before != mark and not gap.ends_with(":-")
    else => false
  }
}

// Returns the end of the gap that a note keeps if it begins with the number, as in ".5" or "< 5".
pub fn kept_by_note(gap: Str) -> Str {
  (before, touching) = unicode.split_suffix_where(gap, is_sign)

  // A sign that's never a separator may stand apart.
  (unspaced, _) = unicode.split_suffix_where(before, c => c.is_space())
  (earlier, apart) = unicode.split_suffix_where(unspaced, is_sign)
  if first_char(apart) is some(first) and not is_mark(first) and not is_joiner(first) {
    gap[earlier.size..]
  } else {
    without_separator(touching, before)
  }
}

// A dash or a point is a separator if it touches the word before or ends ":-", and so is a run of
// one mark.
fn without_separator(signs: Str, before: Str) -> Str {
  first = first_char(signs) else return signs
  (run, rest) = unicode.split_prefix_where(signs, c => c == first)
  is_attached = before.is_empty() or (first == '-' and before.ends_with(":"))
  is_separating =
    is_mark(first) and (run.char_count() > 1 or (is_attached and first is not '+' | '\u{ff0b}'))
  unicode.split_prefix_where(if is_separating { rest } else { signs }, is_joiner).1
}

fn first_char(text: Str) -> Char? {
  for c in text.chars { return c }
  none
}

// Besides -, + and the point, there are dashes, the true minus and full-width forms.
fn is_mark(c: Char) -> Bool {
  c is '-' | '+' | '.' | '\u{2010}'..='\u{2015}' | '\u{2212}' | '\u{ff0b}' | '\u{ff0d}' | '\u{ff0e}'
}

fn is_sign(c: Char) -> Bool {
  is_mark(c) or is_joiner(c) or unicode.category(c) is :math_symbol | :currency_symbol
}

// These are separators unless they follow a sign, as in "<=" or "+/-".
fn is_joiner(c: Char) -> Bool { c is '=' | '/' | '|' }
