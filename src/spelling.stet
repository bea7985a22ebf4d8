// Compares a place name with what someone typed.
import ./words { Word }

// A name without its separators, so that "Char Kukri" and "charkukri" are the same.
pub data Spelling {
  letters: List<Char> = [],  // with one `number_mark` in the place of each number
  numbers: List<Text> = [],
}

const number_mark: Char = '#'

pub fn spell(name: Str) -> Spelling {
  var spelling = Spelling {}
  for word in words.split(name) { spelling.add(word) }
  spelling
}

pub fn Spelling.add(edit self, word: Word) {
  if word.is_number {
    @letters.push(number_mark)
    @numbers.push(if word.number() is some(number) { "{number}" } else { word.text })
  } else {
    for letter in word.text.chars { @letters.push(letter) }
  }
}

pub const most_typos = 2

// One typo in a very short name can make it any other.
table allowed_typos(letter_count: Int) -> Int {
  0..=3 => 0
  4..=7 => 1
  else  => most_typos
}

// Returns the number of typos in `typed`, or none if it's too far from this name. Numbers have to
// be exact, since Ward 12 isn't a misspelling of Ward 13.
pub fn Spelling.typos_in(self, typed: Spelling) -> Int? {
  allowed = allowed_typos(@letters.size - @numbers.size)
  if @numbers != typed.numbers or not is_within(@letters, typed.letters, allowed) { return none }
  for typos in 0..allowed {
    if is_within(@letters, typed.letters, typos) { return typos }
  }

  allowed
}

// A typo adds, drops or replaces a letter, or swaps two neighbors. This tries each of those at the
// first difference, which is quicker than a table of distances when so few are allowed.
// allow(may-not-terminate): Each level uses up a typo, and two at most are allowed.
fn is_within(name: [Char], typed: [Char], typos: Int) -> Bool {
  if (name.size - typed.size).abs() > typos { return false }
  var same = 0
  while same < name.size and same < typed.size and name[same] == typed[same] { same += 1 }

  (a, b) = (name[same..], typed[same..])
  if a.is_empty() or b.is_empty() { return true }  // The sizes say how many letters are left over.
  if typos == 0 { return false }

  is_swap = a.size > 1 and b.size > 1 and a[0] == b[1] and a[1] == b[0]
  is_within(a[1..], b[1..], typos - 1)
    or is_within(a[1..], b, typos - 1)
    or is_within(a, b[1..], typos - 1)
    or (is_swap and is_within(a[2..], b[2..], typos - 1))
}
