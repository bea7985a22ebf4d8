import sim
import ./checks

fn texts(text: Str) -> Text { split(text).map(word => word.text).join("|") }

test "any separators will do" {
  expect texts("  SHELTER,,Kukri ;\n120*30#yes.") == "shelter|kukri|120|30|yes"
  expect texts("people=120/children:30") == "people|120|children|30"
  expect texts("p120c30") == "p|120|c|30"
  expect texts("আশ্রয়।কুকরি।১২০") == texts("আশ্রয় কুকরি 120")
  expect texts("") == "" and texts(" ,.🌀") == ""
}

test "Bengali and Western digits are the same, even in one number" {
  expect texts("০১২৩৪৫৬৭৮৯ ১2০") == "0123456789|120"
  expect split("১২০")[0].number() == 120
}

test "a Bengali word is whole, however a phone encodes it" {
  expect split("কুকরি").size == 1
  expect texts("আশ্র\u{9df}") == texts("আশ্র\u{9af}\u{9bc}")
  expect texts("ভ\u{9cb}লা") == texts("ভ\u{9c7}\u{9be}লা")
  expect texts("বিদ্যুত্\u{200d}") == texts("বিদ্যুৎ")
  expect texts("কুক\u{200c}রি") == texts("কুকরি")
}

test "nothing that looks like two numbers becomes one" {
  expect texts("12\u{200b}30") == "12|30"
  expect texts("1½") == "1|½" and texts("10²") == "10|²"
}

test "a word remembers the separators before it" {
  expect split("a 1,200, 3").map(word => word.gap).join("|") == "| |,|, "
}

test "a huge number isn't read as a smaller one" {
  expect split("18446744073709551617")[0].number() is none
}

test "numbers read back, whatever separates them" (numbers: List<(u32, Bool)>) {
  var text = ""
  for (number, is_bengali) in numbers {
    for digit in "{number}".chars {
      text.push_char(if is_bengali { "০১২৩৪৫৬৭৮৯".char_list()[Int(digit) - 48] } else { digit })
    }

    text.add(sim.one_of([" ", ",", " ; ", "।", "\n", "--"]))
  }

  expect split(text).filter_map(word => word.number()) == numbers.map(((number, _)) => Int(number))
}

test "any text splits into words that aren't empty" (text: Text) {
  expect split(text).all(word => not word.text.is_empty())
}

test "a decimal or a sign is doubtful, but a run of points or dashes isn't" {
  expect has_doubtful_number(split(each("a 12.5", "a ১২.৫ 3.5", "a -5", "a=+5")))
  expect not has_doubtful_number(
    split(each("a.12.5", "a 1.2.3", "a 12. 5", "a-5-6", "a - 5", "a:-5"))
  )
}

test "a sign or a point is doubtful however a phone writes it" {
  text = each("a \u{2212}5", "a\n-5", "a\u{a0}+5", "a \u{ff0d}5", "a 12\u{ff0e}5")
  expect has_doubtful_number(split(text))
}

type Piece = stop | letter | digit | point | dash | space

test "U+09F7 is read just as the Bengali full stop is, wherever it stands" (pieces: List<Piece>) {
  written = pieces.map(piece => match piece {
    :stop => "।"
    :letter => "ক"
    :digit => "৫"
    :point => "."
    :dash => "-"
    :space => " "
  })

  text = written.join("")
  lookalike = text.replace("।", "\u{9f7}")
  expect split(lookalike) == split(text)
  expect checks.parse("{lookalike} <= 5") == checks.parse("{text} <= 5")
}

// Returns the byte at which each word begins, by leaving a note no signs to keep.
fn starts(text: Str) -> List<Int> {
  note_starts(text, split(text).map(word => Word { ..word, gap: "" }))
}

test "a word's start is found in the text as it was written" {
  text = " Ünï, ১২০জন\u{9f7}\u{200d}ত্\u{200d}\u{200b}x"
  expect starts(text).map(at => text[at..].char_list()[0]) == ['Ü', '১', 'জ', 'ত', 'x']
}

// A word starts at the character that adds it to those before.
fn expect_starts_match(text: Str) {
  found = starts(text)
  expect found.size == split(text).size
  for index, at in found {
    end = at + text[at..].char_list()[0].utf8_size()
    expect split(text[..at]).size == index and split(text[..end]).size == index + 1
  }
}

// Each of these is dropped, joined to a neighbor or taken apart before a text is split.
const shifty: List<Text> = [
  "a",
  "İ",
  "5",
  " ",
  "=",
  "¨",
  "\u{338}",
  "\u{341}",
  "\u{316}",
  "\u{2adc}",
  "\u{ad}",
  "\u{200b}",
  "\u{200d}",
  "ত্",
  "\u{9c7}",
  "\u{9be}",
  "\u{9df}",
  "\u{9f7}",
  "\u{1100}",
  "\u{1161}",
]

test "every word's start is found, however its characters are normalized" {
  (first, second) = (each(shifty), each(shifty))
  for third in shifty {
    for fourth in ["", "a", "\u{338}"] { expect_starts_match(first + second + third + fourth) }
  }
}

test "every word's start is found in any text" (text: Text) { expect_starts_match(text) }

test "a note begins with just its first word's signs, however they're normalized" (
  drawn: List<u8>,
) {
  parts = shifty + ["-", ".", "+", "<", ":", "/", ",", "\u{a0}", "5", "½"]
  text = "note " + drawn.map(at => parts[at % parts.size]).join("")
  (said, word_starts) = (split(text), starts(text))
  for at, start in note_starts(text, said) {
    expect split(text[start..word_starts[at]] + "5") is [five]
      and five.gap == said[at].split_gap().1
  }
}
