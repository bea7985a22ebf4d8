import ./plain_reader
import ./samples { sample_shelters }

// Shows each match as its code, its number of words and its number of typos.
fn found(text: Str) -> Text {
  all = matches(sample_shelters(), [words.split(text)])[0]
  all.map(each => "{each.code}:{each.word_count}:{each.typos}").join(" ")
}

test "a shelter is found by its name, an alias or its code" {
  expect found("char kukri 120") == "B1:2:0"
  expect found("মনপুরা ১২০") == "B2:1:0"
  expect found("b২ 120") == "B2:2:0"
  expect found("dhaka 120") == "" and found("") == ""
}

test "a name may be misspelled, but a code may not" {
  expect found("manpura 120") == "B2:1:1"
  var shelters = Shelters()
  shelters.put("BHOLA", Shelter("BHOLA", "Town School", []))
  expect matches(shelters, [words.split("bhula")])[0].is_empty()
}

test "every shelter that the words could mean is found" {
  expect found("rakpur") == "B3:1:1 B4:1:1"
  expect found("hatiya 2 50") == "H1:1:0 H2:2:0"
}

test "a stray word after a name doesn't pass for a typo" {
  expect found("monpura x 120") == "B2:1:0"
  expect found("monpur a 120") == "B2:1:1 B2:2:0"
}

// Names of two letters are often within a typo or two of each other.
type Piece = a | b | ab | abba | space | one
type Pieces = List<Piece> where it.size <= 6

fn text_of(pieces: [Piece]) -> Text {
  pieces
    .map(piece => match piece {
      :space => " "
      :one => "1"
      else => piece.name
    })
    .join("")
}

type Typo = swap(u8) | drop(u8) | add(u8, Piece)
type Typos = List<Typo> where it.size <= 3

test "a misspelled name matches just the shelters that the plain reader finds" (
  names: [Pieces; 3],
  typos: Typos,
  rest: Pieces,
) {
  (name, alias, rival) = ("a{text_of(names[0])}", "a{text_of(names[1])}", "a{text_of(names[2])}")
  var shelters = Shelters()
  shelters.put("A1", Shelter("A1", name, [alias]))
  shelters.put("AB", Shelter("AB", rival, []))

  var typed = copy name
  for typo in typos {
    if typed.size < 2 { break }
    typed = match typo {
      :swap(n) => {
        at = n % (typed.size - 1)
        "{typed[..at]}{typed[at + 1..at + 2]}{typed[at..at + 1]}{typed[at + 2..]}"
      }
      :drop(n) => "{typed[..n % typed.size]}{typed[n % typed.size + 1..]}"
      :add(n, piece) => "{typed[..n % typed.size]}{text_of([piece])}{typed[n % typed.size..]}"
    }
  }

  said = words.split("{typed} {text_of(rest)}")
  var expected = List<(Text, Int, Int)>()
  for size in 1..=said.size {
    for (code, count) in plain_reader.shelters_named(shelters, said[..size]) {
      expected.push((code, size, count))
    }
  }

  expect matches(shelters, [said])[0]
      .map(each => (each.code, Int(each.word_count), each.typos))
      .sorted()
    == expected.sorted()
}

test "the longest name is found with two letters too many" {
  var shelters = Shelters()
  shelters.put("L", Shelter("L", "a".repeat(80), []))
  expect matches(shelters, [words.split("a".repeat(82))])[0]
    == [Match { code: "L", word_count: 1, typos: 2 }]
}

test "a shelter that was saved with U+09F7 as a letter is spelled again" {
  as_saved = Spelling { letters: "চর\u{9f7}".char_list() }
  saved = ShelterV1 {
    name: "চর\u{9f7}",
    aliases: ["Char"],
    code_spelling: spell("C1"),
    spellings: [as_saved, spell("Char")],
  }

  expect Shelter.upgrade(saved) == Shelter("C1", "চর\u{9f7}", ["Char"])
}
