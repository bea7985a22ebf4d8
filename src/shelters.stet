// The shelters that reports are about, and finding one's name in a message.
import server/store
import ./spelling { Spelling, most_typos, spell }
import ./words { Word }

pub type Code = Text
  where 1 <= it.size <= 10 and it.bytes.all(c => c is 'A'..='Z' | '0'..='9'),
    "must be 1 to 10 letters from A to Z or digits"

const longest_name = 80

pub type Name = Text
  where it.size <= 400 and 1 <= spell(it).letters.size <= longest_name, "must have 1 to 80 letters"

pub type Aliases = List<Name> where it.size <= 10, "can't have more than 10 names"

// The spellings are saved because every report is compared with every one of them. If the rules of
// `words.split` change, saved shelters need an upgrade that spells them again.
pub type Shelter {
  pub readonly name: Text,
  pub readonly aliases: List<Text>,
  code_spelling: Spelling,
  spellings: List<Spelling>,
}

pub Shelter is store.Row {
  version = 2
  fn upgrade(take old: ShelterV1) -> Shelter {
    ShelterV1 { name, aliases, code_spelling, spellings: _ } = take old
    spellings = ([name] + aliases).map(each => spell(each))
    Shelter { name, aliases, code_spelling, spellings }
  }
}

// Its spellings have U+09F7 as a letter.
data ShelterV1 {
  name: Text,
  aliases: List<Text>,
  code_spelling: Spelling,
  spellings: List<Spelling>,
}

pub ShelterV1 is store.Row

pub type Shelters = store.Table<Text, Shelter>  // by code

pub fn Shelter.new(code: Code, name: Name, aliases: Aliases) -> Shelter {
  var spellings: List<Spelling> = [spell(name)]
  for alias in aliases { spellings.push(spell(alias)) }
  Shelter { name, aliases: aliases.map(alias => "{alias}"), code_spelling: spell(code), spellings }
}

// The first `word_count` words could be this shelter's code or one of its names.
pub data Match { code: Text, word_count: Size, typos: Int }

// Returns every way that each run of words could begin with a shelter. Most of the time goes on
// reading the shelters, so a second run costs little.
pub fn matches(shelters: Shelters, runs: [[Word]]) -> List<List<Match>> {
  spelled = runs.map(run => spell_starts(run))
  var found = List.filled(runs.size, List<Match>())
  for row in shelters.all() {
    (code, shelter) = (row.key(), row.value())
    for at, starts in spelled { shelter.add_matches(code, starts, edit found[at]) }
  }

  found
}

fn Shelter.add_matches(self, code: Str, starts: [Spelling], edit found: List<Match>) {
  // Codes are so alike that they have to be exact.
  if starts.find(@code_spelling) is some(at) {
    found.push(Match { code, word_count: at + 1, typos: 0 })
  }

  for name in @spellings {
    // A further word is part of the name only if it brings the name closer. Otherwise a short word
    // after it, such as a label, could pass for a typo.
    var fewest = most_typos + 1
    near = starts.partition_point(start => start.letters.size < name.letters.size - most_typos)
    for at in near..starts.size {
      if starts[at].letters.size > name.letters.size + most_typos { break }
      if name.typos_in(starts[at]) is some(typos) and typos < fewest {
        fewest = typos
        found.push(Match { code, word_count: at + 1, typos })
      }
    }
  }
}

// Spells the first word, then the first two, and so on, for as long as they could be a name.
fn spell_starts(words: [Word]) -> List<Spelling> {
  var starts = List<Spelling>(), start = Spelling {}
  for word in words {
    start.add(word)
    if start.letters.size > longest_name + most_typos { break }
    starts.push(start)
  }

  starts
}
