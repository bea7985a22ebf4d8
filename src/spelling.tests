import ./plain_reader

fn typos(name: Str, typed: Str) -> Int? { spell(name).typos_in(spell(typed)) }

test "case and separators aren't typos" {
  expect typos("Char Kukri", "CHARKUKRI") == 0
  expect typos("Char Kukri", "char-ku kri") == 0
}

test "a longer name may have more typos" {
  expect typos("Ula", "Ola") is none
  expect typos("Ulan", "Olan") == 1
  expect typos("Monpura", "Manpura") == 1 and typos("Monpura", "Manpora") is none
  expect typos("Dhalchor", "Dalchar") == 2 and typos("Dhalchor", "Dalchaar") is none
  expect typos("Monpura", "Mnopura") == 1
  expect typos("মনপুরা", "মনপূরা") == 1
}

test "a number in a name has to be exact" {
  expect typos("Hatiya Ward 12", "hatia ward ১২") == 1
  expect typos("Hatiya Ward 2", "hatiya ward 02") == 0
  expect typos("Hatiya Ward 12", "hatiya ward 13") is none
  expect typos("Hatiya Ward 12", "hatiya ward 1 2") is none
  expect typos("Hatiya Ward 12", "hatiya ward") is none
  expect typos("Hatiya Ward", "hatiya ward 1") is none
}

test "the quick search agrees with the table, for all short words of three letters" {
  var all: List<List<Char>> = [[]], next = 0
  while all[next].size < 5 {
    for letter in "abc".chars { all.push(all[next] + [letter]) }
    next += 1
  }

  for a in all {
    for b in all {
      distance = plain_reader.distance(a, b)
      for allowed in 0..=2 { expect is_within(a, b, allowed) == (distance <= allowed) }
    }
  }
}
