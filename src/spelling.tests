fn typos(name: Str, typed: Str) -> Int? { spell(name).typos_in(spell(typed)) }

test "case and separators aren't typos" {
  expect typos("Char Kukri", "CHARKUKRI") == 0
  expect typos("Char Kukri", "char-ku kri") == 0
}

test "a longer name may have more typos" {
  expect typos("Ula", "Ola") is none
  expect typos("Ulan", "Olan") == 1
  expect typos("Monpura", "Manpura") == 1 and typos("Monpura", "Manpora") is none
  expect typos("Dhalchor", "Dalchar") == 2 and typos("Dhalchor", "Dalchaar") is none
  expect typos("Monpura", "Mnopura") == 1
  expect typos("মনপুরা", "মনপূরা") == 1
}

test "a number in a name has to be exact" {
  expect typos("Hatiya Ward 12", "hatia ward ১২") == 1
  expect typos("Hatiya Ward 2", "hatiya ward 02") == 0
  expect typos("Hatiya Ward 12", "hatiya ward 13") is none
  expect typos("Hatiya Ward 12", "hatiya ward 1 2") is none
  expect typos("Hatiya Ward 12", "hatiya ward") is none
  expect typos("Hatiya Ward", "hatiya ward 1") is none
}

// The textbook table for the optimal string alignment distance.
fn plain_distance(a: [Char], b: [Char]) -> Int {
  var table = List.filled(a.size + 1, List.filled(b.size + 1, 0))
  for i in 0..=a.size {
    for j in 0..=b.size {
      if i == 0 or j == 0 {
        table[i][j] = i + j
        continue
      }

      replaced = table[i - 1][j - 1] + if a[i - 1] == b[j - 1] { 0 } else { 1 }
      var best = min(replaced, min(table[i - 1][j], table[i][j - 1]) + 1)
      if i > 1 and j > 1 and a[i - 1] == b[j - 2] and a[i - 2] == b[j - 1] {
        best = min(best, table[i - 2][j - 2] + 1)
      }

      table[i][j] = best
    }
  }

  table[a.size][b.size]
}

test "the quick search agrees with the table, for all short words of three letters" {
  var all: List<List<Char>> = [[]], next = 0
  while all[next].size < 5 {
    for letter in "abc".chars { all.push(all[next] + [letter]) }
    next += 1
  }

  for a in all {
    for b in all {
      distance = plain_distance(a, b)
      for allowed in 0..=2 { expect is_within(a, b, allowed) == (distance <= allowed) }
    }
  }
}
