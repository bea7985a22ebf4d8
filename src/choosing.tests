fn reading(meaning: Int, typos: Int, is_broken: Bool = false) -> Candidate<Int> {
  Candidate { meaning, rank: Rank { typos, is_broken } }
}

test "fewer typos win, and then a reading that passes the checks" {
  expect best([reading(1, 1), reading(2, 0)]) == [2]
  expect best([reading(1, 0, is_broken: true), reading(2, 0)]) == [2]
  expect best([reading(1, 0, is_broken: true), reading(2, 1)]) == [1]
}

test "a tie is kept, unless both readings mean the same" {
  expect best([reading(1, 1), reading(2, 2), reading(3, 1)]) == [1, 3]
  expect best([reading(1, 1), reading(1, 1)]) == [1]
}

test "the order of the readings decides nothing" (candidates: List<Candidate<Bool>>) {
  expect Set.of(best(candidates)) == Set.of(best(candidates.reversed()))
  expect best(candidates).is_empty() == candidates.is_empty()
}

test "a terse reading wins, however many typos it has" {
  wordy = Candidate { meaning: 1, rank: Rank { is_wordy: true, typos: 0, is_broken: false } }
  expect best([wordy, reading(2, 2, is_broken: true)]) == [2]
}

test "fewer words in the note win, however many typos that takes" {
  longer = Candidate { meaning: 1, rank: Rank { note_words: 2, typos: 0, is_broken: false } }
  shorter = Candidate { meaning: 2, rank: Rank { note_words: 1, typos: 2, is_broken: true } }
  expect best([longer, shorter]) == [2]
}
