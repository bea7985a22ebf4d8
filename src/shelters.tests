import ./samples { sample_shelters }

// Shows each match as its code, its number of words and its number of typos.
fn found(text: Str) -> Text {
  all = matches(sample_shelters(), words.split(text))
  all.map(each => "{each.code}:{each.word_count}:{each.typos}").join(" ")
}

test "a shelter is found by its name, an alias or its code" {
  expect found("char kukri 120") == "B1:2:0"
  expect found("মনপুরা ১২০") == "B2:1:0"
  expect found("b২ 120") == "B2:2:0"
  expect found("dhaka 120") == "" and found("") == ""
}

test "a name may be misspelled, but a code may not" {
  expect found("manpura 120") == "B2:1:1"
  var shelters = Shelters()
  shelters.put("BHOLA", Shelter("BHOLA", "Town School", []))
  expect matches(shelters, words.split("bhula")).is_empty()
}

test "every shelter that the words could mean is found" {
  expect found("rakpur") == "B3:1:1 B4:1:1"
  expect found("hatiya 2 50") == "H1:1:0 H2:2:0"
}

test "a stray word after a name doesn't pass for a typo" {
  expect found("monpura x 120") == "B2:1:0"
  expect found("monpur a 120") == "B2:1:1 B2:2:0"
}
