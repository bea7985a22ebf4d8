fn is_broken(check: Str, amounts: [(Text, Amount)]) -> Bool {
  var given = Values()
  for (name, amount) in amounts { given[name] = :number(amount) }
  (parse(check) else panic("the check doesn't parse")).is_broken_by(given)
}

test "a check is two sums and a comparison" {
  expect parse("Men + women<=people")?.text() == "men+women <= people"
  expect parse("লোক >= শিশু + ১")?.text() == "লোক >= শিশু+1"
  expect parse(each("", "a", "a < b", "a == b", "a != b", "a => b", "a <= -b", "a - b = c")) is none
  expect parse(each("a <= b <= c", "a + <= b", "a <= 2 b", "a <= 9999999999")) is none
}

test "a check compares its sums" (men: u8, women: u8, people: u8) {
  amounts: List<(Text, Amount)> = [("men", men), ("women", women), ("people", people)]
  adults = Int(men) + women
  expect is_broken("men + women <= people", amounts) == (adults > people)
  expect is_broken("people >= men + women + 1", amounts) == (adults >= people)
  expect is_broken("men + women = people", amounts) == (adults != people)
}

test "a field that's left out breaks a check only if no amount would do" {
  check = each("men + women <= people", "men + women = people")
  expect not is_broken(check, [("men", 10), ("people", 10)])
  expect not is_broken(check, [("men", 5), ("people", 10)])
  expect not is_broken(check, [("men", 11), ("women", 3)])
  expect is_broken(check, [("men", 11), ("people", 10)])
}
