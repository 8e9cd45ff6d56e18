import ./helpers { spelled }

test "the cheapest repair has to keep the older rules too" {
  var book = Rulebook(Keypad("ab7"))
  book.add(Rule { demand: :contain('7') })
  expect book.cheapest_repairs(spelled("abba")).cost == 1

  book.add(Rule { demand: :palindrome })
  expect book.cheapest_repairs(spelled("abba")) == Repairs { cost: 1, words: [spelled("ab7ba")] }

  book.add(Rule { demand: :length(4) })
  expect book.cheapest_repairs(spelled("abba"))
    == Repairs { cost: 2, words: [spelled("a77a"), spelled("7bb7")] }
}

test "a repair may have to replace every key" {
  var book = Rulebook(Keypad("ab"))
  book.add(Rule { demand: :contain('a'), is_ban: true })
  expect book.cheapest_repairs(spelled("aaaaaa"))
    == Repairs { cost: 6, words: [spelled("bbbb"), spelled("bbbbb"), spelled("bbbbbb")] }
}

test "a rule that follows from the others narrows nothing" {
  var book = Rulebook(Keypad("ab7"))
  book.add(Rule { demand: :start(:digit) })
  expect not book.is_narrowed_by(Rule { demand: :contain('7') })
  expect book.is_narrowed_by(Rule { demand: :contain('a') })
}
