import ./helpers { small_keypad, spelled, typed }

test "a rule gives away something of both passwords" {
  book = Rulebook(small_keypad)
  var suspects = Suspects(book)
  broke_password = each(false, true)
  suspects.hear(:ruled(:human, typed("contain 7"), broke_password), book)
  expect suspects.for_side(:human) == book.allowed.filter(word => word.keys().has('7'))
  expect suspects.for_side(:computer).has(spelled("ball")) == broke_password
  expect suspects.for_side(:computer).has(spelled("ball7")) != broke_password
}

test "what a wrong guess revealed is blurred by a repair, but not forgotten" {
  var book = Rulebook(small_keypad)
  var suspects = Suspects(book)
  suspects.hear(:guessed(:human, spelled("ball"), :hot), book)
  expect not suspects.for_side(:computer).has(spelled(each("ball", "abba")))
  expect suspects.for_side(:human) == book.allowed

  book.add(typed("contain 7"))
  suspects.hear(:ruled(:human, typed("contain 7"), true), book)
  suspects.hear(:repaired(:computer, 1), book)
  expect suspects.for_side(:computer).has(spelled(each("ball7", "7alla")))
  expect not suspects.for_side(:computer).has(spelled(each("balla", "7abba", "ba77")))
}
