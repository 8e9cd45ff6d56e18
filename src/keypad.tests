import ./helpers { spelled }

test "a password is four to six of the keypad's keys" {
  keypad = Keypad("ab7")
  expect keypad.spell("ab7a") == spelled("ab7a")
  expect keypad.spell("777777") == spelled("777777")
  expect keypad.spell(each("", "ab7", "ab7ab7a")) fails :wrong_length
  expect keypad.spell(each("abc7", "ab a", "abéa")) fails :unknown_key
}

test "each password is listed once" {
  passwords = Keypad("ab7").passwords()
  expect passwords.size == 81 + 243 + 729
  expect Set.of(passwords).size == passwords.size
}
