import ./helpers { spelled }

// Each word in `met` obeys the demand and breaks the ban on it. For `unmet`, it's the reverse.
fn expect_meaning(demand: Demand, met: Str, unmet: Str) {
  for text in met.words() {
    expect Rule { demand }.allows(spelled(text))
    expect not Rule { demand, is_ban: true }.allows(spelled(text))
  }

  for text in unmet.words() {
    expect not Rule { demand }.allows(spelled(text))
    expect Rule { demand, is_ban: true }.allows(spelled(text))
  }
}

test "rules about which keys there are" {
  expect_meaning(:contain('z'), met: "zaaa aaaaaz", unmet: "glub7")
  expect_meaning(:length(5), met: "glub7", unmet: "glub glub77")
  expect_meaning(:at_least(2, :vowel), met: "aabb eiou", unmet: "ayy7 7777")
  expect_meaning(:at_least(3, :consonant), met: "glub yyyy", unmet: "gl777a")
  expect_meaning(:repeat, met: "glubg 77ab", unmet: "glub47")
}

test "rules about order" {
  expect_meaning(:start(:digit), met: "0abc 9abc", unmet: "a777 b777")
  expect_meaning(:end(:vowel), met: "777u 77777a", unmet: "aaab aaa7")
  expect_meaning(:order('a', '7'), met: "a7bb 7abb7", unmet: "7abb aaaa 7777")
  expect_meaning(:order('a', 'a'), met: "abba", unmet: "abbb")
  expect_meaning(:touch('a', '7'), met: "a7bb bb7a", unmet: "ab7b aabb 7bba")
  expect_meaning(:alphabetical, met: "abbz 8a4g7z 8747", unmet: "abza b77a")
}

test "rules about shape" {
  expect_meaning(:stutter, met: "aabg glu77", unmet: "abab abga")
  expect_meaning(:chant, met: "bazo7 7a7b", unmet: "blab baob ba47")
  expect_meaning(:sandwich, met: "abag gl7a7", unmet: "aaab abba")
  expect_meaning(:lonely, met: "7baa a77b glub7", unmet: "a77a 7abb glub")
  expect_meaning(:ouroboros, met: "abga 7glub7", unmet: "aabb")
  expect_meaning(:palindrome, met: "abba ab7ba", unmet: "abga ab47ba")
}

test "rules about totals" {
  expect_meaning(:total(:sum, 11), met: "4ab7 92000", unmet: "4ab8 ab11")
  expect_meaning(:prime, met: "abb2 4ab7 888887", unmet: "glub abb1 ab45 799888")
  expect_meaning(:total(:holes, 3), met: "8azz ab4l", unmet: "88zz luz7")
  expect_meaning(:total(:scrabble, 22), met: "quiz quiz7", unmet: "quip")
  expect_meaning(:total(:roman, 666), met: "dclxvi ivxlcd", unmet: "mclxvi")
}

test "every total that a password can have is among the demands" {
  keypad = Keypad("alz8")
  demands = all_demands(keypad)
  scale = each(Scale.all)
  for word in keypad.passwords() { expect demands.has(:total(scale, scale.total(word.keys()))) }
}
