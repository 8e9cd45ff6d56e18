const every_key = "abcdefghijklmnopqrstuvwxyz0123456789"

// The keys that are worth this much, in order.
fn keys_worth(scale: Scale, value: Int) -> Text {
  every_key.bytes.filter(key => scale.value(key) == value).utf8_lossy()
}

fn keys_of(kind: Kind) -> Text {
  every_key.bytes.filter(key => kind_of(key) == kind).utf8_lossy()
}

// Each test here lists all 36 keys, so that it covers any clubhouse, even one that's added later.
test keys_of {
  :vowel     => "aeiou"
  :consonant => "bcdfghjklmnpqrstvwxyz"
  :digit     => "0123456789"
}

test "a digit adds its own value to a sum, and a letter adds nothing" {
  expect keys_worth(:sum, 0) == "abcdefghijklmnopqrstuvwxyz0"
  for digit in 1..=9 { expect keys_worth(:sum, digit) == "{digit}" }
}

test "every key has its count of holes" {
  expect keys_worth(:holes, 0) == "cfhijklmnrstuvwxyz12357"
  expect keys_worth(:holes, 1) == "abdegopq0469"
  expect keys_worth(:holes, 2) == "8"
}

test "every letter scores as its English Scrabble tile does" {
  expect keys_worth(:scrabble, 0) == "0123456789"
  expect keys_worth(:scrabble, 1) == "aeilnorstu"
  expect keys_worth(:scrabble, 2) == "dg"
  expect keys_worth(:scrabble, 3) == "bcmp"
  expect keys_worth(:scrabble, 4) == "fhvwy"
  expect keys_worth(:scrabble, 5) == "k"
  expect keys_worth(:scrabble, 8) == "jx"
  expect keys_worth(:scrabble, 10) == "qz"
}

test "only the seven Roman numerals are worth anything to a Roman" {
  expect keys_worth(:roman, 0) == "abefghjknopqrstuwyz0123456789"
  expect [1, 5, 10, 50, 100, 500, 1000].map(value => keys_worth(:roman, value)).join(" ")
    == "i v x l c d m"
}
