import random
import ./clubhouse { Clubhouse }
import ./helpers { spelled }

// Each word in `met` obeys the demand and breaks the ban on it. For `unmet`, it's the reverse.
fn expect_meaning(demand: Demand, met: Str, unmet: Str) {
  for text in met.words() {
    expect Rule { demand }.allows(spelled(text))
    expect not Rule { demand, is_ban: true }.allows(spelled(text))
  }

  for text in unmet.words() {
    expect not Rule { demand }.allows(spelled(text))
    expect Rule { demand, is_ban: true }.allows(spelled(text))
  }
}

test "rules about which keys there are" {
  expect_meaning(:contain('z'), met: "zaaa aaaaaz", unmet: "glub7")
  expect_meaning(:length(5), met: "glub7", unmet: "glub glub77")
  expect_meaning(:at_least(2, :vowel), met: "aabb eiou", unmet: "ayy7 7777")
  expect_meaning(:at_least(3, :consonant), met: "glub yyyy", unmet: "gl777a")
  expect_meaning(:repeat, met: "glubg 77ab", unmet: "glub47")
}

test "rules about order" {
  expect_meaning(:start(:digit), met: "0abc 9abc", unmet: "a777 b777")
  expect_meaning(:end(:vowel), met: "777u 77777a", unmet: "aaab aaa7")
  expect_meaning(:order('a', '7'), met: "a7bb 7abb7", unmet: "7abb aaaa 7777")
  expect_meaning(:order('a', 'a'), met: "abba", unmet: "abbb")
  expect_meaning(:touch('a', '7'), met: "a7bb bb7a", unmet: "ab7b aabb 7bba")
  expect_meaning(:alphabetical, met: "abbz 8a4g7z 8747", unmet: "abza b77a")
}

test "rules about shape" {
  expect_meaning(:stutter, met: "aabg glu77", unmet: "abab abga")
  expect_meaning(:chant, met: "bazo7 7a7b", unmet: "blab baob ba47")
  expect_meaning(:sandwich, met: "abag gl7a7", unmet: "aaab abba")
  expect_meaning(:lonely, met: "7baa a77b glub7", unmet: "a77a 7abb glub")
  expect_meaning(:ouroboros, met: "abga 7glub7", unmet: "aabb")
  expect_meaning(:palindrome, met: "abba ab7ba", unmet: "abga ab47ba")
}

test "rules about totals" {
  expect_meaning(:total(:sum, 11), met: "4ab7 92000", unmet: "4ab8 ab11")
  expect_meaning(:prime, met: "abb2 4ab7 888887", unmet: "glub abb1 ab45 799888")
  expect_meaning(:total(:holes, 3), met: "8azz ab4l", unmet: "88zz luz7")
  expect_meaning(:total(:scrabble, 22), met: "quiz quiz7", unmet: "quip")
  expect_meaning(:total(:roman, 666), met: "dclxvi ivxlcd", unmet: "mclxvi")
}

test "every total that a password can have is among the demands" {
  keypad = Keypad("alz8")
  demands = all_demands(keypad)
  scale = each(Scale.all)
  for word in keypad.passwords() { expect demands.has(:total(scale, scale.total(word.keys()))) }
}

// The word with v for each vowel, c for each consonant and d for each digit.
fn shape_of(text: Str) -> Text { text.bytes.map(key => kind_of(key).name[0]).utf8_lossy() }

// What each demand means, by searching for pieces of text. It shares only the keys' kinds and
// values with the code, and key.tests lists all of those.
fn model_meets(demand: Demand, text: Str) -> Bool {
  (keys, shape) = (text.bytes, shape_of(text))
  letters = keys.filter(key => key.is_letter())
  match demand {
    :contain(key) => keys.contains([key])
    :start(kind) => shape[0] == kind.name[0]
    :end(kind) => shape[shape.size - 1] == kind.name[0]
    :length(length) => text.size == length
    :at_least(quota, kind) => shape.count(kind.name[..1]) >= quota
    :order(a, b) => keys.filter(key => key == a or key == b).contains([a, b])
    :repeat => Set.of(keys).size < keys.size
    :stutter => keys.any(key => keys.contains([key, key]))
    :touch(a, b) => keys.contains([a, b]) or keys.contains([b, a])
    :prime => [2, 3, 5, 7, 11, 13, 17, 19, 23, 29, 31, 37, 41, 43, 47, 53].has(
      keys.sum(key => Scale.sum.value(key))
    )
    :alphabetical => letters == letters.sorted()
    :chant => not ["vv", "cc", "dd"].any(pair => shape.contains(pair))
    :sandwich =>
      keys.any(bread => keys.any(jam => jam != bread and keys.contains([bread, jam, bread])))
    :lonely => ["cdc", "cdd", "ddc", "ddd"].any(piece => "c{shape}c".contains(piece))
    :ouroboros => text.ends_with(text[..1])
    :palindrome => keys == keys.reversed()
    :total(scale, total) => keys.sum(key => scale.value(key)) == total
  }
}

fn expect_agreement(demands: [Demand], word: Word) {
  text = "{word}"
  for demand in demands {
    is_met = model_meets(demand, text)
    expect (demand, text, Rule { demand }.allows(word)) == (demand, text, is_met)
    expect Rule { demand, is_ban: true }.allows(word) != is_met
  }
}

test "every rule agrees with a model, for every password of a small keypad" {
  keypad = Keypad(each("al7", "ub9", "o28"))
  demands = all_demands(keypad)
  for word in keypad.passwords() { expect_agreement(demands, word) }
}

test "every rule agrees with a model at every clubhouse" (seed: u32) {
  var rng = random.new(seed)
  for club in Clubhouse.all {
    keypad = club.keypad()
    keys = List.filled_by(rng.between(4, 6), _ => keypad.keys[rng.below(keypad.keys.size)])
    expect_agreement(all_demands(keypad), spelled(keys.utf8_lossy()))
  }
}

test "just the primes are prime, up to the largest sum of digits" {
  expect List.filled_by(55, number => number).filter(number => is_prime(number))
    == [2, 3, 5, 7, 11, 13, 17, 19, 23, 29, 31, 37, 41, 43, 47, 53]
}
