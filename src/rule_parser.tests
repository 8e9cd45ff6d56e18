import ./form { form_of }
import ./wording { shorthand }

pub const door: Keypad = Keypad("aoubglz478")

pub fn parse(text: Str) -> Rule { parse_rule(text.lower_ascii(), door) }

test "a rule can be typed in shorthand or as a sentence" {
  expect parse(each("contain z", "must contain z", "rule contain z", "contain the letter z"))
    == Rule { demand: :contain('z') }
  expect parse(each("not start vowel", "Your password must not start with a vowel"))
    == Rule { demand: :start(:vowel), is_ban: true }
  expect parse(each("least 1 digit", "contain a digit")) == Rule { demand: :at_least(1, :digit) }
  expect parse("contain a") == Rule { demand: :contain('a') }
}

// What a line is taken to mean, the round in which it opens, and how it's read out.
fn reading(text: Str) -> (Demand, Int, Text) {
  rule = parse(text)
  (rule.demand, form_of(rule.demand).round, sentence(rule))
}

test reading {
  "contain z"      => (:contain('z'), 1, "contain the letter z")
  "contain 7"      => (:contain('7'), 1, "contain the digit 7")
  "start vowel"    => (:start(:vowel), 1, "start with a vowel")
  "end consonant"  => (:end(:consonant), 1, "end with a consonant")
  "repeat"         => (:repeat, 1, "repeat a key")
  "least 2 digits" => (:at_least(2, :digit), 2, "contain at least 2 digits")
  "length 5"       => (:length(5), 2, "be exactly 5 keys long")
  "stutter"        => (:stutter, 2, "stutter")
  "prime"          => (:prime, 2, "have digits that add up to a prime")
  "order z a"      => (:order('z', 'a'), 3, "have z somewhere before a")
  "order z z"      => (:order('z', 'z'), 3, "contain z at least twice")
  "sandwich"       => (:sandwich, 3, "contain a sandwich")
  "lonely"         => (:lonely, 3, "contain a lonely digit")
  "chant"          => (:chant, 3, "be easy to chant")
  "touch a 7"      => (:touch('a', '7'), 4, "have a and 7 holding hands")
  "alphabetical"   => (:alphabetical, 4, "keep its letters in alphabetical order")
  "ouroboros"      => (:ouroboros, 4, "bite its own tail")
  "holes 3"        => (:total(:holes, 3), 4, "leak through exactly 3 holes")
  "sum 11"         => (:total(:sum, 11), 5, "have digits that add up to 11")
  "scrabble 17"    => (:total(:scrabble, 17), 5, "score exactly 17 at Scrabble")
  "roman 50"       => (:total(:roman, 50), 5, "be worth exactly 50 to a Roman")
  "palindrome"     => (:palindrome, 5, "read the same backwards")
}

test "every rule reads back from its shorthand and from its sentence" {
  is_ban = each(false, true)
  for demand in all_demands(door) {
    rule = Rule { demand, is_ban }
    expect parse(shorthand(rule)) == rule
    expect parse(sentence(rule)) == rule
  }
}

test "a sentence is read back as it was announced, whichever way round its keys were typed" {
  rule = parse(each("touch a 7", "touch 7 a", "not touch 7 a"))
  expect parse(sentence(rule)) == rule
  expect parse("Your password must {sentence(rule)}.") == rule
}

test "a mistake in the operands names the form" {
  expect parse(each("contain", "contain q", "contain zz", "contain é")) fails :bad_operands(
    :contain, false,
  )
  expect parse(each("least 0 vowels", "least 4 vowels", "least 2 cats")) fails :bad_operands(
    :least, false,
  )
  expect parse("sum 99999999999999999999") fails :bad_operands(:sum, false)
  expect parse("stutter 2") fails :bad_operands(:stutter, false)
  expect parse("not stutter 2") fails :bad_operands(:stutter, true)
  expect parse(each("", "not", "must", "dance", "not not prime")) fails :unknown
}
