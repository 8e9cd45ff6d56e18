import ./clubhouse { Clubhouse }
import ./rule { all_demands }
import ./rule_parser { door, parse }

test "no two rules of a clubhouse are read out alike" {
  demands = all_demands(each(Clubhouse.all).keypad())
  sentences =
    demands.flat_map(demand => [false, true].map(is_ban => sentence(Rule { demand, is_ban })))
  expect Set.of(sentences).size == 2 * demands.size
}

test "a ban on a quota is read out as a ceiling" {
  expect sentence(parse("not least 1 digit")) == "not contain any digits"
  expect sentence(parse("not least 3 vowels")) == "not contain more than 2 vowels"
}

fn note_on(text: Str) -> Text? { footnote(parse(text), door) }

test note_on {
  "repeat"         => "anywhere in the word"
  "stutter"        => "the same key twice in a row"
  "touch a 7"      => "side by side, either way round"
  "chant"          => "no two vowels, consonants or digits in a row"
  "sandwich"       => "a key between two of another, like xyx"
  "lonely"         => "one with no vowel beside it"
  "ouroboros"      => "start and end with the same key"
  "holes 2"        => "add up a=1 o=1 b=1 g=1 4=1 8=2"
  "scrabble 9"     => "add up a=1 o=1 u=1 b=3 g=2 l=1 z=10"
  "roman 50"       => "add up l=50"
  "sum 11"         => none
  "not repeat"     => "no key twice, anywhere in the word"
  "not stutter"    => "never the same key twice in a row"
  "not touch a 7"  => "never side by side, either way round"
  "not chant"      => "needs two vowels, consonants or digits in a row"
  "not sandwich"   => "no key between two of another, like xyx"
  "not lonely"     => "any digit needs a vowel beside it"
  "not ouroboros"  => "its first and last keys must differ"
  "not holes 2"    => "add up a=1 o=1 b=1 g=1 4=1 8=2"
  "not scrabble 9" => "add up a=1 o=1 u=1 b=3 g=2 l=1 z=10"
  "not roman 50"   => "add up l=50"
  "not sum 11"     => none
}
