// The forms that a rule can take, and the round in which each one opens.
import ./rule { Demand, Rule }

// A rule is typed as its form's name and then the operands.
pub table Form | round: Int | operands: Str | summary: Str {
  contain      | 1          | "KEY"         | "contain that key"
  start        | 1          | "KIND"        | "start with a vowel, consonant or digit"
  end          | 1          | "KIND"        | "end with a vowel, consonant or digit"
  repeat       | 1          | ""            | "use a key more than once"
  least        | 2          | "N KIND"      | "have at least N keys of that kind, for N up to 3"
  length       | 2          | "N"           | "be exactly N keys long"
  stutter      | 2          | ""            | "have the same key twice in a row"
  prime        | 2          | ""            | "have digits that add up to a prime"
  order        | 3          | "KEY KEY"     | "have the first key somewhere before the second"
  sandwich     | 3          | ""            | "have one key between two of another, like xyx"
  lonely       | 3          | ""            | "have a digit with no vowel beside it"
  chant        | 3          | ""            | "have no two vowels, consonants or digits in a row"
  touch        | 4          | "KEY KEY"     | "have those keys side by side, either way round"
  alphabetical | 4          | ""            | "keep its letters in alphabetical order"
  ouroboros    | 4          | ""            | "start and end with the same key"
  holes        | 4          | "N"           | "have exactly N holes (o has one, and 8 has two)"
  sum          | 5          | "N"           | "have digits that add up to exactly N"
  scrabble     | 5          | "N"           | "score exactly N at Scrabble"
  roman        | 5          | "N"           | "have Roman numerals that add up to exactly N"
  palindrome   | 5          | ""            | "read the same backwards"
}

pub const strangest_round = Form.all[Form.all.size - 1].round

pub fn Form.syntax(self) -> Text { "{@name} {@operands}".trim() }

pub fn form_of(demand: Demand) -> Form {
  match demand {
    :contain(_) => :contain
    :start(_) => :start
    :end(_) => :end
    :length(_) => :length
    :at_least(_, _) => :least
    :order(_, _) => :order
    :repeat => :repeat
    :stutter => :stutter
    :touch(_, _) => :touch
    :prime => :prime
    :alphabetical => :alphabetical
    :chant => :chant
    :sandwich => :sandwich
    :lonely => :lonely
    :ouroboros => :ouroboros
    :palindrome => :palindrome
    :total(:sum, _) => :sum
    :total(:holes, _) => :holes
    :total(:scrabble, _) => :scrabble
    :total(:roman, _) => :roman
  }
}

pub fn is_open(rule: Rule, round: Int) -> Bool { form_of(rule.demand).round <= round }
