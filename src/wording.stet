// How rules are typed and read out, and the round in which each form of rule opens.
import ./key { Kind, Scale }
import ./keypad { Keypad }
import ./rule { Demand, Quota, Rule, all_demands }

// A rule is typed as its form's name and then the operands.
pub table Form | round: Int | operands: Str | summary: Str {
  contain      | 1          | "KEY"         | "contain that key"
  start        | 1          | "KIND"        | "start with a vowel, consonant or digit"
  end          | 1          | "KIND"        | "end with a vowel, consonant or digit"
  repeat       | 1          | ""            | "use a key more than once"
  least        | 2          | "N KIND"      | "have at least N keys of that kind, for N up to 3"
  length       | 2          | "N"           | "be exactly N keys long"
  stutter      | 2          | ""            | "have the same key twice in a row"
  prime        | 2          | ""            | "have digits that add up to a prime"
  order        | 3          | "KEY KEY"     | "have the first key somewhere before the second"
  sandwich     | 3          | ""            | "have one key between two of another, like xyx"
  lonely       | 3          | ""            | "have a digit with no vowel beside it"
  chant        | 3          | ""            | "have no two vowels, consonants or digits in a row"
  touch        | 4          | "KEY KEY"     | "have those keys side by side, either way round"
  alphabetical | 4          | ""            | "keep its letters in alphabetical order"
  ouroboros    | 4          | ""            | "start and end with the same key"
  holes        | 4          | "N"           | "have exactly N holes (o has one, and 8 has two)"
  sum          | 5          | "N"           | "have digits that add up to exactly N"
  scrabble     | 5          | "N"           | "score exactly N at Scrabble"
  roman        | 5          | "N"           | "have Roman numerals that add up to exactly N"
  palindrome   | 5          | ""            | "read the same backwards"
}

pub const strangest_round = Form.all[Form.all.size - 1].round

pub fn Form.syntax(self) -> Text { "{@name} {@operands}".trim() }

pub fn form_of(demand: Demand) -> Form {
  match demand {
    :contain(_) => :contain
    :start(_) => :start
    :end(_) => :end
    :length(_) => :length
    :at_least(_, _) => :least
    :order(_, _) => :order
    :repeat => :repeat
    :stutter => :stutter
    :touch(_, _) => :touch
    :prime => :prime
    :alphabetical => :alphabetical
    :chant => :chant
    :sandwich => :sandwich
    :lonely => :lonely
    :ouroboros => :ouroboros
    :palindrome => :palindrome
    :total(:sum, _) => :sum
    :total(:holes, _) => :holes
    :total(:scrabble, _) => :scrabble
    :total(:roman, _) => :roman
  }
}

// What to type for a rule, such as "not order z 7".
pub fn shorthand(rule: Rule) -> Text {
  operands = match rule.demand {
    :contain(key) => " {Char(key)}"
    :start(kind) | :end(kind) => " {kind.name}"
    :length(number) | :total(_, number) => " {number}"
    :at_least(quota, kind) => " {counted(quota, kind)}"
    :order(a, b) | :touch(a, b) => " {Char(a)} {Char(b)}"
    else => ""
  }

  "{negation(rule)}{form_of(rule.demand).name}{operands}"
}

// The words that follow "Your password must".
pub fn sentence(rule: Rule) -> Text {
  negation(rule) + match rule.demand {
    :contain(key) => "contain the {if key.is_digit() { "digit" } else { "letter" }} {Char(key)}"
    :start(kind) => "start with a {kind.name}"
    :end(kind) => "end with a {kind.name}"
    :length(length) => "be exactly {length} keys long"
    :at_least(quota, kind) => if not rule.is_ban {
      "contain at least {counted(quota, kind)}"
    } else if quota == 1 {
      "contain any {kind.name}s"
    } else {
      "contain more than {counted(quota - 1, kind)}"
    }
    :order(first, second) if first == second => "contain {Char(first)} at least twice"
    :order(first, second) => "have {Char(first)} somewhere before {Char(second)}"
    :repeat => "repeat a key"
    :stutter => "stutter"
    :touch(a, b) => "have {Char(a)} and {Char(b)} holding hands"
    :prime => "have digits that add up to a prime"
    :alphabetical => "keep its letters in alphabetical order"
    :chant => "be easy to chant"
    :sandwich => "contain a sandwich"
    :lonely => "contain a lonely digit"
    :ouroboros => "bite its own tail"
    :palindrome => "read the same backwards"
    :total(:sum, total) => "have digits that add up to {total}"
    :total(:holes, total) => "leak through exactly {total.with_noun("hole", "holes")}"
    :total(:scrabble, total) => "score exactly {total} at Scrabble"
    :total(:roman, total) => "be worth exactly {total} to a Roman"
  }
}

// What a reader may need to know beyond the sentence: how to obey the rule, or a legend of values.
pub fn footnote(rule: Rule, keypad: Keypad) -> Text? {
  (to_meet, to_avoid) = match rule.demand {
    :repeat => ("anywhere in the word", "no key twice, anywhere in the word")
    :stutter => ("the same key twice in a row", "never the same key twice in a row")
    :touch(_, _) => ("side by side, either way round", "never side by side, either way round")
    :chant => (
      "no two vowels, consonants or digits in a row",
      "needs two vowels, consonants or digits in a row",
    )
    :sandwich =>
      ("a key between two of another, like xyx", "no key between two of another, like xyx")
    :lonely => ("one with no vowel beside it", "any digit needs a vowel beside it")
    :ouroboros => ("start and end with the same key", "its first and last keys must differ")
    :total(scale, _) if scale != :sum => return legend(scale, keypad)
    else => return none
  }

  if rule.is_ban { to_avoid } else { to_meet }
}

fn legend(scale: Scale, keypad: Keypad) -> Text {
  counting = keypad.keys.filter(key => scale.value(key) > 0)
  "add up " + counting.map(key => "{Char(key)}={scale.value(key)}").join(" ")
}

fn negation(rule: Rule) -> Str {
  if rule.is_ban { "not " } else { "" }
}

fn counted(count: Int, kind: Kind) -> Text { count.with_noun(kind.name, "{kind.name}s") }

pub type NotARule = unknown | bad_operands(form: Form, is_ban: Bool)

// Reads a rule's shorthand or its sentence, from words in lower case. Either may be in quotation
// marks, and a sentence may be followed by its own footnote, in brackets.
pub fn parse_rule(words: [Str], keypad: Keypad) -> Rule {
  line = words.join(" ")
  if read_sentence(line, keypad) is some(rule) { return rule }
  quoted = inside_quotes(line) else return parse_shorthand(words, keypad)
  parse_shorthand(quoted.words().list(), keypad) catch _ { fail NotARule.unknown }
}

fn read_sentence(line: Str, keypad: Keypad) -> Rule? {
  (statement, note) = line.cut('(')
  words = (inside_quotes(statement.trim_end()) else statement).words().list()
  rule = try find_by_sentence(without_preamble(words).join(" ").trim_suffix("."), keypad)
  if note is none or note == "{try footnote(rule, keypad)})" { rule } else { none }
}

fn inside_quotes(text: Str) -> Str? { (try text.strip_prefix(`"`)).strip_suffix(`"`) }

fn parse_shorthand(words: [Str], keypad: Keypad) -> Rule {
  phrase = without_preamble(words)
  is_ban = phrase is ["not", ..]
  rest = if is_ban { phrase[1..] } else { phrase }
  [name, ..] = rest else fail NotARule.unknown
  form = Form.from_name(name) else fail NotARule.unknown
  demand = parse_demand(form, rest[1..], keypad) else fail NotARule.bad_operands(form, is_ban)
  Rule { demand, is_ban }
}

fn without_preamble(words: [Str]) -> [Str] {
  match words {
    ["your", "password", "must", ..] => words[3..]
    ["must" | "rule", ..] => words[1..]
    else => words
  }
}

fn find_by_sentence(text: Str, keypad: Keypad) -> Rule? {
  // all_demands has each pair of touching keys once, but a player may name them either way round.
  demands = all_demands(keypad)
  mirrored =
    demands.filter_map(demand => if demand is :touch(a, b) { Demand.touch(b, a) } else { none })
  for demand in demands + mirrored {
    for is_ban in [false, true] {
      rule = Rule { demand, is_ban }
      if sentence(rule).equals_no_case_ascii(text) { return rule }
    }
  }

  none
}

fn parse_demand(form: Form, operands: [Str], keypad: Keypad) -> Demand? {
  match (form, operands) {
    (:contain, [key]) => :contain(try parse_key(key, keypad))
    (:contain, ["a", kind]) => :at_least(1, try parse_kind(kind))
    (:start, [kind]) => :start(try parse_kind(kind))
    (:end, [kind]) => :end(try parse_kind(kind))
    (:length, [number]) => :length(try number.to_int())
    (:least, [number, kind]) => :at_least(try Quota.of(try number.to_int()), try parse_kind(kind))
    (:order, [a, b]) => :order(try parse_key(a, keypad), try parse_key(b, keypad))
    (:touch, [a, b]) => :touch(try parse_key(a, keypad), try parse_key(b, keypad))
    (:repeat, []) => :repeat
    (:stutter, []) => :stutter
    (:prime, []) => :prime
    (:alphabetical, []) => :alphabetical
    (:chant, []) => :chant
    (:sandwich, []) => :sandwich
    (:lonely, []) => :lonely
    (:ouroboros, []) => :ouroboros
    (:palindrome, []) => :palindrome
    (_, [number]) => :total(try Scale.from_name(form.name), try number.to_int())
    else => none
  }
}

fn parse_key(text: Str, keypad: Keypad) -> u8? {
  if text.bytes is [key] and keypad.keys.has(key) { key } else { none }
}

fn parse_kind(text: Str) -> Kind? { Kind.from_name(text.trim_suffix("s")) }
