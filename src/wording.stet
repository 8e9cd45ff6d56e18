// How a rule is printed: its shorthand, its sentence and its footnote.
import ./form { form_of }
import ./key { Kind, Scale }
import ./keypad { Keypad }
import ./rule { Rule }

// What to type for a rule, such as "not order z 7".
pub fn shorthand(rule: Rule) -> Text {
  operands = match rule.demand {
    :contain(key) => " {Char(key)}"
    :start(kind) | :end(kind) => " {kind.name}"
    :length(number) | :total(_, number) => " {number}"
    :at_least(quota, kind) => " {counted(quota, kind)}"
    :order(a, b) | :touch(a, b) => " {Char(a)} {Char(b)}"
    else => ""
  }

  "{negation(rule)}{form_of(rule.demand).name}{operands}"
}

// The words that follow "Your password must".
pub fn sentence(rule: Rule) -> Text {
  negation(rule) + match rule.demand {
    :contain(key) => "contain the {if key.is_digit() { "digit" } else { "letter" }} {Char(key)}"
    :start(kind) => "start with a {kind.name}"
    :end(kind) => "end with a {kind.name}"
    :length(length) => "be exactly {length} keys long"
    :at_least(quota, kind) => if not rule.is_ban {
      "contain at least {counted(quota, kind)}"
    } else if quota == 1 {
      "contain any {kind.name}s"
    } else {
      "contain more than {counted(quota - 1, kind)}"
    }
    :order(first, second) if first == second => "contain {Char(first)} at least twice"
    :order(first, second) => "have {Char(first)} somewhere before {Char(second)}"
    :repeat => "repeat a key"
    :stutter => "stutter"
    :touch(a, b) => "have {Char(a)} and {Char(b)} holding hands"
    :prime => "have digits that add up to a prime"
    :alphabetical => "keep its letters in alphabetical order"
    :chant => "be easy to chant"
    :sandwich => "contain a sandwich"
    :lonely => "contain a lonely digit"
    :ouroboros => "bite its own tail"
    :palindrome => "read the same backwards"
    :total(:sum, total) => "have digits that add up to {total}"
    :total(:holes, total) => "leak through exactly {total.with_noun("hole", "holes")}"
    :total(:scrabble, total) => "score exactly {total} at Scrabble"
    :total(:roman, total) => "be worth exactly {total} to a Roman"
  }
}

// What a reader may need to know beyond the sentence: how to obey the rule, or a legend of values.
pub fn footnote(rule: Rule, keypad: Keypad) -> Text? {
  (to_meet, to_avoid) = match rule.demand {
    :repeat => ("anywhere in the word", "no key twice, anywhere in the word")
    :stutter => ("the same key twice in a row", "never the same key twice in a row")
    :touch(_, _) => ("side by side, either way round", "never side by side, either way round")
    :chant => (
      "no two vowels, consonants or digits in a row",
      "needs two vowels, consonants or digits in a row",
    )
    :sandwich =>
      ("a key between two of another, like xyx", "no key between two of another, like xyx")
    :lonely => ("one with no vowel beside it", "any digit needs a vowel beside it")
    :ouroboros => ("start and end with the same key", "its first and last keys must differ")
    :total(scale, _) if scale != :sum => return legend(scale, keypad)
    else => return none
  }

  if rule.is_ban { to_avoid } else { to_meet }
}

fn legend(scale: Scale, keypad: Keypad) -> Text {
  counting = keypad.keys.filter(key => scale.value(key) > 0)
  "add up " + counting.map(key => "{Char(key)}={scale.value(key)}").join(" ")
}

fn negation(rule: Rule) -> Str {
  if rule.is_ban { "not " } else { "" }
}

fn counted(count: Int, kind: Kind) -> Text { count.with_noun(kind.name, "{kind.name}s") }
