// The standing rules, and the search for the cheapest repair. Nothing here is secret.
import ./keypad { Keypad }
import ./rule { Rule }
import ./word { Word, edit_distance, max_length }

pub spec fn obeys_all(word: Word, rules: [Rule]) -> Bool {
  every rule in rules { rule.allows(word) }
}

pub type Rulebook {
  pub readonly keypad: Keypad,
  pub readonly rules: List<Rule>,
  pub readonly allowed: List<Word>,
}
  // The allowed words are all the passwords that obey every rule, and no others.
  claim every word: Word {
    @allowed.has(word) == (@keypad.accepts(word) and obeys_all(word, @rules))
  }

pub fn Rulebook.new(keypad: Keypad) -> Rulebook {
  claim result.keypad == keypad and result.rules.is_empty()

  Rulebook { keypad, rules: [], allowed: keypad.passwords() }
}

pub fn Rulebook.add(edit self, rule: Rule) {
  claim @keypad == old @keypad and @rules == old @rules + [rule]

  @rules.push(rule)
  @allowed.retain(word => rule.allows(word))
}

// Whether a rule would shut out any word that's still allowed.
pub fn Rulebook.is_narrowed_by(self, rule: Rule) -> Bool {
  claim result == any word: Word {
    @keypad.accepts(word) and obeys_all(word, @rules) and not rule.allows(word)
  }

  @allowed.any(word => not rule.allows(word))
}

pub data Repairs { cost: Int, words: List<Word> }

// Finds the allowed words that are nearest to a password.
pub fn Rulebook.cheapest_repairs(self, password: Word) -> Repairs {
  claim every word in result.words {
    @allowed.has(word) and edit_distance(password, word) == result.cost
  }

  claim every word in @allowed { edit_distance(password, word) >= result.cost }
  claim result.words.is_empty() == @allowed.is_empty()

  var best = Repairs { cost: max_length, words: [] }
  for word in @allowed {
    cost = password.distance_to(word)
    if cost < best.cost { best = Repairs { cost, words: [] } }
    if cost == best.cost { best.words.push(word) }
  }

  best
}
