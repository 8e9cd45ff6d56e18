// The standing rules, and the search for the cheapest repair. Nothing here is secret.
import ./house { House }
import ./keypad { Keypad }
import ./rule { Rule }
import ./word { Word, edit_distance, max_length }

pub spec fn obeys_all(word: Word, rules: [Rule]) -> Bool {
  every rule in rules { rule.allows(word) }
}

// `number` counts from 1.
pub data BrokenRule { number: Int }

pub data Retired { word: Word }

// Fails with the first fault of a starting password or a repair.
pub fn check_password(word: Word, rules: [Rule], retired: [Word]) {
  claim succeeds == (obeys_all(word, rules) and not retired.has(word))
  claim if fails BrokenRule { number } {
    1 <= number <= rules.size
      and not rules[number - 1].allows(word)
      and obeys_all(word, rules[..number - 1])
  }

  claim if fails Retired { word: named } {
    named == word and retired.has(word) and obeys_all(word, rules)
  }

  if rules.find_where(rule => not rule.allows(word)) is some(at) {
    fail BrokenRule { number: at + 1 }
  }

  if retired.has(word) { fail Retired { word } }
}

pub type Rulebook {
  pub readonly keypad: Keypad,
  pub readonly house: House,
  pub readonly rules: List<Rule>,
  pub readonly allowed: List<Word>,
}
  // The house's rules always stand, and come first.
  claim @house.rules.size <= @rules.size and @rules[..@house.rules.size] == @house.rules
  // The allowed words are all the passwords that obey every rule and aren't retired, and no others.
  claim every word: Word {
    @allowed.has(word)
      == (@keypad.accepts(word) and obeys_all(word, @rules) and not @house.retired.has(word))
  }

pub fn Rulebook.new(keypad: Keypad, house: House = House {}) -> Rulebook {
  claim result.keypad == keypad and result.house == house and result.rules == house.rules

  var allowed = keypad.passwords()
  allowed.retain(word => house.admits(word))
  Rulebook { keypad, house, rules: house.rules, allowed }
}

pub fn Rulebook.add(edit self, rule: Rule) {
  claim @keypad == old @keypad and @house == old @house and @rules == old @rules + [rule]

  @rules.push(rule)
  @allowed.retain(word => rule.allows(word))
}

// Whether a rule would shut out any word that's still allowed.
pub fn Rulebook.is_narrowed_by(self, rule: Rule) -> Bool {
  claim result == any word: Word {
    @keypad.accepts(word)
      and obeys_all(word, @rules)
      and not @house.retired.has(word)
      and not rule.allows(word)
  }

  @allowed.any(word => not rule.allows(word))
}

pub data Repairs { cost: Int, words: List<Word> }

// Finds the allowed words that are nearest to a password.
pub fn Rulebook.cheapest_repairs(self, password: Word) -> Repairs {
  claim every word in result.words {
    @allowed.has(word) and edit_distance(password, word) == result.cost
  }

  claim every word in @allowed { edit_distance(password, word) >= result.cost }
  claim result.words.is_empty() == @allowed.is_empty()

  var best = Repairs { cost: max_length, words: [] }
  for word in @allowed {
    cost = password.distance_to(word)
    if cost < best.cost { best = Repairs { cost, words: [] } }
    if cost == best.cost { best.words.push(word) }
  }

  best
}
