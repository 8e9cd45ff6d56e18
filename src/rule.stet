// The rules that players impose, and which words obey them.
import ./key { Kind, Scale, kind_of }
import ./keypad { Keypad, min_length }
import ./word { Word, max_length }

// A demand for more than this could replace a whole password in one move.
pub const max_quota = 3

pub type Quota = Int where 1 <= it <= max_quota

pub type Demand =
  | contain(u8)
  | start(Kind)
  | end(Kind)
  | length(Int)
  | at_least(Quota, Kind)
  | order(u8, u8)
  | repeat
  | stutter
  | touch(u8, u8)
  | prime
  | alphabetical
  | chant
  | sandwich
  | lonely
  | ouroboros
  | palindrome
  | total(Scale, Int)

// "Your password must ...", or "must not ..." if it's a ban.
pub data Rule { demand: Demand, is_ban: Bool = false }

pub fn Rule.allows(self, word: Word) -> Bool { @demand.is_met_by(word.keys()) != @is_ban }

fn Demand.is_met_by(self, keys: [u8]) -> Bool {
  match self {
    :contain(key) => keys.has(key)
    :start(kind) => keys.first() is some(key) and kind_of(key) == kind
    :end(kind) => keys.last() is some(key) and kind_of(key) == kind
    :length(length) => keys.size == length
    :at_least(quota, kind) => keys.count(key => kind_of(key) == kind) >= quota
    :order(first, second) => keys.find(first) is some(at) and keys[at + 1..].has(second)
    :repeat => any i in 1..keys.size { keys[..i].has(keys[i]) }
    :stutter => has_pair(keys, (left, right) => left == right)
    :touch(a, b) =>
      has_pair(keys, (left, right) => (left, right) == (a, b) or (left, right) == (b, a))
    :prime => is_prime(Scale.sum.total(keys))
    :alphabetical => is_alphabetical(keys)
    :chant => not has_pair(keys, (left, right) => kind_of(left) == kind_of(right))
    :sandwich => any i in 2..keys.size { keys[i - 2] == keys[i] and keys[i - 1] != keys[i] }
    :lonely => any i in 0..keys.size {
      keys[i].is_digit() and not has_vowel_at(keys, i - 1) and not has_vowel_at(keys, i + 1)
    }
    :ouroboros => keys.first() == keys.last()
    :palindrome => every i in 0..keys.size { keys[i] == keys[keys.size - 1 - i] }
    :total(scale, total) => scale.total(keys) == total
  }
}

fn has_pair(keys: [u8], is_wanted: fn(u8, u8) -> Bool) -> Bool {
  any i in 1..keys.size { is_wanted(keys[i - 1], keys[i]) }
}

fn has_vowel_at(keys: [u8], at: Int) -> Bool {
  keys.get(at) is some(key) and kind_of(key) == :vowel
}

fn is_prime(number: Int) -> Bool {
  number >= 2 and every divisor in 2..number { number % divisor != 0 }
}

fn is_alphabetical(keys: [u8]) -> Bool {
  var latest: u8 = 'a'
  for key in keys {
    if key.is_digit() { continue }
    if key < latest { return false }
    latest = key
  }

  true
}

// Every rule about this keypad that a word obeys: each demand that it meets, and a ban on the rest.
pub fn rules_obeyed_by(word: Word, keypad: Keypad) -> List<Rule> {
  claim every rule in result { rule.allows(word) }

  all_demands(keypad).map(demand => Rule { demand, is_ban: not demand.is_met_by(word.keys()) })
}

pub fn all_demands(keypad: Keypad) -> List<Demand> {
  var demands: List<Demand> = [
    :repeat,
    :stutter,
    :prime,
    :alphabetical,
    :chant,
    :sandwich,
    :lonely,
    :ouroboros,
    :palindrome,
  ]
  for at, key in keypad.keys {
    demands.push(:contain(key))
    for other in keypad.keys { demands.push(:order(key, other)) }
    for other in keypad.keys[at..] { demands.push(:touch(key, other)) }
  }

  for kind in Kind.all {
    demands.push(:start(kind))
    demands.push(:end(kind))
    for quota in 1..=max_quota { demands.push(:at_least(quota, kind)) }
  }

  for length in min_length..=max_length { demands.push(:length(length)) }
  for scale in Scale.all {
    for total in possible_totals(scale, keypad) { demands.push(:total(scale, total)) }
  }

  demands
}

fn possible_totals(scale: Scale, keypad: Keypad) -> Set<Int> {
  var totals = Set.of([0])
  for _ in 0..max_length {
    for total in totals.keys() {
      for key in keypad.keys { totals.add(total + scale.value(key)) }
    }
  }

  totals
}
