// What a ladder's earlier duels have left behind. A single duel has none of it.
import ./rule { Rule }
import ./word { Word }

// The rules are in the order in which they were kept.
pub data House { rules: List<Rule> = [], retired: List<Word> = [] }

// Whether a side may start with this password.
pub fn House.admits(self, word: Word) -> Bool {
  @rules.all(rule => rule.allows(word)) and not @retired.has(word)
}

pub fn House.retire(edit self, words: [Word]) {
  claim every word: Word {
    @retired.has(word) == ((old @retired).has(word) or words.has(word))
  }

  claim @rules == old @rules

  for word in words { @retired.push_unique(word) }
}
