// Words, and the edit distance between them.

pub const max_length = 6

pub type Length = Int where 0 <= it <= max_length

// A word is stored in place, because the game keeps lists of a million of them.
pub type Word { slots: [u8; max_length], pub readonly length: Length }
  // Unused slots are blank, so that words with the same keys are equal.
  claim every i in @length..max_length { @slots[i] == 0 }

pub Word is Shown {
  fn text(self) -> Text { @keys().utf8_lossy() }
}

pub fn Word.empty() -> Word { Word { slots: [0; max_length], length: 0 } }

// Returns none if there are too many keys.
pub fn Word.of(keys: [u8]) -> Word? {
  claim (result is none) == (keys.size > max_length)
  claim if result is some(word) { word.keys() == keys }

  if keys.size > max_length { return none }
  var word = Word.empty()
  for key in keys { word = word.followed_by(key) }

  word
}

pub fn Word.keys(self) -> [u8] { @slots[..@length] }

pub fn Word.followed_by(self, key: u8) -> Word {
  require @length < max_length
  claim result.keys() == @keys() + [key]
  claim every word: Word {
    (word == result)
      == (word.length > 0 and word.stem() == self and word.keys()[word.length - 1] == key)
  }

  var slots = @slots
  slots[@length] = key
  Word { slots, length: @length + 1 }
}

// The word without its last key.
pub spec fn Word.stem(self) -> Word {
  claim if @length > 0 { result.keys() == @keys()[..@length - 1] }

  if @length == 0 { return self }
  var slots = @slots
  slots[@length - 1] = 0
  Word { slots, length: @length - 1 }
}

// The fewest insertions, deletions and replacements of one key that turn one word into the other.
pub spec fn edit_distance(from: Word, to: Word) -> Int {
  levenshtein(from.keys(), to.keys(), from.length, to.length)
}

// The textbook definition, for the first i keys of a and the first j of b.
pub spec fn levenshtein(a: [u8], b: [u8], i: Int, j: Int) -> Int {
  claim if i >= 0 and j >= 0 { 0 <= result <= max(i, j) }
  decreases max(i, 0) + max(j, 0)

  if i <= 0 { return j }
  if j <= 0 { return i }
  deleted = levenshtein(a, b, i - 1, j) + 1
  inserted = levenshtein(a, b, i, j - 1) + 1
  replaced = levenshtein(a, b, i - 1, j - 1) + if a.get(i - 1) == b.get(j - 1) { 0 } else { 1 }
  min(min(deleted, inserted), replaced)
}

pub fn Word.distance_to(self, other: Word) -> Int {
  claim result == edit_distance(self, other)
  claim 0 <= result <= max_length

  from = @keys()
  to = other.keys()

  var row: [Int; max_length + 1] = [0, 1, 2, 3, 4, 5, 6]
  for i, key in from {
    // row[k] is the distance from the keys that are done to the first k keys of the other word.
    invariant every k in 0..=to.size { row[k] == levenshtein(from, to, i, k) }

    var diagonal = row[0]
    row[0] = i + 1
    for j, wanted in to {
      invariant diagonal == levenshtein(from, to, i, j)
      invariant every k in 0..=j { row[k] == levenshtein(from, to, i + 1, k) }

      // The row is overwritten in place, so the rest of it still holds the previous one.
      invariant every k in j + 1..=to.size { row[k] == levenshtein(from, to, i, k) }

      replaced = diagonal + if key == wanted { 0 } else { 1 }
      diagonal = row[j + 1]
      row[j + 1] = min(min(diagonal + 1, row[j] + 1), replaced)
    }
  }

  row[to.size]
}

// No change of password is free, and only the right guess is no edits away.
pub proof fn only_the_same_word_is_free(a: Word, b: Word) {
  claim (edit_distance(a, b) == 0) == (a == b)

  zero_means_equal(a.keys(), b.keys(), a.length, b.length)
}

proof fn zero_means_equal(a: [u8], b: [u8], i: Int, j: Int) {
  require 0 <= i <= a.size and 0 <= j <= b.size
  claim (levenshtein(a, b, i, j) == 0) == (a[..i] == b[..j])

  if i > 0 and j > 0 { zero_means_equal(a, b, i - 1, j - 1) }
}
