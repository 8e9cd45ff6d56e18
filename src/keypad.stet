// The keys on a clubhouse's door, and the passwords that can be typed with them.
import ./word { Length, Word, max_length }

pub const min_length = 4

pub data Keypad { keys: List<u8> }

pub fn Keypad.new(keys: Str) -> Keypad { Keypad { keys: keys.bytes } }

// Whether a word can be a password on this door, before there are any rules.
pub fn Keypad.accepts(self, word: Word) -> Bool {
  claim result == (4 <= word.keys().size <= 6 and every key in word.keys() { @keys.has(key) })

  word.length >= min_length and word.keys().all(key => @keys.has(key))
}

pub type Misspelling = wrong_length | unknown_key

pub fn Keypad.spell(self, text: Str) -> Word {
  claim succeeds == (4 <= text.size <= 6 and every key in text.bytes { @keys.has(key) })
  claim if succeeds { @accepts(result) and result.keys() == text.bytes }

  if not text.bytes.all(key => @keys.has(key)) { fail Misspelling.unknown_key }
  if text.size < min_length { fail Misspelling.wrong_length }
  Word.of(text) else fail Misspelling.wrong_length
}

// Lists them from the shortest to the longest.
pub fn Keypad.passwords(self) -> List<Word> {
  claim every word: Word { result.has(word) == @accepts(word) }

  var passwords = List<Word>(), words: List<Word> = [Word.empty()]
  for length in 0..max_length {
    invariant every word: Word {
      passwords.has(word) == (@accepts(word) and word.length <= length)
    }

    words = one_key_longer(words, @keys, length)
    if length + 1 >= min_length { passwords.extend(words) }
  }

  passwords
}

spec fn is_every_word(words: [Word], keys: [u8], length: Int) -> Bool {
  every word: Word { words.has(word) == is_word_of(word, keys, length) }
}

spec fn is_word_of(word: Word, keys: [u8], length: Int) -> Bool {
  word.length == length and every key in word.keys() { keys.has(key) }
}

fn one_key_longer(stems: [Word], keys: [u8], length: Length) -> List<Word> {
  proved require length < max_length and is_every_word(stems, keys, length)
  claim is_every_word(result, keys, length + 1)

  var words = List<Word>()
  for i, stem in stems {
    for j, key in keys {
      invariant every word: Word {
        words.has(word)
          == (is_grown_from(word, stems[..i], keys) or is_grown_from(word, [stem], keys[..j]))
      }

      words.push(stem.followed_by(key))
    }
  }

  words
}

spec fn is_grown_from(word: Word, stems: [Word], keys: [u8]) -> Bool {
  word.length > 0 and stems.has(word.stem()) and keys.has(word.keys()[word.length - 1])
}
