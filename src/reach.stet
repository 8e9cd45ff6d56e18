// Finds every password that's within a few edits of any of a list of them.
//
// Measuring each pair would take hours when both lists are long. So this numbers the passwords, by
// reading their keys as digits, and spreads outward from the list one edit at a time.
import ./keypad { Keypad, min_length }
import ./word { Word, max_length }

// `is_reached` is indexed by a password's length, and then by its number.
pub type Reach { keypad: Keypad, is_reached: List<List<Bool>> }

pub fn Reach.new(keypad: Keypad, starts: [Word], edits: Int) -> Reach {
  is_reached =
    List.filled_by(max_length + 1, length => List.filled(keypad.keys.size.pow(length), false))
  var reach = Reach { keypad, is_reached }
  for word in starts {
    reach.is_reached[word.length][number_of(word, keypad)] = true
  }

  for _ in 0..edits { reach.spread() }
  reach
}

pub fn Reach.has(self, word: Word) -> Bool { @is_reached[word.length][number_of(word, @keypad)] }

fn number_of(word: Word, keypad: Keypad) -> Int {
  var number = 0
  for key in word.keys() {
    digit = keypad.keys.find(key) else panic("a password has only the keypad's keys")
    number = number * keypad.keys.size + digit
  }

  number
}

// Words that are too short or too long can be left out, because the insertions and deletions
// between two passwords can always be put in an order that stays within the lengths.
fn Reach.spread(edit self) {
  was_reached = copy @is_reached
  for length in min_length..=max_length {
    for number, is_start in was_reached[length] {
      if is_start { @mark_neighbors(length, number) }
    }
  }
}

fn Reach.mark_neighbors(edit self, length: Int, number: Int) {
  base = @keypad.keys.size
  var place = 1
  for tail_length in 0..=length {
    // Cut the word in two. Then insert a key at the cut, or replace or delete the one before it.
    (head, tail) = (number / place, number % place)
    if length < max_length { @mark_any_key_between(head, tail, place, length + 1) }
    if tail_length < length {
      @mark_any_key_between(head / base, tail, place, length)
      if length > min_length { @is_reached[length - 1][head / base * place + tail] = true }
    }

    place *= base
  }
}

fn Reach.mark_any_key_between(edit self, head: Int, tail: Int, place: Int, length: Int) {
  base = @keypad.keys.size
  edit is_reached = @is_reached[length]
  for digit in 0..base { is_reached[(head * base + digit) * place + tail] = true }
}
