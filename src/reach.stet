// Finds every password that's within a few edits of any of a list of them.
//
// Measuring each pair would take hours when both lists are long. So this numbers the passwords, by
// reading their keys as digits, and spreads outward from the list one edit at a time.
import ./keypad { Keypad, min_length }
import ./steps { Step, a_step_comes_nearer, step_toward }
import ./word { Word, edit_distance, max_length, only_the_same_word_is_free }

part proofs/reach

// `is_reached` is indexed by a password's length, and then by its number.
pub type Reach { pub readonly keypad: Keypad, is_reached: List<List<Bool>> }

pub fn Reach.new(keypad: Keypad, starts: [Word], edits: Int) -> Reach {
  claim result.keypad == keypad

  // No password that's near enough is missed.
  claim every start in starts {
    every word: Word {
      if keypad.accepts(start) and keypad.accepts(word) and edit_distance(start, word) <= edits {
        result.holds(word)
      }
    }
  }

  is_reached =
    List.filled_by(max_length + 1, length => List.filled(keypad.keys.size.pow(length), false))
  var reach = Reach { keypad, is_reached }
  for at, word in starts {
    invariant every start in starts[..at] { reach.holds(start) }

    reach.is_reached[word.length][number_of(word, keypad)] = true
  }

  for done in 0..edits {
    invariant every start in starts {
      every word: Word {
        if keypad.accepts(start) and keypad.accepts(word) and edit_distance(start, word) <= edits {
          reach.is_near(word, edits - done)
        }
      }
    }

    spec before = reach
    reach.spread()
    prove every word: Word {
      if keypad.accepts(word) and before.is_near(word, edits - done) {
        reach.is_near(word, edits - done - 1)
      }
    } by {
      spreading_comes_nearer(before, reach, word, edits - done)
    }
  }

  prove every word: Word {
    if reach.is_near(word, 0) { reach.holds(word) }
  } by {
    no_edits_away_is_held(reach, word)
  }

  reach
}

pub spec fn Reach.holds(self, word: Word) -> Bool {
  @is_marked(word.length, numbered(word.keys(), @keypad))
}

pub fn Reach.has(self, word: Word) -> Bool {
  claim result == @holds(word)

  @is_reached[word.length][number_of(word, @keypad)]
}

fn number_of(word: Word, keypad: Keypad) -> Int {
  claim result == numbered(word.keys(), keypad)

  var number = 0
  for key in word.keys() {
    digit = keypad.keys.find(key) else panic("a password has only the keypad's keys")
    number = number * keypad.keys.size + digit
  }

  number
}

// Words that are too short or too long can be left out, because the insertions and deletions
// between two passwords can always be put in an order that stays within the lengths.
fn Reach.spread(edit self) {
  claim @has_spread_from(old self)

  was_reached = copy @is_reached
  for length in min_length..=max_length {
    invariant @keeps(old self)

    for number, is_start in was_reached[length] {
      invariant every done in min_length..=length {
        every other: Int {
          if (old self).is_marked(done, other) and (done < length or other < number) {
            @has_neighbors(done, other)
          }
        }
      }

      spec before = self
      if is_start { @mark_neighbors(length, number) }
      proof neighbors_are_kept(before, self)
    }
  }
}

fn Reach.mark_neighbors(edit self, length: Int, number: Int) {
  claim @keeps(old self) and @has_neighbors(length, number)

  base = @keypad.keys.size
  var place = 1
  for tail_length in 0..=length {
    invariant @keeps(old self) and place == place_value(base, tail_length)

    spec before = self

    // Cut the word in two. Then insert a key at the cut, or replace or delete the one before it.
    (head, tail) = (number / place, number % place)
    if length < max_length { @mark_any_key_between(head, tail, place, length + 1) }
    if tail_length < length {
      @mark_any_key_between(head / base, tail, place, length)
      if length > min_length { @is_reached[length - 1][head / base * place + tail] = true }
    }

    prove @has_edits_at(length, number, tail_length)
    proof neighbors_are_kept(before, self)
    place *= base
  }
}

fn Reach.mark_any_key_between(edit self, head: Int, tail: Int, place: Int, length: Int) {
  claim @keeps(old self) and @has_any_key_between(head, tail, place, length)

  base = @keypad.keys.size
  edit is_reached = @is_reached[length]
  for digit in 0..base { is_reached[(head * base + digit) * place + tail] = true }
}
