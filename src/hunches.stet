// How likely each word is to be the player's password, going by the announcements. The hunches
// suppose that a player favors words that can be said, and seldom overpays for a repair.
import ./duel { Event, warmth_at }
import ./key { Kind, kind_of }
import ./keypad { Keypad, min_length }
import ./reach { Reach }
import ./rulebook { Rulebook }
import ./shape { is_sayable }
import ./word { Word, max_length }

const overpayment_chance = 0.01
const hunches_followed = 10_000

// What each sayable shape weighs in all. That's about what all the words of one length weigh by
// their fluency.
const weight_per_sayable_shape = 15.0

// A keypad has three or four keys of each kind, so each of a shape's letters divides its weight
// among about that many words.
const share_per_key = 0.3

// Weights only count in proportion to each other.
pub data Hunch { word: Word, weight: F64 }

pub fn first_hunches(words: [Word]) -> List<Hunch> {
  words.map(word => Hunch { word, weight: appeal(word) })
}

// Any word has some weight for its fluency, which adds up to about the same for each length. A
// sayable word also has its share of its shape's weight, and those shares are most of the total.
fn appeal(word: Word) -> F64 {
  keys = word.keys()
  var fluency = if kind_of(keys[0]) == :consonant { 3.0 } else { 1.0 }
  for i in 1..keys.size { fluency *= ease(kind_of(keys[i - 1]), kind_of(keys[i])) }
  if not is_sayable(word) { return fluency }
  fluency + weight_per_sayable_shape * share_per_key.powi(keys.size)
}

table ease(kind: Kind, next: Kind) -> F64 {
  :consonant | :vowel     => 0.25
  :vowel     | :consonant => 0.17
  _          | :digit     => 0.08
  _          | _          => 0.03
}

// `book` is the rulebook as it stands just after the event. Unlike the suspects, the hunches can
// lose the password, and even run out, since the faintest aren't all followed through a repair.
pub fn hunches_after(hunches: [Hunch], event: Event, book: Rulebook) -> List<Hunch> {
  match event {
    :ruled(author, rule, broke_password) =>
      hunches.filter(hunch => rule.allows(hunch.word) == (author == :human or not broke_password))
    :guessed(:computer, guess, warmth) =>
      hunches.filter(hunch => warmth_at(guess.distance_to(hunch.word)) == warmth)
    :repaired(:human, cost) => {
      var moved = copy hunches
      for edits_to_come in reverse 0..cost {
        moved = one_edit_later(moved, Reach(book.keypad, book.allowed, edits_to_come))
      }

      moved
    }
    :guessed(:human, _, _) | :repaired(:computer, _) => hunches
  }
}

// Shares each hunch's weight among the edits that lead into `goal`.
fn one_edit_later(hunches: [Hunch], goal: Reach) -> List<Hunch> {
  var weights = Map<Word, F64>()
  for hunch in odds(hunches, hunches_followed) {
    edited = neighbors(hunch.word, goal.keypad).filter(word => goal.has(word))
    weight = hunch.weight * if goal.has(hunch.word) { overpayment_chance } else { 1.0 }
    for word in edited {
      weights.get_or_insert(word, 0.0) += weight / F64(edited.size)
    }
  }

  weights.map((word, weight) => Hunch { word, weight })
}

fn neighbors(word: Word, keypad: Keypad) -> List<Word> {
  var words = List<Word>()
  for cut in 0..=word.length {
    (head, tail) = (word.keys()[..cut], word.keys()[cut..])
    for key in keypad.keys {
      if word.length < max_length { words.push(joined(head, [key], tail)) }
      if cut > 0 { words.push(joined(head[..cut - 1], [key], tail)) }
    }

    if cut > 0 and word.length > min_length { words.push(joined(head[..cut - 1], [], tail)) }
  }

  words
}

fn joined(head: [u8], middle: [u8], tail: [u8]) -> Word {
  var word = Word.empty()
  for keys in [head, middle, tail] {
    for key in keys { word = word.followed_by(key) }
  }

  word
}

// About `count` hunches at most, whose weights are chances. If there are too many, the likely ones
// are kept, and each run of faint ones is replaced by one of them.
pub fn odds(hunches: [Hunch], count: Int) -> List<Hunch> {
  total = hunches.sum(hunch => hunch.weight)
  faint = if hunches.size > count { 1.0 / F64(count) } else { 0.0 }
  var kept = List<Hunch>(), pooled = faint / 2.0
  for hunch in hunches {
    chance = hunch.weight / total
    if chance >= faint {
      kept.push(Hunch { ..hunch, weight: chance })
      continue
    }

    pooled += chance
    if pooled >= faint {
      kept.push(Hunch { ..hunch, weight: faint })
      pooled -= faint
    }
  }

  kept
}
