// For proofs: one password can be turned into another an edit at a time, with no edit wasted, and
// by way of passwords alone.
import ./keypad { Keypad }
import ./word { Word, edit_distance, levenshtein, max_length }

// Cut the word in two. Then insert a key at the cut, or replace or delete the one before it.
pub spec type Step = insert(cut: Int, key: u8) | replace(cut: Int, key: u8) | delete(cut: Int)

// Whether the step stays within a word of this length, and adds none but these keys.
pub spec fn Step.fits(self, length: Int, keys: [u8]) -> Bool {
  match self {
    :insert(cut, key) => 0 <= cut <= length and keys.has(key)
    :replace(cut, key) => 1 <= cut <= length and keys.has(key)
    :delete(cut) => 1 <= cut <= length
  }
}

spec fn Step.growth(self) -> Int {
  match self {
    :insert(_, _) => 1
    :replace(_, _) => 0
    :delete(_) => -1
  }
}

pub spec fn Step.applied_to(self, keys: [u8]) -> [u8] {
  match self {
    :insert(cut, key) if 0 <= cut <= keys.size => keys[..cut] + [key] + keys[cut..]
    :replace(cut, key) if 1 <= cut <= keys.size => keys[..cut - 1] + [key] + keys[cut..]
    :delete(cut) if 1 <= cut <= keys.size => keys[..cut - 1] + keys[cut..]
    else => keys
  }
}

// A word of the greatest length mustn't grow, and nor need one that's longer than its goal.
pub spec fn step_toward(from: Word, to: Word) -> Step {
  may_shrink = from.length == max_length or from.length > to.length
  first_step(from.keys(), to.keys(), from.length, to.length, may_shrink)
}

pub proof fn a_step_comes_nearer(from: Word, to: Word, keypad: Keypad) {
  require keypad.accepts(from) and keypad.accepts(to) and edit_distance(from, to) > 0

  spec step = step_toward(from, to)
  claim step.fits(from.length, keypad.keys)
  claim Word.of(step.applied_to(from.keys())) is some(next)
    and keypad.accepts(next)
    and edit_distance(next, to) < edit_distance(from, to)

  may_shrink = from.length == max_length or from.length > to.length
  first_step_helps(from.keys(), to.keys(), from.length, to.length, may_shrink)
}

// Follows the cheapest edits back from the end, passing over those that go the wrong way in length.
spec fn first_step(a: [u8], b: [u8], i: Int, j: Int, may_shrink: Bool) -> Step {
  decreases max(i, 0) + max(j, 0)

  key = b.get(j - 1) else 0
  if i <= 0 { return :insert(i, key) }
  if j <= 0 { return :delete(i) }
  distance = levenshtein(a, b, i, j)
  if distance == levenshtein(a, b, i - 1, j) + 1 {
    if may_shrink { :delete(i) } else { first_step(a, b, i - 1, j, may_shrink) }
  } else if distance == levenshtein(a, b, i, j - 1) + 1 {
    if may_shrink { first_step(a, b, i, j - 1, may_shrink) } else { :insert(i, key) }
  } else if a.get(i - 1) == key {
    first_step(a, b, i - 1, j - 1, may_shrink)
  } else {
    :replace(i, key)
  }
}

proof fn first_step_helps(a: [u8], b: [u8], i: Int, j: Int, may_shrink: Bool) {
  require 0 <= i <= a.size and 0 <= j <= b.size and levenshtein(a, b, i, j) > 0
  require if may_shrink { i >= j } else { i <= j }

  spec step = first_step(a, b, i, j, may_shrink)
  claim step.fits(i, b) and if may_shrink { step.growth() <= 0 } else { step.growth() >= 0 }
  claim levenshtein(step.applied_to(a), b, i + step.growth(), j) < levenshtein(a, b, i, j)

  decreases i + j

  if i == 0 or j == 0 { return }
  next = step.applied_to(a)
  distance = levenshtein(a, b, i, j)
  if distance == levenshtein(a, b, i - 1, j) + 1 {
    if may_shrink {
      only_the_prefix_counts(a, next, b, i - 1, j)
    } else {
      lengths_have_to_match(a, b, i - 1, j)
      first_step_helps(a, b, i - 1, j, may_shrink)
    }
  } else if distance == levenshtein(a, b, i, j - 1) + 1 {
    if may_shrink {
      first_step_helps(a, b, i, j - 1, may_shrink)
    } else {
      only_the_prefix_counts(a, next, b, i, j - 1)
    }
  } else if a[i - 1] == b[j - 1] {
    first_step_helps(a, b, i - 1, j - 1, may_shrink)
  } else {
    only_the_prefix_counts(a, next, b, i - 1, j - 1)
  }
}

proof fn lengths_have_to_match(a: [u8], b: [u8], i: Int, j: Int) {
  require 0 <= i and 0 <= j and i != j
  claim levenshtein(a, b, i, j) > 0

  if i > 0 and j > 0 { lengths_have_to_match(a, b, i - 1, j - 1) }
}

proof fn only_the_prefix_counts(a: [u8], other: [u8], b: [u8], i: Int, j: Int) {
  require 0 <= i <= min(a.size, other.size) and 0 <= j and every k in 0..i { a[k] == other[k] }
  claim levenshtein(a, b, i, j) == levenshtein(other, b, i, j)
  decreases i + j

  if i > 0 and j > 0 {
    only_the_prefix_counts(a, other, b, i - 1, j)
    only_the_prefix_counts(a, other, b, i, j - 1)
    only_the_prefix_counts(a, other, b, i - 1, j - 1)
  }
}
