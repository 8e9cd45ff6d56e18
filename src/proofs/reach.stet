// Why spreading by the numbers misses no password.
part of reach

// The keys, read as the digits of a number.
spec fn numbered(keys: [u8], keypad: Keypad) -> Int {
  last = keys.last() else return 0
  numbered(keys[..keys.size - 1], keypad) * keypad.keys.size + digit_of(last, keypad)
}

spec fn digit_of(key: u8, keypad: Keypad) -> Int { keypad.keys.find(key) else 0 }

spec fn place_value(base: Int, digits: Int) -> Int {
  if digits <= 0 { 1 } else { place_value(base, digits - 1) * base }
}

spec fn Reach.is_marked(self, length: Int, number: Int) -> Bool {
  0 <= length < @is_reached.size
    and 0 <= number < @is_reached[length].size
    and @is_reached[length][number]
}

// Whether a password that has been reached is within this many edits of the word.
spec fn Reach.is_near(self, word: Word, edits: Int) -> Bool {
  any held: Word {
    @keypad.accepts(held) and @holds(held) and edit_distance(held, word) <= edits
  }
}

spec fn Reach.keeps(self, earlier: Reach) -> Bool {
  @keypad == earlier.keypad and every length: Int {
    every number: Int {
      if earlier.is_marked(length, number) { @is_marked(length, number) }
    }
  }
}

spec fn Reach.has_any_key_between(self, head: Int, tail: Int, place: Int, length: Int) -> Bool {
  every digit in 0..@keypad.keys.size { @has_digit_between(head, digit, tail, place, length) }
}

spec fn Reach.has_digit_between(
  self,
  head: Int,
  digit: Int,
  tail: Int,
  place: Int,
  length: Int,
) -> Bool {
  opaque
  @is_marked(length, (head * @keypad.keys.size + digit) * place + tail)
}

// Whether every edit at one cut has been marked.
spec fn Reach.has_edits_at(self, length: Int, number: Int, tail_length: Int) -> Bool {
  base = @keypad.keys.size
  place = place_value(base, tail_length)
  if base == 0 or place == 0 { return true }
  (head, tail) = (number / place, number % place)
  (length >= max_length or @has_any_key_between(head, tail, place, length + 1))
    and (tail_length >= length or @has_any_key_between(head / base, tail, place, length))
    and (tail_length >= length
      or length <= min_length
      or @is_marked(length - 1, head / base * place + tail))
}

spec fn Reach.has_neighbors(self, length: Int, number: Int) -> Bool {
  every tail_length in 0..=length { @has_edits_at(length, number, tail_length) }
}

spec fn Reach.has_spread_from(self, earlier: Reach) -> Bool {
  @keeps(earlier) and every length in min_length..=max_length {
    every number: Int {
      if earlier.is_marked(length, number) { @has_neighbors(length, number) }
    }
  }
}

proof fn neighbors_are_kept(before: Reach, after: Reach) {
  require after.keeps(before)
  claim every length: Int {
    every number: Int {
      every tail_length: Int {
        if before.has_edits_at(length, number, tail_length) {
          after.has_edits_at(length, number, tail_length)
        }
      }
    }
  }

  claim every length: Int {
    every number: Int {
      if before.has_neighbors(length, number) { after.has_neighbors(length, number) }
    }
  }
}

proof fn no_edits_away_is_held(reach: Reach, word: Word) {
  require reach.is_near(word, 0)
  claim reach.holds(word)

  prove every held: Word { (edit_distance(held, word) == 0) == (held == word) } by {
    only_the_same_word_is_free(held, word)
  }
}

proof fn spreading_comes_nearer(before: Reach, after: Reach, word: Word, edits: Int) {
  require after.has_spread_from(before) and before.keypad.accepts(word)
  require edits > 0 and before.is_near(word, edits)
  claim after.is_near(word, edits - 1)

  prove every held: Word {
    if before.keypad.accepts(held) and before.holds(held) and edit_distance(held, word) <= edits {
      after.is_near(word, edits - 1)
    }
  } by {
    spreads_from(before, after, held, word, edits)
  }
}

proof fn spreads_from(before: Reach, after: Reach, held: Word, word: Word, edits: Int) {
  require after.has_spread_from(before) and before.keypad.accepts(word)
  require edits > 0
    and before.keypad.accepts(held)
    and before.holds(held)
    and edit_distance(held, word) <= edits
  claim after.is_near(word, edits - 1)

  if edit_distance(held, word) > 0 {
    step = step_toward(held, word)
    a_step_comes_nearer(held, word, before.keypad)
    if Word.of(step.applied_to(held.keys())) is some(next) {
      a_step_is_a_neighbor(after, held.keys(), step)
    }
  }
}

proof fn a_step_is_a_neighbor(reach: Reach, keys: [u8], step: Step) {
  require step.fits(keys.size, reach.keypad.keys)
    and every key in keys { reach.keypad.keys.has(key) }
  require reach.has_neighbors(keys.size, numbered(keys, reach.keypad))
  require min_length <= step.applied_to(keys).size <= max_length
  claim reach.is_marked(step.applied_to(keys).size, numbered(step.applied_to(keys), reach.keypad))

  keypad = reach.keypad
  cut = match step {
    :insert(at, _) | :replace(at, _) | :delete(at) => at
  }

  (head, tail) = (keys[..cut], keys[cut..])
  cutting_divides(keys, cut, keypad)
  if cut > 0 { cutting_divides(head, cut - 1, keypad) }
  match step {
    :insert(_, key) => a_key_between_is_marked(reach, head, key, tail)
    :replace(_, key) => a_key_between_is_marked(reach, keys[..cut - 1], key, tail)
    :delete(_) => joining_multiplies(keys[..cut - 1], tail, keypad)
  }
}

proof fn a_key_between_is_marked(reach: Reach, head: [u8], key: u8, tail: [u8]) {
  require reach.keypad.keys.has(key)
  require reach.has_any_key_between(
    numbered(head, reach.keypad),
    numbered(tail, reach.keypad),
    place_value(reach.keypad.keys.size, tail.size),
    head.size + 1 + tail.size,
  )
  claim reach.is_marked(head.size + 1 + tail.size, numbered(head + [key] + tail, reach.keypad))

  joining_multiplies(head + [key], tail, reach.keypad)
  keypad = reach.keypad
  prove reach.has_digit_between(
    numbered(head, keypad),
    digit_of(key, keypad),
    numbered(tail, keypad),
    place_value(keypad.keys.size, tail.size),
    head.size + 1 + tail.size,
  )
}

proof fn cutting_divides(keys: [u8], cut: Int, keypad: Keypad) {
  require 0 <= cut <= keys.size and every key in keys { keypad.keys.has(key) }

  spec place = place_value(keypad.keys.size, keys.size - cut)
  claim place > 0
    and numbered(keys, keypad) / place == numbered(keys[..cut], keypad)
    and numbered(keys, keypad) % place == numbered(keys[cut..], keypad)

  // The number is its head times the place, plus a tail that's less than the place.
  joining_multiplies(keys[..cut], keys[cut..], keypad)
  a_number_fits_its_digits(keys[cut..], keypad)
}

proof fn joining_multiplies(head: [u8], tail: [u8], keypad: Keypad) {
  claim numbered(head + tail, keypad)
    == numbered(head, keypad) * place_value(keypad.keys.size, tail.size) + numbered(tail, keypad)

  if tail.size > 0 { joining_multiplies(head, tail[..tail.size - 1], keypad) }
}

proof fn a_number_fits_its_digits(keys: [u8], keypad: Keypad) {
  require every key in keys { keypad.keys.has(key) }
  claim 0 <= numbered(keys, keypad) < place_value(keypad.keys.size, keys.size)

  if keys.size > 0 { a_number_fits_its_digits(keys[..keys.size - 1], keypad) }
}
