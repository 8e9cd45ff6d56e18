import ./helpers { spelled }

type Edits = Int where 0 <= it <= max_length

test "reaches just the passwords that measuring each pair finds" (
  picks: [u16; 3],
  count: u8,
  edits: Edits,
) {
  keypad = Keypad("ab7")
  passwords = keypad.passwords()
  starts = picks[..count % 4].map(pick => passwords[pick % passwords.size])
  reach = Reach(keypad, starts, edits)
  for word in passwords {
    expect reach.has(word) == starts.any(start => start.distance_to(word) <= edits)
  }
}

test "reaches the same words as measuring on a keypad of ten" {
  keypad = Keypad("aoubglz478")
  start = spelled(each("8888", "glub7", "a8a8z8"))
  reach = Reach(keypad, [start], 2)
  expect keypad.passwords().all(word => reach.has(word) == (start.distance_to(word) <= 2))
}
