type Edits = Int where 0 <= it <= max_length

test "reaches just the passwords that measuring each pair finds" (
  picks: [u16; 3],
  count: u8,
  edits: Edits,
) {
  keypad = Keypad("ab7")
  passwords = keypad.passwords()
  starts = picks[..count % 4].map(pick => passwords[pick % passwords.size])
  reach = Reach(keypad, starts, edits)
  for word in passwords {
    expect reach.has(word) == starts.any(start => start.distance_to(word) <= edits)
  }
}
