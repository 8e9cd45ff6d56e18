import random
import ./command { Question }
import ./computer { invent_password }
import ./key { Kind, Scale, kind_of }

test "each keypad has ten different keys, and something for each scale to count" {
  keys = each(Clubhouse.all).keypad().keys
  expect Set.of(keys).size == 10
  expect Kind.all.map(kind => keys.count(key => kind_of(key) == kind)) == [3, 4, 3]
  expect Scale.all.all(scale => scale.total(keys) > 0)
}

test "no password can be mistaken for a command" {
  keypad = each(Clubhouse.all).keypad()
  expect keypad.spell("quit") fails :unknown_key
  expect keypad.spell(each(Question.all).name) fails :unknown_key
}

test "the computer invents a password that the door takes" (club: Clubhouse, seed: u32) {
  var rng = random.new(seed)
  password = invent_password(club.keypad(), edit rng)
  expect club.keypad().accepts(password)
}
