import ./helpers { small_keypad, spelled, typed }
import ./secret { TooCostly }

fn duel_of(human: Str, computer: Str, budget: Size = 3) -> Duel {
  Duel(small_keypad, spelled(human), spelled(computer), budget)
}

test "a rule has to be open, new, and obeyed by its author" {
  var duel = duel_of("abba", "ball")
  expect duel.impose(typed("contain l")) fails :disobeyed
  expect duel.impose(typed("stutter")) fails :too_early
  duel.impose(typed("not contain 7"))
  expect duel.turn == :computer and duel.stage == :moving
  expect duel.impose(typed(each("not contain 7", "not end digit"))) fails :redundant
  duel.impose(typed("contain b"))
  duel.impose(typed("stutter"))
  expect duel.round == 2 and duel.book.rules.size == 3
}

test "a rule is judged by its author's current password, and not by an earlier one" {
  var duel = duel_of("abb7", "ball")
  duel.impose(typed("contain 7"))
  duel.repair(spelled("7all"))
  expect duel.impose(typed("contain b")) fails :disobeyed
  duel.impose(typed("not contain b"))
  expect duel.stage == :repairing
}

test "a repair obeys the repairer's own rules too, and fits the budget" {
  var duel = duel_of("abb7", "ball7")
  duel.impose(typed("contain 7"))
  duel.impose(typed("contain l"))
  expect duel.repair(spelled("abb7")) fails BrokenRule { number: 2 }
  expect duel.repair(spelled("abbl")) fails BrokenRule { number: 1 }
  expect duel.repair(spelled("7lll")) fails TooCostly { cost: 4 }
  duel.repair(spelled("labb7l"))
  expect duel.secret(:human).edits_left == 1 and duel.secret(:computer).edits_left == 3
  expect duel.events.last() == :repaired(:human, 2)
}

test "a player with no edits left plays on until a rule breaks their password" {
  var duel = duel_of("abb7", "ball", budget: 1)
  duel.impose(typed("contain 7"))
  duel.repair(spelled("ball7"))
  duel.impose(typed("contain a"))
  expect duel.winner() is none
  duel.impose(typed("length 4"))
  expect duel.stage == :bankrupt and duel.winner() == :human
}

test "a guess takes a turn, and has to name the current password" {
  var duel = duel_of("abb7", "ball")
  duel.impose(typed("contain 7"))
  duel.repair(spelled("ball7"))
  duel.guess(spelled("abba"))
  duel.guess(spelled("ball"))
  expect duel.events.last() == :guessed(:human, spelled("ball"), :hot)
  expect duel.winner() is none
  duel.guess(spelled("abb7"))
  expect duel.stage == :unmasked and duel.winner() == :computer
}

test "a wrong guess is hot at one edit, warm at two, and cold beyond" {
  (guess, warmth) = each(("bal7", Warmth.hot), ("ba77", Warmth.warm), ("b777", Warmth.cold))
  var duel = duel_of("abba", "ball")
  duel.guess(spelled(guess))
  expect duel.events.last() == :guessed(:human, spelled(guess), warmth)
}

test "a reminder is of the player's own guess, and not of the computer's" {
  var duel = duel_of("abba", "ball")
  expect duel.repeat_of(spelled("bal7")) is none
  duel.guess(spelled("bal7"))
  duel.guess(spelled("7777"))
  expect duel.repeat_of(spelled("bal7")) == :reminder(:hot)
  expect duel.repeat_of(spelled("7777")) is none
}

test "after the computer's repair, no earlier guess is a reminder until it's made again" {
  (guess, warmth) = each(
    ("balll", Warmth.hot),    // It was hot before, too.
    ("aall", Warmth.warm),    // It was hot.
    ("7al77", Warmth.warm),   // It was cold.
    ("aaaaaa", Warmth.cold),  // It was cold before, too.
    ("ball7", Warmth.right),  // It was hot.
  )
  var duel = duel_of("abb7", "ball")
  duel.guess(spelled(guess))
  duel.impose(typed("contain b"))
  duel.impose(typed("contain 7"))
  duel.repair(spelled("ball7"))
  duel.impose(typed("contain a"))
  expect duel.repeat_of(spelled(guess)) == :retry
  duel.guess(spelled(guess))
  expect duel.repeat_of(spelled(guess)) == :reminder(warmth)
}

test "the players may have the same password" {
  var duel = duel_of("abba", "abba")
  duel.guess(spelled("abba"))
  expect duel.winner() == :human
}

test "a repair is told its first fault: a broken rule, then retired, then too costly" {
  house = House { rules: [typed("contain l")], retired: ["7777", "llll", "lll7"].map(spelled) }
  var duel = Duel(small_keypad, spelled("lab7"), spelled("ball"), 1, house)
  duel.impose(typed("contain 7"))
  expect duel.repair(spelled("7777")) fails BrokenRule { number: 1 }
  expect duel.repair(spelled("llll")) fails BrokenRule { number: 2 }
  expect duel.repair(spelled("lll7")) fails Retired { .. }
  expect duel.repair(spelled("ll77")) fails TooCostly { cost: 4 }
  expect duel.secret(:computer).edits_left == 1
}

test "a retired word may be guessed" {
  house = House { retired: [spelled("ball7")] }
  var duel = Duel(small_keypad, spelled("lab7"), spelled("ball"), 1, house)
  duel.guess(spelled("ball7"))
  expect duel.events == [:guessed(:human, spelled("ball7"), :hot)]
}

test "a rule that shuts out only retired words is refused" {
  house = House { retired: ["7777", "77777", "777777"].map(spelled) }
  var duel = Duel(Keypad("a7"), spelled("aaa7"), spelled("a777"), 1, house)
  expect duel.impose(typed("contain a")) fails :redundant
}
