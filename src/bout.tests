import ./helpers { spelled, typed }
import ./rule { Rule }

test "a seed settles the clubhouse and the computer's password" {
  opening = Opening(2)
  expect opening.club == :sock and opening.computer_password == spelled("bulbo4")
  expect Set.of(List.filled_by(60, seed => Opening(seed).club)).size == Clubhouse.all.size
}

test "later duels are at the same clubhouse, with new passwords" {
  openings = List.filled_by(5, played => Opening(2, played))
  expect openings.all(opening => opening.club == :sock and not opening.is_tongue_tied())
  expect Set.of(openings.map(opening => opening.computer_password)).size == 5
}

test "no palindrome can be said aloud, so the computer starts with any" {
  opening = Opening(each(0..6), 1, House { rules: [typed("palindrome")] })
  keys = opening.computer_password.keys()
  expect opening.is_tongue_tied() and keys.reversed() == keys
}

test "the computer answers alike, whatever the player's password and refused moves" {
  rival = each(Rival.all)
  answers = [("glub", 0), ("zoga48", 2)].map(((password, refusals)) => {
    var bout = Bout(Opening(2), rival, spelled(password), 6)
    for _ in 0..refusals {
      expect bout.play_human(:impose(Rule { demand: :palindrome })) fails :too_early
    }

    _ = bout.play_human(:guess(spelled("7777")))
    match bout.play_computer() {
      :ruled(_, rule, _) => Move.impose(rule)
      :guessed(_, word, _) => Move.guess(word)
      :repaired(_, _) => panic("a guess breaks no password")
    }
  })

  expect answers[0] == answers[1]
}
