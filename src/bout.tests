import ./helpers { spelled }
import ./rule { Rule }

test "a seed settles the clubhouse and the computer's password" {
  opening = Opening(2)
  expect opening.club == :sock and opening.computer_password == spelled("bulbo4")
  expect Set.of(List.filled_by(60, seed => Opening(seed).club)).size == Clubhouse.all.size
}

test "the computer answers alike, whatever the player's password and refused moves" {
  rival = each(Rival.all)
  answers = [("glub", 0), ("zoga48", 2)].map(((password, refusals)) => {
    var bout = Bout(Opening(2), rival, spelled(password), 6)
    for _ in 0..refusals {
      expect bout.play_human(:impose(Rule { demand: :palindrome })) fails :too_early
    }

    _ = bout.play_human(:guess(spelled("7777")))
    bout.play_computer().0
  })

  expect answers[0] == answers[1]
}
