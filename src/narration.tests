import ./duel { Duel }
import ./game { Game }
import ./helpers { small_keypad, spelled, typed }
import ./rule { all_demands }
import ./wording { strangest_round }

test "the board marks the broken rule, and the prompt gives the cheapest price" {
  var game = Game(Duel(small_keypad, spelled("lab7"), spelled("ball7"), 1))
  _ = game.play(:impose(typed("end digit")))
  _ = game.play(:impose(typed("repeat")))
  expect board(game.view(:human)) == """

    === Round 2 ======================================================
      vowels [a]   consonants [b][l]   digits [7]

      Your password must...
      ok  1. end with a digit
      NO  2. repeat a key (anywhere in the word)

      You       lab7    1 edit left, hiding among 6 words
      Computer  ???     1 edit left, hiding among 1,338 words
    """
  expect prompt(game.view(:human))
    == "Repair lab7: type a new password. It can be done in 1 edit. (hint)"
}

test "everything fits a terminal of 80 columns" {
  club = each(Clubhouse.all)
  var texts: List<Text> = [welcome(club, 10), help, menu(strangest_round)]
  is_ban = each(false, true)
  for demand in all_demands(club.keypad()) {
    rule = Rule { demand, is_ban }
    texts.push(announcement(:ruled(:computer, rule, true), club))
    texts.push("  ok 10. {explained(rule, club.keypad())}")
  }

  expect texts.join("\n").lines().filter(line => line.size > 80) == []
}
