import ./duel { Duel, is_open }
import ./game { Game }
import ./helpers { small_keypad, spelled, typed }
import ./rule { all_demands }
import ./wording { form_of, strangest_round }

test "the board marks the broken rule, and the prompt gives the cheapest price" {
  var game = Game(Duel(small_keypad, spelled("lab7"), spelled("ball7"), 1))
  _ = game.play(:impose(typed("end digit")))
  _ = game.play(:impose(typed("repeat")))
  expect board(game.view(:human)) == """

    === Round 2 ======================================================
      vowels [a]   consonants [b][l]   digits [7]

      Your password must...
      ok  1. end with a digit
      NO  2. repeat a key (anywhere in the word)

      You       lab7    1 edit left, hiding among 6 words
      Computer  ???     1 edit left, hiding among 1,338 words
    """
  expect prompt(game.view(:human))
    == "Repair lab7: type a new password. It can be done in 1 edit. (hint)"
}

test "the doorkeeper tells each guess its own warmth" {
  (guesser, guesses) = each((Side.human, "You guess"), (Side.computer, "The computer guesses"))
  (warmth, reply) = each(
    (Warmth.right, "That's the word!"),
    (Warmth.hot, "Hot! One edit away,"),
    (Warmth.warm, "Warm. Two edits away,"),
    (Warmth.cold, "Cold. Three edits away or more,"),
  )
  expect announcement(:guessed(guesser, spelled("ball"), warmth), :sock)
    == "{guesses} ball.\n\"{reply}\" says the toad."
}

test "the doorkeeper says who made a rule, and whether it broke the other's password" {
  (author, decrees, victim) = each(
    (Side.human, "You decree", "The computer's"),
    (Side.computer, "The computer decrees", "Your"),
  )
  (broke_password, verdict) = each(
    (true, "rings a bell. {victim} password is broken!"),
    (false, "yawns. {victim} password already obeys."),
  )
  expect announcement(:ruled(author, typed("not repeat"), broke_password), :sock) == """
    {decrees}:
      "Your password must not repeat a key."
      (anywhere in the word)
    The toad {verdict}
    """
}

test "a repair is announced with who paid, and how much" {
  (cost, price) = each((1, "1 edit"), (2, "2 edits"), (6, "6 edits"))
  expect announcement(:repaired(:human, cost), :sock)
    == "You whisper your new password, and pay {price}."
  expect announcement(:repaired(:computer, cost), :sock)
    == "The computer whispers a new password, and pays {price}."
}

test "the score gives each side its own edits" {
  var game = Game(Duel(small_keypad, spelled("lab7"), spelled("ball"), 3))
  _ = game.play(:impose(typed("end digit")))
  _ = game.play(:repair(spelled("all7")))
  score = board(game.view(:human))
  expect score.contains("You       lab7    3 edits left")
  expect score.contains("Computer  ???     1 edit left")
}

test "the menu lists the rules that the referee takes in that round" {
  round = each(1..=7)
  for demand in all_demands(small_keypad) {
    entry = "\n  {form_of(demand).syntax()} "
    is_new = is_open(Rule { demand }, round) and not is_open(Rule { demand }, round - 1)
    expect menu(round).contains(entry) == is_open(Rule { demand }, round)
    expect (menu_news(round) else "").contains(entry) == is_new
  }
}

test "everything fits a terminal of 80 columns" {
  club = each(Clubhouse.all)
  var texts: List<Text> = [welcome(club, 10), help, menu(strangest_round)]
  is_ban = each(false, true)
  for demand in all_demands(club.keypad()) {
    rule = Rule { demand, is_ban }
    texts.push(announcement(:ruled(:computer, rule, true), club))
    texts.push("  ok 10. {explained(rule, club.keypad())}")
  }

  expect texts.join("\n").lines().filter(line => line.size > 80) == []
}
