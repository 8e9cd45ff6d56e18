import ./bout { Bout }
import ./helpers { small_keypad, spelled, typed }

// Both sides miss until every kind is open. Then they take turns at making the rules, which both
// passwords obey, and the winner guesses.
fn finished_duel(winner: Side, words: (Str, Str), rules: [Str], house: House) -> Duel {
  var duel = Duel(Clubhouse.sock.keypad(), spelled(words.0), spelled(words.1), 6, house)
  while duel.round < 5 { duel.guess(spelled("8888")) }
  for rule in rules { duel.impose(typed(rule)) }
  if duel.turn != winner { duel.guess(spelled("8888")) }
  duel.guess(duel.secret(winner.rival()).password)
  duel
}

test "however the duels go, a win moves you up and a loss costs a life" {
  var ladder = Ladder(2), wins = 0, losses = 0
  while wins < 3 and losses < 3 {
    expect ladder.rung == Rung { rival: Rival.all[wins], lives: 3 - losses }
    winner = each(Side.all)
    ladder.record(finished_duel(winner, ("glub7", "bulbo4"), ["contain b"], House {}))
    expect ladder.outcomes.last() == Outcome { rival: Rival.all[wins], winner, is_by_guess: true }
    expect ladder.offers.is_empty() == (winner == :computer or wins == 2)
    if winner == :human { wins += 1 } else { losses += 1 }
  }

  expect ladder.rung is none and ladder.outcomes.size == wins + losses
}

test "every password in both histories is retired, once" {
  var duel = Duel(small_keypad, spelled("ball7"), spelled("ball"), 3), ladder = Ladder(2)
  duel.impose(typed("contain 7"))
  duel.repair(spelled("7ball"))
  duel.guess(spelled("aaaa"))
  duel.impose(typed("start consonant"))
  duel.repair(spelled("ball7"))
  duel.guess(spelled("ball7"))
  ladder.record(duel)
  expect ladder.house.retired == ["ball7", "ball", "7ball"].map(spelled)
}

test "either side's rule can be kept, by its number in the duel, but only one" {
  var ladder = Ladder(2)
  ladder.record(
    finished_duel(:human, ("glub7", "bulbo4"), ["contain b", "end digit"], ladder.house)
  )
  expect ladder.keep(each(Int.min_value(), 0, 3)) fails :not_offered
  ladder.keep(2)
  expect ladder.keep(1) fails :not_offered

  ladder.record(finished_duel(:human, ("glub8", "bulbo8"), ["contain l"], ladder.house))
  expect ladder.keep(1) fails :not_offered
  ladder.keep(2)
  expect ladder.opening().house.rules == ["end digit", "contain l"].map(typed)
}

fn offered_palindromes(house: House) -> Ladder {
  Ladder { ..Ladder(2), house, offers: [Offer { number: 9, rule: typed("palindrome") }] }
}

test "a rule that would leave too few words with the house's is refused" {
  var ladder = offered_palindromes(House { rules: [Rule { demand: :contain('g') }] })
  expect ladder.keep(9) fails :too_few_words(561)
}

test "a thousand words are just enough, and retired ones don't count" {
  palindromes =
    Clubhouse.sock.keypad().passwords().filter(word => Rule { demand: :palindrome }.allows(word))
  var ladder = offered_palindromes(House { retired: palindromes[999..] })
  expect ladder.keep(9) fails :too_few_words(999)
  ladder = offered_palindromes(House { retired: palindromes[1_000..] })
  ladder.keep(9)
}

test "a kept rule stands before its kind opens, and doesn't open it" {
  var ladder = offered_palindromes(House {})
  ladder.keep(9)
  var bout = Bout(ladder.opening(), each(Rival.all), spelled("gloolg"), 6)
  view = bout.human_view()
  expect view.round == 1 and view.suspects.size == 2_100 and view.cover.size == 2_100
  expect typed("palindrome").allows(bout.game.duel.secret(:computer).password)
  expect bout.play_human(:impose(typed(each("palindrome", "stutter")))) fails :too_early
}
