import random
import ./helpers { drawn_game, play_wild_move, small_keypad, spelled, typed }
import ./house { House }

// It's the computer's turn, and it has spent two edits to the player's three.
fn late_duel(budget: Size = 3) -> Duel {
  var duel = Duel(small_keypad, spelled("abb7"), spelled("ball"), budget)
  duel.impose(typed("contain 7"))
  duel.repair(spelled("ball7"))
  duel.impose(typed("contain l"))
  duel.repair(spelled("aaa7l"))
  duel.impose(typed("not contain b"))
  duel.repair(spelled("all7"))
  duel
}

test "the ending shows both histories, and the repair that was out of reach" {
  var duel = late_duel()
  duel.guess(spelled("aaa7"))
  duel.impose(typed("start vowel"))
  duel.impose(typed("length 4"))
  expect ending(duel, :sock) == """

    === The computer wins ============================================
    The cheapest repair, such as aaa7l to aa7l, takes 1 edit. You had 0.
    The toad shuts the door. You hear happy beeping from inside.

      YOU        COMPUTER
      abb7       ball
      |          ball7  -1  1. you: contain the digit 7
      aaa7l  -3  |          2. computer: contain the letter l
      |          all7   -1  3. you: not contain the letter b
      |          |             computer guessed aaa7: hot
      |          |          4. you: start with a vowel
      BROKEN     |          5. computer: be exactly 4 keys long
      aaa7l      all7
      0 left     1 left
    """
}

test "the house's rules come first, and a repair stays on its own rule's row" {
  house = House { rules: ["contain b", "not palindrome"].map(typed) }
  var duel = Duel(small_keypad, spelled("abb7"), spelled("ball"), 3, house)
  duel.impose(typed("contain 7"))
  duel.repair(spelled("ball7"))
  expect histories(duel) == """
      YOU        COMPUTER
      abb7       ball
      |          |          1. house: contain the letter b
      |          |          2. house: not read the same backwards
      |          ball7  -1  3. you: contain the digit 7
      abb7       ball7
      3 left     2 left
    """
}

test "a right guess is marked in the loser's column" {
  var duel = late_duel()
  duel.guess(spelled("7777"))
  duel.guess(spelled("all7"))
  text = ending(duel, :sock)
  expect text.contains("=== You win!") and text.contains("The password all7 is a secret no more.")
  expect text.contains("  |          GUESSED       you guessed all7: right\n")
}

expect ending(late_duel(), :sock).contains("=== You slip away")

test "at every size of budget, each cell starts under its column's title" {
  // These leave both sides on either side of each power of ten, or with the most that's accepted.
  budget = each(
    List.filled_by(17, digits => 10.pow(digits)).flat_map(power => [power + 2, power + 3])
      + [99_999, 1 << 56]
  )
  var duel = late_duel(budget)
  duel.guess(spelled("aaa7"))
  rows = histories(duel).lines()
  at = rows[0].cut_text("COMPUTER").0.size
  expect rows.map(line => (line[..at - 1].trim_end(), line[at - 1..])) == [
    ("  YOU", " COMPUTER"),
    ("  abb7", " ball"),
    ("  |", " ball7  -1  1. you: contain the digit 7"),
    ("  aaa7l  -3", " |          2. computer: contain the letter l"),
    ("  |", " all7   -1  3. you: not contain the letter b"),
    ("  |", " |             computer guessed aaa7: hot"),
    ("  aaa7l", " all7"),
    ("  {budget - 3} left", " {budget - 2} left"),
  ]
  if budget < 100_000 { expect at == 13 }
}

// The cells of one side's column, without its title and the rows on which nothing happened to it.
fn column(duel: Duel, side: Side) -> List<Text> {
  (from, to) = if side == :human { (2, 13) } else { (13, 23) }
  histories(duel)
    .lines()[1..]
    .map(line => line.pad_end(to)[from..to].words().list().join(" "))
    .filter(cell => cell != "|")
}

type Budget = Int where 0 <= it <= 12

test "wherever a duel stops, each column has every password that its side had" (
  seed: u32,
  budget: Budget,
) {
  var rng = random.new(seed)
  var game = drawn_game(small_keypad, budget, edit rng)
  var passwords = Side.all.map(side => game.view(side).password)
  var cells = passwords.map(word => List.filled(1, "{word}")), edits_left = [budget, budget]
  while play_wild_move(edit game, edit rng) is some(played) {
    mover = Int(played.mover)
    match played.move {
      :impose(rule) => if not rule.allows(passwords[1 - mover]) { cells[1 - mover].push("BROKEN") }
      :guess(word) => if word == passwords[1 - mover] { cells[1 - mover].push("GUESSED") }
      :repair(word) => {
        cost = passwords[mover].distance_to(word)
        expect cells[mover].pop() == "BROKEN"
        cells[mover].push("{word} -{cost}")
        passwords[mover] = word
        edits_left[mover] -= cost
      }
    }

    for at, side in Side.all {
      expect column(game.duel, side) == cells[at] + ["{passwords[at]}", "{edits_left[at]} left"]
    }
  }
}
