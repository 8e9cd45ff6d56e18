import ./duel { Duel }
import ./form { form_of, is_open, strangest_round }
import ./game { Game }
import ./helpers { small_keypad, spelled, typed }
import ./refusals { broken_rule }
import ./rule { Demand, all_demands }
import ./rulebook { BrokenRule, Rulebook }

test "the board marks the broken rule, and the prompt gives the cheapest price" {
  var game = Game(Duel(small_keypad, spelled("lab7"), spelled("ball7"), 1))
  _ = game.play(:impose(typed("end digit")))
  _ = game.play(:impose(typed("repeat")))
  expect board(game.view(:human)) == """

    === Round 2 ======================================================
      vowels [a]   consonants [b][l]   digits [7]

      Your password must...
      ok  1. end with a digit
      NO  2. repeat a key (anywhere in the word)

      You       lab7    1 edit left, hiding among 6 words
      Computer  ???     1 edit left, hiding among 1,338 words
    """
  expect prompt(game.view(:human))
    == "Repair lab7: type a new password. It can be done in 1 edit. (hint)"
}

test "the doorkeeper tells each guess its own warmth" {
  (guesser, guesses) = each((Side.human, "You guess"), (Side.computer, "The computer guesses"))
  (warmth, reply) = each(
    (Warmth.right, "That's the word!"),
    (Warmth.hot, "Hot! One edit away,"),
    (Warmth.warm, "Warm. Two edits away,"),
    (Warmth.cold, "Cold. Three edits away or more,"),
  )
  expect announcement(:guessed(guesser, spelled("ball"), warmth), :sock)
    == "{guesses} ball.\n\"{reply}\" says the toad."
}

test "the doorkeeper says who made a rule, and whether it broke the other's password" {
  (author, decrees, victim) = each(
    (Side.human, "You decree", "The computer's"),
    (Side.computer, "The computer decrees", "Your"),
  )
  (broke_password, verdict) = each(
    (true, "rings a bell. {victim} password is broken!"),
    (false, "yawns. {victim} password already obeys."),
  )
  expect announcement(:ruled(author, typed("not repeat"), broke_password), :sock) == """
    {decrees}:
      "Your password must not repeat a key."
      (no key twice, anywhere in the word)
    The toad {verdict}
    """
}

// The footnotes that are shown with a rule in its decree, on the board and in a refused repair.
fn footnotes_shown(rule: Rule) -> Set<Text> {
  var book = Rulebook(small_keypad)
  book.add(rule)
  view = View {
    book,
    round: 1,
    must_repair: false,
    password: spelled("ball"),
    edits_left: 6,
    rival_edits_left: 6,
    suspects: book.allowed,
    cover: book.allowed,
  }

  screens = [
    announcement(:ruled(:human, rule, true), :sock),
    board(view),
    broken_rule(BrokenRule { number: 1 }, book.rules, book.keypad),
  ]
  Set.of(screens.filter_map(screen => screen.cut('(').1.map(rest => "{rest.cut(')').0}")))
}

// Whether a word does what a footnote says, going by the footnote's words and not by its rule.
// The demand only supplies the keys that are "side by side".
fn follows(note: Str, demand: Demand, keys: [u8]) -> Bool {
  kinds = keys.map(key => kind_of(key))
  doubles = keys.count(key => keys.contains([key, key]))
  pairs_of_a_kind =
    Kind.all.count(kind => any i in 1..kinds.size { kinds[i - 1] == kind and kinds[i] == kind })
  sandwiches = keys.count(x => keys.any(y => y != x and keys.contains([x, y, x])))
  are_digits_by_vowels = every i in 0..kinds.size {
    kinds[i] != :digit or kinds.get(i - 1) == :vowel or kinds.get(i + 1) == :vowel
  }

  are_side_by_side = demand is :touch(a, b) and (keys.contains([a, b]) or keys.contains([b, a]))
  match note {
    "anywhere in the word" => Set.of(keys).size < keys.size
    "no key twice, anywhere in the word" => Set.of(keys).size == keys.size
    "the same key twice in a row" => doubles > 0
    "never the same key twice in a row" => doubles == 0
    "a key between two of another, like xyx" => sandwiches > 0
    "no key between two of another, like xyx" => sandwiches == 0
    "one with no vowel beside it" => not are_digits_by_vowels
    "any digit needs a vowel beside it" => are_digits_by_vowels
    "no two vowels, consonants or digits in a row" => pairs_of_a_kind == 0
    "needs two vowels, consonants or digits in a row" => pairs_of_a_kind > 0
    "side by side, either way round" => are_side_by_side
    "never side by side, either way round" => not are_side_by_side
    "start and end with the same key" => keys.first() == keys.last()
    "its first and last keys must differ" => keys.first() != keys.last()
    else => panic("a new footnote needs its meaning here")
  }
}

test "wherever a footnote is shown, a word follows it exactly when it obeys the rule" {
  is_ban = each(false, true)
  words = small_keypad.passwords()
  for demand in all_demands(small_keypad) {
    rule = Rule { demand, is_ban }
    for note in footnotes_shown(rule) {
      if note.starts_with("add up ") { continue }  // A legend asks nothing of a word.
      misled = words.first_where(word => follows(note, demand, word.keys()) != rule.allows(word))
      expect (sentence(rule), note, misled.map(word => "{word}")) == (sentence(rule), note, none)
    }
  }
}

test "a repair is announced with who paid, and how much" {
  (cost, price) = each((1, "1 edit"), (2, "2 edits"), (6, "6 edits"))
  expect announcement(:repaired(:human, cost), :sock)
    == "You whisper your new password, and pay {price}."
  expect announcement(:repaired(:computer, cost), :sock)
    == "The computer whispers a new password, and pays {price}."
}

test "the score gives each side its own edits" {
  var game = Game(Duel(small_keypad, spelled("lab7"), spelled("ball"), 3))
  _ = game.play(:impose(typed("end digit")))
  _ = game.play(:repair(spelled("all7")))
  score = board(game.view(:human))
  expect score.contains("You       lab7    3 edits left")
  expect score.contains("Computer  ???     1 edit left")
}

test "the menu lists the rules that the referee takes in that round" {
  round = each(1..=7)
  for demand in all_demands(small_keypad) {
    entry = "\n  {form_of(demand).syntax()} "
    is_new = is_open(Rule { demand }, round) and not is_open(Rule { demand }, round - 1)
    expect menu(round).contains(entry) == is_open(Rule { demand }, round)
    expect (menu_news(round) else "").contains(entry) == is_new
  }
}

test "everything fits a terminal of 80 columns" {
  club = each(Clubhouse.all)
  var texts: List<Text> = [welcome(club, 10), help, menu(strangest_round)]
  is_ban = each(false, true)
  for demand in all_demands(club.keypad()) {
    rule = Rule { demand, is_ban }
    texts.push(announcement(:ruled(:computer, rule, true), club))
    texts.push("  ok 10. {explained(rule, club.keypad())}")
  }

  expect texts.join("\n").lines().filter(line => line.size > 80) == []
}

test "the board marks the house's rules, and numbers them first" {
  house = House { rules: ["not chant", "stutter"].map(typed) }
  var game = Game(Duel(small_keypad, spelled("all7"), spelled("ball7"), 1, house))
  _ = game.play(:impose(typed("end digit")))
  expect board(game.view(:human)).contains("""
      Your password must...
      ok  1. house: not be easy to chant
                    (needs two vowels, consonants or digits in a row)
      ok  2. house: stutter (the same key twice in a row)
      ok  3. end with a digit
    """)
}
