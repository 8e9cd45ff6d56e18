import ./clubhouse { Clubhouse }
import ./duel { Duel, Side }
import ./game { Game }
import ./helpers { small_keypad, spelled, typed }
import ./key { kind_of }
import ./shape { is_sayable }

fn view_of(book: Rulebook, password: Str, suspects: [Word]) -> View {
  View {
    book,
    round: 1,
    must_repair: not book.allowed.has(spelled(password)),
    password: spelled(password),
    edits_left: 3,
    rival_edits_left: 3,
    suspects,
    cover: book.allowed,
  }
}

fn move_of(view: View, rival: Rival, edit rng: Rng) -> Move {
  choose_move(view, Mind(rival, view.suspects), edit rng)
}

test "it makes a cheapest repair" {
  var book = Rulebook(small_keypad), rng = random.new(each(0..5))
  book.add(typed("contain 7"))
  book.add(typed("palindrome"))
  expect move_of(view_of(book, "abba", book.allowed), each(Rival.all), edit rng)
    == :repair(spelled("ab7ba"))
}

test "the regular picks the rule that hurts every suspect" {
  book = Rulebook(Keypad("aobl47"))
  var rng = random.new(each(0..5))
  suspects = book.allowed.filter(word => not word.keys().has('l'))
  expect move_of(view_of(book, "ball", suspects), :regular, edit rng) == :impose(typed("contain l"))
}

test "it guesses when there's one suspect left" {
  book = Rulebook(small_keypad)
  var rng = random.new(each(0..5))
  suspects = [spelled("abba")]
  expect move_of(view_of(book, "ball", suspects), each(Rival.all), edit rng)
    == :guess(spelled("abba"))
}

test "it takes a certain win, however dear a repair it could force" {
  book = Rulebook(small_keypad)
  var rng = random.new(each(0..5))
  suspects = [spelled("777777")]
  view = View { ..view_of(book, "ball", suspects), rival_edits_left: 6 }
  expect move_of(view, each(Rival.all), edit rng) == :guess(spelled("777777"))
}

test "it starts with a word that can be said aloud" (seed: u32) {
  var rng = random.new(seed)
  for club in Clubhouse.all {
    kinds = invent_password(club.keypad(), edit rng).keys().map(key => kind_of(key))
    expect kinds.has(:vowel) and kinds.has(:consonant)
    expect every i in 2..kinds.size { kinds[i - 2] != kinds[i] or kinds[i - 1] != kinds[i] }
  }
}

test "under house rules, it finds the last word that can be said aloud, and then any" (seed: u32) {
  var rng = random.new(seed)
  var house = House {
    rules: ["start digit", "length 5"].map(typed),
    retired: ["7baba", "7bala", "7laba"].map(spelled),
  }

  expect choose_password(small_keypad, house, edit rng) == spelled("7lala")

  house.retired.push(spelled("7lala"))
  word = choose_password(small_keypad, house, edit rng)
  expect word.length == 5 and word.keys()[0] == '7' and not is_sayable(word)
}

type Budget = Int where 0 <= it <= 30

test "the referee accepts all its moves, and a duel with itself ends" (
  seed: u32,
  budget: Budget,
  rival: Rival,
) {
  var rng = random.new(seed)
  words = small_keypad.passwords()
  human = words[rng.below(words.size)]
  var game = Game(Duel(small_keypad, human, invent_password(small_keypad, edit rng), budget))
  while game.duel.winner() is none {
    move = move_of(game.view(game.duel.turn), rival, edit rng)
    _ = game.play(move)
  }
}

test "it plays the same against two passwords until an announcement tells them apart" (
  seed: u32,
  rival: Rival,
) {
  var games =
    ["abba7", "abbb7"].map(human => Game(Duel(small_keypad, spelled(human), spelled("ball"), 6)))
  var rngs = [random.new(seed), random.new(seed)]
  while games[0].duel.events == games[1].duel.events
      and games.all(game => game.duel.stage == :moving) {
    var moves = List<Move>()
    for i in 0..2 {
      _ = games[i].play(:guess(spelled("7777")))
      moves.push(move_of(games[i].view(Side.computer), rival, edit rngs[i]))
      _ = games[i].play(moves[i])
    }

    expect moves[0] == moves[1]
  }
}

test "the rookie's rules break some suspect, though seldom all of them" {
  book = Rulebook(small_keypad)
  suspects = book.allowed.filter(word => not word.keys().has('l'))
  var rng = random.new(1)
  broken = List.filled_by(20, _ => {
    move = move_of(view_of(book, "ball", suspects), :rookie, edit rng)
    suspects.count(word => move is :impose(rule) and not rule.allows(word))
  })

  expect not broken.has(0) and broken.count(count => count == suspects.size) < 10
}
