// The referee, who knows both passwords and judges every move.
import ./form { is_open }
import ./house { House }
import ./keypad { Keypad }
import ./rule { Rule }
import ./rulebook { BrokenRule, Retired, Rulebook, check_password, obeys_all }
import ./secret { Repair, Secret, TooCostly }
import ./word { Word, edit_distance, only_the_same_word_is_free }

pub type Side = human | computer

pub fn Side.rival(self) -> Side {
  claim result != self

  if self == :human { :computer } else { :human }
}

// How things stand for the side whose turn it is. In the last two stages, that side has lost.
pub type Stage = moving | repairing | bankrupt | unmasked

// How near a guess came. If far guesses were told their distance too, a player who did nothing but
// guess would win most duels.
pub type Warmth = right | hot | warm | cold

pub table warmth_at(distance: Int) -> Warmth {
  0    => :right
  1    => :hot
  2    => :warm
  else => :cold
}

// What a player takes each warmth to mean.
spec fn Warmth.is_true_of(self, guess: Word, password: Word) -> Bool {
  match self {
    :right => guess == password
    :hot => edit_distance(guess, password) == 1
    :warm => edit_distance(guess, password) == 2
    :cold => edit_distance(guess, password) >= 3
  }
}

// What the referee announces to both sides.
pub type Event =
  | ruled(author: Side, rule: Rule, broke_password: Bool)
  | repaired(owner: Side, cost: Int)
  | guessed(guesser: Side, guess: Word, warmth: Warmth)

pub type Duel {
  pub readonly book: Rulebook,
  pub readonly events: List<Event> = [],
  pub readonly round: Int = 1,
  pub readonly turn: Side = :human,
  pub readonly stage: Stage = :moving,
  // These change places with each turn. The active secret belongs to the side whose turn it is.
  active: Secret,
  waiting: Secret,
}
  // Both passwords obey every standing rule, but for one that the newest rule has just broken.
  claim @book.keypad.accepts(@active.password) and @book.keypad.accepts(@waiting.password)
  claim obeys_all(@waiting.password, @book.rules)
  claim obeys_all(@active.password, @book.rules) == (@stage is :moving | :unmasked)
  // Nobody started with a password that breaks a house rule, and nobody holds a retired one.
  claim @book.house.admits(@active.original) and @book.house.admits(@waiting.original)
  claim not @book.house.retired.has(@active.password)
  claim not @book.house.retired.has(@waiting.password)
  // Nobody is bankrupt while there's a repair that they can afford.
  claim if @stage == :bankrupt {
    every word: Word { not is_affordable_repair(word, @active, @book) }
  }
  // Nobody is asked for a repair that can't be made.
  claim if @stage == :repairing {
    any word: Word { is_affordable_repair(word, @active, @book) }
  }
  // Nobody is unmasked unless the rival has just named their password.
  claim if @stage == :unmasked {
    @events.last() == :guessed(@turn.rival(), @active.password, :right)
  }
  // A right guess ends the duel.
  claim @stage == :unmasked or every event in @events { event is not :guessed(_, _, :right) }
  // What the player was told of a guess stays true until the computer repairs its password.
  claim every guess: Word, told: Warmth {
    if is_standing_answer(@events, guess, told) {
      told.is_true_of(guess, @secret(:computer).password)
    }
  }
  // Nothing but a repair changes a password, a history or a budget.
  claim every method except [repair] { @has_secrets_of(old self) }

pub spec fn is_affordable_repair(word: Word, secret: Secret, book: Rulebook) -> Bool {
  book.keypad.accepts(word)
    and obeys_all(word, book.rules)
    and not book.house.retired.has(word)
    and edit_distance(secret.password, word) <= secret.edits_left
}

pub fn Duel.new(
  keypad: Keypad,
  human: Word,
  computer: Word,
  budget: Size,
  house: House = House {},
) -> Duel {
  require keypad.accepts(human) and keypad.accepts(computer)
  proved require house.admits(human) and house.admits(computer)
  claim result.secret(:human).original == human and result.secret(:computer).original == computer
  claim every side: Side {
    result.secret(side).repairs.is_empty() and result.secret(side).edits_left == budget
  }

  claim result.book.keypad == keypad and result.book.house == house
  claim result.book.rules == house.rules and result.events.is_empty()
  claim result.round == 1 and result.turn == :human and result.stage == :moving

  Duel {
    book: Rulebook(keypad, house),
    active: Secret(human, budget),
    waiting: Secret(computer, budget),
  }
}

pub fn Duel.secret(self, side: Side) -> read Secret {
  if side == @turn { @active } else { @waiting }
}

pub fn Duel.winner(self) -> Side? {
  claim (result is none) == (@stage is :moving | :repairing)
  claim result != @turn

  if @stage is :bankrupt | :unmasked { @turn.rival() } else { none }
}

// The passwords that the ending shows. They're nobody's secret once the duel is over.
pub fn Duel.revealed_passwords(self) -> List<Word> {
  proved require @winner() is not none
  claim every word: Word { result.has(word) == @was_held(word) }

  @secret(:human).history() + @secret(:computer).history()
}

pub spec fn Duel.was_held(self, word: Word) -> Bool {
  @active.has_been(word) or @waiting.has_been(word)
}

spec fn Duel.has_secrets_of(self, other: Duel) -> Bool {
  every side: Side { @secret(side) == other.secret(side) }
}

// Whether the turn has passed to the other side since `earlier`. A round ends with the computer's.
spec fn Duel.is_one_turn_after(self, earlier: Duel) -> Bool {
  @turn != earlier.turn and @round == earlier.round + if earlier.turn == :computer { 1 } else { 0 }
}

pub type RuleRefusal = too_early | disobeyed | redundant

pub fn Duel.impose(edit self, rule: Rule) {
  require @stage == :moving

  // A rule is accepted only if its author's current password obeys it.
  claim succeeds
    == (rule.allows((old self).secret(old @turn).password)
      and is_open(rule, old @round)
      and (old @book).is_narrowed_by(rule))
  claim if succeeds { @book.rules == old @book.rules + [rule] } else { self == old self }
  claim if succeeds { @is_one_turn_after(old self) and @stage != :unmasked }
  claim @book.keypad == old @book.keypad
    and @book.house == old @book.house
    and @has_secrets_of(old self)

  // The rule is announced, with the truth about whether it broke the rival's password.
  claim if succeeds {
    @events == old @events + [:ruled(old @turn, rule, not rule.allows(@secret(@turn).password))]
  }

  // The reason for a refusal is true.
  claim if fails RuleRefusal.too_early { not is_open(rule, @round) }
  claim if fails RuleRefusal.disobeyed { not rule.allows(@secret(@turn).password) }
  claim if fails RuleRefusal.redundant { not @book.is_narrowed_by(rule) }

  if not is_open(rule, @round) { fail RuleRefusal.too_early }
  if not rule.allows(@active.password) { fail RuleRefusal.disobeyed }
  if not @book.is_narrowed_by(rule) { fail RuleRefusal.redundant }

  broke_password = not rule.allows(@waiting.password)
  @book.add(rule)
  @events.push(:ruled(@turn, rule, broke_password))
  if broke_password { @stage = stage_when_broken(@waiting, @book) }
  pass_turn(edit @turn, edit @round, edit @active, edit @waiting)
}

fn stage_when_broken(secret: Secret, book: Rulebook) -> Stage {
  claim result is :repairing | :bankrupt
  claim (result == :repairing) == any word: Word { is_affordable_repair(word, secret, book) }

  cheapest = book.cheapest_repairs(secret.password)
  if cheapest.words.is_empty() { panic("the author's own password obeys every rule") }
  if cheapest.cost > secret.edits_left { return :bankrupt }
  :repairing
}

pub fn Duel.repair(edit self, word: Word) {
  require @stage == :repairing and @book.keypad.accepts(word)

  // Every repair satisfies all standing rules and costs exactly its edit distance.
  spec before = (old self).secret(old @turn)
  claim succeeds == is_affordable_repair(word, before, old @book)
  claim if succeeds {
    @secret(@turn).password == word
      and @secret(@turn).edits_left == before.edits_left - edit_distance(before.password, word)
      and @stage == :moving
  } else {
    self == old self
  }

  // The history gains the new password, under the newest rule's number, and loses nothing.
  spec price = edit_distance(before.password, word)
  claim if succeeds {
    @secret(@turn).original == before.original
      and @secret(@turn).repairs
        == before.repairs
          + [Repair { from: before.password, to: word, cost: price, rule_number: @book.rules.size }]
  }

  // The repair is announced, with its true cost.
  claim if succeeds { @events == old @events + [:repaired(@turn, price)] }

  // The reason for a refusal is true, and is the first fault: a broken rule, retired, too costly.
  claim if fails BrokenRule { number } {
    1 <= number <= @book.rules.size and not @book.rules[number - 1].allows(word)
  }

  claim if fails Retired { word: named } {
    named == word and @book.house.retired.has(word) and obeys_all(word, @book.rules)
  }

  claim if fails TooCostly { cost: quoted } {
    quoted == price and price > before.edits_left and @book.allowed.has(word)
  }

  claim @turn == old @turn and @round == old @round
  claim @book == old @book and @waiting == old @waiting

  check_password(word, @book.rules, @book.house.retired)
  cost = @active.change(word, @book.rules.size)
  @events.push(:repaired(@turn, cost))
  @stage = :moving
}

pub fn Duel.guess(edit self, word: Word) {
  require @stage == :moving

  // A guess wins if it's the rival's current password, and otherwise only passes the turn.
  claim if word == (old self).secret((old @turn).rival()).password {
    @winner() == old @turn
  } else {
    @stage == :moving
  }

  claim @is_one_turn_after(old self) and @book == old @book and @has_secrets_of(old self)

  // The guess is announced, with its true warmth.
  claim @events.last() is some(:guessed(_, _, told))
    and @events == old @events + [:guessed(old @turn, word, told)]
    and told.is_true_of(word, @secret(@turn).password)

  proof only_the_same_word_is_free(word, @waiting.password)
  warmth = warmth_at(word.distance_to(@waiting.password))
  @events.push(:guessed(@turn, word, warmth))
  if warmth == :right { @stage = :unmasked }
  pass_turn(edit @turn, edit @round, edit @active, edit @waiting)
}

// What becomes of a word that the player has already guessed in this duel.
pub type Repeat =
  // Its answer still stands, so the player hears that again, and keeps the turn.
  | reminder(Warmth)
  // The computer has repaired its password since, so it's an ordinary guess.
  | retry

// Returns none if the player hasn't guessed this word.
pub fn Duel.repeat_of(self, word: Word) -> Repeat? {
  claim (result is none) == every told: Warmth { not @events.has(:guessed(:human, word, told)) }
  claim every told: Warmth {
    (result == :reminder(told)) == is_standing_answer(@events, word, told)
  }

  // A reminder is true of the password now, so it never stands in the way of a winning guess.
  spec password = @secret(:computer).password
  claim if result is some(:reminder(told)) { told.is_true_of(word, password) }
  claim if word == password and @winner() is none { result is not some(:reminder(_)) }

  proof only_the_same_word_is_free(word, password)
  var has_repaired_since = false
  for event in reverse @events {
    if event is :repaired(:computer, _) { has_repaired_since = true }
    if event is :guessed(:human, guess, warmth) and guess == word {
      return if has_repaired_since { :retry } else { :reminder(warmth) }
    }
  }

  none
}

// Whether the player has had this answer to a guess, and the computer hasn't repaired since.
spec fn is_standing_answer(events: [Event], guess: Word, told: Warmth) -> Bool {
  any at in 0..events.size {
    events[at] == :guessed(:human, guess, told)
      and every later in at..events.size { events[later] is not :repaired(:computer, _) }
  }
}

// A reminder tells the player nothing new. Whether there is one, and what it says, are the same in
// any two duels that have had the same announcements, whatever their passwords are.
pub proof fn reminders_follow_from_announcements(a: Duel, b: Duel, word: Word) {
  require a.events == b.events
  claim a.repeat_of(word) == b.repeat_of(word)
}

// This takes the fields, because a Duel's claims don't hold in the middle of a move.
fn pass_turn(edit turn: Side, edit round: Int, edit active: Secret, edit waiting: Secret) {
  turn = turn.rival()
  if turn == :human { round += 1 }
  swap(edit active, edit waiting)
}
