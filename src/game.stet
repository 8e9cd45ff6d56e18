// A duel, with what each player has learned from it.
import ./duel { Duel, Event, Side, is_affordable_repair }
import ./form { is_open }
import ./house { House }
import ./keypad { Keypad }
import ./suspects { Suspects }
import ./view { Move, View }
import ./word { Word }

pub type Game { pub readonly duel: Duel, suspects: Suspects }
  // The suspects only change by hearing the referee's one new announcement.
  claim every method {
    self == old self
      or (@duel.events.last() is some(event)
        and @duel.events == old @duel.events + [event]
        and @suspects == (old @suspects).after(event, @duel.book))
  }
  // Each password is among its suspects.
  claim every side: Side { @suspects.for_side(side).has(@duel.secret(side).password) }
  // Every suspect obeys the standing rules, unless its side's password has just been broken.
  claim every side: Side {
    if side != @duel.turn or @duel.stage == :moving {
      every word in @suspects.for_side(side) { @duel.book.allowed.has(word) }
    }
  }

pub fn Game.new(take duel: Duel) -> Game {
  proved require duel.stage == :moving

  suspects = Suspects(duel.book)
  Game { duel, suspects }
}

// Whether the side whose turn it is may make this move, if it's of the kind that's due.
pub spec fn Game.permits(self, move: Move) -> Bool {
  secret = @duel.secret(@duel.turn)
  match move {
    :impose(rule) => rule.allows(secret.password)
      and is_open(rule, @duel.round)
      and @duel.book.is_narrowed_by(rule)
    :repair(word) => is_affordable_repair(word, secret, @duel.book)
    :guess(_) => true
  }
}

// Makes a move for the side whose turn it is, and returns the referee's announcement.
pub fn Game.play(edit self, move: Move) -> Event {
  claim succeeds == (old self).permits(move)
  claim if succeeds { @duel.events == old @duel.events + [result] } else { self == old self }

  // The referee judges the very move that was made.
  claim if succeeds {
    match move {
      :impose(rule) => result is :ruled(_, announced, _) and announced == rule
      :repair(word) => result is :repaired(owner, _) and @duel.secret(owner).password == word
      :guess(word) => result is :guessed(_, announced, _) and announced == word
    }
  }

  match move {
    :impose(rule) => @duel.impose(rule)
    // allow(slow-guard): a word has only a few keys to check.
    :repair(word) => @duel.repair(word)
    :guess(word) => @duel.guess(word)
  }

  event = @duel.events.last() else panic("every move is announced")
  @suspects.hear(event, @duel.book)
  event
}

pub fn Game.view(self, side: Side) -> View {
  claim result.suspects.has(@duel.secret(side.rival()).password)
  claim result.cover.has(@duel.secret(side).password)

  View {
    book: @duel.book,
    round: @duel.round,
    must_repair: @duel.turn == side and @duel.stage == :repairing,
    password: @duel.secret(side).password,
    edits_left: @duel.secret(side).edits_left,
    rival_edits_left: @duel.secret(side.rival()).edits_left,
    suspects: @suspects.for_side(side.rival()),
    cover: @suspects.for_side(side),
  }
}

// Whether two games differ only in what `side` isn't told: the rival's password and its history.
pub spec fn Game.looks_like(self, other: Game, side: Side) -> Bool {
  @duel.events == other.duel.events
    and @duel.book == other.duel.book
    and @duel.round == other.duel.round
    and @duel.turn == other.duel.turn
    and @duel.stage == other.duel.stage
    and @duel.secret(side) == other.duel.secret(side)
    and @duel.secret(side.rival()).edits_left == other.duel.secret(side.rival()).edits_left
    and @suspects == other.suspects
}

// A player's view is the same whatever the rival's password is, and whatever it used to be.
pub proof fn view_hides_rival_password(a: Game, b: Game, side: Side) {
  require a.duel.book == b.duel.book and a.suspects == b.suspects
  require a.duel.round == b.duel.round
    and a.duel.turn == b.duel.turn
    and a.duel.stage == b.duel.stage
  require a.duel.secret(side) == b.duel.secret(side)
  require a.duel.secret(side.rival()).edits_left == b.duel.secret(side.rival()).edits_left
  claim a.view(side) == b.view(side)
}

// Two games look alike to a player at the start, whichever passwords the rival has in them.
pub proof fn games_start_alike(
  keypad: Keypad,
  own: Word,
  a: Word,
  b: Word,
  budget: Size,
  house: House,
) {
  require keypad.accepts(own) and keypad.accepts(a) and keypad.accepts(b)
  require house.admits(own) and house.admits(a) and house.admits(b)
  claim Game(Duel(keypad, a, own, budget, house))
    .looks_like(Game(Duel(keypad, b, own, budget, house)), :computer)
  claim Game(Duel(keypad, own, a, budget, house))
    .looks_like(Game(Duel(keypad, own, b, budget, house)), :human)
}

// They go on looking alike, suspects and all, until the referee announces different things or one
// of them ends. The rival may make different moves in the two, such as different repairs.
pub proof fn games_stay_alike(a: Game, b: Game, side: Side, in_a: Move, in_b: Move) {
  require a.looks_like(b, side) and (a.duel.turn != side or in_a == in_b)
  claim if a.after(in_a) is some((next_a, heard_in_a))
      and b.after(in_b) is some((next_b, heard_in_b)) {
    if heard_in_a == heard_in_b and next_a.duel.winner() == next_b.duel.winner() {
      next_a.looks_like(next_b, side)
    }
  }
}

// What `play` leaves and returns, or none if it refuses the move. This is for claims.
pub fn Game.after(self, move: Move) -> (Game, Event)? {
  var game = copy self
  event = game.play(move) catch _ { return none }
  (game, event)
}
