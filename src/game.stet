// A duel, with what each player has learned from it.
import ./duel { Duel, Event, Side }
import ./suspects { Suspects }
import ./view { Move, View }

pub type Game { pub readonly duel: Duel, suspects: Suspects }

pub fn Game.new(take duel: Duel) -> Game {
  suspects = Suspects(duel.book)
  Game { duel, suspects }
}

// Makes a move for the side whose turn it is, and returns the referee's announcement.
pub fn Game.play(edit self, move: Move) -> Event {
  match move {
    :impose(rule) => @duel.impose(rule)
    // allow(slow-guard): a word has only a few keys to check.
    :repair(word) => @duel.repair(word)
    :guess(word) => @duel.guess(word)
  }

  event = @duel.events.last() else panic("every move is announced")
  @suspects.hear(event, @duel.book)
  event
}

pub fn Game.view(self, side: Side) -> View {
  View {
    book: @duel.book,
    round: @duel.round,
    must_repair: @duel.turn == side and @duel.stage == :repairing,
    password: @duel.secret(side).password,
    edits_left: @duel.secret(side).edits_left,
    rival_edits_left: @duel.secret(side.rival()).edits_left,
    suspects: @suspects.for_side(side.rival()),
    cover: @suspects.for_side(side),
  }
}

// A player's view is the same whatever the rival's password is, and whatever it used to be.
pub proof fn view_hides_rival_password(a: Game, b: Game, side: Side) {
  require a.duel.book == b.duel.book and a.suspects == b.suspects
  require a.duel.round == b.duel.round
    and a.duel.turn == b.duel.turn
    and a.duel.stage == b.duel.stage
  require a.duel.secret(side) == b.duel.secret(side)
  require a.duel.secret(side.rival()).edits_left == b.duel.secret(side.rival()).edits_left
  claim a.view(side) == b.view(side)
}
