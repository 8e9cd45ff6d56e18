// A game against the computer. The computer's mind and random numbers are private to this module,
// so that code which has the player's password can't stir it into them.
import random { Rng }
import ./clubhouse { Clubhouse }
import ./computer { Mind }
import ./duel { Duel, Event, Side }
import ./game { Game, games_stay_alike, view_hides_rival_password }
import ./house { House }
import ./rival { Rival }
import ./shape { is_sayable }
import ./stream { Stream }
import ./view { Move, View }
import ./word { Word, edit_distance }

// What the seed and any earlier duels settle before the player has a password.
pub type Opening {
  pub readonly club: Clubhouse,
  pub readonly house: House,
  computer_password: Word,
  rng: Rng,
}
  claim @house.admits(@computer_password)

pub fn Opening.new(seed: Int, duels_played: Size = 0, house: House = House {}) -> Opening {
  claim result.house == house

  var rng = Stream.duel(0).for_seed(seed)
  club = Clubhouse.all[rng.below(Clubhouse.all.size)]
  if duels_played > 0 { rng = Stream.duel(duels_played).for_seed(seed) }
  computer_password = computer.choose_password(club.keypad(), house, edit rng)
  Opening { club, house, computer_password, rng }
}

// Whether the house left the computer no word that it can say aloud.
pub fn Opening.is_tongue_tied(self) -> Bool { not is_sayable(@computer_password) }

pub type Bout { pub readonly game: Game, mind: Mind, rng: Rng }
  // The computer's mind only changes by hearing the announcement of a move.
  claim every method {
    identical(@mind, old @mind)
      or (@game.duel.events.last() is some(event)
        and identical(@mind, (old @mind).after(event, @game.duel.book)))
  }
  // Nothing else draws the computer's random numbers, or takes its turn.
  claim every method except [play_computer] {
    identical(@rng, old @rng) and (old @game.duel.turn == :human or @game == old @game)
  }

pub fn Bout.new(opening: Opening, rival: Rival, password: Word, budget: Size) -> Bout {
  proved require opening.house.admits(password)
  claim result.game.duel.book.house == opening.house
  claim result.game.duel.secret(:human).original == password
  claim result.game.duel.secret(:computer).original == opening.computer_password
  claim identical(result.mind, Mind(rival, result.game.duel.book.allowed))
  claim every side: Side { result.game.duel.secret(side).edits_left == budget }

  duel = Duel(opening.club.keypad(), password, opening.computer_password, budget, opening.house)
  mind = Mind(rival, duel.book.allowed)
  Bout { game: Game(duel), mind, rng: opening.rng }
}

pub fn Bout.human_view(self) -> View {
  claim result == @game.view(:human) and result.password == @game.duel.secret(:human).password

  @game.view(:human)
}

pub fn Bout.play_human(edit self, move: Move) -> Event {
  require @game.duel.turn == :human
  claim succeeds == (old @game).permits(move)
  claim if succeeds {
    (old @game).after(move) == (@game, result)
      and identical(@mind, (old @mind).after(result, @game.duel.book))
  } else {
    identical(self, old self)
  }

  event = @game.play(move)
  @mind = @mind.after(event, @game.duel.book)
  event
}

// Returns only the announcement, since a repair's move would give the new password away.
pub fn Bout.play_computer(edit self) -> Event {
  require @game.duel.turn == :computer

  // The computer is only ever shown its own view.
  claim before computer.choose_move(view, _, _) {
    last Game.view(_, side) returned seen and side == :computer and seen == view
  }

  // Its move and later random numbers come from that view, its mind and its random numbers alone.
  spec decision = decide((old @game).view(:computer), old @mind, old @rng)
  claim (old @game).after(decision.0) == (@game, result) and identical(@rng, decision.1)
  claim identical(@mind, (old @mind).after(result, @game.duel.book))

  // It only tries a move that the referee will accept.
  claim before Game.play(game, tried) { game.permits(tried) }

  // With one suspect left and no repair to make, it wins.
  claim if (old @game).duel.stage == :moving and (old @game).view(:computer).suspects.size == 1 {
    @game.duel.winner() == :computer
  }

  // Its repair is the cheapest for the password that the referee holds.
  spec password = (old @game).duel.secret(:computer).password
  claim if decision.0 is :repair(word) {
    every other in (old @game).duel.book.allowed {
      edit_distance(password, word) <= edit_distance(password, other)
    }
  }

  (move, rng) = decide(@game.view(:computer), @mind, @rng)
  @rng = rng
  event = @game.play(move) catch _ { panic("the computer only makes legal moves") }
  @mind = @mind.after(event, @game.duel.book)
  event
}

// Returns the computer's move, and its random numbers as they are afterward.
fn decide(view: View, mind: Mind, take rng: Rng) -> (Move, Rng) {
  move = computer.choose_move(view, mind, edit rng)
  (move, rng)
}

// The computer chooses its moves without reading the player's password. This plays two bouts from
// one opening, in which the player has any two passwords and makes any moves. The computer's moves
// are the same in both, until the referee announces different things or one of the bouts ends.
// A refused move changes nothing, by play_human's claim, so leaving those out loses no bout.
pub fn computer_plays_blind(
  opening: Opening,
  rival: Rival,
  budget: Size,
  passwords: (Word, Word),
  moves: [(Move, Move)],
) -> Bool fails nothing {
  require opening.house.admits(passwords.0) and opening.house.admits(passwords.1)
  claim result

  var a = Bout(opening, rival, passwords.0, budget), b = Bout(opening, rival, passwords.1, budget)
  var moves_made = 0
  while a.game.duel.winner() is none and b.game.duel.winner() is none {
    invariant identical(a.rng, b.rng) and identical(a.mind, b.mind)
    invariant a.game.duel.winner() != b.game.duel.winner() or a.game.looks_like(b.game, :computer)

    spec (game_a, game_b) = (a.game, b.game)
    if a.game.duel.turn == :computer {
      proof view_hides_rival_password(game_a, game_b, :computer)

      // These are the moves that play_computer makes, by its claim.
      (move_in_a, _) = decide(a.game.view(:computer), a.mind, a.rng)
      (move_in_b, _) = decide(b.game.view(:computer), b.mind, b.rng)
      if move_in_a != move_in_b { return false }
      heard_in_a = a.play_computer()
      heard_in_b = b.play_computer()
      proof games_stay_alike(game_a, game_b, :computer, move_in_a, move_in_b)
      if heard_in_a != heard_in_b { break }
    } else {
      (move_in_a, move_in_b) = moves.get(moves_made) else break
      moves_made += 1
      proof games_stay_alike(game_a, game_b, :computer, move_in_a, move_in_b)
      heard_in_a = a.play_human(move_in_a) catch _ { break }
      heard_in_b = b.play_human(move_in_b) catch _ { break }
      if heard_in_a != heard_in_b { break }
    }
  }

  true
}
