// A run of duels at one clubhouse: who's next, the lives left, and what each duel leaves behind.
import ./bout { Opening }
import ./clubhouse { Clubhouse }
import ./duel { Duel, Side }
import ./house { House }
import ./rival { Rival }
import ./rule { Rule }
import ./rulebook { Rulebook }
import ./word { Word }

pub const starting_lives = 3
pub const min_allowed_words = 1_000

pub data Outcome { rival: Rival, winner: Side, is_by_guess: Bool }

// Where the player stands at the start of a duel.
pub data Rung { rival: Rival, lives: Int }

// A rule that may be kept, with the number that it had in its duel.
pub data Offer { number: Int, rule: Rule }

pub type Ladder {
  pub readonly seed: Int,
  pub readonly club: Clubhouse,
  pub readonly rung: Rung?,  // This is none once the ladder is won or lost.
  pub readonly house: House = House {},
  pub readonly outcomes: List<Outcome> = [],
  pub readonly offers: List<Offer> = [],
}
  claim every method { @seed == old @seed and @club == old @club }
  // Only a finished duel retires a word, so the house never holds a secret.
  claim every method except [record] { @house.retired == old @house.retired }

pub fn Ladder.new(seed: Int) -> Ladder {
  claim result.seed == seed and result.rung == Rung { rival: :rookie, lives: 3 }
  claim result.house == House {}

  Ladder { seed, club: Opening(seed).club, rung: Rung { rival: :rookie, lives: starting_lives } }
}

// Nothing reaches the next duel but the seed, the number of duels and the house, which is public.
pub fn Ladder.opening(self) -> Opening {
  claim identical(result, Opening(@seed, @outcomes.size, @house))

  Opening(@seed, @outcomes.size, @house)
}

fn Rung.after(self, winner: Side) -> Rung? {
  match (winner, @rival) {
    (:human, :rookie) => Rung { ..self, rival: :regular }
    (:human, :regular) => Rung { ..self, rival: :champion }
    (:human, :champion) => none
    (:computer, _) => if @lives > 1 { Rung { ..self, lives: @lives - 1 } } else { none }
  }
}

pub fn Ladder.record(edit self, duel: Duel) {
  proved require duel.winner() is not none

  // Every password in the two histories is retired, and no other. None ever comes back.
  claim every word: Word {
    @house.retired.has(word) == ((old @house).retired.has(word) or duel.was_held(word))
  }

  claim @house.rules == old @house.rules

  // A win moves you up, and a loss costs a life. Only the champion or the last life ends it.
  claim (old @rung) is some(was) and match (duel.winner(), @rung) {
    (some(:human), some(next)) => Int(next.rival) == Int(was.rival) + 1 and next.lives == was.lives
    (some(:human), none) => was.rival == :champion
    (_, some(next)) => next.rival == was.rival and next.lives == was.lives - 1 and next.lives > 0
    (_, none) => was.lives <= 1
  }

  rung = @rung else panic("no duel is played once the ladder is over")
  winner = duel.winner() else panic("only a finished duel is recorded")
  @outcomes.push(Outcome { rival: rung.rival, winner, is_by_guess: duel.stage == :unmasked })
  @rung = rung.after(winner)
  @house.retire(duel.revealed_passwords())

  @offers = if winner == :human and @rung is not none { rules_made(duel.book) } else { [] }
}

fn rules_made(book: Rulebook) -> List<Offer> {
  numbered = List.filled_by(book.rules.size, at => Offer { number: at + 1, rule: book.rules[at] })
  numbered[book.house.rules.size..]
}

pub type KeepRefusal = not_offered | too_few_words(Int)

// Makes one of the offers a house rule.
pub fn Ladder.keep(edit self, number: Int) {
  claim if fails { self == old self }
  claim @house.retired == old @house.retired and @rung == old @rung
  claim if succeeds {
    any offer in old @offers {
      offer.number == number and @house.rules == old @house.rules + [offer.rule]
    }
  }

  // A kept rule leaves the next duel room to be played.
  claim if succeeds { Rulebook(@club.keypad(), @house).allowed.size >= 1_000 }

  rule =
    @offers.first_where(offer => offer.number == number)?.rule else fail KeepRefusal.not_offered
  house = House { ..@house, rules: @house.rules + [rule] }
  words_left = Rulebook(@club.keypad(), house).allowed.size
  if words_left < min_allowed_words { fail KeepRefusal.too_few_words(words_left) }
  @house = house
  @offers.clear()
}
