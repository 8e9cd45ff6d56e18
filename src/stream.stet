// The separate streams of random numbers that one seed gives.
import random { Rng }

pub type Stream =
  // The computer's choices in a duel. The first duel's stream begins by choosing the clubhouse.
  | duel(duels_played: Size)
  // Hints depend on the player's password, so they mustn't draw the computer's numbers.
  | hints

pub fn Stream.for_seed(self, seed: Int) -> Rng { random.stream(seed, @index()) }

// A replay depends on these numbers.
fn Stream.index(self) -> Int {
  match self {
    :duel(0) => 0
    :hints => 1
    :duel(duels_played) => 1 + duels_played
  }
}

claim every a: Stream, b: Stream { a == b or a.index() != b.index() }
