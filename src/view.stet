// What one player knows, and the moves that they can make.
import ./rule { Rule }
import ./rulebook { Rulebook }
import ./word { Word }

pub data View {
  book: read Rulebook,
  round: Int,
  must_repair: Bool,
  password: Word,
  edits_left: Size,
  rival_edits_left: Size,
  suspects: [Word],  // The words that the rival's password could be.
  cover: [Word],     // The words that this player's could be, for all that the rival knows.
}

pub type Move = impose(Rule) | repair(Word) | guess(Word)
