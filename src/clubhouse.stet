// The places where a duel can be held.
import ./keypad { Keypad }

// The edits and the computer's play are tuned for three vowels, four consonants and three digits.
pub table Clubhouse | keys: Str    | title: Str                            | doorkeeper: Str {
  sock              | "aoubglz478" | "the Order of the Damp Sock"          | "toad"
  pancake           | "aiofmpx258" | "the Midnight Pancake League"         | "raccoon"
  mitten            | "eiodkmw369" | "the Royal Society of Lost Mittens"   | "walrus"
  treehouse         | "aiukmrv238" | "the Treehouse of Unspeakable Snacks" | "owl"
  lighthouse        | "eiobdpz569" | "the Upside-Down Lighthouse Club"     | "crab"
  dragon            | "aeogrvx389" | "the Guild of Retired Dragons"        | "gargoyle"
}

pub fn Clubhouse.keypad(self) -> Keypad { Keypad(@keys) }
