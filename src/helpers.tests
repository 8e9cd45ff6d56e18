import ./keypad { Keypad }
import ./rule { Rule }
import ./word { Word }
import ./wording { parse_rule }

pub fn spelled(text: Str) -> Word { Word.of(text) else panic("a test's word is too long") }

// It has 5,376 passwords, so a whole duel on it is quick.
pub const small_keypad: Keypad = Keypad("abl7")

pub fn typed(text: Str) -> Rule {
  parse_rule(text.words().list(), small_keypad) catch _ { panic("a test's rule is mistyped") }
}
