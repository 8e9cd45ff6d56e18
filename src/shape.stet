// Which words the computer can say aloud.
import ./key { kind_of }
import ./keypad { Keypad }
import ./word { Word }

// Shapes that can be said aloud, where c is a consonant, v a vowel and d a digit.
pub const shapes = [
  "cvcd", "vcvd", "cvcvd", "cvccv", "dcvcv", "cvcdd", "vcvcd", "cvvcd", "cvdcv", "cvcvcd", "cvccvd",
  "cvcvdd", "dcvcvc", "vcvdcv", "cvcvcv",
]

fn initial_of(key: u8) -> u8 { kind_of(key).name[0] }

// The keys that can stand for one letter of a shape.
pub fn keys_for(initial: u8, keypad: Keypad) -> List<u8> {
  keypad.keys.filter(key => initial_of(key) == initial)
}

pub fn has_shape(word: Word, shape: Str) -> Bool {
  keys = word.keys()
  keys.size == shape.size and every i in 0..keys.size { initial_of(keys[i]) == shape[i] }
}

pub fn is_sayable(word: Word) -> Bool { shapes.any(shape => has_shape(word, shape)) }
