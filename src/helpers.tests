import ./word { Word }

pub fn spelled(text: Str) -> Word { Word.of(text) else panic("a test's word is too long") }
