// What a rule can ask about a single key, which is a lower-case letter or a digit.

pub type Kind = vowel | consonant | digit

pub table kind_of(key: u8) -> Kind {
  'a' or 'e' or 'i' or 'o' or 'u' => :vowel
  '0'..='9'                       => :digit
  else                            => :consonant
}

// A way to give each key a value.
pub type Scale = sum | holes | scrabble | roman

pub fn Scale.value(self, key: u8) -> Int {
  match self {
    :sum => if key.is_digit() { Int(key - '0') } else { 0 }
    :holes => holes_in(key)
    :scrabble => scrabble_points(key)
    :roman => roman_value(key)
  }
}

pub fn Scale.total(self, keys: [u8]) -> Int { keys.sum(key => @value(key)) }

fn holes_in(key: u8) -> Int {
  match key {
    '8' => 2
    'a' | 'b' | 'd' | 'e' | 'g' | 'o' | 'p' | 'q' | '0' | '4' | '6' | '9' => 1
    else => 0
  }
}

fn scrabble_points(key: u8) -> Int {
  match key {
    'q' | 'z' => 10
    'j' | 'x' => 8
    'k' => 5
    'f' | 'h' | 'v' | 'w' | 'y' => 4
    'b' | 'c' | 'm' | 'p' => 3
    'd' | 'g' => 2
    '0'..='9' => 0
    else => 1
  }
}

table roman_value(key: u8) -> Int {
  'i'  => 1
  'v'  => 5
  'x'  => 10
  'l'  => 50
  'c'  => 100
  'd'  => 500
  'm'  => 1000
  else => 0
}
