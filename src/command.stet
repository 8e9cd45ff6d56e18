// The lines that a player can type.
import ./house { House }
import ./keypad { Keypad }
import ./rulebook { check_password }
import ./view { Move }
import ./word { Word }
import ./wording { parse_rule }

// Asking one of these doesn't use up a turn.
pub type Question = help | menu | rules | hint | suspects

pub type Command = play(Move) | ask(Question) | quit

pub type RepairComesFirst {}

// While a repair is owed, a word by itself is the new password.
pub fn parse_command(line: Str, keypad: Keypad, must_repair: Bool) -> Command {
  words = line.words().list()
  if words is ["quit"] { return :quit }
  if words is [word] and Question.from_name(word) is some(question) { return :ask(question) }

  :play(match (must_repair, words) {
    (true, [word]) | (true, ["repair", word]) => :repair(keypad.spell(word))
    (true, _) => fail RepairComesFirst {}
    (false, ["guess", ..]) => :guess(keypad.spell(words[1..].join(" ")))
    (false, _) => :impose(parse_rule(words, keypad))
  })
}

pub fn starting_password(line: Str, keypad: Keypad, house: House) -> Word {
  claim if succeeds { house.admits(result) and result.keys() == line.bytes }

  word = keypad.spell(line)
  check_password(word, house.rules, house.retired)
  word
}

// An answer to the doorkeeper's offer of a house rule.
pub type KeepCommand = keep(Int) | keep_none | rules | help | quit

pub fn parse_keep_command(line: Str) -> KeepCommand? {
  match line.words().list() {
    ["keep", "none"] => :keep_none
    ["keep", number] => :keep(try number.parse_digits(10))
    ["rules"] => :rules
    ["help"] => :help
    ["quit"] => :quit
    else => none
  }
}
