// Reads the lines that a player types, at each of the three kinds of prompt.
import ./house { House }
import ./keypad { Keypad }
import ./mode { Mode }
import ./rule_parser { parse_rule }
import ./rulebook { check_password }
import ./view { Move }
import ./word { Word }

// A line as every prompt reads it: trimmed and in lower case. A blank line gives none.
pub fn normalized(typed: [u8]) -> Text? {
  line = typed.trim()
  if line.is_empty() { none } else { line.lower_ascii().utf8_lossy() }
}

// An answer to the prompt for a starting password.
pub type PasswordCommand = choose(Word) | rules | help | quit

// A single duel has no house rules to show, so there `rules` is read as a password.
pub fn parse_password_command(
  line: Str,
  keypad: Keypad,
  house: House,
  mode: Mode,
) -> PasswordCommand {
  claim if succeeds and result is :choose(word) { house.admits(word) and word.keys() == line.bytes }

  match line {
    "rules" if mode is :ladder(_) => :rules
    "help" => :help
    "quit" => :quit
    else => {
      word = keypad.spell(line)
      check_password(word, house.rules, house.retired)
      :choose(word)
    }
  }
}

// Asking one of these doesn't use up a turn.
pub type Question = help | menu | rules | hint | suspects

// An answer to the prompt for a move or a repair.
pub type Command = play(Move) | ask(Question) | quit

pub type RepairComesFirst {}

// While a repair is owed, a word by itself is the new password.
pub fn parse_command(line: Str, keypad: Keypad, must_repair: Bool) -> Command {
  words = line.words().list()
  if words is ["quit"] { return :quit }
  if words is [word] and Question.from_name(word) is some(question) { return :ask(question) }

  :play(match (must_repair, words) {
    (true, [word]) | (true, ["repair", word]) => :repair(keypad.spell(word))
    (true, _) => fail RepairComesFirst {}
    (false, ["guess", ..]) => :guess(keypad.spell(words[1..].join(" ")))
    (false, _) => :impose(parse_rule(words.join(" "), keypad))
  })
}

// An answer to the doorkeeper's offer of a house rule.
pub type KeepCommand = keep(Int) | keep_none | rules | help | quit

pub fn parse_keep_command(line: Str) -> KeepCommand? {
  match line.words().list() {
    ["keep", "none"] => :keep_none
    ["keep", number] => :keep(try number.parse_digits(10))
    ["rules"] => :rules
    ["help"] => :help
    ["quit"] => :quit
    else => none
  }
}
