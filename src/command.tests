import ./helpers { small_keypad, spelled, typed }
import ./keypad { Misspelling }

fn on_turn(line: Str) -> Command { parse_command(line, small_keypad, must_repair: false) }
fn when_broken(line: Str) -> Command { parse_command(line, small_keypad, must_repair: true) }

test "on a turn, a line is a rule or a guess" {
  expect on_turn("  not   contain\t7 ") == :play(:impose(typed("not contain 7")))
  expect on_turn("guess ball") == :play(:guess(spelled("ball")))
  expect on_turn("guess") fails Misspelling.wrong_length
  expect on_turn(each("guess bell", "guess ba ll")) fails Misspelling.unknown_key
}

test "with a broken password, the only move is a repair" {
  expect when_broken(each("ball", "repair ball")) == :play(:repair(spelled("ball")))
  expect when_broken(each("guess ball", "contain 7")) fails RepairComesFirst {}
}

test "a player can always ask a question or quit" {
  must_repair = each(false, true)
  question = each(Question.all)
  expect parse_command(question.name, small_keypad, must_repair) == :ask(question)
  expect parse_command("quit", small_keypad, must_repair) == :quit
}

test "at the offer of a house rule, only keep, rules, help and quit are understood" {
  expect parse_keep_command("keep \t12") == :keep(12)
  expect parse_keep_command("keep none") == :keep_none
  other = each("keep", "1", "none", "keep -1", "keep 1 2", "keep 99999999999999999999", "hint")
  expect parse_keep_command(other) is none
}
