import ./helpers { small_keypad, spelled, typed }
import ./keypad { Misspelling }

fn on_turn(line: Str) -> Command { parse_command(line, small_keypad, must_repair: false) }
fn when_broken(line: Str) -> Command { parse_command(line, small_keypad, must_repair: true) }

test "on a turn, a line is a rule or a guess" {
  expect on_turn("  not   contain\t7 ") == :play(:impose(typed("not contain 7")))
  expect on_turn("guess ball") == :play(:guess(spelled("ball")))
  expect on_turn("guess") fails Misspelling.wrong_length
  expect on_turn(each("guess bell", "guess ba ll")) fails Misspelling.unknown_key
}

test "with a broken password, the only move is a repair" {
  expect when_broken(each("ball", "repair ball")) == :play(:repair(spelled("ball")))
  expect when_broken(each("guess ball", "contain 7")) fails RepairComesFirst {}
}

test "a player can always ask a question or quit" {
  must_repair = each(false, true)
  question = each(Question.all)
  expect parse_command(question.name, small_keypad, must_repair) == :ask(question)
  expect parse_command("quit", small_keypad, must_repair) == :quit
}
