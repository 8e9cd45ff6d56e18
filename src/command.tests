import random { Rng }
import ./clubhouse { Clubhouse }
import ./form { form_of }
import ./helpers { any_of, small_keypad, spelled, typed }
import ./keypad { Misspelling }
import ./ladder { Rung }
import ./narration { announcement, explained }
import ./refusals { not_a_rule }
import ./rule { Demand, Rule, all_demands }
import ./rule_parser { NotARule }
import ./wording { footnote, sentence, shorthand }

fn on_turn(line: Str) -> Command { parse_command(line, small_keypad, must_repair: false) }
fn when_broken(line: Str) -> Command { parse_command(line, small_keypad, must_repair: true) }

test "case and the space around a line are ignored, and so is a blank line" {
  expect normalized(" Guess BALL\r") == "guess ball"
  expect normalized(each("", " \t")) is none
}

fn at_start(line: Str, mode: Mode) -> PasswordCommand {
  parse_password_command(line, small_keypad, House {}, mode)
}

test "before a duel, a line is a password, help or quit, and in a ladder it may be rules" {
  ladder = Mode.ladder(Rung { rival: :rookie, lives: 3 })
  mode = each(Mode.single, ladder)
  expect at_start("ball", mode) == :choose(spelled("ball"))
  expect at_start("help", mode) == :help and at_start("quit", mode) == :quit
  expect at_start(each("hint", "help me"), mode) fails Misspelling.unknown_key
  expect at_start("rules", ladder) == :rules
  expect at_start("rules", :single) fails Misspelling.unknown_key
}

test "on a turn, a line is a rule or a guess" {
  expect on_turn("  not   contain\t7 ") == :play(:impose(typed("not contain 7")))
  expect on_turn("\"  must  not repeat a  key. \"\t(no key  twice, anywhere in the word)")
    == :play(:impose(typed("not repeat")))
  expect on_turn("guess ball") == :play(:guess(spelled("ball")))
  expect on_turn("guess") fails Misspelling.wrong_length
  expect on_turn(each("guess bell", "guess ba ll")) fails Misspelling.unknown_key
}

test "with a broken password, the only move is a repair" {
  expect when_broken(each("ball", "repair ball")) == :play(:repair(spelled("ball")))
  expect when_broken(each("guess ball", "contain 7")) fails RepairComesFirst {}
}

test "a player can always ask a question or quit" {
  must_repair = each(false, true)
  question = each(Question.all)
  expect parse_command(question.name, small_keypad, must_repair) == :ask(question)
  expect parse_command("quit", small_keypad, must_repair) == :quit
}

test "at the offer of a house rule, only keep, rules, help and quit are understood" {
  expect parse_keep_command("keep \t12") == :keep(12)
  expect parse_keep_command("keep none") == :keep_none
  other = each("keep", "1", "none", "keep -1", "keep 1 2", "keep 99999999999999999999", "hint")
  expect parse_keep_command(other) is none
}

// The rule that a line is taken for, or none if it's refused.
fn rule_in(line: Str, club: Clubhouse) -> Rule? {
  command = parse_command(line.lower_ascii(), club.keypad(), false) catch _ { return none }
  if command is :play(:impose(rule)) { rule } else { none }
}

// A rule and its ban for each form, with drawn operands. Keys may touch either way round.
fn rules_of_each_form(club: Clubhouse, edit rng: Rng) -> List<Rule> {
  var rules = List<Rule>()
  for _, demands in all_demands(club.keypad()).group_by(demand => form_of(demand)) {
    var demand = any_of(demands, edit rng)
    if demand is :touch(a, b) and rng.chance(0.5) { demand = Demand.touch(b, a) }
    for is_ban in [false, true] { rules.push(Rule { demand, is_ban }) }
  }

  rules
}

// The lines of a decree that give its rule: the sentence in quotation marks, and any footnote.
fn decreed(rule: Rule, club: Clubhouse) -> List<Text> {
  announcement(:ruled(:computer, rule, true), club)
    .lines()
    .filter(line => line.starts_with("  "))
    .map(line => "{line}")
}

test "any rule can be typed back as it's printed, and means the same" (club: Clubhouse, seed: u32) {
  var rng = random.new(seed)
  for rule in rules_of_each_form(club, edit rng) {
    decree = decreed(rule, club)
    printed: List<Text> = [
      decree[0],
      decree.join(""),
      decree.join("").replace(`"`, ""),
      explained(rule, club.keypad()),
      shorthand(rule),
      "\"{shorthand(rule)}\"",  // As help and the advice on a mistyped rule have it.
    ]
    for line in printed { expect (line, rule_in(line, club)) == (line, rule) }
  }
}

test "only a rule's own footnote, and only a pair of quotation marks, is taken" (
  club: Clubhouse,
  seed: u32,
) {
  var rng = random.new(seed)
  rules = rules_of_each_form(club, edit rng)
  elsewhere = any_of(Clubhouse.all, edit rng).keypad()
  for rule in rules {
    own = footnote(rule, club.keypad())
    others = [
      footnote(Rule { ..rule, is_ban: not rule.is_ban }, club.keypad()),
      footnote(any_of(rules, edit rng), club.keypad()),
      footnote(rule, elsewhere),
    ].filter(note => note != own)
    stray = any_of(others.map(note => "({note else ""})") + ["(really)"], edit rng)
    bare = sentence(rule)
    whole = explained(rule, club.keypad())
    damaged: List<Text> = [
      "\"{whole}",
      "{bare}\"",
      "\"\"{bare}\"\"",
      "{whole} x",
      "{whole})",
      whole[..whole.size - 1] + "(",
    ]
    lines: List<Text> = [
      "{any_of([bare, whole, decreed(rule, club)[0]], edit rng)} {stray}",
      any_of(damaged, edit rng),
    ]
    for line in lines { expect (line, rule_in(line, club)) == (line, none) }
  }
}

fn advice_on(line: Str, club: Clubhouse) -> Text? {
  _ = parse_command(line, club.keypad(), false) catch NotARule(mistake) {
    return not_a_rule(mistake, club.keypad())
  }

  none
}

test "following the advice on a mistyped rule makes the rule that was meant" (
  club: Clubhouse,
  seed: u32,
) {
  var rng = random.new(seed)
  for rule in rules_of_each_form(club, edit rng) {
    form = form_of(rule.demand)
    preamble = any_of(["", "must ", "rule ", "your password must "], edit rng)
    slip = any_of(["twice", "q q q", "(really)"], edit rng)
    advice = advice_on("{preamble}{shorthand(rule)} {slip}", club) else panic("it's mistyped")

    // The player types what's in quotation marks, with their own operands in place of the capitals.
    template = advice.split('"').get(1) else panic("the advice says what to type")
    operands = shorthand(rule).cut_text(form.name).1 else panic("a shorthand names its form")
    retyped = template.trim_suffix(form.operands) + operands
    expect (advice, rule_in(retyped, club)) == (advice, rule)
    expect advice.contains(form.summary) and advice.lines().all(line => line.size <= 80)
    expect advice.contains("vowels [") == form.operands.contains("KEY")
  }
}
