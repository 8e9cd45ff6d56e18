const door: Keypad = Keypad("aoubglz478")

fn parse(text: Str) -> Rule { parse_rule(text.lower_ascii().words().list(), door) }

test "a rule can be typed in shorthand or as a sentence" {
  expect parse(each("contain z", "must contain z", "rule contain z", "contain the letter z"))
    == Rule { demand: :contain('z') }
  expect parse(each("not start vowel", "Your password must not start with a vowel"))
    == Rule { demand: :start(:vowel), is_ban: true }
  expect parse(each("least 1 digit", "contain a digit")) == Rule { demand: :at_least(1, :digit) }
  expect parse("contain a") == Rule { demand: :contain('a') }
}

test "every rule reads back from its shorthand and from its sentence" {
  is_ban = each(false, true)
  for demand in all_demands(door) {
    rule = Rule { demand, is_ban }
    expect parse(shorthand(rule)) == rule
    expect parse(sentence(rule)) == rule
  }
}

test "a sentence is read back as it was announced, whichever way round its keys were typed" {
  rule = parse(each("touch a 7", "touch 7 a", "not touch 7 a"))
  expect parse(sentence(rule)) == rule
  expect parse("Your password must {sentence(rule)}.") == rule
}

test "every form has a demand" {
  form = each(Form.all)
  expect all_demands(door).any(demand => form_of(demand) == form)
}

test "a mistake in the operands names the form" {
  expect parse(each("contain", "contain q", "contain zz", "contain é")) fails :bad_operands(
    :contain
  )
  expect parse(each("least 0 vowels", "least 4 vowels", "least 2 cats")) fails :bad_operands(:least)
  expect parse("sum 99999999999999999999") fails :bad_operands(:sum)
  expect parse("stutter 2") fails :bad_operands(:stutter)
  expect parse(each("", "not", "must", "dance", "not not prime")) fails :unknown
}

test "a ban on a quota is read out as a ceiling" {
  expect sentence(parse("not least 1 digit")) == "not contain any digits"
  expect sentence(parse("not least 3 vowels")) == "not contain more than 2 vowels"
}

expect footnote(:total(:holes, 2), door) == "add up a=1 o=1 b=1 g=1 4=1 8=2"
