import ./helpers { small_keypad, spelled, typed }
import ./rule { Rule, all_demands }

test "the house's notice has its rules, their footnotes and the retired words" {
  house = House {
    rules: ["contain l", "not repeat"].map(typed),
    retired: ["lab7", "ball"].map(spelled),
  }

  expect house_notice(house, small_keypad) == """
    By the house rules, your password must...
       1. house: contain the letter l
       2. house: not repeat a key (no key twice, anywhere in the word)

    These passwords are retired:
      ball    lab7
    """
}

test "any house's notice fits a terminal of 80 columns" {
  keypad = each(Clubhouse.all).keypad()
  is_ban = each(false, true)
  rules = all_demands(keypad).map(demand => Rule { demand, is_ban })
  notice = house_notice(House { rules, retired: small_keypad.passwords() }, keypad)
  expect notice.lines().filter(line => line.size > 80) == []
}
