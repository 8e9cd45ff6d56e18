// Tells the player why a line wasn't accepted, and what to try.
import ./command { RepairComesFirst }
import ./duel { RuleRefusal }
import ./house { House }
import ./keypad { Keypad, Misspelling, min_length }
import ./ladder { KeepRefusal, min_allowed_words }
import ./narration { edits, explained, keypad_line, menu_row }
import ./rule { Rule }
import ./rule_parser { NotARule }
import ./rulebook { BrokenRule, Retired }
import ./secret { TooCostly }
import ./view { View }
import ./word { max_length }

// A parameter can't hold one of several types of failure, so each of these three takes a function
// that fails with it.

pub fn password_refusal(
  refuse: fn() -> never fails Misspelling | BrokenRule | Retired,
  keypad: Keypad,
  house: House,
) -> Text {
  refuse() catch refusal {
    match refusal {
      Misspelling(mistake) => misspelling(mistake, keypad)
      BrokenRule(broken) => broken_rule(broken, house.rules, keypad)
      Retired(password) => retired(password)
    }
  }
}

pub fn line_refusal(
  refuse: fn() -> never fails Misspelling | NotARule | RepairComesFirst,
  keypad: Keypad,
) -> Text {
  refuse() catch refusal {
    match refusal {
      Misspelling(mistake) => misspelling(mistake, keypad)
      NotARule(mistake) => not_a_rule(mistake, keypad)
      RepairComesFirst(_) => "Repair your password first. Type the new one, as a single word."
    }
  }
}

pub fn move_refusal(
  refuse: fn() -> never fails RuleRefusal | BrokenRule | Retired | TooCostly,
  view: View,
) -> Text {
  refuse() catch refusal {
    match refusal {
      RuleRefusal(reason) => rule_refusal(reason, view)
      BrokenRule(broken) => broken_rule(broken, view.book.rules, view.book.keypad)
      Retired(password) => retired(password)
      TooCostly(price) => too_costly(price, view)
    }
  }
}

fn misspelling(mistake: Misspelling, keypad: Keypad) -> Text {
  match mistake {
    :wrong_length => "A password has {min_length} to {max_length} keys."
    :unknown_key => "The door has only these keys:\n{keypad_line(keypad)}"
  }
}

pub fn not_a_rule(mistake: NotARule, keypad: Keypad) -> Text {
  match mistake {
    :unknown => "That's no rule the door knows. Type menu to list them, or guess WORD to guess."
    :bad_operands(form, is_ban) => {
      keys = if form.operands.contains("KEY") { "\n{keypad_line(keypad)}" } else { "" }
      if is_ban {
        "Type \"not {form.syntax()}\" to ban this rule:\n{menu_row(form)}{keys}"
      } else {
        "Type \"{form.syntax()}\": {form.summary}.{keys}"
      }
    }
  }
}

fn rule_refusal(refusal: RuleRefusal, view: View) -> Text {
  match refusal {
    :too_early => "That's too strange for round {view.round}. Type menu to see what's open."
    :disobeyed => "Hypocrite! Your own password, {view.password}, doesn't obey that."
    :redundant => "Every word that's still allowed obeys that already. Try another."
  }
}

pub fn broken_rule(broken: BrokenRule, rules: [Rule], keypad: Keypad) -> Text {
  rule = rules[broken.number - 1]
  "That breaks rule {broken.number}. Your password must...\n  {explained(rule, keypad)}"
}

fn retired(refusal: Retired) -> Text { "{refusal.word} is retired, so nobody may hold it again." }

fn too_costly(price: TooCostly, view: View) -> Text {
  "That would take {edits(price.cost)}, and you have {view.edits_left} left."
}

pub const keep_comes_first =
  "That's no answer. Type \"keep N\" with a listed number, or \"keep none\"."

pub fn keep_refusal(refusal: KeepRefusal) -> Text {
  match refusal {
    :not_offered => "No rule that was made in this duel has that number. Type rules to list them."
    :too_few_words(count) => "That would leave only {count.with_noun("word", "words")}, and the next duel needs at least {min_allowed_words.with_commas()}."
  }
}
