// What the player reads only in a ladder: before, during, between and after its duels.
import ./bout { Opening }
import ./clubhouse { Clubhouse }
import ./house { House }
import ./keypad { Keypad }
import ./ladder { Ladder, Outcome, Rung, min_allowed_words, starting_lives }
import ./narration {
  grid, heading, keypad_line, password_prompt, position, round_heading, rule_label, rule_line,
}
import ./view { View }

pub fn introduction(club: Clubhouse, budget: Int) -> Text {
  """
    {narration.introduction(club, budget)}

    But one duel won't do. There are three rivals to beat, each sharper than the
    last, and every loss costs a life. Type help for the ladder's rules.
    """
}

pub const help = """
  {narration.help}

  The ladder: beat the rookie, the regular and then the champion. A loss costs one
  of your {starting_lives} lives, and you meet that rival again. Each duel starts at round 1,
  with new passwords and full budgets.

  After you beat the rookie or the regular, type one of these:
    keep N       Rule N of that duel becomes a house rule, which binds you both
                 from the start of every later duel. It has to leave at least
                 {min_allowed_words.with_commas()} allowed words.
    keep none    go on without a new house rule

  When a duel ends, every password that either of you had is retired. Nobody may
  hold it again, though it may still be guessed. Type rules to see the house rules
  and the retired words. If they leave the computer no word that it can say aloud,
  it starts with any allowed word, and the doorkeeper says so.
  """

// `number` counts the ladder's duels from 1.
pub fn duel_opening(number: Int, rung: Rung, opening: Opening) -> Text {
  keypad = opening.club.keypad()
  var paragraphs: List<Text> = [
    "{heading("Duel {number}")}\n{rung_line(rung)}",
    house_notice(opening.house, keypad),
  ]
  if opening.is_tongue_tied() {
    paragraphs.push("""
      "No allowed word is one that the computer can say aloud," says the {opening.club.doorkeeper},
      "so it starts with any allowed word."
      """)
  }

  "{paragraphs.join("\n\n")}\n\n{keypad_line(keypad)}\n\n{password_prompt}"
}

fn rung_line(rung: Rung) -> Text {
  "You face the {rung.rival.name}, with {rung.lives.with_noun("life", "lives")}."
}

pub fn board(view: View, rung: Rung) -> Text {
  "{round_heading(view.round)}\n  {rung_line(rung)}\n{position(view)}"
}

// The answer to `rules` during a duel. The board already has the house's rules.
pub fn rules(view: View, rung: Rung) -> Text {
  "{board(view, rung)}\n\n{retired_notice(view.book.house)}"
}

pub fn house_notice(house: House, keypad: Keypad) -> Text {
  var text = if house.rules.is_empty() {
    "There are no house rules."
  } else {
    "By the house rules, your password must..."
  }

  for at, rule in house.rules {
    text += "\n" + rule_line("  {rule_label(at + 1, house)}", rule, keypad)
  }

  "{text}\n\n{retired_notice(house)}"
}

fn retired_notice(house: House) -> Text {
  if house.retired.is_empty() { return "No password is retired yet." }
  "These passwords are retired:\n{grid(house.retired)}"
}

pub const keep_prompt = "Type \"keep N\" to make one a house rule, or \"keep none\". (rules, help)"

pub fn offers(ladder: Ladder) -> Text {
  var text = "The {ladder.club.doorkeeper} offers to make one of this duel's rules stand for good:"
  for offer in ladder.offers {
    label = "  {rule_label(offer.number, ladder.house)}"
    text += "\n" + rule_line(label, offer.rule, ladder.club.keypad())
  }

  "{text}\n\n{keep_prompt}"
}

pub fn summary(outcomes: [Outcome]) -> Text {
  var lines: List<Text> = [heading("Your ladder")]
  if outcomes.is_empty() { lines.push("No duel was finished.") }
  for at, outcome in outcomes {
    winner = if outcome.winner == :human { "you" } else { "the computer" }
    how = if outcome.is_by_guess { "by a guess" } else { "on edits" }
    lines.push("  {at + 1}. the {outcome.rival.name.pad_end(10)}won by {winner}, {how}")
  }

  lines.join("\n")
}

pub fn replay(seed: Int, budget: Size) -> Text {
  narration.replay("ladder", seed, budget, " --ladder")
}
