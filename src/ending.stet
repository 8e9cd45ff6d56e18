// The last screen, which says who won and shows both passwords' histories.
import ./clubhouse { Clubhouse }
import ./duel { Duel, Side }
import ./narration { edits, heading, rule_label }
import ./secret { Secret }
import ./wording { sentence }

// A duel with no winner is one that the player has left. Only the last duel settles the seat.
pub fn ending(duel: Duel, club: Clubhouse, is_last: Bool = true) -> Text {
  "{verdict(duel, club, is_last)}\n\n{histories(duel)}"
}

fn verdict(duel: Duel, club: Clubhouse, is_last: Bool) -> Text {
  winner = duel.winner() else return "{heading("You slip away")}\nThe {club.doorkeeper} shrugs."
  reason = cause_of_defeat(duel, winner.rival())
  lines: List<Text> = match winner {
    :human => [
      heading("You win!"),
      "The computer hangs its screen in shame.",
      reason,
      if is_last {
        "Welcome to {club.title}!"
      } else {
        "The {club.doorkeeper} waves you up the ladder."
      },
    ]
    :computer => [
      heading("The computer wins"),
      reason,
      if is_last {
        "The {club.doorkeeper} shuts the door. You hear happy beeping from inside."
      } else {
        "That costs you a life, but the {club.doorkeeper} lets you try again."
      },
    ]
  }

  lines.join("\n")
}

fn cause_of_defeat(duel: Duel, loser: Side) -> Text {
  password = duel.secret(loser).password
  if duel.stage == :unmasked { return "The password {password} is a secret no more." }
  repairs = duel.book.cheapest_repairs(password)
  "The cheapest repair, such as {password} to {repairs.words[0]}, takes {edits(repairs.cost)}. "
    + "{if loser == :human { "You" } else { "It" }} had {duel.secret(loser).edits_left}."
}

// Has a column for each password, and a row for each rule and guess.
fn histories(duel: Duel) -> Text {
  // Only the edits left can outgrow a column. The computer's may, since no caption follows them.
  width = max(10, balance(duel.secret(:human)).size)
  var rows: List<Text> = [
    row(width, "", side => if side == :human { "YOU" } else { "COMPUTER" }),
    row(width, "", side => "{duel.secret(side).original}"),
  ]
  house = duel.book.house
  for at, rule in house.rules {
    rows.push(row(width, rule_label(at + 1, house) + sentence(rule), _ => "|"))
  }

  var rule_number = house.rules.size
  for event in duel.events {
    match event {
      :ruled(author, rule, broke_password) => {
        rule_number += 1
        caption = "{rule_label(rule_number, house)}{subject(author)}: {sentence(rule)}"
        rows.push(row(width, caption, side => {
          if broke_password and side != author { fate(duel.secret(side), rule_number) } else { "|" }
        }))
      }
      :repaired(_, _) => {}  // This is on its rule's row.
      :guessed(guesser, guess, warmth) => {
        caption = "    {subject(guesser)} guessed {guess}: {warmth.name}"
        rows.push(row(width, caption, side => if warmth == :right and side != guesser {
          "GUESSED"
        } else {
          "|"
        }))
      }
    }
  }

  rows.push(row(width, "", side => "{duel.secret(side).password}"))
  rows.push(row(width, "", side => balance(duel.secret(side))))
  rows.join("\n")
}

// What became of a password that this rule broke.
fn fate(secret: Secret, rule_number: Int) -> Text {
  repair = secret.repairs.first_where(made => made.rule_number == rule_number) else return "BROKEN"
  "{"{repair.to}".pad_end(6)} -{repair.cost}"
}

fn balance(secret: Secret) -> Text { "{secret.edits_left} left" }

fn row(human_width: Int, caption: Str, cell: fn(Side) -> Text) -> Text {
  "  {cell(:human).pad_end(human_width)} {cell(:computer).pad_end(9)} {caption}".trim_end()
}

fn subject(side: Side) -> Str {
  if side == :human { "you" } else { "computer" }
}
