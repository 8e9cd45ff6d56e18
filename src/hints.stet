// Help for the player, worked out from their own view as the computer's moves are from its view.
import random { Rng }
import ./appraisal { Appraisal, appraise_rules }
import ./narration { edits }
import ./view { View }
import ./word { Word }
import ./wording { Form, form_of, shorthand }

const ideas_shown = 6
const repairs_shown = 4
const suspects_shown = 45
const words_per_row = 9

pub fn hint(view: View, edit rng: Rng) -> Text {
  if view.must_repair { repair_ideas(view, edit rng) } else { rule_ideas(view, edit rng) }
}

fn repair_ideas(view: View, edit rng: Rng) -> Text {
  cheapest = view.book.cheapest_repairs(view.password)
  "For {edits(cheapest.cost)}, you could have:\n{grid(rng.sample(cheapest.words, repairs_shown))}"
}

// These are a mixed bag, and not the best, so that the choice is still the player's.
fn rule_ideas(view: View, edit rng: Rng) -> Text {
  var appraisals = appraise_rules(view, edit rng), by_form = Map<Form, Appraisal>()
  if appraisals.any(has_bite) { appraisals.retain(has_bite) }
  rng.shuffle(edit appraisals)
  for appraisal in appraisals { by_form[form_of(appraisal.rule.demand)] = appraisal }
  if by_form.is_empty() { return "No rule of yours looks likely to hurt. Try a guess." }

  var text = idea_row("You could type", "It breaks about", "You'd hide among about")
  for idea in rng.sample(by_form.values(), ideas_shown).sorted_by(shown => shown.hit_chance) {
    percent = (100.0 * idea.hit_chance).to_fixed(0)
    text += "\n"
      + idea_row(shorthand(idea.rule), "{percent}% of suspects", idea.cover_left.with_commas())
  }

  text
}

fn has_bite(appraisal: Appraisal) -> Bool { appraisal.hit_chance >= 0.25 }

fn idea_row(rule: Str, harm: Str, cover: Str) -> Text {
  "  {rule.pad_end(25)}{harm.pad_end(20)}{cover}"
}

pub fn lineup(suspects: [Word], edit rng: Rng) -> Text {
  if suspects is [only] { return "The computer's password can only be {only}." }
  which = if suspects.size <= suspects_shown {
    "these"
  } else {
    "{suspects.size.with_commas()} words, such as"
  }

  "The computer's password is one of {which}:\n{grid(rng.sample(suspects, suspects_shown))}"
}

fn grid(words: [Word]) -> Text {
  cells = words.map(word => "{word}".pad_end(8)).sorted()
  cells.chunks(words_per_row).map(row => "  {row.join("").trim_end()}").join("\n")
}
