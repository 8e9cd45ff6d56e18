// Help for the player, worked out from their own view as the computer's moves are from its view.
import random { Rng }
import ./appraisal { appraise_rules }
import ./form { Form, form_of }
import ./narration { edits, grid }
import ./rule { Rule }
import ./view { View }
import ./word { Word }
import ./wording { shorthand }

const min_bite = 0.25
const ideas_shown = 6
const repairs_shown = 4
const suspects_shown = 45

pub fn hint(view: View, edit rng: Rng) -> Text {
  if view.must_repair { repair_ideas(view, edit rng) } else { rule_ideas(view, edit rng) }
}

fn repair_ideas(view: View, edit rng: Rng) -> Text {
  cheapest = view.book.cheapest_repairs(view.password)
  "For {edits(cheapest.cost)}, you could have:\n{grid(rng.sample(cheapest.words, repairs_shown))}"
}

// An appraisal comes from samples that favor short words, so the player's figures are counted.
type Idea { rule: Rule, share_broken: F64, cover_left: Int }

fn Idea.new(rule: Rule, view: View) -> Idea {
  broken = view.suspects.count(word => not rule.allows(word))
  Idea {
    rule,
    share_broken: F64(broken) / F64(view.suspects.size),
    cover_left: view.cover.count(word => rule.allows(word)),
  }
}

fn rule_ideas(view: View, edit rng: Rng) -> Text {
  var ideas = shortlist(view, edit rng).map(rule => Idea(rule, view))
  drop_duds(edit ideas, idea => idea.share_broken)
  if ideas.is_empty() { return "No rule of yours looks likely to hurt. Try a guess." }

  var text = idea_row("You could type", "It breaks about", "You'd hide among")
  for idea in rng.sample(ideas, ideas_shown).sorted_by(shown => shown.share_broken) {
    percent = (100.0 * idea.share_broken).to_fixed(0)
    text += "\n"
      + idea_row(shorthand(idea.rule), "{percent}% of suspects", idea.cover_left.with_commas())
  }

  text
}

// At most one rule of each form. They're a mixed bag, and not the best, so that the choice is still
// the player's.
fn shortlist(view: View, edit rng: Rng) -> List<Rule> {
  var appraisals = appraise_rules(view, edit rng), by_form = Map<Form, Rule>()
  drop_duds(edit appraisals, appraisal => appraisal.hit_chance)
  rng.shuffle(edit appraisals)
  for appraisal in appraisals { by_form[form_of(appraisal.rule.demand)] = appraisal.rule }
  by_form.values()
}

// Drops the rules that break few suspects, unless they all do.
fn drop_duds<T>(edit rules: List<T>, bite: fn(T) -> F64) {
  if rules.any(rule => bite(rule) >= min_bite) { rules.retain(rule => bite(rule) >= min_bite) }
}

fn idea_row(rule: Str, harm: Str, cover: Str) -> Text {
  "  {rule.pad_end(25)}{harm.pad_end(20)}{cover}"
}

pub fn lineup(suspects: [Word], edit rng: Rng) -> Text {
  if suspects is [only] { return "The computer's password can only be {only}." }
  which = if suspects.size <= suspects_shown {
    "these"
  } else {
    "{suspects.size.with_commas()} words, such as"
  }

  "The computer's password is one of {which}:\n{grid(rng.sample(suspects, suspects_shown))}"
}
