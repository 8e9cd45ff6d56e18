// What the player reads during a duel. None of it is made from the computer's password.
import ./clubhouse { Clubhouse }
import ./duel { Event, Side, Warmth }
import ./form { Form }
import ./house { House }
import ./key { Kind, kind_of }
import ./keypad { Keypad, min_length }
import ./rival { Rival }
import ./rule { Rule }
import ./view { View }
import ./word { Word, max_length }
import ./wording { footnote, sentence }

const screen_width = 80
const words_per_row = 9

pub fn welcome(club: Clubhouse, budget: Int) -> Text {
  "{introduction(club, budget)}\n\n{keypad_line(club.keypad())}\n\n{password_prompt}"
}

pub fn introduction(club: Clubhouse, budget: Int) -> Text {
  """
    YOUR PASSWORD MUST CONTAIN

    There is one seat left in {club.title}, and the
    computer wants it too. The {club.doorkeeper} at the door proposes a duel.

    You each whisper a password, and take turns adding rules that your own obeys.
    Whoever's password breaks must repair it, out of a budget of {edits(budget)}. Win by
    leaving the computer a repair it can't afford, or by guessing its password.
    But every rule you make is a clue to yours.
    """
}

pub const password_prompt =
  "Invent a nonsense password of {min_length} to {max_length} of these keys."

pub const help = """
  On your turn, type one of these:
    a rule       such as "contain a" or "not end digit". Your password must obey
                 it, and from then on it binds you both.
    guess WORD   If it's right, you win. If not, you hear how near it came.
                 If you've already guessed it in this duel, and the computer
                 hasn't repaired its password since, you're reminded of the
                 answer and move again. Once it has, the word is an ordinary
                 guess, which takes your turn and can win. Your own repairs
                 don't matter.

  When a rule breaks your password, type a new one that obeys every rule. Each
  key that you insert, delete or replace costs an edit. If no repair fits what's
  left of your budget, you lose.

  These don't use up your turn:
    menu         the kinds of rule that are open so far
    rules        the standing rules and the score
    hint         some rules that you could add, or some cheap repairs
    suspects     the words that the computer's password could still be
    quit         give up

  The suspects come from the doorkeeper's announcements alone. You may do better:
  the computer starts with a word that can be said aloud, and always makes one of
  the cheapest repairs.
  """

pub fn keypad_line(keypad: Keypad) -> Text {
  "  "
    + Kind.all
      .map(kind => {
        keys = keypad.keys.filter(key => kind_of(key) == kind)
        "{kind.name}s " + keys.map(key => "[{Char(key)}]").join("")
      })
      .join("   ")
}

pub fn heading(title: Str) -> Text { "\n" + "=== {title} ".pad_end(66, '=') }

pub fn round_heading(round: Int) -> Text { heading("Round {round}") }

pub fn board(view: View) -> Text { "{round_heading(view.round)}\n{position(view)}" }

// The standing rules, each marked by whether the player's password obeys it, and then the score.
pub fn position(view: View) -> Text {
  var lines: List<Text> = [keypad_line(view.book.keypad), ""]
  for at, rule in view.book.rules {
    if at == 0 { lines.push("  Your password must...") }
    mark = if rule.allows(view.password) { "ok" } else { "NO" }
    label = "  {mark} {rule_label(at + 1, view.book.house)}"
    lines.push(rule_line(label, rule, view.book.keypad))
  }

  if not view.book.rules.is_empty() { lines.push("") }
  lines.push(score_line("You", "{view.password}", view.edits_left, view.cover.size))
  lines.push(score_line("Computer", "???", view.rival_edits_left, view.suspects.size))
  lines.join("\n")
}

pub fn rule_label(number: Int, house: House) -> Text {
  "{"{number}".pad_start(2)}. {if number <= house.rules.size { "house: " } else { "" }}"
}

// A footnote that doesn't fit goes under its rule.
pub fn rule_line(label: Str, rule: Rule, keypad: Keypad) -> Text {
  line = label + explained(rule, keypad)
  if line.size > screen_width and footnote(rule, keypad) is some(note) {
    return "{label}{sentence(rule)}\n{" ".repeat(label.size)}({note})"
  }

  line
}

pub fn grid(words: [Word]) -> Text {
  cells = words.map(word => "{word}".pad_end(8)).sorted()
  cells.chunks(words_per_row).map(row => "  {row.join("").trim_end()}").join("\n")
}

fn score_line(name: Str, password: Str, edits_left: Int, cover: Int) -> Text {
  hiding = if cover == 1 {
    "with nowhere to hide"
  } else {
    "hiding among {cover.with_commas()} words"
  }

  "  {name.pad_end(10)}{password.pad_end(8)}{edits(edits_left)} left, {hiding}"
}

pub fn explained(rule: Rule, keypad: Keypad) -> Text {
  note = footnote(rule, keypad) else return sentence(rule)
  "{sentence(rule)} ({note})"
}

pub fn menu(round: Int) -> Text {
  title = "Rules you can add. Put \"not\" before one to ban it."
  list_forms(title, Form.all.filter(form => form.round <= round))
}

// The forms that open in this round, if there are any.
pub fn menu_news(round: Int) -> Text? {
  if round == 1 { return menu(round) }
  forms = Form.all.filter(form => form.round == round)
  if forms.is_empty() { none } else { list_forms("Stranger rules are now on the menu:", forms) }
}

fn list_forms(title: Str, forms: [Form]) -> Text {
  title + forms.map(form => "\n{menu_row(form)}").join("")
}

pub fn menu_row(form: Form) -> Text { "  {form.syntax().pad_end(15)}{form.summary}" }

pub fn prompt(view: View) -> Text {
  if not view.must_repair {
    return "Your move: add a rule, or guess WORD. (menu, hint, suspects, help)"
  }

  cost = view.book.cheapest_repairs(view.password).cost
  "Repair {view.password}: type a new password. It can be done in {edits(cost)}. (hint)"
}

pub fn announcement(event: Event, club: Clubhouse) -> Text {
  match event {
    :ruled(author, rule, broke_password) => {
      decrees = if author == :human { "You decree" } else { "The computer decrees" }
      note = footnote(rule, club.keypad()).map(text => "  ({text})\n") else ""
      reaction = if broke_password { "rings a bell" } else { "yawns" }
      verdict = if broke_password { "is broken!" } else { "already obeys." }
      "{decrees}:\n  \"Your password must {sentence(rule)}.\"\n{note}"
        + "The {club.doorkeeper} {reaction}. {possessive(author.rival())} password {verdict}"
    }
    :repaired(:human, cost) => "You whisper your new password, and pay {edits(cost)}."
    :repaired(:computer, cost) => "The computer whispers a new password, and pays {edits(cost)}."
    :guessed(guesser, guess, warmth) => {
      guesses = if guesser == :human { "You guess" } else { "The computer guesses" }
      "{guesses} {guess}.\n{answer_line(warmth, club)}"
    }
  }
}

// This takes the place of the guess's announcement.
pub fn retry(guess: Word, warmth: Warmth, club: Clubhouse) -> Text {
  """
    You guess {guess}.
    You've tried it before, but the computer has repaired its password since.
    {answer_line(warmth, club)}
    """
}

pub fn reminder(guess: Word, warmth: Warmth, club: Clubhouse) -> Text {
  "You've already guessed {guess}, so it's still your move.\n{answer_line(warmth, club)}"
}

fn answer_line(warmth: Warmth, club: Clubhouse) -> Text {
  "\"{reply_to_guess(warmth)}\" says the {club.doorkeeper}."
}

table reply_to_guess(warmth: Warmth) -> Str {
  :right => "That's the word!"
  :hot   => "Hot! One edit away,"
  :warm  => "Warm. Two edits away,"
  :cold  => "Cold. Three edits away or more,"
}

fn possessive(side: Side) -> Str {
  if side == :human { "Your" } else { "The computer's" }
}

pub fn duel_replay(seed: Int, budget: Size, rival: Rival) -> Text {
  replay("duel", seed, budget, if rival == :regular { "" } else { " --rival {rival.name}" })
}

pub fn replay(what: Str, seed: Int, budget: Size, other_options: Str) -> Text {
  """
    To replay this {what}, or to set it for a friend, use:
      --seed {seed} --edits {budget}{other_options}
    """
}

pub fn edits(count: Int) -> Text { count.with_noun("edit", "edits") }
