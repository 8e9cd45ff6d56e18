// Runs one duel on the terminal.
import io
import random { Rng }
import system
import ./bout { Bout, Opening }
import ./clubhouse { Clubhouse }
import ./command { Question, RepairComesFirst, parse_command }
import ./duel { RuleRefusal }
import ./ending { ending }
import ./hints
import ./keypad { Misspelling }
import ./narration
import ./refusals
import ./rival { Rival }
import ./rulebook { BrokenRule, Retired }
import ./secret { TooCostly }
import ./view { Move }
import ./word { Word }
import ./wording { NotARule }

// Hints depend on the player's password, so they have random numbers of their own.
type Session { club: Clubhouse, bout: Bout, hint_rng: Rng }

pub fn run(seed: Int, budget: Size, rival: Rival) {
  // There's one bout, and all that it gets from the player is the password that they chose.
  claim Bout.new.calls.size <= 1
  claim before Bout.new(given, met, word, edits) {
    identical(given, Opening(seed))
      and met == rival
      and edits == budget
      and last ask_for_password returned chosen
      and chosen == word
  }

  opening = Opening(seed)
  club = opening.club
  Console.print(narration.welcome(club, budget))
  password = ask_for_password(club) else return

  bout = Bout(opening, rival, password, budget)
  var session = Session { club, bout, hint_rng: random.stream(seed, 1) }
  session.play_duel()
  Console.print(ending(session.bout.game.duel, club))
  Console.print("\nTo replay this duel, or to set it for a friend, use:")
  rival_option = if rival == :regular { "" } else { " --rival {rival.name}" }
  Console.print("  --seed {seed} --edits {budget}{rival_option}")
}

// Returns the next line that isn't blank, in lower case, or none if the input has ended.
fn next_line() -> Text? {
  loop {
    line = try io.read_stdin_line(system.no_limit)
    if not line.trim().is_empty() { return line.trim().lower_ascii().utf8_lossy() }
  }
}

fn ask_for_password(club: Clubhouse) -> Word? {
  while next_line() is some(line) and line != "quit" {
    if line == "help" {
      Console.print("{narration.help}\n\n{narration.password_prompt}")
      continue
    }

    return club.keypad().spell(line) catch mistake {
      Console.print(refusals.misspelling(mistake, club.keypad()))
      continue
    }
  }

  none
}

// Returns when someone has won, or the player has left.
fn Session.play_duel(edit self) {
  keypad = @club.keypad()
  Console.print(narration.board(@bout.human_view()))
  @invite_move()
  while @bout.game.duel.winner() is none and next_line() is some(line) {
    command = parse_command(line, keypad, @bout.game.duel.stage == :repairing) catch failure {
      Console.print(match failure {
        Misspelling(mistake) => refusals.misspelling(mistake, keypad)
        NotARule(mistake) => refusals.not_a_rule(mistake, keypad)
        RepairComesFirst(_) => refusals.repair_comes_first
      })

      continue
    }

    match command {
      :play(move) => @play_human(move)
      :ask(question) => @answer(question)
      :quit => return
    }
  }
}

fn Session.play_human(edit self, move: Move) {
  event = @bout.play_human(move) catch failure {
    view = @bout.human_view()
    Console.print(match failure {
      RuleRefusal(refusal) => refusals.rule_refusal(refusal, view)
      BrokenRule(broken) => refusals.broken_rule(broken, view)
      Retired(refusal) => refusals.retired(refusal)
      TooCostly(price) => refusals.too_costly(price, view)
    })

    return
  }

  Console.print("\n" + narration.announcement(event, @club))
  if @bout.game.duel.turn == :computer { @play_computer() }
  if @bout.game.duel.winner() is none { @invite_move() }
}

fn Session.play_computer(edit self) {
  while @bout.game.duel.turn == :computer and @bout.game.duel.winner() is none {
    (move, event) = @bout.play_computer()
    Console.print(
      (if move is :repair(_) { "" } else { "\n" }) + narration.announcement(event, @club)
    )
  }

  if @bout.game.duel.winner() is none { Console.print(narration.board(@bout.human_view())) }
}

fn Session.invite_move(self) {
  view = @bout.human_view()
  if not view.must_repair and narration.menu_news(view.round) is some(news) {
    Console.print("\n{news}")
  }

  Console.print("\n{narration.prompt(view)}")
}

fn Session.answer(edit self, question: Question) {
  view = @bout.human_view()
  Console.print(match question {
    :help => narration.help
    :menu => narration.menu(view.round)
    :rules => narration.board(view)
    :hint => hints.hint(view, edit @hint_rng)
    :suspects => hints.lineup(view.suspects, edit @hint_rng)
  })

  Console.print("\n{narration.prompt(view)}")
}
