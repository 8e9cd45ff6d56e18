// Runs one duel on the terminal.
import io
import random { Rng }
import system
import ./clubhouse { Clubhouse }
import ./command { Question, RepairComesFirst, parse_command }
import ./computer
import ./duel { BrokenRule, Duel, RuleRefusal }
import ./ending { ending }
import ./game { Game }
import ./hints
import ./keypad { Misspelling }
import ./narration
import ./refusals
import ./secret { TooCostly }
import ./view { Move }
import ./word { Word }
import ./wording { NotARule }

// Hints depend on the player's password, so they mustn't draw on the computer's random numbers.
type Session { club: Clubhouse, game: Game, computer_rng: Rng, hint_rng: Rng }

pub fn run(seed: Int, budget: Size) {
  var rng = random.new(seed)
  club = Clubhouse.all[rng.below(Clubhouse.all.size)]
  computer_password = computer.invent_password(club.keypad(), edit rng)
  Console.print(narration.welcome(club, budget))
  password = ask_for_password(club) else return

  game = Game(Duel(club.keypad(), password, computer_password, budget))
  var session = Session { club, game, computer_rng: rng, hint_rng: random.stream(seed, 1) }
  session.play_duel()
  Console.print(ending(session.game.duel, club))
  Console.print("\nTo replay this duel, or to set it for a friend, use --seed {seed}.")
}

// Returns the next line that isn't blank, in lower case, or none if the input has ended.
fn next_line() -> Text? {
  loop {
    line = try io.read_stdin_line(system.no_limit)
    if not line.trim().is_empty() { return line.trim().lower_ascii().utf8_lossy() }
  }
}

fn ask_for_password(club: Clubhouse) -> Word? {
  while next_line() is some(line) and line != "quit" {
    return club.keypad().spell(line) catch mistake {
      Console.print(refusals.misspelling(mistake, club.keypad()))
      continue
    }
  }

  none
}

// Returns when someone has won, or the player has left.
fn Session.play_duel(edit self) {
  keypad = @club.keypad()
  Console.print(narration.board(@game.view(:human)))
  @invite_move()
  while @game.duel.winner() is none and next_line() is some(line) {
    command = parse_command(line, keypad, @game.duel.stage == :repairing) catch failure {
      Console.print(match failure {
        Misspelling(mistake) => refusals.misspelling(mistake, keypad)
        NotARule(mistake) => refusals.not_a_rule(mistake, keypad)
        RepairComesFirst(_) => refusals.repair_comes_first
      })

      continue
    }

    match command {
      :play(move) => @play_human(move)
      :ask(question) => @answer(question)
      :quit => return
    }
  }
}

fn Session.play_human(edit self, move: Move) {
  event = @game.play(move) catch failure {
    view = @game.view(:human)
    Console.print(match failure {
      RuleRefusal(refusal) => refusals.rule_refusal(refusal, view)
      BrokenRule(broken) => refusals.broken_rule(broken, view)
      TooCostly(price) => refusals.too_costly(price, view)
    })

    return
  }

  Console.print("\n" + narration.announcement(event, @club))
  if @game.duel.turn == :computer { @play_computer() }
  if @game.duel.winner() is none { @invite_move() }
}

fn Session.play_computer(edit self) {
  // The computer is only ever shown its own view.
  claim before computer.choose_move(view, _) {
    last Game.view(_, side) returned seen and side == :computer and seen == view
  }

  while @game.duel.turn == :computer and @game.duel.winner() is none {
    move = computer.choose_move(@game.view(:computer), edit @computer_rng)
    event = @game.play(move) catch _ { panic("the computer only makes legal moves") }
    Console.print(
      (if move is :repair(_) { "" } else { "\n" }) + narration.announcement(event, @club)
    )
  }

  if @game.duel.winner() is none { Console.print(narration.board(@game.view(:human))) }
}

fn Session.invite_move(self) {
  view = @game.view(:human)
  if not view.must_repair and narration.menu_news(view.round) is some(news) {
    Console.print("\n{news}")
  }

  Console.print("\n{narration.prompt(view)}")
}

fn Session.answer(edit self, question: Question) {
  view = @game.view(:human)
  Console.print(match question {
    :help => narration.help
    :menu => narration.menu(view.round)
    :rules => narration.board(view)
    :hint => hints.hint(view, edit @hint_rng)
    :suspects => hints.lineup(view.suspects, edit @hint_rng)
  })

  Console.print("\n{narration.prompt(view)}")
}
