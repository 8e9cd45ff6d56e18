// Runs a duel or a ladder on the terminal. src/command.stet says what each line means, and other
// modules word all that's printed.
import io
import random { Rng }
import system
import ./bout { Bout, Opening }
import ./clubhouse { Clubhouse }
import ./command { Question, normalized, parse_command, parse_keep_command, parse_password_command }
import ./duel { Event, Repeat, Side }
import ./ending { ending }
import ./hints
import ./ladder { Ladder }
import ./ladder_screens
import ./mode { Mode }
import ./narration
import ./refusals
import ./rival { Rival }
import ./stream { Stream }
import ./view { Move }
import ./word { Word }

pub fn run(seed: Int, budget: Size, rival: Rival) {
  // There's one bout, and all that it gets from the player is the password that they chose.
  claim Bout.new.calls.size <= 1
  claim before Bout.new(given, met, word, edits) {
    identical(given, Opening(seed))
      and met == rival
      and edits == budget
      and last ask_for_password returned chosen
      and chosen == word
  }

  // The ending shows the computer's passwords, so it comes after play and never before.
  claim before ending(_, _, _) { is_play_over() }
  claim before Session.play_duel(_) { not ending called }

  opening = Opening(seed)
  club = opening.club
  Console.print(narration.welcome(club, budget))
  password = ask_for_password(opening, :single) else return

  var session = Session(seed, club, :single, Bout(opening, rival, password, budget))
  session.play_duel()
  Console.print(ending(session.bout.game.duel, club))
  print_paragraph(narration.duel_replay(seed, budget, rival))
}

pub fn run_ladder(seed: Int, budget: Size) {
  // Each bout gets the ladder's opening, and from the player only the password that they chose.
  claim before Bout.new(given, met, word, edits) {
    last Ladder.opening(opened) returned made
      and identical(given, made)
      and opened.seed == seed
      and met == opened.rung?.rival
      and edits == budget
      and last ask_for_password returned chosen
      and chosen == word
  }

  // An ending comes after its bout's play, and any more play is in a new bout.
  claim before ending(_, _, _) { is_play_over() }
  claim before Session.play_duel(_) {
    after ending(_, _, _) returned _ { Bout.new called }
  }

  var ladder = Ladder(seed)
  club = ladder.club
  Console.print(ladder_screens.introduction(club, budget))
  while ladder.rung is some(rung) {
    opening = ladder.opening()
    Console.print(ladder_screens.duel_opening(ladder.outcomes.size + 1, rung, opening))
    password = ask_for_password(opening, :ladder(rung)) else break

    var session = Session(seed, club, :ladder(rung), Bout(opening, rung.rival, password, budget))
    session.play_duel()
    duel = session.bout.game.duel
    if duel.winner() is not none { ladder.record(duel) }
    Console.print(ending(duel, club, is_last: ladder.rung is none))
    if duel.winner() is none { break }
    if not ladder.offers.is_empty() and not offer_house_rule(edit ladder) { break }
  }

  Console.print(ladder_screens.summary(ladder.outcomes))
  print_paragraph(ladder_screens.replay(seed, budget))
}

// Whether every bout so far has been played until it was won or left.
spec fn is_play_over() -> Bool {
  Bout.new called and after Bout.new(_, _, _, _) returned _ { Session.play_duel returned _ }
}

// Returns none if the player leaves without choosing one.
fn ask_for_password(opening: Opening, mode: Mode) -> Word? {
  claim if succeeds and result is some(word) { opening.house.admits(word) }

  keypad = opening.club.keypad()
  house = opening.house
  while next_line() is some(line) {
    command = parse_password_command(line, keypad, house, mode) catch refusal {
      Console.print(refusals.password_refusal(() => fail refusal, keypad, house))
      continue
    }

    match command {
      :choose(word) => return word
      :rules => print_answer(ladder_screens.house_notice(house, keypad), narration.password_prompt)
      :help => print_answer(mode.help(), narration.password_prompt)
      :quit => break
    }
  }

  none
}

// Returns false if the player leaves without answering.
fn offer_house_rule(edit ladder: Ladder) -> Bool {
  print_paragraph(ladder_screens.offers(ladder))
  while next_line() is some(line) {
    command = parse_keep_command(line) else {
      Console.print(refusals.keep_comes_first)
      continue
    }

    match command {
      :keep(number) => {
        ladder.keep(number) catch refusal {
          Console.print(refusals.keep_refusal(refusal))
          continue
        }

        return true
      }
      :keep_none => return true
      :rules => {
        notice = ladder_screens.house_notice(ladder.house, ladder.club.keypad())
        print_answer(notice, ladder_screens.offers(ladder))
      }
      :help => print_answer(ladder_screens.help, ladder_screens.keep_prompt)
      :quit => break
    }
  }

  false
}

// One duel in play.
type Session { club: Clubhouse, mode: Mode, bout: Bout, hint_rng: Rng }

fn Session.new(seed: Int, club: Clubhouse, mode: Mode, take bout: Bout) -> Session {
  Session { club, mode, bout, hint_rng: Stream.hints.for_seed(seed) }
}

// Plays round after round, until someone has won or the player has left.
fn Session.play_duel(edit self) {
  while @is_turn_of(:human) {
    Console.print(@mode.board(@bout.human_view()))

    // A side's turn has two moves if it begins with a repair.
    while @is_turn_of(:human) {
      if not @ask_for_move() { return }
    }

    while @is_turn_of(:computer) { @play_computer() }
  }
}

// It's nobody's turn once the duel is won.
fn Session.is_turn_of(self, side: Side) -> Bool {
  @bout.game.duel.turn == side and @bout.game.duel.winner() is none
}

// Returns true once the player has moved, or false if they leave instead.
fn Session.ask_for_move(edit self) -> Bool {
  @invite_move()
  keypad = @club.keypad()
  must_repair = @bout.game.duel.stage == :repairing
  while next_line() is some(line) {
    command = parse_command(line, keypad, must_repair) catch refusal {
      Console.print(refusals.line_refusal(() => fail refusal, keypad))
      continue
    }

    match command {
      :play(move) => if @play_human(move) { return true }
      :ask(question) => @answer(question)
      :quit => break
    }
  }

  false
}

fn Session.invite_move(self) {
  view = @bout.human_view()
  if not view.must_repair and narration.menu_news(view.round) is some(news) {
    print_paragraph(news)
  }

  print_paragraph(narration.prompt(view))
}

// Returns whether the move was made.
fn Session.play_human(edit self, move: Move) -> Bool {
  // A reminder changes nothing, not even the hints' random numbers. Any other move is tried.
  claim if move is :guess(word) and (old @bout).game.duel.repeat_of(word) is some(:reminder(_)) {
    identical(self, old self) and not result
  } else {
    Bout.play_human(_, move) called
  }

  if move is :guess(word) and @bout.game.duel.repeat_of(word) is some(repeat) {
    return @repeat_guess(word, repeat)
  }

  event = @try_move(move) else return false
  print_paragraph(narration.announcement(event, @club))
  true
}

// Returns whether the guess took the turn.
fn Session.repeat_guess(edit self, word: Word, repeat: Repeat) -> Bool {
  match repeat {
    :reminder(warmth) => {
      print_answer(narration.reminder(word, warmth, @club), narration.prompt(@bout.human_view()))
      false
    }
    :retry => {
      some(:guessed(_, _, warmth)) = @try_move(:guess(word)) else panic("no guess is refused")
      print_paragraph(narration.retry(word, warmth, @club))
      true
    }
  }
}

// Returns the referee's announcement, or tells the player why the move is refused.
fn Session.try_move(edit self, move: Move) -> Event? {
  @bout.play_human(move) catch refusal {
    Console.print(refusals.move_refusal(() => fail refusal, @bout.human_view()))
    return none
  }
}

// Its repair is printed right under the rule that forced it.
fn Session.play_computer(edit self) {
  event = @bout.play_computer()
  announcement = narration.announcement(event, @club)
  if event is :repaired(_, _) { Console.print(announcement) } else { print_paragraph(announcement) }
}

fn Session.answer(edit self, question: Question) {
  view = @bout.human_view()
  answer = match question {
    :help => @mode.help()
    :menu => narration.menu(view.round)
    :rules => @mode.rules(view)
    :hint => hints.hint(view, edit @hint_rng)
    :suspects => hints.lineup(view.suspects, edit @hint_rng)
  }

  print_answer(answer, narration.prompt(view))
}

// Returns the next line that isn't blank, or none if the input has ended.
fn next_line() -> Text? {
  loop {
    typed = try io.read_stdin_line(system.no_limit)
    if normalized(typed) is some(line) { return line }
  }
}

fn print_paragraph(text: Str) { Console.print("\n{text}") }

// Prints the answer to a line that cost nothing, and then repeats the prompt.
fn print_answer(answer: Str, prompt: Str) { Console.print("{answer}\n\n{prompt}") }
