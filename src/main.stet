// Your Password Must Contain: a word duel against the computer.
import cli
import io
import ./bout { Bout }
import ./duel { Duel }
import ./ending { ending }
import ./game { Game }
import ./rival { Rival }
import ./session

// A word duel against the computer. Type help during the game for its rules.
data Options {
  edits: Size = 6,  // each player's budget of edits
  seed: Int?,       // repeat the same clubhouse and the same choices by the computer
  rival: Rival?,    // play one duel against this rival, the regular by default
  // meet all three rivals in turn, with three lives, house rules and retired passwords
  ladder: Bool,
} where not ladder or rival is none, "--ladder meets every rival, so it can't go with --rival"

Options is cli.Cli { rival as "--rival" }

// The referee is only asked for a password by the ending, a finished duel's list, or its owner's
// view. The computer's view goes no further than its move.
claim never uses Duel.secret except [ending, Duel.revealed_passwords, Game.view]
claim never uses Game.view except [Bout.human_view, Bout.play_computer]

fn main() -> u8 {
  options = cli.read<Options>("password-duel") catch e { return cli.report(e) }
  seed = options.seed else Random.below(1_000_000_000)
  play(seed, options) catch e { return io.report(1, "password-duel: {e}") }

  0
}

fn play(seed: Int, options: Options) {
  if options.ladder {
    session.run_ladder(seed, options.edits)
  } else {
    session.run(seed, options.edits, options.rival else :regular)
  }
}
