// Your Password Must Contain: a word duel against the computer.
import cli
import io
import ./rival { Rival }
import ./session

// A word duel against the computer. Type help during the game for its rules.
data Options {
  edits: Size = 6,  // each player's budget of edits
  seed: Int?,       // repeat the same clubhouse and the same choices by the computer
  rival: Rival?,    // play one duel against this rival, the regular by default
}

Options is cli.Cli { rival as "--rival" }

fn main() -> u8 {
  options = cli.read<Options>("password-duel") catch e { return cli.report(e) }
  seed = options.seed else Random.below(1_000_000_000)
  session.run(seed, options.edits, options.rival else :regular) catch e {
    return io.report(1, "password-duel: {e}")
  }

  0
}
