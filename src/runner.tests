// Runs the real main on a simulated machine. A file of tests that use this says `with scenarios`.
import server/scenarios { CommandResult, run_command }
import ./main

// Most tests use seed 2. It's at the Order of the Damp Sock, where the computer starts with bulbo4.
pub const sock_keys = "  vowels [a][o][u]   consonants [b][g][l][z]   digits [4][7][8]"

pub const move_prompt = "Your move: add a rule, or guess WORD. (menu, hint, suspects, help)\n"

// Against the rookie at seed 75, these leave round 7 to play.
pub const six_rules =
  "xego9\nnot repeat\nlength 5\nend digit\norder x o\nnot prime\nstart consonant"

// Types these lines into a game, checks how it ends, and returns what it printed. A ladder's
// options have to be in the order of its replay line.
pub fn run_game(options: Str, lines: [Str]) -> Text {
  CommandResult { exit_code, stdout, stderr } = run_main(options, lines)
  expect exit_code == 0 and stderr == ""
  if options.strip_suffix("--ladder") is some(others) {
    default_budget = if others.contains("--edits") { "" } else { "--edits 6 " }
    expect stdout.count("--seed") == 1
    expect stdout.ends_with("\n  {others}{default_budget}--ladder\n")
    expect stdout.lines().filter(line => line.size > 80) == []
  }

  stdout
}

// Only a test of a usage error needs to call this itself.
pub fn run_main(options: Str, lines: [Str]) -> CommandResult {
  var run = CommandResult {}
  scenarios.run(main.main, autostart: false, () => {
    run = run_command(options, input: lines.join("\n"))
  })

  run
}

pub fn expect_in_order(output: Str, expected: [Str]) {
  var rest: Str = output
  for piece in expected {
    expect rest.contains(piece)
    rest = rest.cut_text(piece).1 else panic("the piece was just found")
  }
}
