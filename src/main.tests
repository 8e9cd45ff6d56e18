// The command's options and signals. What happens in a game is tested in the main_*.tests files.
import server/scenarios { becomes_true, start_command }
import ./runner { expect_in_order, move_prompt, run_game, run_main }

with scenarios

test "a negative budget is refused" { expect run_main("--edits -1", []).exit_code == 2 }

test "an unknown rival is a usage error" {
  run = run_main("--rival boss", ["glub7"])
  expect run.exit_code == 2 and run.stdout == "" and run.stderr.contains("rookie")
}

test "a ladder can't be given a rival" {
  run = run_main("--ladder --rival {each(Rival.all).name}", ["glub7"])
  expect run.exit_code == 2 and run.stdout == "" and run.stderr.contains("can't go with --rival")
}

test "without a seed, each duel gets its own" {
  lines = ["oooo", "aaaa"]
  expect run_game("", lines) != run_game("", lines)
}

test "the options for a replay include the budget" {
  output = run_game("--seed 2 --edits 0", ["glub7", "contain g"])
  expect_in_order(output, ["You win!", "To replay", "--edits 0"])
}

test "however a duel was started, the options that it ends with replay all of it" {
  // One of the first two lines is a password at any door.
  lines = ["oooo", "aaaa", "start vowel", "hint", "suspects"]
  first = run_game("{each("", "--seed -5")} {each("", "--edits 15")}", lines)
  options = first.lines().last() else panic("a duel has an ending")
  expect run_game(options, lines) == first
}

// The game has to be waiting at a prompt, so run_game won't do.
test "Ctrl-C stops the game at once, with no ending" {
  scenarios.run(main, autostart: false, () => {
    game = start_command("--seed 2 {each("", "--ladder")}")
    game.type_text("glub7\n")
    expect becomes_true(1s, () => game.stdout().ends_with(move_prompt))
    game.signal(:int)
    expect game.wait_for_exit(1s) == 130
    expect game.stdout().ends_with(move_prompt) and game.stderr() == ""
  })
}
