# Reviews

## 2027-01-08, at 00539ed: no bug found

### What was tried
- 681 duels, as single duels against each rival and in 110 whole ladders, with budgets from 0 to 1,000 and up to 23 rounds. A separate model checked each announcement, refusal, reminder, hint figure, count of suspects, cheapest repair, kept rule and ending. Its player made rules of any kind, typed both ways, overpaid for repairs and repeated guesses. Replays that left out the reminded guesses, over 1,400 in all, printed the rest unchanged. No answer took over 2 s.
- The ticket's cases 1, 2 and 4 to 7 and the README's sample duel, by hand. slow/rivals.py gave the README's six figures.
- The largest and smallest seeds and budgets, bad options, tabs, CR LF, NUL, invalid UTF-8, lines of 100 MB, a last line with no newline, unreadable input, and the program's own output as its input.

### For the owner to decide
The first two are the open question in NOTES.md. Both look deliberate.

1. **A repeated guess can still cost a turn.** At `--seed 2`: glub7, `guess bulbo8`, `contain g`, `guess bulbo8`. The ticket asks for a reminder for any word already guessed in this duel. But the computer's repair has turned hot into warm, so the guess takes the turn, and nothing says that it was a repeat or why it counted. The old answer would be false, and an old guess can now be the password, so a plain reminder won't do either.
2. **A reminder after a repair is a free clue, which the suspects and hints don't use.** At `--seed 2`: glub7, `guess bulog4`, `contain 7`, `guess bulog4`, `suspects`. The reminder says that the repaired password is still two edits away. The suspects still number 3,153, and 39 of the 45 shown aren't two edits away, so guessing one of those wastes a turn.
3. **Nothing guards the computer's repaired passwords from being printed.** The program doesn't print them before the ending. But in a scratch copy, one added line in src/session.stet printed each as it was made, and the build, that file's proofs, all 161 tests and both scripts passed. A test could look for them in all that's printed before the ending.
