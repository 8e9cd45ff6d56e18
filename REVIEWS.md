# Reviews

## 2027-01-08, at 00539ed: no bug found

### What was tried
- 681 duels, as single duels against each rival and in 110 whole ladders, with budgets from 0 to 1,000 and up to 23 rounds. A separate model checked each announcement, refusal, reminder, hint figure, count of suspects, cheapest repair, kept rule and ending. Its player made rules of any kind, typed both ways, overpaid for repairs and repeated guesses. Replays that left out the reminded guesses, over 1,400 in all, printed the rest unchanged. No answer took over 2 s.
- The ticket's cases 1, 2 and 4 to 7 and the README's sample duel, by hand. slow/rivals.py gave the README's six figures.
- The largest and smallest seeds and budgets, bad options, tabs, CR LF, NUL, invalid UTF-8, lines of 100 MB, a last line with no newline, unreadable input, and the program's own output as its input.

### For the owner to decide
The first two are the open question in NOTES.md. Both look deliberate.

1. **A repeated guess can still cost a turn.** At `--seed 2`: glub7, `guess bulbo8`, `contain g`, `guess bulbo8`. The ticket asks for a reminder for any word already guessed in this duel. But the computer's repair has turned hot into warm, so the guess takes the turn, and nothing says that it was a repeat or why it counted. The old answer would be false, and an old guess can now be the password, so a plain reminder won't do either.
2. **A reminder after a repair is a free clue, which the suspects and hints don't use.** At `--seed 2`: glub7, `guess bulog4`, `contain 7`, `guess bulog4`, `suspects`. The reminder says that the repaired password is still two edits away. The suspects still number 3,153, and 39 of the 45 shown aren't two edits away, so guessing one of those wastes a turn.
3. **Nothing guards the computer's repaired passwords from being printed.** The program doesn't print them before the ending. But in a scratch copy, one added line in src/session.stet printed each as it was made, and the build, that file's proofs, all 161 tests and both scripts passed. A test could look for them in all that's printed before the ending.

## 2027-01-08, at 6be23f6: no bug found

This review looked where the one above didn't. Its three points still stand.

### What was tried
- 120 duels drawn out on purpose, 40 against each rival, with 1,000 edits, the weakest rules and the dearest repairs. They reached 36 rounds and 63 rules. test/referee.py agreed with every announcement, no line passed 80 columns, and no answer took over 1.3 s.
- 100 ladders that kept the harshest rule allowed, and started near a retired password. Of their 396 duels, 58 began with under 3,000 words, and 81 with none that the computer can say aloud. The doorkeeper's notice of that, the opening counts, 312 cheapest repairs, 171 retired repairs, 91 losses on edits and 9 refused keeps all matched a model.
- A real terminal: Ctrl-D at a move, at the offer of a house rule and in mid-line, Ctrl-C, an arrow key, stopping and resuming, and two idle minutes in mid-line. Also non-blocking and closed input, and a full output device.
- The ticket's case 3, rules that are nearly well formed, and the replay line of a negative seed.
- slow/rivals.py on fresh seeds, from 70,000. The rookie lost 145 and 141 duels, the regular 34 and 56, and the champion 24 and 31, all within NOTES.md's bounds.

### For the owner to decide
1. **The rookie guesses sooner than README.md suggests.** That says it "only guesses when it's nearly sure". In 300 duels at the default budget, it had one suspect for 15 of its 81 guesses, and four to six for 39. At `--seed 75 --rival rookie`: xego9, `not repeat`, `length 5`, `end digit`, `order x o`, `not prime`, `start consonant`, `scrabble 12`, `chant`. It guesses xoga9, one of six, and misses. A player who takes four words to be safe cover can lose by it. "When only a few suspects are left" would be true.
2. **A decree that's pasted with its quotation marks is refused.** At `--seed 2`: glub7, `"Your password must contain the letter g."` gets "That's no rule the door knows." A rule that's pasted from the board with its footnote is refused too. The bare sentence is accepted, as NOTES.md says, and the refusal costs nothing.
3. **Ctrl-C shows no histories, summary or replay line,** as `quit` and Ctrl-D do. So a game that began without `--seed` can't be replayed. NOTES.md doesn't say whether Ctrl-C counts as quitting.
