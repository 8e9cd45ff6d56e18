"""A second referee, written from the words that a player reads. It shares nothing with the program."""
import re
from collections import namedtuple
from functools import lru_cache

KINDS = {"vowel": "[aeiou]", "consonant": "[b-df-hj-np-tv-z]", "digit": "[0-9]"}
TILES = dict(zip("abcdefghijklmnopqrstuvwxyz", [
    1, 3, 3, 2, 1, 4, 2, 4, 1, 8, 5, 1, 3, 1, 1, 3, 10, 1, 1, 1, 1, 4, 4, 8, 4, 10]))
NUMERALS = dict(i=1, v=5, x=10, l=50, c=100, d=500, m=1000)
HOLES = dict.fromkeys("abdegopq0469", 1) | {"8": 2}
DIGITS = {str(digit): digit for digit in range(10)}
PRIMES = (2, 3, 5, 7, 11, 13, 17, 19, 23, 29, 31, 37, 41, 43, 47, 53)
REPLIES = ("That's the word!", "Hot! One edit away,", "Warm. Two edits away,", "Cold. Three edits away or more,")


def total(values, word):
    return sum(values.get(key, 0) for key in word)


def count(kind, word):
    return len(re.findall(KINDS[kind], word))


def letters(word):
    return re.findall("[a-z]", word)


MEANINGS = {
    r"contain the (?:letter|digit) (.)": lambda word, key: key in word,
    r"start with a (\w+)": lambda word, kind: count(kind, word[0]),
    r"end with a (\w+)": lambda word, kind: count(kind, word[-1]),
    r"repeat a key": lambda word: re.search(r"(.).*\1", word),
    r"contain at least (\d) (\w+?)s?": lambda word, n, kind: count(kind, word) >= int(n),
    r"contain more than (\d) (\w+?)s?": lambda word, n, kind: count(kind, word) > int(n),
    r"contain any (\w+)s": lambda word, kind: count(kind, word),
    r"be exactly (\d) keys long": lambda word, n: len(word) == int(n),
    r"stutter": lambda word: re.search(r"(.)\1", word),
    r"have digits that add up to a prime": lambda word: total(DIGITS, word) in PRIMES,
    r"have (.) somewhere before (.)": lambda word, a, b: re.search(f"{a}.*{b}", word),
    r"contain (.) at least twice": lambda word, key: word.count(key) >= 2,
    r"contain a sandwich": lambda word: re.search(r"(.)(?!\1).\1", word),
    r"contain a lonely digit": lambda word: re.search(r"(?<![aeiou])\d(?![aeiou])", word),
    r"be easy to chant": lambda word: not any(re.search(kind * 2, word) for kind in KINDS.values()),
    r"have (.) and (.) holding hands": lambda word, a, b: a + b in word or b + a in word,
    r"keep its letters in alphabetical order": lambda word: letters(word) == sorted(letters(word)),
    r"bite its own tail": lambda word: word[0] == word[-1],
    r"leak through exactly (\d+) holes?": lambda word, n: total(HOLES, word) == int(n),
    r"have digits that add up to (\d+)": lambda word, n: total(DIGITS, word) == int(n),
    r"score exactly (\d+) at Scrabble": lambda word, n: total(TILES, word) == int(n),
    r"be worth exactly (\d+) to a Roman": lambda word, n: total(NUMERALS, word) == int(n),
    r"read the same backwards": lambda word: word == word[::-1],
}


@lru_cache(None)
def meaning(sentence):
    """Returns the test of a word that a rule's sentence stands for."""
    demand = sentence.removeprefix("not ")
    [(is_met, match)] = [(f, match) for form, f in MEANINGS.items() if (match := re.fullmatch(form, demand))]
    return lambda word: bool(is_met(word, *match.groups())) == (demand == sentence)


@lru_cache(100_000)
def distance(a, b):
    if not a or not b:
        return len(a) + len(b)
    return min(distance(a[1:], b) + 1, distance(a, b[1:]) + 1, distance(a[1:], b[1:]) + (a[0] != b[0]))


def reply_to(guess, password):
    return REPLIES[min(distance(guess, password), 3)]


# `side` is who moved. `move` is a rule's sentence, a guess, or None for a repair. `verdict` is
# whether the rule broke the rival's password, the reply to the guess, or the repair's cost. A
# reminder is recorded as its guess would be. `is_retry` is whether a guess was said to have been
# tried before.
Event = namedtuple("Event", "kind side move verdict is_retry", defaults=[False])
HUMAN, COMPUTER = 0, 1
ANNOUNCEMENT = re.compile(
    r'^(You|The computer) (?:decrees?:\n  "Your password must (.+)\."\n(?:  \(.+\)\n)?'
    r"The \w+ .+\. (Your|The computer's) password (is broken!|already obeys\.)"
    r"|guess(?:es)? (\w+)\.\n(You've tried it before, but the computer has repaired its password since\.\n)?"
    r'"(.+)" says the \w+\.'
    r"|whispers? .+, and pays? (\d+) edits?\.)$"
    r"|^You've already guessed (\w+), so it's still your move\.\n" r'"(.+)" says the \w+\.$', re.M)


def events_in(transcript):
    events = []
    for mover, rule, victim, fate, guess, retry, reply, cost, repeated, old_reply in ANNOUNCEMENT.findall(transcript):
        side = HUMAN if mover == "You" else COMPUTER
        if rule:
            assert (victim == "Your") == (side == COMPUTER), transcript
            events.append(Event("rule", side, rule, fate == "is broken!"))
        elif repeated:
            events.append(Event("reminder", HUMAN, repeated, old_reply))
        elif guess:
            events.append(Event("guess", side, guess, reply, bool(retry)))
        else:
            events.append(Event("repair", side, None, int(cost)))
    return events


def audit(events, histories, house_rules=()):
    """Checks every announcement against both sides' passwords, and returns the winner."""
    histories = [list(words) for words in histories]
    passwords = [words.pop(0) for words in histories]
    rules, turn, is_broken = [meaning(rule) for rule in house_rules], HUMAN, False
    assert all(obeys(word) for obeys in rules for word in passwords), (house_rules, passwords)
    tried, answers = set(), {}  # The answers are those since the computer's last repair.
    for event in events:
        kind, side, move, verdict, is_retry = event
        assert side == turn and is_broken == (kind == "repair"), event
        if kind == "rule":
            obeys = meaning(move)
            assert obeys(passwords[side]) and verdict == (not obeys(passwords[1 - side])), (event, passwords)
            rules.append(obeys)
            turn, is_broken = 1 - side, verdict
        elif kind == "guess":
            assert verdict == reply_to(move, passwords[1 - side]), (event, passwords)
            assert verdict != REPLIES[0] or event is events[-1], event
            assert is_retry == (side == HUMAN and move in tried), event
            if side == HUMAN:
                assert move not in answers, event
                tried.add(move)
                answers[move] = verdict
            turn = 1 - side
        elif kind == "reminder":
            assert verdict == answers.get(move) == reply_to(move, passwords[COMPUTER]), (event, passwords)
        else:
            word = histories[side].pop(0)
            assert all(obeys(word) for obeys in rules), (event, word)
            assert verdict == distance(passwords[side], word), (event, word)
            passwords[side], is_broken = word, False
            if side == COMPUTER:
                answers.clear()
    assert histories == [[], []] and (is_broken or events[-1].verdict == REPLIES[0]), events
    return events[-1].side
