#!/usr/bin/env python3
"""Plays whole games against the built program, and checks what it prints against a second referee.

This shares no code with the program, and knows only what a player sees.
"""
import itertools
import os
import random
import re
from subprocess import PIPE, Popen

GAMES = 300


def gap(value, group):
    others = list(group)
    others.remove(value)
    return min((abs(value - other) for other in others), default=0)


def medians(group):
    ordered = sorted(group)
    return ordered[(len(group) - 1) // 2], ordered[len(group) // 2]


QUALITIES = {
    "even": lambda value, group: value in range(0, 51, 2),
    "odd": lambda value, group: value in range(1, 51, 2),
    "threefold": lambda value, group: value in range(0, 51, 3),
    "prime": lambda value, group: sum(value % d == 0 for d in range(1, value + 1)) == 2,
    "square": lambda value, group: value in [n * n for n in range(8)],
    "triangular": lambda value, group: value in itertools.accumulate(range(10)),
    "largest": lambda value, group: value == max(group),
    "smallest": lambda value, group: value == min(group),
    "middle": lambda value, group: value in medians(group),
    "loneliest": lambda value, group: gap(value, group) == max(gap(v, group) for v in group),
}
MEASURES = {
    "digit sum": lambda number: sum(map(int, str(number))),
    "last digit": lambda number: int(str(number)[-1]),
}


def legal_phrases(hand):
    """Maps the wording of each description that the hand can make to its cards."""
    phrases = {}
    for size in (1, 2, 3):
        for cards in itertools.permutations(hand, size):
            shape = "".join("q" if c in QUALITIES else "m" if c in MEASURES else "n" for c in cards)
            if re.fullmatch("(n?qm?)+", shape):
                phrases[" ".join(cards)] = cards
    return phrases


def fitting(cards, field):
    if not cards:
        return field
    if cards[0] in MEASURES:
        return fitting(cards[1:], field)
    if cards[0] == "not":
        return [n for n in fitting(cards[2:], field) if n not in fitting(cards[1:], field)]
    pool = fitting(cards[1:], field)
    measure = next((MEASURES[card] for card in cards if card in MEASURES), int)
    return [n for n in pool if QUALITIES[cards[0]](measure(n), [measure(m) for m in pool])]


def numbers(text):
    return [int(word) for word in re.findall(r"\d+", text)]


def find(pattern, text):
    match = re.search(pattern, text, re.MULTILINE)
    assert match, f"expected {pattern!r} in:\n{text}"
    return match.group(1)


def exchange(program, line=None):
    """Types a line, and returns all that's printed up to the next prompt or the end."""
    if line is not None:
        print(line, file=program.stdin, flush=True)
    text = ""
    for printed in program.stdout:
        text += printed
        if printed.endswith(("on one line.\n", "or pass.\n")):
            break
    return text


def check_description(cards, field, report):
    """Checks the report of a description, and returns the contestants that should be left."""
    fits = fitting(cards, field)
    if len(fits) == 1:
        assert numbers(find(r"^(\d+) is unique", report)) == fits, report
        return [n for n in field if n not in fits]
    assert "is unique" not in report, report
    assert numbers(find(r"^That fits .* nobody leaves(.*)", report)) == fits, report
    return field


def check_computer(hand, field, report, seen):
    phrases = legal_phrases(hand)
    if "It passes" in report:
        seen.add("the computer passes")
        assert all(len(fitting(cards, field)) != 1 for cards in phrases.values()), report
        return field
    left = check_description(phrases[find(r'^The computer says: "(.*)"', report)], field, report)
    assert len(left) == len(field) - 1, report
    return left


def check_ending(winner, mine, transcript, seen):
    assert f"Only {winner} remains." in transcript and f"\n{winner} is disqualified." in transcript
    theirs = numbers(find(r"the computer had (.*)", transcript))
    assert len(set(mine + theirs)) == 6
    for number, remark in re.findall(r"(\d+) is unique, and is disqualified. (.*)", transcript):
        assert ("yours" in remark) == (int(number) in mine)
        assert ("computer's" in remark) == (int(number) in theirs)
    outcome = "You win" if winner in mine else "computer wins" if winner in theirs else "a draw"
    assert outcome in transcript, transcript
    seen.add(outcome)


def play(program, dice, seen):
    field = numbers(find(r"^Contestants:(.*)", exchange(program)))
    mine = dice.sample(field, 3)
    transcript = text = exchange(program, " ".join(map(str, mine)))
    while len(field) > 1:
        assert numbers(find(r"^Contestants:(.*)", text)) == field, text
        hand = find(r"^Your cards: +(.*)", text).split(", ")
        rival_hand = find(r"^Computer's: +(.*)", text).split(", ")
        assert len(set(hand)) == len(set(rival_hand)) == 6, text

        phrases = legal_phrases(hand)
        good = [w for w, c in phrases.items() if len(f := fitting(c, field)) == 1 and f[0] not in mine]
        line = dice.choice(dice.choice([good, good, good, list(phrases), []]) or ["pass"])
        text = exchange(program, line)
        transcript += text
        reports = text.split("\n\n")
        if line != "pass":
            field = check_description(phrases[line], field, reports[0])
        if len(field) > 1:
            field = check_computer(rival_hand, field, reports[1], seen)
    check_ending(field[0], mine, transcript, seen)


def main():
    seen = set()
    for seed in range(GAMES):
        print("seed", seed)
        command = [os.environ["PROGRAM"], "--seed", str(seed)]
        with Popen(command, stdin=PIPE, stdout=PIPE, text=True) as program:
            play(program, random.Random(seed), seen)
        assert program.returncode == 0
    assert seen == {"You win", "computer wins", "a draw", "the computer passes"}, seen


main()
