#!/usr/bin/env python3
"""Plays games and matches against the built program, and checks its lines against a second referee.

This shares no code with the program, and knows only what a player sees. Once the contest has begun,
it accounts for every line, so that a stray one can't give a secret away.
"""
import functools
import itertools
import os
import random
import re
from subprocess import PIPE, Popen

GAMES = 300
MATCHES = 80
GENTLE_GAMES = 100
GENTLE_MATCHES = 24
HUMAN, COMPUTER = 0, 1

# The games have to reach each of these.
EVENTS = {"a win", "a loss", "a draw", "none fits", "too many fit", "the computer guesses",
          "the computer passes", "a match won", "a match lost", "a match drawn",
          "a match abandoned", "a match ends early", "a lead equals the rounds left",
          "a number returns", "a gentle computer passes", "a gentle computer needs 2 cards",
          "a gentle computer needs 3 cards", "a gentle computer gives up a favorite"}


@functools.lru_cache
def gap(value, group):
    others = list(group)
    others.remove(value)
    return min((abs(value - other) for other in others), default=0)


def medians(group):
    ordered = sorted(group)
    return ordered[(len(group) - 1) // 2], ordered[len(group) // 2]


QUALITIES = {
    "even": lambda value, group: value in range(0, 51, 2),
    "odd": lambda value, group: value in range(1, 51, 2),
    "threefold": lambda value, group: value in range(0, 51, 3),
    "prime": lambda value, group: sum(value % d == 0 for d in range(1, value + 1)) == 2,
    "square": lambda value, group: value in [n * n for n in range(8)],
    "triangular": lambda value, group: value in itertools.accumulate(range(10)),
    "largest": lambda value, group: value == max(group),
    "smallest": lambda value, group: value == min(group),
    "middle": lambda value, group: value in medians(group),
    "loneliest": lambda value, group: gap(value, group) == max(gap(v, group) for v in group),
}
MEASURES = {
    "digit sum": lambda number: sum(map(int, str(number))),
    "last digit": lambda number: int(str(number)[-1]),
}


@functools.lru_cache
def legal_phrases(hand):
    """Maps the wording of each description that the hand can make to its cards."""
    phrases = {}
    for size in (1, 2, 3):
        for cards in itertools.permutations(hand, size):
            shape = "".join("q" if c in QUALITIES else "m" if c in MEASURES else "n" for c in cards)
            if re.fullmatch("(n?qm?)+", shape):
                phrases[" ".join(cards)] = cards
    return phrases


def fitting(cards, field):
    if not cards:
        return field
    if cards[0] in MEASURES:
        return fitting(cards[1:], field)
    if cards[0] == "not":
        excluded = fitting(cards[1:], field)
        return [n for n in fitting(cards[2:], field) if n not in excluded]
    pool = fitting(cards[1:], field)
    measure = next((MEASURES[card] for card in cards if card in MEASURES), int)
    group = tuple(map(measure, pool))
    return [n for n in pool if QUALITIES[cards[0]](measure(n), group)]


def numbers(text):
    return [int(word) for word in re.findall(r"\d+", text)]


def find(pattern, text):
    match = re.search(pattern, text, re.MULTILINE)
    assert match, f"expected {pattern!r} in:\n{text}"
    return match.group(1)


def exchange(program, line=None):
    """Types a line, and returns all that's printed up to the next prompt or the end."""
    if line is not None:
        print(line, file=program.stdin, flush=True)
    text = ""
    for printed in program.stdout:
        text += printed
        if printed.endswith(("on one line.\n", "or pass.\n")):
            break
    return text


def spaced(field):
    return " ".join(map(str, field))


def working(cards, field):
    """The lines that show a description narrowing the field."""
    tails = [cards[at:] for at in reversed(range(len(cards)))
             if cards[at] not in MEASURES and cards[at - 1:at] != ("not",)]
    lines = [f"  {' '.join(tail)}: {spaced(fitting(tail, field)) or 'none'}" for tail in tails]
    return lines if len(lines) > 1 else []


def read_hands(text):
    hands = [tuple(find(rf"^{label}: +(.*)", text).split(", "))
             for label in ("Your cards", "Computer's")]
    for hand in hands:
        assert len(hand) == len(set(hand) & {*QUALITIES, *MEASURES, "not"}) == 6, text
    return hands


class Match:
    """Keeps the score. A single game is a match of one round."""

    def __init__(self, seed, rounds, gentle, seen):
        self.seed, self.rounds, self.gentle, self.seen = seed, rounds, gentle, seen
        self.round = 1
        self.won = [0, 0]
        self.winners = set()
        self.dealt = set()

    def options(self):
        rounds = f" --rounds {self.rounds}" if self.rounds > 1 else ""
        return f"--seed {self.seed}{rounds}{' --gentle' if self.gentle else ''}"

    def score(self):
        return f"You have won {self.won[HUMAN]}, and the computer {self.won[COMPUTER]}."

    def heading(self):
        return [f"Round {self.round} of {self.rounds}. {self.score()}"] if self.rounds > 1 else []

    def check_deal(self, table):
        *heading, contestants, _, _, prompt = table.splitlines()
        field = numbers(find(r"^Contestants:([ \d]*)$", contestants))
        assert heading == self.heading(), table
        assert len(field) == len(set(field) & set(range(1, 51)) - self.winners) == 12, table
        assert prompt.startswith("Secretly back 3"), table
        if self.dealt & set(field):
            self.seen.add("a number returns")
        self.dealt.update(field)
        return field

    def record(self, winner, backer):
        self.round += 1
        self.winners.add(winner)
        if backer is not None:
            self.won[backer] += 1

    def is_over(self):
        lead, left = max(self.won) - min(self.won), self.rounds - self.round + 1
        if 0 < left == lead:
            self.seen.add("a lead equals the rounds left")
        if 0 < left < lead:
            self.seen.add("a match ends early")
        return left == 0 or lead > left

    def closing(self):
        if self.rounds == 1:
            return [f"To play this deal again, use {self.options()}."]
        count = f"{max(self.won)} to {min(self.won)}."
        if not self.is_over():
            event, result = "a match abandoned", f"The match is abandoned. {self.score()}"
        elif self.won[HUMAN] > self.won[COMPUTER]:
            event, result = "a match won", f"You win the match, {count}"
        elif self.won[HUMAN] < self.won[COMPUTER]:
            event, result = "a match lost", f"The computer wins the match, {count}"
        else:
            event, result = "a match drawn", f"The match is drawn, {count}"
        self.seen.add(event)
        return [result, f"To play this match again, use {self.options()}."]


class Referee:
    """Follows one game of a match, and adds each kind of event that it meets to `seen`."""

    def __init__(self, match, field, hands, mine, seen):
        self.match = match
        self.dealt = self.field = field
        self.hands = hands
        self.spent = [(), ()]
        self.mine = mine
        self.revealed = []  # the computer's favorites that have left
        self.spared = set()  # the numbers that the human could have removed, and didn't
        self.choices = []  # each number that the computer removed, and those that it chose among
        self.seen = seen

    def attacks(self, player):
        """Maps the wording of each description that works to the number that it removes."""
        return {wording: fits[0] for wording, cards in legal_phrases(self.hands[player]).items()
                if len(fits := fitting(cards, self.field)) == 1}

    def prompt(self):
        left = ["3 favorites", "2 favorites", "1 favorite", "0 favorites"][len(self.revealed)]
        return f"The computer has {left} left. Play 1 to 3 cards, or pass."

    def check_table(self, text):
        hands = read_hands(text)
        for before, spent, after in zip(self.hands, self.spent, hands):
            assert set(before) - set(after) == set(spent), text
        self.hands, self.spent = hands, [(), ()]
        *heading, contestants, _, _, prompt = text.splitlines()
        assert heading == self.match.heading(), text
        starred = [f"{n}*" if n in self.mine else f"{n}" for n in self.field]
        assert contestants == "Contestants: " + "  ".join(starred), text
        assert prompt == self.prompt(), text

    def check_description(self, player, wording, lines):
        cards = legal_phrases(self.hands[player])[wording]
        fits = fitting(cards, self.field)
        speaker = "You say" if player == HUMAN else "The computer says"
        opening = [f'{speaker}: "{wording}".'] + working(cards, self.field)
        assert lines[:len(opening)] == opening, lines
        verdict = lines[len(opening):]
        if len(fits) == 1:
            news, remark = verdict
            assert numbers(remark) == [], lines
            self.check_departure(fits[0], news)
            self.spent[player] = cards
        elif fits:
            self.seen.add("too many fit")
            listing = f"That fits {len(fits)} contestants, so nobody leaves: {spaced(fits)}."
            assert verdict == [listing], lines
        else:
            self.seen.add("none fits")
            assert verdict == ["That fits no contestant, so nobody leaves."], lines

    def check_departure(self, number, news):
        backing = find(rf"^{number} is unique, and is disqualified\. (.*)", news)
        if number in self.mine:
            assert backing == "Ouch! It was one of yours.", news
        elif backing == "It was one of the computer's!":
            self.revealed.append(number)
        else:
            assert backing == "Nobody had backed it.", news
        self.field = [n for n in self.field if n != number]

    def check_human(self, line, report):
        attacks = self.attacks(HUMAN)
        if line == "pass" or line in attacks:
            self.spared.update(attacks.values())
        if line == "pass":
            assert report == "You pass, and draw a new hand.", report
            self.spent[HUMAN] = self.hands[HUMAN]
        else:
            self.check_description(HUMAN, line, report.splitlines())

    def computer_options(self, attacks):
        """Narrows the descriptions that work to those that the computer may choose among."""
        if not self.match.gentle:
            return attacks
        phrases = legal_phrases(self.hands[COMPUTER])
        fewest = min(len(phrases[wording]) for wording in attacks)
        if fewest > 1:
            self.seen.add(f"a gentle computer needs {fewest} cards")
        return {wording: n for wording, n in attacks.items() if len(phrases[wording]) == fewest}

    def check_computer(self, report):
        lines = report.splitlines()
        suspects = self.spared & set(self.field)
        if suspects and set(self.mine) & set(self.field):
            self.seen.add("the computer guesses")
            if self.match.round > 1:
                suspects = self.field  # the human's taste can point to any of them
            guesses = [f'The computer narrows its eyes. "I think you\'re fond of {n}."'
                       for n in suspects]
            assert lines.pop(0) in guesses, report
        if attacks := self.attacks(COMPUTER):
            wording = find(r'^The computer says: "(.*)"', report)
            options = self.computer_options(attacks)
            assert wording in options, report
            self.choices.append((options[wording], set(options.values())))
            self.check_description(COMPUTER, wording, lines)
        else:
            self.seen.add("a gentle computer passes" if self.match.gentle else "the computer passes")
            assert lines == [
                "The computer has no description that works. It passes, and draws a new hand."
            ], report
            self.spent[COMPUTER] = self.hands[COMPUTER]

    def check_ceremony(self, text):
        """Records the result, and returns what's printed after the ceremony."""
        [winner] = self.field
        theirs = numbers(find(r"the computer had (.*)", text))
        assert len(theirs) == len(set(theirs) & (set(self.dealt) - set(self.mine))) == 3, text
        assert set(theirs) - {winner} == set(self.revealed), text
        for removed, targets in self.choices:
            if removed in theirs:
                assert targets <= set(theirs), (removed, targets, text)
                if self.match.gentle:
                    self.seen.add("a gentle computer gives up a favorite")
        if winner in self.mine:
            backer = HUMAN
            event, outcome = "a win", f"You backed {winner}. You win!"
        elif winner in theirs:
            backer = COMPUTER
            event, outcome = "a loss", f"The computer backed {winner}. The computer wins."
        else:
            backer = None
            event, outcome = "a draw", f"Nobody backed {winner}, so it's a draw. How fittingly dull."
        self.seen.add(event)
        prize = f" round {self.match.round}" if self.match.rounds > 1 else ""
        *ceremony, rest = text.split("\n", 6)
        assert ceremony == [
            f"Only {winner} remains. {winner} wins the Dullest Number Prize!",
            f"That makes it the only number ever to win{prize}, which is remarkable.",
            f"{winner} is disqualified.",
            "",
            f"You had {spaced(sorted(self.mine))}, and the computer had {spaced(theirs)}.",
            outcome,
        ], text
        self.match.record(winner, backer)
        return rest


def play_round(program, match, table, dice, seen):
    """Plays from a round's first table. Returns what follows its ceremony, or None to quit."""
    field = match.check_deal(table)
    mine = dice.sample(field, 3)
    referee = Referee(match, field, read_hands(table), mine, seen)
    _, *reports = exchange(program, spaced(mine)).split("\n\n")
    if match.round % 2 == 0:
        referee.check_computer(reports.pop(0))
    [table] = reports
    while len(referee.field) > 1:
        referee.check_table(table)
        if match.rounds > 1 and dice.random() < 0.005:
            return None

        # A card that isn't held is refused, and the table stays as it was.
        card = dice.choice([card for card in QUALITIES if card not in referee.hands[HUMAN]])
        assert exchange(program, card) == f'You don\'t hold "{card}".\n{referee.prompt()}\n'
        assert exchange(program, "") == "\n" + table

        legal = list(legal_phrases(referee.hands[HUMAN]))
        good = [wording for wording, target in referee.attacks(HUMAN).items() if target not in mine]
        line = dice.choice(dice.choice([good, good, good, legal, []]) or ["pass"])
        reports = exchange(program, line).split("\n\n")
        referee.check_human(line, reports.pop(0))
        if len(referee.field) > 1:
            referee.check_computer(reports.pop(0))
        table = "\n\n".join(reports)  # or the ceremony, and what follows it
    return referee.check_ceremony(table)


def play(program, match, seen):
    dice = random.Random(match.seed)
    opening = exchange(program)
    assert ("gentle" in opening) == match.gentle, opening
    text = "\n" + opening.split("\n\n")[-1]
    while not match.is_over():
        assert text.startswith("\n"), text
        text = play_round(program, match, text[1:], dice, seen)
        if text is None:
            parting, text = exchange(program, "quit").split("\n", 1)
            assert parting == "You slip out. Nobody notices.", parting
            break
    assert text.splitlines() == match.closing(), text


def main():
    seen = set()
    for gentle, games, matches in (False, GAMES, MATCHES), (True, GENTLE_GAMES, GENTLE_MATCHES):
        for seed in range(games + matches):
            match = Match(seed, 1 if seed < games else 2 + seed % 8, gentle, seen)
            print(match.options())
            command = [os.environ["PROGRAM"], *match.options().split()]
            with Popen(command, stdin=PIPE, stdout=PIPE, text=True) as program:
                play(program, match, seen)
            assert program.returncode == 0
    assert seen == EVENTS, seen


main()
