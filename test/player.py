#!/usr/bin/env python3
"""Plays whole games through a pipe, a line at a time, using only what the screen shows.

It keeps its own record of who owns what and what's reserved, and checks the story against it.
"""
import os
import re
import subprocess
from concurrent.futures import ThreadPoolExecutor

DAYS = ["Monday", "Tuesday", "Wednesday", "Thursday", "Friday", "Saturday", "Sunday"]
TOWN_ROW = r"^ +(\d+)  (\S.*?)  +\w+, \w+ +(\w+)"
OPTION = r"^  (YES|likely|maybe|long shot) +(.+?) \[(\d+)\] +(\w+) *(.*)$"
# The sentences of the story, by the kind of event that each tells.
EVENTS = {
    "day": r"== (?P<day>\w+) (?:morning|afternoon)",
    "ask": r"(?P<trader>\w+) (?:find|calls on) (?P<keeper>\w+)",
    "swap": r"(?P<trader>\w+) swaps? the (?P<gives>[\w -]+) \[\d+\]"
            r" for (?P<keeper>\w+)'s (?P<gets>[\w -]+) \[",
    "reserve": r"(?P<trader>\w+) reserves? (?P<keeper>\w+)'s (?P<gets>[\w -]+) \[\d+\]"
               r" through \w+, promising the (?P<gives>[\w -]+) \[",
    "refused offer": r"(?P<trader>\w+) offers? the [\w -]+ \[\d+\] for (?P<keeper>\w+)'s ",
    "refused request": r"(?P<trader>\w+) asks? for a reservation, but (?P<keeper>\w+) refuses",
}


def read_reply(game):
    text = ""
    for line in game.stdout:
        assert line.endswith("\n") and len(line.rstrip()) <= 80, line
        text += line
        if line == "Your move?\n":
            break
    return text


def stock_on_offer(screen):
    """Returns what Odile would give, from the least worth to the most, unless it's held."""
    names = re.search(r"Odile would give you: (.*?)\.", " ".join(screen.split()))
    return re.findall(r"(\w[\w -]*) \[\d+\](?! \(held)", names[1]) if names else []


# A player reads the screen, and returns a command and whether the screen promised that it's a swap.
def greedy_player(screen, asked):
    """Takes the best sure swap, and otherwise asks someone new."""
    options = [
        row for row in re.findall(OPTION, screen, re.M)
        if not row[4].startswith(("held for", "dead end"))
    ]
    certain = [row for row in options if row[0] == "YES"]
    if certain:
        return "trade " + max(certain, key=lambda row: int(row[2]))[1], True
    stock = stock_on_offer(screen)
    if stock:
        return "trade " + stock[-1], True
    for row in options:
        if row[3] not in asked:
            asked.add(row[3])
            return "ask " + row[3], False
    return "wait", False


def guessing_player(screen, _asked):
    """Offers for the first row of the table, and asks only when it's marked."""
    for verdict, item, _, owner, note in re.findall(OPTION, re.sub(r"\n {10,}", "  ", screen), re.M):
        if "held for" in note or "dead end" in note:
            continue
        if note.startswith("(ask first)"):
            return "ask " + owner, False
        return "trade " + item, verdict == "YES"
    stock = stock_on_offer(screen)
    return ("trade " + stock[-1], True) if stock else ("wait", False)


def read_events(story):
    """Returns each event's kind and its match, in the order that they were told."""
    text = " ".join(story.split())
    events = [(kind, told) for kind, pattern in EVENTS.items() for told in re.finditer(pattern, text)]
    return sorted(events, key=lambda event: event[1].start())


def audit_offenses(events):
    """Nobody haggles with a resident who has refused them, until they've asked."""
    asked, refused, agreed = set(), set(), set()
    for kind, event in events:
        if kind == "day":
            continue
        pair = (event["trader"], event["keeper"])
        if kind == "ask":
            asked.add(pair)
            continue
        is_collecting = kind == "swap" and (pair, event["gives"], event["gets"]) in agreed
        assert pair in asked or pair not in refused or is_collecting, event
        if kind == "reserve":
            agreed.add((pair, event["gives"], event["gets"]))
        elif kind != "swap":
            refused.add(pair)


def audit_deals(town_rows, events):
    """Each swap and reservation keeps the rules. Returns the swaps."""
    owners = {item: owner for _, item, owner in town_rows}
    worths = {item: int(worth) for worth, item, _ in town_rows}
    stock = {item for item, owner in owners.items() if owner == "Odile"}
    assert len(stock) == 10, stock
    reservations, swaps, today, served = {}, [], 0, set()
    for kind, event in events:
        if kind == "day":
            today = DAYS.index(event["day"])
        if kind not in ("swap", "reserve"):
            continue
        trader, keeper, gives, gets = event.group("trader", "keeper", "gives", "gets")
        if owners[gets] == "Odile":
            assert today >= DAYS.index("Thursday") and trader not in served and gets in stock, event
            for other, (holder, last_day) in reservations.items():
                if owners[other] == "Odile" and holder == trader and today <= last_day:
                    assert other == gets, event
        holder, last_day = reservations.pop(gets, (trader, today))
        assert holder == trader or today > last_day, event
        if kind == "reserve":
            reservations[gets] = (trader, today + 1)
            continue
        assert owners[gives] == trader and owners[gets] == keeper, event
        assert worths[gets] >= worths[gives], event
        if keeper == "Odile":
            assert gives not in stock and worths[gets] <= worths[gives] + 2, event
            served.add(trader)
        owners[gives], owners[gets] = keeper, trader
        swaps.append((gives, gets, keeper))
    return swaps


def audit(transcript):
    story, ending = transcript.split("== The end ==")
    events = read_events(story)
    audit_offenses(events)
    swaps = audit_deals(re.findall(TOWN_ROW, story, re.M), events)
    listed = re.findall(r"(?:morning|afternoon) +(.+?) \[\d+\] +-> +(.+?) \[\d+\] +(\w+)", ending)
    assert sorted(listed) == sorted(swaps), ending


def play(town, rivals, player):
    """Returns whether the player won."""
    arguments = [os.environ["PROGRAM"], "--town", str(town), "--rivals", str(rivals)]
    with subprocess.Popen(arguments, stdin=subprocess.PIPE, stdout=subprocess.PIPE, text=True) as game:
        transcript = screen = read_reply(game)
        asked = set()
        for _ in range(14):
            command, is_certain = player(screen, asked)
            print(command, file=game.stdin, flush=True)
            screen = read_reply(game)
            transcript += screen
            assert screen.startswith("\n"), "the move was turned back: " + screen
            assert not is_certain or screen.startswith("\nYou swap"), screen
            if "== The end ==" in screen:
                break
        else:
            raise AssertionError("the week didn't end: " + screen)
    assert game.returncode == 0
    audit(transcript)
    return "You win" in screen


for rivals in (1, 2, 3):
    with ThreadPoolExecutor(4) as pool:
        wins = sum(pool.map(lambda town: play(town, rivals, greedy_player), range(120)))
    print(f"a greedy player won {wins} of 120 games against {rivals}")
    assert 3 <= wins <= 117, "the race should be neither hopeless nor a walkover"

with ThreadPoolExecutor(4) as pool:
    wins = sum(pool.map(lambda town: play(town, 1 + town % 3, guessing_player), range(120)))
print(f"a player who guesses won {wins} of 120 games")
