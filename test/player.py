#!/usr/bin/env python3
"""Plays whole games through a pipe, a line at a time, using only what the screen shows.

It keeps its own record of who owns what and what's reserved, and checks the story against it.
"""
import os
import re
import subprocess
from concurrent.futures import ThreadPoolExecutor

DAYS = ["Monday", "Tuesday", "Wednesday", "Thursday", "Friday", "Saturday", "Sunday"]
TOWN_ROW = r"^ +(\d+)  (\S.*?)  +\w+, \w+ +(\w+)"
OPTION = r"^  (YES|likely|maybe|long shot) +(.+?) \[(\d+)\] +(\w+) *(.*)$"
DEED = (
    r"== (?P<day>\w+) (?:morning|afternoon)"
    r"|(?P<trader>\w+) swaps? the (?P<gives>[\w -]+) \[\d+\] for (?P<resident>\w+)'s (?P<gets>[\w -]+) \["
    r"|(?P<holder>\w+) reserves? \w+'s (?P<reserved>[\w -]+) \["
)
VISIT = (
    r"(?P<asker>\w+) (?:find|calls on) (?P<asked>\w+)"
    r"|(?P<trader>\w+) (?P<verb>swap|offer)s? the (?P<gives>[\w -]+) \[\d+\]"
    r" for (?P<owner>\w+)'s (?P<gets>[\w -]+) \["
    r"|(?P<holder>\w+) reserves? (?P<host>\w+)'s (?P<reserved>[\w -]+) \[\d+\]"
    r" through \w+, promising the (?P<promised>[\w -]+) \["
    r"|(?P<suitor>\w+) asks? for a reservation, but (?P<refuser>\w+) refuses"
)


def read_reply(game):
    text = ""
    for line in game.stdout:
        assert line.endswith("\n") and len(line.rstrip()) <= 80, line
        text += line
        if line == "Your move?\n":
            break
    return text


def stock_on_offer(screen):
    """Returns what Odile would give, from the least worth to the most, unless it's held."""
    names = re.search(r"Odile would give you: (.*?)\.", " ".join(screen.split()))
    return re.findall(r"(\w[\w -]*) \[\d+\](?! \(held)", names[1]) if names else []


def choose(screen, asked):
    """Returns a command, and whether the screen promised that it's a swap."""
    options = [
        row for row in re.findall(OPTION, screen, re.M)
        if not row[4].startswith(("held for", "dead end"))
    ]
    certain = [row for row in options if row[0] == "YES"]
    if certain:
        return "trade " + max(certain, key=lambda row: int(row[2]))[1], True
    stock = stock_on_offer(screen)
    if stock:
        return "trade " + stock[-1], True
    for row in options:
        if row[3] not in asked:
            asked.add(row[3])
            return "ask " + row[3], False
    return "wait", False


def guess(screen, _asked):
    """Offers for the first row of the table, and asks only when it's marked. Returns as `choose`."""
    for verdict, item, _, owner, note in re.findall(OPTION, re.sub(r"\n {10,}", "  ", screen), re.M):
        if "held for" in note or "dead end" in note:
            continue
        if note.startswith("(ask first)"):
            return "ask " + owner, False
        return "trade " + item, verdict == "YES"
    stock = stock_on_offer(screen)
    return ("trade " + stock[-1], True) if stock else ("wait", False)


def audit_offenses(story):
    """Nobody haggles with a resident who has refused them, until they've asked."""
    asked, refused, agreed = set(), set(), set()
    for visit in re.finditer(VISIT, " ".join(story.split())):
        if visit["asker"]:
            asked.add((visit["asker"], visit["asked"]))
            continue
        trader = visit["trader"] or visit["holder"] or visit["suitor"]
        pair = (trader, visit["owner"] or visit["host"] or visit["refuser"])
        is_collecting = visit["verb"] == "swap" and (pair, visit["gives"], visit["gets"]) in agreed
        assert pair in asked or pair not in refused or is_collecting, visit
        if visit["holder"]:
            agreed.add((pair, visit["promised"], visit["reserved"]))
        elif visit["verb"] != "swap":
            refused.add(pair)


def audit(transcript):
    story, ending = transcript.split("== The end ==")
    audit_offenses(story)
    rows = re.findall(TOWN_ROW, story, re.M)
    owners = {item: owner for _, item, owner in rows}
    worths = {item: int(worth) for worth, item, _ in rows}
    stock = {item for item, owner in owners.items() if owner == "Odile"}
    assert len(stock) == 10, stock
    reservations, swaps, today, served = {}, [], 0, set()
    for deed in re.finditer(DEED, " ".join(story.split())):
        if deed["day"]:
            today = DAYS.index(deed["day"])
            continue
        trader, item = deed["trader"] or deed["holder"], deed["gets"] or deed["reserved"]
        if owners[item] == "Odile":
            assert today >= DAYS.index("Thursday") and trader not in served and item in stock, deed
            for other, (holder, last_day) in reservations.items():
                if owners[other] == "Odile" and holder == trader and today <= last_day:
                    assert other == item, deed
        holder, last_day = reservations.pop(item, (trader, today))
        assert holder == trader or today > last_day, deed
        if deed["reserved"]:
            reservations[item] = (trader, today + 1)
            continue
        gives, resident = deed["gives"], deed["resident"]
        assert owners[gives] == trader and owners[item] == resident, deed
        assert worths[item] >= worths[gives], deed
        if resident == "Odile":
            assert gives not in stock and worths[item] <= worths[gives] + 2, deed
            served.add(trader)
        owners[gives], owners[item] = resident, trader
        swaps.append((gives, item, resident))
    listed = re.findall(r"(?:morning|afternoon) +(.+?) \[\d+\] +-> +(.+?) \[\d+\] +(\w+)", ending)
    assert sorted(listed) == sorted(swaps), ending


def play(town, rivals, player=choose):
    """Returns whether the player won."""
    arguments = [os.environ["PROGRAM"], "--town", str(town), "--rivals", str(rivals)]
    with subprocess.Popen(arguments, stdin=subprocess.PIPE, stdout=subprocess.PIPE, text=True) as game:
        transcript = screen = read_reply(game)
        asked = set()
        for _ in range(14):
            command, is_certain = player(screen, asked)
            print(command, file=game.stdin, flush=True)
            screen = read_reply(game)
            transcript += screen
            assert screen.startswith("\n"), "the move was turned back: " + screen
            assert not is_certain or screen.startswith("\nYou swap"), screen
            if "== The end ==" in screen:
                break
        else:
            raise AssertionError("the week didn't end: " + screen)
    assert game.returncode == 0
    audit(transcript)
    return "You win" in screen


for rivals in (1, 2, 3):
    with ThreadPoolExecutor(4) as pool:
        wins = sum(pool.map(lambda town: play(town, rivals), range(120)))
    print(f"a greedy player won {wins} of 120 games against {rivals}")
    assert 3 <= wins <= 117, "the race should be neither hopeless nor a walkover"

with ThreadPoolExecutor(4) as pool:
    wins = sum(pool.map(lambda town: play(town, 1 + town % 3, guess), range(120)))
print(f"a player who guesses won {wins} of 120 games")
